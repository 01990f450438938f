// Checks a schedule against a kiln's limits. Only a Plan can be fired, and only `check` makes one.
import ./limits { Limits }
import ./lines { Mistake, format_degrees }
import ./ramp { Ramp, overshoots }
import ./schedule { Segment }
import ./setpoint { Degrees }

pub type Plan { pub readonly segments: List<Segment>, pub readonly limits: Limits }
  claim @segments.size > 0
  claim is_safe(@segments, @limits)

pub spec fn is_safe(segments: [Segment], limits: Limits) -> Bool {
  segments.size > 0
    and segments[0].ramp.direction == :climb
    and (every segment in segments { is_within_limits(segment, limits) })
    and (every i in 1..segments.size { can_follow(segments[i - 1].ramp, segments[i].ramp) })
}

pub spec fn is_within_limits(segment: Segment, limits: Limits) -> Bool {
  max_rate = if segment.ramp.direction == :climb { limits.max_climb } else { limits.max_cool }
  segment.ramp.target <= limits.max_temperature
    and segment.target_ceiling <= limits.max_temperature
    and segment.ramp.rate <= max_rate
    and segment.rate_ceiling <= max_rate
}

pub spec fn can_follow(previous: Ramp, next: Ramp) -> Bool {
  (if next.direction == :climb {
    next.target >= previous.target
  } else {
    next.target <= previous.target
  }) and not overshoots(next, previous.hold_setpoint())
}

pub fn check(take segments: List<Segment>, limits: Limits) -> Plan {
  claim succeeds == is_safe(old segments, limits)
  claim if succeeds { result.segments == old segments and result.limits == limits }

  if segments.is_empty() {
    fail Mistake { line_number: none, message: "the schedule is empty" }
  }

  for index, segment in segments {
    previous = segments.get(index - 1)?.ramp
    problem = limit_problem(segment, limits) else order_problem(previous, segment.ramp)
    if problem is some(message) { fail Mistake { line_number: segment.line_number, message } }
  }

  Plan { segments, limits }
}

fn limit_problem(segment: Segment, limits: Limits) -> Text? {
  claim (result is none) == is_within_limits(segment, limits)

  ramp = segment.ramp
  if first_above(limits.max_temperature, ramp.target, segment.target_ceiling) is some(target) {
    return "{format_degrees(target)} is above the kiln's limit of {format_degrees(limits.max_temperature)}"
  }

  max_rate = limits.max_rate(ramp.direction)
  rate = try first_above(max_rate, ramp.rate, segment.rate_ceiling)
  "the kiln can't {ramp.direction.name} at {format_degrees(rate)}/h, as its limit is {format_degrees(max_rate)}/h"
}

// A refusal gives the number that would have been fired, unless rounding took that within the
// limit.
fn first_above(limit: Degrees, fired: Degrees, ceiling: Degrees) -> Degrees? {
  if fired > limit { fired } else if ceiling > limit { ceiling } else { none }
}

fn order_problem(previous: Ramp?, next: Ramp) -> Text? {
  claim (result is none)
    == if previous is some(ramp) { can_follow(ramp, next) } else { next.direction == :climb }

  last = previous else {
    return if next.direction == :climb { none } else { "a schedule has to begin with a climb" }
  }

  is_backward = match next.direction {
    :climb => next.target < last.target
    :cool => next.target > last.target
  }

  (from, to) = (format_degrees(last.target), format_degrees(next.target))
  move = "can't {next.direction.name} from {from} to {to}"
  if is_backward { return move }

  // A climb to 1,220.7 holds at 1,220, which a cool to 1,220.3 would have overshot from the start.
  if next.can_start_from(last.hold_setpoint()) { return none }
  "{move}, as the register has no value between them"
}
