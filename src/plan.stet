// Checks a schedule against a kiln's limits. Only a Plan can be fired, and only `check` makes one.
import ./limits { Limits }
import ./lines { Mistake, format_degrees }
import ./ramp { Ramp, Rounded, overshoots }
import ./schedule { Segment }
import ./setpoint { Degrees }

pub type Plan { pub readonly segments: List<Segment>, pub readonly limits: Limits }
  claim @segments.size > 0
  claim is_safe(@segments, @limits)

pub spec fn is_safe(segments: [Segment], limits: Limits) -> Bool {
  segments.size > 0
    and segments[0].ramp.direction == :climb
    and (every segment in segments { is_within_limits(segment.ramp, limits) })
    and (every i in 1..segments.size { can_follow(segments[i - 1].ramp, segments[i].ramp) })
}

pub spec fn is_within_limits(ramp: Ramp, limits: Limits) -> Bool {
  max_rate = if ramp.direction == :climb { limits.max_climb } else { limits.max_cool }
  ramp.target.fired <= limits.max_temperature
    and ramp.target.ceiling <= limits.max_temperature
    and ramp.rate.fired <= max_rate
    and ramp.rate.ceiling <= max_rate
}

pub spec fn can_follow(previous: Ramp, next: Ramp) -> Bool {
  (if next.direction == :climb {
    next.target.fired >= previous.target.fired
  } else {
    next.target.fired <= previous.target.fired
  }) and not overshoots(next, previous.hold_setpoint())
}

pub fn check(take segments: List<Segment>, limits: Limits) -> Plan {
  claim succeeds == is_safe(old segments, limits)
  claim if succeeds { result.segments == old segments and result.limits == limits }

  if segments.is_empty() {
    fail Mistake { line_number: none, message: "the schedule is empty" }
  }

  for index, segment in segments {
    previous = segments.get(index - 1)?.ramp
    problem = limit_problem(segment.ramp, limits) else order_problem(previous, segment.ramp)
    if problem is some(message) { fail Mistake { line_number: segment.line_number, message } }
  }

  Plan { segments, limits }
}

fn limit_problem(ramp: Ramp, limits: Limits) -> Text? {
  claim (result is none) == is_within_limits(ramp, limits)

  if first_above(limits.max_temperature, ramp.target) is some(target) {
    (given, limit) = (format_degrees(target), format_degrees(limits.max_temperature))
    return "{given} is above the kiln's limit of {limit}"
  }

  max_rate = limits.max_rate(ramp.direction)
  rate = try first_above(max_rate, ramp.rate)
  (given, limit) = (format_degrees(rate), format_degrees(max_rate))
  "the kiln can't {ramp.direction.name} at {given}/h, as its limit is {limit}/h"
}

// A refusal gives the number that would have been fired, unless rounding took that within the
// limit.
fn first_above(limit: Degrees, number: Rounded) -> Degrees? {
  if number.fired > limit { return number.fired }
  if number.ceiling > limit { number.ceiling } else { none }
}

fn order_problem(previous: Ramp?, next: Ramp) -> Text? {
  claim (result is none)
    == if previous is some(ramp) { can_follow(ramp, next) } else { next.direction == :climb }

  last = previous else {
    return if next.direction == :climb { none } else { "a schedule has to begin with a climb" }
  }

  is_backward = match next.direction {
    :climb => next.target.fired < last.target.fired
    :cool => next.target.fired > last.target.fired
  }

  (from, to) = (format_degrees(last.target.fired), format_degrees(next.target.fired))
  move = "can't {next.direction.name} from {from} to {to}"
  if is_backward { return move }

  // A climb to 1,220.7 holds at 1,220, which a cool to 1,220.3 would have overshot from the start.
  if next.can_start_from(last.hold_setpoint()) { return none }
  "{move}, as the register has no value between them"
}
