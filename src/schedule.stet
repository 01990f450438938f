// Reads a schedule, which has a line such as `climb 100/h to 600 hold 20m` for each segment.
import time
import ./limits { Limits }
import ./lines { Line }
import ./ramp { Direction, Ramp, Rate, Rounded }
import ./scale { Number, Scale, is_ceiling, read_number }

// A ramp, and the hold that follows it. The ramp is in Celsius, however it was written.
pub data Segment { line_number: Int, ramp: Ramp, hold: Duration }

// A segment's rate is its second word, and its temperature is its fourth.
spec fn has_fahrenheit(line: Line) -> Bool {
  line.words is [_, rate, _, target, ..] and (rate.ends_with("F/h") or target.ends_with("F"))
}

spec fn has_celsius(line: Line) -> Bool {
  line.words is [_, rate, _, target, ..]
    and ((rate != "full" and not rate.ends_with("F/h")) or not target.ends_with("F"))
}

spec fn is_mixed(written: [Line]) -> Bool {
  (any line in written { has_fahrenheit(line) }) and (any line in written { has_celsius(line) })
}

// Whether a ramp's hold doesn't pass the temperature that's written, in whichever scale, and its
// ceiling is that temperature's.
spec fn keeps_to_target(ramp: Ramp, word: Str) -> Bool {
  read_number(word) is some(target)
    and not target.is_passed_by(ramp.direction, ramp.target.fired)
    and is_ceiling(ramp.target.ceiling, target.ninths_as_temperature())
}

spec fn keeps_to_rate(ramp: Ramp, word: Str) -> Bool {
  word == "full"
    or (word.strip_suffix("/h") is some(per_hour)
      and read_number(per_hour) is some(rate)
      and 9 * ramp.rate.fired.units <= rate.ninths_as_rate()
      and is_ceiling(ramp.rate.ceiling, rate.ninths_as_rate()))
}

spec fn keeps_to(segment: Segment, line: Line) -> Bool {
  line.words is [_, rate, _, target, ..]
    and keeps_to_rate(segment.ramp, rate)
    and keeps_to_target(segment.ramp, target)
}

// The limits only say what a rate of `full` stands for. `plan.check` holds a schedule to them.
pub fn parse(text: Str, limits: Limits) -> List<Segment> {
  claim if succeeds { not is_mixed(lines.split(text)) }

  // A firing keeps to its ramps, so this makes it keep to the numbers that were written.
  claim if succeeds {
    result.size == lines.split(text).size
      and every at in 0..result.size { keeps_to(result[at], lines.split(text)[at]) }
  }

  written = lines.split(text)
  check_one_scale(written)
  written.map(line => parse_segment(line, limits))
}

spec fn uses_scale(written: [Line], wanted: Scale) -> Bool {
  any line in written { scales(line).has(wanted) }
}

// A forgotten F would melt the glass.
fn check_one_scale(written: [Line]) {
  claim succeeds == not (uses_scale(written, :fahrenheit) and uses_scale(written, :celsius))

  var first: Scale? = none
  for at, line in written {
    invariant uses_scale(written[..at], :fahrenheit) == (first == :fahrenheit)
    invariant uses_scale(written[..at], :celsius) == (first == :celsius)

    for found in scales(line) {
      if first is none { first = found }
      if found is not none and found != first {
        fail line.mistake("the schedule mixes Fahrenheit and Celsius")
      }
    }
  }
}

// The scales of a line's rate and temperature. `full` has none, and nor has anything that
// `parse_segment` can't read as a number.
fn scales(line: Line) -> [Scale?; 2] {
  match line.words {
    [_, rate, "to", target] | [_, rate, "to", target, "hold", _] => [
      rate_scale(rate),
      read_number(target)?.scale,
    ]
    else => [none, none]
  }
}

fn rate_scale(word: Str) -> Scale? { read_number(try word.strip_suffix("/h"))?.scale }

fn parse_segment(line: Line, limits: Limits) -> Segment {
  claim if succeeds { keeps_to(result, line) }

  // No number gets past `check_one_scale` unseen.
  claim if succeeds {
    has_fahrenheit(line) == scales(line).has(:fahrenheit)
      and has_celsius(line) == scales(line).has(:celsius)
  }

  (ramp, hold) = match line.words {
    [verb, rate, "to", target] => (parse_ramp(line, verb, rate, target, limits), 0s)
    [verb, rate, "to", target, "hold", duration] =>
      (parse_ramp(line, verb, rate, target, limits), parse_hold(line, duration))
    else => fail line.mistake("expected a line like \"climb 100/h to 600 hold 20m\"")
  }

  Segment { line_number: line.number, ramp, hold }
}

fn parse_ramp(line: Line, verb: Str, rate: Str, target: Str, limits: Limits) -> Ramp {
  direction = Direction.from_name(verb)
    else fail line.mistake("expected \"climb\" or \"cool\", but found \"{verb}\"")

  Ramp {
    direction,
    rate: if rate == "full" { full_rate(line, direction, limits) } else { parse_rate(line, rate) },
    target: parse_target(line, direction, target),
  }
}

fn parse_rate(line: Line, word: Str) -> Rate {
  per_hour = word.strip_suffix("/h")
    else fail line.mistake("expected a rate like 100/h, but found \"{word}\"")
  number = parse_number(line, per_hour)
  if number.amount == 0 { fail line.mistake("a rate has to be above 0") }
  Rate.of(number.celsius_rate())
    else fail line.mistake("a rate has to be at least 0.1/h in Celsius, but found \"{word}\"")
}

fn parse_target(line: Line, direction: Direction, word: Str) -> Rounded {
  parse_number(line, word).celsius_target(direction)
    else fail line.mistake("a temperature can't be below 32F, but found \"{word}\"")
}

fn parse_number(line: Line, word: Str) -> Number {
  read_number(word) else fail line.not_a_number(word)
}

// No kiln keeps to its limit all the way, so this needs a firing that waits for it.
fn full_rate(line: Line, direction: Direction, limits: Limits) -> Rate {
  if limits.waiting is none {
    fail line.mistake("\"full\" can't be used, as the kiln file has no lag")
  }

  Rate.of(Rounded.exactly(limits.max_rate(direction)))
    else fail line.mistake("\"full\" can't be used, as the kiln's max_{direction.name} is 0")
}

fn parse_hold(line: Line, word: Str) -> Duration {
  if time.parse_duration(word) is some(hold) and hold >= 0s { return hold }
  fail line.mistake("expected a time like 20m or 1h30m, but found \"{word}\"")
}
