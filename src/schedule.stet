// Reads a schedule, which has a line such as `climb 100/h to 600 hold 20m` for each segment.
import time
import ./lines { Line }
import ./ramp { Direction, Ramp, Rate }

// A ramp, and the hold that follows it.
pub data Segment { line_number: Int, ramp: Ramp, hold: Duration }

pub fn parse(text: Str) -> List<Segment> { lines.split(text).map(line => parse_segment(line)) }

fn parse_segment(line: Line) -> Segment {
  match line.words {
    [verb, rate, "to", target] => Segment {
      line_number: line.number,
      ramp: parse_ramp(line, verb, rate, target),
      hold: 0s,
    }
    [verb, rate, "to", target, "hold", hold] => Segment {
      line_number: line.number,
      ramp: parse_ramp(line, verb, rate, target),
      hold: parse_hold(line, hold),
    }
    else => fail line.mistake("expected a line like \"climb 100/h to 600 hold 20m\"")
  }
}

fn parse_ramp(line: Line, verb: Str, rate: Str, target: Str) -> Ramp {
  direction = Direction.from_name(verb)
    else fail line.mistake("expected \"climb\" or \"cool\", but found \"{verb}\"")
  per_hour = rate.strip_suffix("/h")
    else fail line.mistake("expected a rate like 100/h, but found \"{rate}\"")

  Ramp {
    direction,
    rate: Rate.of(line.degrees(per_hour)) else fail line.mistake("a rate has to be above 0"),
    target: line.degrees(target),
  }
}

fn parse_hold(line: Line, word: Str) -> Duration {
  if time.parse_duration(word) is some(hold) and hold >= 0s { return hold }
  fail line.mistake("expected a time like 20m or 1h30m, but found \"{word}\"")
}
