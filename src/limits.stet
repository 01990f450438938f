// Reads a kiln's limits, from a file that has a line such as `max_temperature 1,300` for each.
import time
import ./lines { Line, Mistake, parse_degrees, format_degrees }
import ./ramp { Direction }
import ./setpoint { Degrees }

pub data Limits {
  max_temperature: Degrees,
  max_climb: Degrees,  // an hour
  max_cool: Degrees,   // an hour
  runaway: Degrees,    // how far the kiln may be from the setpoint
  waiting: Waiting? = none,
}

// When a firing waits for the kiln, and when it gives up.
pub data Waiting {
  lag: Degrees,        // how far the kiln may trail the setpoint before it's behind
  max_wait: Duration,  // how long it may be behind without a break
}

pub fn Limits.max_rate(self, direction: Direction) -> Degrees {
  match direction {
    :climb => @max_climb
    :cool => @max_cool
  }
}

type Name = max_temperature | max_climb | max_cool | runaway | lag | max_wait

// No default would be safe for all kilns, so the first four limits are required, and without the
// other two nothing waits.
pub fn parse(text: Str) -> Limits {
  var named = Set<Name>(), given = Map<Name, Degrees>(), max_wait: Duration? = none
  for line in lines.split(text) {
    [word, number] = line.words else fail line.mistake("expected a line like \"max_climb 300\"")
    name = Name.from_name(word) else fail line.mistake("there's no limit called \"{word}\"")
    if not named.add(name) { fail line.mistake("{word} is given twice") }
    match name {
      :lag => given[name] = parse_lag(line, number)
      :max_wait => max_wait = parse_max_wait(line, number)
      else => given[name] = line.degrees(number)
    }
  }

  Limits {
    max_temperature: required(given, :max_temperature),
    max_climb: required(given, :max_climb),
    max_cool: required(given, :max_cool),
    runaway: required(given, :runaway),
    waiting: check_waiting(given.get(:lag), max_wait, required(given, :runaway)),
  }
}

fn required(given: Map<Name, Degrees>, name: Name) -> Degrees {
  given.get(name) else fail file_mistake("{name.name} is missing")
}

fn parse_lag(line: Line, word: Str) -> Degrees {
  if parse_degrees(word) is some(lag) and lag > 0 { return lag }
  fail line.mistake("lag has to be a number above 0, like 5 or 2.5, but found \"{word}\"")
}

fn parse_max_wait(line: Line, word: Str) -> Duration {
  if time.parse_duration(word) is some(max_wait) and max_wait > 0s { return max_wait }
  fail line.mistake("max_wait has to be a time above 0, like 10m, but found \"{word}\"")
}

fn check_waiting(given_lag: Degrees?, given_max_wait: Duration?, runaway: Degrees) -> Waiting? {
  if given_lag is none and given_max_wait is none { return none }
  lag = given_lag else fail file_mistake("max_wait is given without lag")
  max_wait = given_max_wait else fail file_mistake("lag is given without max_wait")
  if lag >= runaway {
    (given, margin) = (format_degrees(lag), format_degrees(runaway))
    fail file_mistake("lag has to be below runaway, but {given} isn't below {margin}")
  }

  Waiting { lag, max_wait }
}

fn file_mistake(message: Str) -> Mistake { Mistake { line_number: none, message } }
