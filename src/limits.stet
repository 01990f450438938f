// Reads a kiln's limits, from a file that has a line such as `max_temperature 1,300` for each.
import ./lines { Mistake }
import ./setpoint { Degrees }

pub data Limits {
  max_temperature: Degrees,
  max_climb: Degrees,  // an hour
  max_cool: Degrees,   // an hour
  runaway: Degrees,    // how far the kiln may be from the setpoint
}

type Name = max_temperature | max_climb | max_cool | runaway

// Every limit is required, since no default would be safe for all kilns.
pub fn parse(text: Str) -> Limits {
  var given = Map<Name, Degrees>()
  for line in lines.split(text) {
    [word, number] = line.words else fail line.mistake("expected a line like \"max_climb 300\"")
    name = Name.from_name(word) else fail line.mistake("there's no limit called \"{word}\"")
    if given.has(name) { fail line.mistake("{word} is given twice") }
    given[name] = line.degrees(number)
  }

  Limits {
    max_temperature: required(given, :max_temperature),
    max_climb: required(given, :max_climb),
    max_cool: required(given, :max_cool),
    runaway: required(given, :runaway),
  }
}

fn required(given: Map<Name, Degrees>, name: Name) -> Degrees {
  given.get(name) else fail Mistake { line_number: none, message: "{name.name} is missing" }
}
