import ./limits { Waiting }
import ./lines { verdict_of }
import ./ramp { celsius_ramp }
import ./setpoint { Degrees }

const basic = Limits { max_temperature: 1300, max_climb: 300, max_cool: 112.5, runaway: 40 }
const patient = Limits { ..basic, waiting: Waiting { lag: 5, max_wait: 10m } }

fn schedule_verdict(text: Str, limits: Limits = basic) -> Text {
  verdict_of(() => parse(text, limits))
}

test "a schedule is a list of ramps, each with an optional hold" {
  expect parse("# glaze\nclimb 100/h to 1,220.5 hold 1h30m\ncool 7.5/h to 800\n", basic) == [
    Segment { line_number: 2, ramp: celsius_ramp(:climb, 100, 1220.5), hold: 90m },
    Segment { line_number: 3, ramp: celsius_ramp(:cool, 7.5, 800), hold: 0s },
  ]
}

// Some editors write a CR alone, and some write U+2028 for Shift-Return.
test "a comment doesn't swallow the segment on the next line" {
  ending = each("\r", "\u{2028}")
  expect parse("climb 333/h to 804 # fuse{ending}cool 55/h to 427 # anneal{ending}", basic).size
    == 2
}

test "full stands for the kiln's limit in that direction" {
  expect parse("climb full to 804\ncool full to 482 hold 1h", patient)
    == parse("climb 300/h to 804\ncool 112.5/h to 482 hold 1h", patient)
}

test "full needs a lag, and a limit above 0" {
  text = "climb full to 804\ncool full to 482"
  expect schedule_verdict(text) == `1: "full" can't be used, as the kiln file has no lag`
  expect schedule_verdict(text, Limits { ..patient, max_climb: 0 })
    == `1: "full" can't be used, as the kiln's max_climb is 0`
  expect schedule_verdict(text, Limits { ..patient, max_cool: 0 })
    == `2: "full" can't be used, as the kiln's max_cool is 0`
}

type Seconds = Int where 0 <= it <= 1_000_000_000
type AboveZero = Degrees where it > 0

test "any ramp and hold read back as they're written" (
  direction: Direction,
  rate: AboveZero,
  target: Degrees,
  seconds: Seconds,
) {
  move = "{direction.name} {lines.format_degrees(rate)}/h to {lines.format_degrees(target)}"
  hold = "{seconds / 3600}h{seconds / 60 % 60}m{seconds % 60}s"
  expect parse("{move} hold {hold}", basic)
    == [Segment { line_number: 1, ramp: celsius_ramp(direction, rate, target), hold: seconds * 1s }]
}

test schedule_verdict {
  "\nhold 20m"                => `2: expected a line like "climb 100/h to 600 hold 20m"`
  "climb 100/h to 600 hold"   => `1: expected a line like "climb 100/h to 600 hold 20m"`
  "heat 100/h to 600"         => `1: expected "climb" or "cool", but found "heat"`
  "climb 100/m to 600"        => `1: expected a rate like 100/h, but found "100/m"`
  "climb 0/h to 600"          => "1: a rate has to be above 0"
  "climb 1/h to 600C"         => `1: "600C" isn't a number from 0 to 65,504 with at most one decimal place`
  "climb 1/h to 600 hold 20"  => `1: expected a time like 20m or 1h30m, but found "20"`
  "climb 1/h to 600 hold -5m" => `1: expected a time like 20m or 1h30m, but found "-5m"`
}

// All of each segment but its ceilings.
fn as_fired(text: Str) -> List<(Int, Direction, Degrees, Degrees, Duration)> {
  parse(text, patient).map(segment => {
    ramp = segment.ramp
    (segment.line_number, ramp.direction, ramp.rate.fired, ramp.target.fired, segment.hold)
  })
}

test "a schedule in Fahrenheit reads as its Celsius numbers, and full goes with it" {
  expect as_fired("climb 400F/h to 1,225F hold 45m\ncool full to 900F hold 1h")
    == as_fired("climb 222.2/h to 662.8 hold 45m\ncool 112.5/h to 482.2 hold 1h")
  expect as_fired("climb full to 212F\ncool 0.2F/h to 32F")
    == as_fired("climb 300/h to 100\ncool 0.1/h to 0")
}

const not_a_number = "isn't a number from 0 to 65,504 with at most one decimal place"
const not_a_segment = `expected a line like "climb 100/h to 600 hold 20m"`

// The line comes second, in a schedule that's in Fahrenheit.
fn fahrenheit_verdict(line: Str) -> Text { schedule_verdict("climb 400F/h to 1,225F\n{line}") }

test fahrenheit_verdict {
  "cool 90F/h to 31.9F"        => `2: a temperature can't be below 32F, but found "31.9F"`
  "cool 0F/h to 900F"          => "2: a rate has to be above 0"
  "cool 90f/h to 900F"         => "2: \"90f\" {not_a_number}"
  "cool 90F/h to 900f"         => "2: \"900f\" {not_a_number}"
  "cool 90°F/h to 900F"        => "2: \"90°F\" {not_a_number}"
  "cool 90F/h to 900°F"        => "2: \"900°F\" {not_a_number}"
  "cool 90F/h to 9,00F"        => "2: \"9,00F\" {not_a_number}"
  "cool 90 F/h to 900F"        => "2: {not_a_segment}"
  "cool 90F/h to 900 F"        => "2: {not_a_segment}"
  "cool 90/hF to 900F"         => `2: expected a rate like 100/h, but found "90/hF"`
  "cool fullF to 900F"         => `2: expected a rate like 100/h, but found "fullF"`
  "cool 90F/h to 900F hold 20" => `2: expected a time like 20m or 1h30m, but found "20"`
  "cool 90F/h to 900F # 482"   => "accepted"
}

const mixes = "the schedule mixes Fahrenheit and Celsius"

test "a mix is refused at its first line in the other scale, ahead of any other mistake" {
  expect schedule_verdict("climb 1/h to 600F") == "1: {mixes}"
  expect schedule_verdict("climb 100/h to 600\ncool 50/h to 20F") == "2: {mixes}"
  expect schedule_verdict("climb 100F/h to 600F\ncool 0/h to 500F") == "2: {mixes}"
  expect schedule_verdict("climb full to 600F\nrest\n\ncool 50F/h to 500\ncool 5/h to 4")
    == "4: {mixes}"
}

test "a Celsius schedule's first mistake is the one that's named, even with a stray F after it" {
  expect schedule_verdict("climb 0/h to 600 # 1,112F\nrest\ncool 5/h to F")
    == "1: a rate has to be above 0"
}

// With no scale for its rate, a line says `full`.
data Marks { rate: Scale?, target: Scale, has_hold: Bool }

fn mark(unit: Scale) -> Text {
  if unit == :fahrenheit { "F" } else { "" }
}

test "a schedule is accepted exactly when its numbers are all in one scale" (written: List<Marks>) {
  var text = "", numbers = List<(Int, Scale)>()
  for index, line in written {
    rate = if line.rate is some(unit) { "90{mark(unit)}/h" } else { "full" }
    text += "climb {rate} to 900{mark(line.target)}{if line.has_hold { " hold 1h" } else { "" }}\n"
    if line.rate is some(unit) { numbers.push((index + 1, unit)) }
    numbers.push((index + 1, line.target))
  }

  stray = numbers.first_where(number => number.1 != numbers[0].1)
  expect schedule_verdict(text, patient)
    == if stray is some((line_number, _)) { "{line_number}: {mixes}" } else { "accepted" }
}
