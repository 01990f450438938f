import ./limits { Waiting }

const basic = Limits { max_temperature: 1300, max_climb: 300, max_cool: 112.5, runaway: 40 }
const patient = Limits { ..basic, waiting: Waiting { lag: 5, max_wait: 10m } }

fn complaint(text: Str, limits: Limits = basic) -> Text {
  _ = parse(text, limits) catch mistake { return "{mistake.line_number else 0}: {mistake.message}" }
  "accepted"
}

test "a schedule is a list of ramps, each with an optional hold" {
  expect parse("# glaze\nclimb 100/h to 1,220.5 hold 1h30m\ncool 7.5/h to 800\n", basic) == [
    Segment {
      line_number: 2,
      ramp: Ramp { direction: :climb, rate: 100, target: 1220.5 },
      hold: 90m,
    },
    Segment { line_number: 3, ramp: Ramp { direction: :cool, rate: 7.5, target: 800 }, hold: 0s },
  ]
}

// Some editors write a CR alone, and some write U+2028 for Shift-Return.
test "a comment doesn't swallow the segment on the next line" {
  ending = each("\r", "\u{2028}")
  expect parse("climb 333/h to 804 # fuse{ending}cool 55/h to 427 # anneal{ending}", basic).size
    == 2
}

test "full stands for the kiln's limit in that direction" {
  expect parse("climb full to 804\ncool full to 482 hold 1h", patient)
    == parse("climb 300/h to 804\ncool 112.5/h to 482 hold 1h", patient)
}

test "full needs a lag, and a limit above 0" {
  text = "climb full to 804\ncool full to 482"
  expect complaint(text) == `1: "full" can't be used, as the kiln file has no lag`
  expect complaint(text, Limits { ..patient, max_climb: 0 })
    == `1: "full" can't be used, as the kiln's max_climb is 0`
  expect complaint(text, Limits { ..patient, max_cool: 0 })
    == `2: "full" can't be used, as the kiln's max_cool is 0`
}

type Seconds = Int where 0 <= it <= 1_000_000_000

test "any ramp and hold read back as they're written" (ramp: Ramp, seconds: Seconds) {
  move = "{ramp.direction.name} {lines.show(ramp.rate)}/h to {lines.show(ramp.target)}"
  hold = "{seconds / 3600}h{seconds / 60 % 60}m{seconds % 60}s"
  expect parse("{move} hold {hold}", basic)
    == [Segment { line_number: 1, ramp, hold: seconds * 1s }]
}

test complaint {
  "\nhold 20m"                => `2: expected a line like "climb 100/h to 600 hold 20m"`
  "climb 100/h to 600 hold"   => `1: expected a line like "climb 100/h to 600 hold 20m"`
  "heat 100/h to 600"         => `1: expected "climb" or "cool", but found "heat"`
  "climb 100/m to 600"        => `1: expected a rate like 100/h, but found "100/m"`
  "climb 0/h to 600"          => "1: a rate has to be above 0"
  "climb 1/h to 600F"         => `1: "600F" isn't a number from 0 to 65,504 with at most one decimal place`
  "climb 1/h to 600 hold 20"  => `1: expected a time like 20m or 1h30m, but found "20"`
  "climb 1/h to 600 hold -5m" => `1: expected a time like 20m or 1h30m, but found "-5m"`
}
