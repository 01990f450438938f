fn complaint(text: Str) -> Text {
  _ = parse(text) catch mistake { return "{mistake.line_number else 0}: {mistake.message}" }
  "accepted"
}

test "a schedule is a list of ramps, each with an optional hold" {
  expect parse("# glaze\nclimb 100/h to 1,220.5 hold 1h30m\ncool 7.5/h to 800\n") == [
    Segment {
      line_number: 2,
      ramp: Ramp { direction: :climb, rate: 100, target: 1220.5 },
      hold: 90m,
    },
    Segment { line_number: 3, ramp: Ramp { direction: :cool, rate: 7.5, target: 800 }, hold: 0s },
  ]
}

// Some editors write a CR alone, and some write U+2028 for Shift-Return.
test "a comment doesn't swallow the segment on the next line" {
  ending = each("\r", "\u{2028}")
  expect parse("climb 333/h to 804 # fuse{ending}cool 55/h to 427 # anneal{ending}").size == 2
}

type Seconds = Int where 0 <= it <= 1_000_000_000

test "any ramp and hold read back as they're written" (ramp: Ramp, seconds: Seconds) {
  move = "{ramp.direction.name} {lines.show(ramp.rate)}/h to {lines.show(ramp.target)}"
  hold = "{seconds / 3600}h{seconds / 60 % 60}m{seconds % 60}s"
  expect parse("{move} hold {hold}") == [Segment { line_number: 1, ramp, hold: seconds * 1s }]
}

test complaint {
  "\nhold 20m"                => `2: expected a line like "climb 100/h to 600 hold 20m"`
  "climb 100/h to 600 hold"   => `1: expected a line like "climb 100/h to 600 hold 20m"`
  "heat 100/h to 600"         => `1: expected "climb" or "cool", but found "heat"`
  "climb 100/m to 600"        => `1: expected a rate like 100/h, but found "100/m"`
  "climb 0/h to 600"          => "1: a rate has to be above 0"
  "climb 1/h to 600F"         => `1: "600F" isn't a number from 0 to 65,504 with at most one decimal place`
  "climb 1/h to 600 hold 20"  => `1: expected a time like 20m or 1h30m, but found "20"`
  "climb 1/h to 600 hold -5m" => `1: expected a time like 20m or 1h30m, but found "-5m"`
}
