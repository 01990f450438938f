fn complaint(text: Str) -> Text {
  _ = parse(text) catch mistake { return "{mistake.line_number else 0}: {mistake.message}" }
  "accepted"
}

test "the limits can come in any order" {
  expect parse("runaway 40\nmax_cool 150.5\nmax_climb 300\nmax_temperature 1,300")
    == Limits { max_temperature: 1300, max_climb: 300, max_cool: 150.5, runaway: 40 }
}

test complaint {
  "max_temperature 1\nmax_climb 1\nmax_cool 1" => "0: runaway is missing"
  "runaway 40\nrunaway 50"                     => "2: runaway is given twice"
  "max_heat 40"                                => `1: there's no limit called "max_heat"`
  "runaway = 40"                               => `1: expected a line like "max_climb 300"`
}
