test parse_degrees {
  "0"       => 0
  "600"     => 600
  "1220.5"  => 1220.5
  "1,220.5" => 1220.5
  "65,504"  => 65_504
  "65504.1" => none
  "600,5"   => none
  "0,600"   => none
  "600.25"  => none
  "1.220"   => none
  "1.200"   => none
  "600."    => none
  "-5"      => none
  "1e3"     => none
  "1.0e3"   => none
  ""        => none
}

test "a number reads back as it's shown" (degrees: Degrees) {
  expect parse_degrees(show(degrees)) == degrees
}

test "comments and blank lines are skipped, but still counted" {
  expect split("\u{FEFF}# a title\r\n\r\n  a\tb # why\r\nc")
    == [Line { number: 3, words: ["a", "b"] }, Line { number: 4, words: ["c"] }]
}
