// Returns the line and the message of the mistake that `read_file` finds, or else "accepted".
pub fn verdict_of<T>(read_file: fn() -> T fails Mistake) -> Text {
  _ = read_file() catch mistake { return "{mistake.line_number else 0}: {mistake.message}" }
  "accepted"
}

test parse_degrees {
  "0"       => 0
  "600"     => 600
  "1220.5"  => 1220.5
  "1,220.5" => 1220.5
  "65,504"  => 65_504
  "65504.1" => none
  "600,5"   => none
  "0,600"   => none
  "600.25"  => none
  "1.220"   => none
  "1.200"   => none
  "600."    => none
  "600.,"   => none
  "-5"      => none
  "1e3"     => none
  "1.0e3"   => none
  ""        => none
}

test "a number reads back as it's shown" (degrees: Degrees) {
  expect parse_degrees(format_degrees(degrees)) == degrees
}

test "a comma is only accepted where a number is shown with one" (degrees: Degrees) {
  whole = "{degrees.units / 10}"
  number = each(whole, "{whole}.", "{whole}.{degrees.units % 10}")
  at = each(0..=number.size)
  word = "{number[..at]},{number[at..]}"
  if parse_degrees(word) is some(parsed) {
    expect word == format_degrees(parsed) or word == "{format_degrees(parsed)}.0"
  }
}

test "comments and blank lines are skipped, but still counted" {
  expect split("\u{FEFF}# a title\r\n\r\n  a\tb # why\r\nc")
    == [Line { number: 3, words: ["a", "b"] }, Line { number: 4, words: ["c"] }]
}

// These are the line breaks that Unicode calls mandatory.
table Ending          | characters: Str {
  line_feed           | "\n"
  carriage_return     | "\r"
  both                | "\r\n"
  vertical_tab        | "\u{B}"
  form_feed           | "\u{C}"
  next_line           | "\u{85}"
  line_separator      | "\u{2028}"
  paragraph_separator | "\u{2029}"
}

data Written { has_words: Bool, has_comment: Bool, ending: Ending }

test "every line's words are found under its own number, however the lines end" (
  written: List<Written>,
) {
  var text = "", expected = List<Line>()
  for index, line in written {
    number = index + 1
    text += if line.has_words { "line {number}" } else { " " }
    if line.has_comment { text += "# 600 °C" }
    text += line.ending.characters
    if line.has_words { expected.push(Line { number, words: ["line", "{number}"] }) }
  }

  expect split(text) == expected
}
