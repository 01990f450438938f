// What a schedule and a kiln's limits have in common: lines of words, comments and numbers.
import ./setpoint { Degrees, Tenths }

pub data Line { number: Int, words: List<Text> }

// Something that's wrong with one of those files. It has no line if it's about the whole file.
pub data Mistake { line_number: Int?, message: Text }

// An editor may show any of these as the end of a line. CR LF comes first, so that it counts once.
const line_breaks: [Str] = ["\r\n", "\r", "\u{B}", "\u{C}", "\u{85}", "\u{2028}", "\u{2029}"]

// Returns the lines that have words. A comment runs from # to the end of its line.
pub fn split(text: Str) -> List<Line> {
  var plain: Text = text.trim_prefix("\u{FEFF}")
  for line_break in line_breaks { plain = plain.replace(line_break, "\n") }

  var lines = List<Line>()
  for index, line in plain.lines() {
    words: List<Text> = line.cut('#').0.words().map(word => copy word)
    if not words.is_empty() { lines.push(Line { number: index + 1, words }) }
  }

  lines
}

pub fn Line.mistake(self, message: Str) -> Mistake { Mistake { line_number: @number, message } }

pub fn Line.degrees(self, word: Str) -> Degrees {
  parse_degrees(word) else fail @not_a_number(word)
}

pub fn Line.not_a_number(self, word: Str) -> Mistake {
  @mistake("\"{word}\" isn't a number from 0 to 65,504 with at most one decimal place")
}

// Commas have to separate thousands, and a point has one digit after it. That keeps 600,5 from
// being taken for 6,005, and 1.200 for 1.2.
pub fn parse_degrees(word: Str) -> Degrees? {
  (whole, fraction) = word.cut('.')
  units = try whole.replace(",", "").parse_digits(10)
  if whole.contains(",") and whole != units.with_commas() { return none }
  if fraction is some(digit) and digit.size != 1 { return none }
  Degrees.of(try Tenths.read("{units}.{fraction else "0"}"))
}

// Writes a number as a person would, such as 1,220 or 600.5.
pub fn format_degrees(degrees: Degrees) -> Text {
  degrees.text().without_trailing_zeros().with_commas()
}
