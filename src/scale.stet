// A schedule's numbers, which may be in Fahrenheit, and the Celsius that they stand for.
import ./lines { parse_degrees }
import ./setpoint { Degrees }

pub type Scale = celsius | fahrenheit

// A rate or a temperature as it's written.
pub data Number { amount: Degrees, scale: Scale }

const freezing_point: Degrees = 32

// Just what a number stands for in Celsius, counted in ninths of a tenth so that none is rounded.
pub spec fn Number.ninths_as_rate(self) -> Int {
  if @scale == :celsius { 9 * @amount.units } else { 5 * @amount.units }
}

pub spec fn Number.ninths_as_temperature(self) -> Int {
  if @scale == :celsius { 9 * @amount.units } else { 5 * (@amount.units - 320) }
}

// Whether `tenths` is the whole number that's nearest to `ninths` / 9.
spec fn is_nearest(tenths: Int, ninths: Int) -> Bool { -4 <= 9 * tenths - ninths <= 4 }

pub fn read_number(word: Str) -> Number? {
  claim if result is some(number) { (number.scale == :fahrenheit) == word.ends_with("F") }

  if word.strip_suffix("F") is some(digits) {
    return Number { amount: try parse_degrees(digits), scale: :fahrenheit }
  }

  Number { amount: try parse_degrees(word), scale: :celsius }
}

// Returns none below 32F, as Degrees can't be negative.
pub fn Number.celsius_temperature(self) -> Degrees? {
  claim match @scale {
    :celsius => result == @amount
    :fahrenheit => if result is some(celsius) {
      @amount >= 32 and is_nearest(celsius.units, (@amount.units - 320) * 5)
    } else {
      @amount < 32
    }
  }

  if @scale == :celsius { return @amount }
  five_ninths(try Degrees.of(@amount - freezing_point))
}

pub fn Number.celsius_rate(self) -> Degrees {
  claim match @scale {
    :celsius => result == @amount
    :fahrenheit => is_nearest(result.units, @amount.units * 5)
  }

  // Rounding never turns a slow rate into none, or 0F/h into one that's allowed.
  claim (result > 0) == (@amount > 0)

  if @scale == :celsius { @amount } else { five_ninths(@amount) }
}

// To the nearest tenth. A ninth is never halfway, so there are no ties.
fn five_ninths(degrees: Degrees) -> Degrees { (degrees * 5).div(9, :half_up) }

// Rounding never turns a climb into a cool, or a cool into a climb.
pub proof fn temperatures_keep_their_order(low: Number, high: Number) {
  claim if low.scale == high.scale
      and low.amount <= high.amount
      and low.celsius_temperature() is some(a)
      and high.celsius_temperature() is some(b) {
    a <= b
  }
}
