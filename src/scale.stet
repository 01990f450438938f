// A schedule's numbers, which may be in Fahrenheit, and the Celsius that they stand for.
import ./lines { parse_degrees }
import ./ramp { Direction, Rounded, hold_for }
import ./setpoint { Degrees, exact, exact_tenth, value }

pub type Scale = celsius | fahrenheit

// A rate or a temperature as it's written.
pub data Number { amount: Degrees, scale: Scale }

const freezing_point: Degrees = 32

// Just what a number stands for in Celsius, counted in ninths of a tenth so that none is rounded.
pub spec fn Number.ninths_as_rate(self) -> Int {
  if @scale == :celsius { 9 * @amount.units } else { 5 * @amount.units }
}

pub spec fn Number.ninths_as_temperature(self) -> Int {
  if @scale == :celsius { 9 * @amount.units } else { 5 * (@amount.units - 320) }
}

// Whether `tenths` is the whole number that's nearest to `ninths` / 9.
spec fn is_nearest(tenths: Int, ninths: Int) -> Bool { -4 <= 9 * tenths - ninths <= 4 }

// Whether `ceiling` is the lowest tenth that isn't below `ninths`.
pub spec fn is_ceiling(ceiling: Degrees, ninths: Int) -> Bool {
  0 <= 9 * ceiling.units - ninths < 9
}

// Whether a ramp to `target` would hold above this temperature on a climb, or below it on a cool.
pub spec fn Number.is_passed_by(self, direction: Direction, target: Degrees) -> Bool {
  held = 9 * value(hold_for(direction, target))
  match direction {
    :climb => held > @ninths_as_temperature() * exact_tenth
    :cool => held < @ninths_as_temperature() * exact_tenth
  }
}

pub fn read_number(word: Str) -> Number? {
  claim if result is some(number) { (number.scale == :fahrenheit) == word.ends_with("F") }

  if word.strip_suffix("F") is some(digits) {
    return Number { amount: try parse_degrees(digits), scale: :fahrenheit }
  }

  Number { amount: try parse_degrees(word), scale: :celsius }
}

// A ramp goes to the nearest tenth, unless its hold would pass this temperature. Returns none below
// 32F, as Degrees can't be negative.
pub fn Number.celsius_target(self, direction: Direction) -> Rounded? {
  claim (result is none) == (@scale == :fahrenheit and @amount < 32)
  claim if result is some(target) { is_ceiling(target.ceiling, @ninths_as_temperature()) }
  claim if result is some(target) {
    not @is_passed_by(direction, target.fired)
      and -9 < 9 * target.fired.units - @ninths_as_temperature() < 9
  }

  claim if result is some(target) {
    every nearest: Degrees {
      if is_nearest(nearest.units, @ninths_as_temperature()) {
        target.fired == nearest or @is_passed_by(direction, nearest)
      }
    }
  }

  if @scale == :celsius { return Rounded.exactly(@amount) }
  above_freezing = try Degrees.of(@amount - freezing_point)
  nearest = five_ninths(above_freezing, :half_up)
  ceiling = five_ninths(above_freezing, :ceiling)

  // This is how far the hold would be above the written temperature, which is 5/9 of
  // `above_freezing`. Only its sign matters, so both are multiplied by 9, as dividing would round.
  excess = 9 * value(hold_for(direction, nearest)) - 5 * exact(above_freezing)
  fired = match direction {
    :climb if excess > 0 => five_ninths(above_freezing, :floor)
    :cool if excess < 0 => ceiling
    else => nearest
  }

  Rounded { fired, ceiling }
}

// What's fired is rounded down, so that no ramp is faster than it was written. That leaves nothing
// of 0.1F/h.
pub fn Number.celsius_rate(self) -> Rounded {
  claim 0 <= @ninths_as_rate() - 9 * result.fired.units < 9
  claim (result.fired > 0) == (@amount > if @scale == :celsius { 0 } else { 0.1 })
  claim is_ceiling(result.ceiling, @ninths_as_rate())

  if @scale == :celsius { return Rounded.exactly(@amount) }
  Rounded { fired: five_ninths(@amount, :floor), ceiling: five_ninths(@amount, :ceiling) }
}

fn five_ninths(degrees: Degrees, rounding: Round) -> Degrees { (degrees * 5).div(9, rounding) }

// Rounding never puts two climbs, or two cools, in the wrong order.
pub proof fn targets_keep_their_order(low: Number, high: Number, direction: Direction) {
  claim if low.scale == high.scale
      and low.amount <= high.amount
      and low.celsius_target(direction) is some(a)
      and high.celsius_target(direction) is some(b) {
    a.fired <= b.fired
  }
}
