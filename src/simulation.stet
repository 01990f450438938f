// A kiln, its controller and an operator, on a clock that jumps ahead in place of waiting.
import half { F16 }
import ./controller { Controller, Input, Output }
import ./limits { Limits }
import ./lines { parse_degrees, format_degrees }
import ./operator { Operator, Request }
import ./setpoint { Degrees }

pub type Breakdown =
  | open_thermocouple
  | shorted_thermocouple
  | stuck_thermocouple
  | stuck_relay
  | dead_element
  | unplugged

pub type Happening = ask(Request) | break_down(Breakdown)
pub data Cue { at: Duration, happening: Happening }

const room_temperature = 20.0

// How much faster than its stated limits the kiln can really heat and cool, unless it's given
// speeds.
const headroom = 2.0

// Degrees an hour, written as in a kiln's limits.
pub data Speed { degrees: Degrees }

pub Speed is Shown {
  fn text(self) -> Text { format_degrees(@degrees) }
}

pub Speed is FromText {
  misfit = "must be a number from 0 to 65,504 with at most one decimal place"

  fn read(text: Str) -> Speed? { Speed { degrees: try parse_degrees(text) } }
}

pub type Simulation {
  climbs: F64,      // degrees an hour
  cools: F64,       // degrees an hour
  cues: List<Cue>,  // those still to come, the latest first
  time: Duration = 0s,
  temperature: F64,
  setpoint: F64 = 0.0,
  is_element_on: Bool = false,
  breakdown: Breakdown? = none,
}

pub fn Simulation.new(
  limits: Limits,
  cues: [Cue],
  temperature: F64 = room_temperature,
  climbs: Speed? = none,
  cools: Speed? = none,
) -> Simulation {
  Simulation {
    climbs: top_speed(climbs, limits.max_climb),
    cools: top_speed(cools, limits.max_cool),
    cues: cues.sorted_by(cue => cue.at).reversed(),
    temperature,
  }
}

fn top_speed(given: Speed?, limit: Degrees) -> F64 {
  if given is some(speed) { F64(speed.degrees) } else { headroom * F64(limit) }
}

// The kiln moves toward the setpoint as fast as it can, and never gets colder than the room.
fn Simulation.run_until(edit self, time: Duration) {
  hours = (time - @time).float_seconds() / 3600.0
  hottest = @temperature + @climbs * hours
  coldest = max(@temperature - @cools * hours, min(@temperature, room_temperature))

  @time = time
  @temperature = if @breakdown == :stuck_thermocouple {
    @temperature  // Nothing but the reading shows it, so the kiln may as well stand still.
  } else if @breakdown == :stuck_relay {
    hottest
  } else if @breakdown == :dead_element or not @is_element_on {
    coldest
  } else {
    max(coldest, min(@setpoint, hottest))
  }
}

pub Simulation is Controller {
  fn read(self, register: Input) -> Controller.read {
    if @breakdown == :unplugged { return :failed }
    :word(match register {
      :thermocouple => F16.from_f64(@temperature).bits()
      :status if @breakdown == :open_thermocouple => controller.open_bit
      :status if @breakdown == :shorted_thermocouple => controller.shorted_bit
      :status => 0
    })
  }

  fn write(edit self, register: Output, word: u16) -> Controller.write {
    if @breakdown == :unplugged { return :failed }
    match register {
      :setpoint => @setpoint = F64(F16.from_bits(word).to_f32())
      :element => @is_element_on = word == controller.element_on
    }

    :done
  }
}

pub Simulation is Operator {
  fn now(self) -> Duration { @time }

  fn wait(edit self, time: Duration) -> Operator.wait {
    end = @time + time
    while @cues.last() is some(cue) and cue.at <= end {
      _ = @cues.pop()
      @run_until(max(cue.at, @time))
      match cue.happening {
        :ask(request) => return :asked(request)
        :break_down(breakdown) => @breakdown = breakdown
      }
    }

    @run_until(end)
    :elapsed
  }
}
