// Generated schedules for the two models. They stay near 1,024, where the register's steps go from
// 0.5 to 1.
import ../limits { Limits }
import ../plan { Plan }
import ../schedule

pub type Millis = Int where 0 <= it <= 3000
pub type Target = Int where 10_200 <= it <= 10_280  // in tenths of a degree
pub type Pace = Int where 500 <= it <= 3600
pub data Leg { target: Target, rate: Pace, hold: Millis }
pub type Legs = List<Leg> where 1 <= it.size <= 8

// Returns none if rounding keeps one leg from following another.
pub fn plan_of(legs: Legs, limits: Limits) -> Plan? {
  var text = "", previous = 0
  for leg in legs {
    verb = if leg.target >= previous { "climb" } else { "cool" }
    text += "{verb} {leg.rate}/h to {leg.target / 10}.{leg.target % 10} hold {leg.hold}ms\n"
    previous = leg.target
  }

  plan.check(schedule.parse(text, limits), limits) catch mistake {
    expect mistake.message.ends_with("the register has no value between them")
    return none
  }
}
