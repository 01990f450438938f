import ./limits { no_lag }
import ./lines { verdict_of }
import ./schedule

fn plan_verdict(text: Str) -> Text {
  verdict_of(() => check(schedule.parse(text, no_lag), no_lag))
}

test "a schedule may go right up to each limit, and no further" {
  expect plan_verdict("climb 300/h to 1300\ncool 150/h to 0") == "accepted"
  expect plan_verdict("climb 300/h to 1300.1") == "1: 1,300.1 is above the kiln's limit of 1,300"
  expect plan_verdict("climb 300.1/h to 600")
    == "1: the kiln can't climb at 300.1/h, as its limit is 300/h"
  expect plan_verdict("climb 300/h to 600\ncool 150.1/h to 500")
    == "2: the kiln can't cool at 150.1/h, as its limit is 150/h"
}

test "each ramp has to lead on from the one before" {
  expect plan_verdict("# nothing") == "0: the schedule is empty"
  expect plan_verdict("cool 50/h to 500") == "1: a schedule has to begin with a climb"
  expect plan_verdict("climb 50/h to 600\nclimb 50/h to 500") == "2: can't climb from 600 to 500"
  expect plan_verdict("climb 50/h to 600\ncool 50/h to 700") == "2: can't cool from 600 to 700"
  expect plan_verdict("climb 50/h to 1220.7\nclimb 50/h to 1220.7 hold 5m") == "accepted"
}

test "a ramp is refused if the hold before it was rounded past its target" {
  expect plan_verdict("climb 50/h to 1220.7\ncool 50/h to 1220") == "accepted"
  expect plan_verdict("climb 50/h to 1220.7\ncool 50/h to 1220.3")
    == "2: can't cool from 1,220.7 to 1,220.3, as the register has no value between them"
  expect plan_verdict("climb 50/h to 1250\ncool 50/h to 1220.3\nclimb 50/h to 1220.7")
    == "3: can't climb from 1,220.3 to 1,220.7, as the register has no value between them"
}

type Celsius = Int where 2 <= it <= 30_000  // in tenths
type Nudge = Int where -3 <= it <= 3
type Limit = max_temperature | max_climb | max_cool

fn tenths(count: Int) -> Degrees {
  lines.parse_degrees("{count / 10}.{count % 10}") else panic("it's in range")
}

test "a Fahrenheit number near a limit is refused just when it's above it, by a number that is" (
  which: Limit,
  limit: Celsius,
  nudge: Nudge,
) {
  degrees = max(limit * 9 / 5 + nudge, 2)
  roomy = Limits { max_temperature: 9999, max_climb: 9999, max_cool: 9999, runaway: 40 }
  (text, limits) = match which {
    :max_temperature =>
      ("climb 9F/h to {tenths(degrees + 320)}F", Limits { ..roomy, max_temperature: tenths(limit) })
    :max_climb =>
      ("climb {tenths(degrees)}F/h to 212F", Limits { ..roomy, max_climb: tenths(limit) })
    :max_cool => (
      "climb 9F/h to 212F\ncool {tenths(degrees)}F/h to 32F",
      Limits { ..roomy, max_cool: tenths(limit) },
    )
  }

  _ = check(schedule.parse(text, limits), limits) catch mistake {
    numbers = mistake.message.words().filter_map(word => lines.parse_degrees(word.cut('/').0))
    expect degrees * 5 > limit * 9
    expect numbers is [given, named] and named == tenths(limit) and given > named
    return
  }

  expect degrees * 5 <= limit * 9
}
