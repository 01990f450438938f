import ./schedule

const studio = Limits { max_temperature: 1300, max_climb: 300, max_cool: 150, runaway: 40 }

fn complaint(text: Str) -> Text {
  _ = check(schedule.parse(text, studio), studio) catch mistake {
    return "{mistake.line_number else 0}: {mistake.message}"
  }

  "accepted"
}

test "a schedule may go right up to each limit, and no further" {
  expect complaint("climb 300/h to 1300\ncool 150/h to 0") == "accepted"
  expect complaint("climb 300/h to 1300.1") == "1: 1,300.1 is above the kiln's limit of 1,300"
  expect complaint("climb 300.1/h to 600")
    == "1: the kiln can't climb at 300.1/h, as its limit is 300/h"
  expect complaint("climb 300/h to 600\ncool 150.1/h to 500")
    == "2: the kiln can't cool at 150.1/h, as its limit is 150/h"
}

test "each ramp has to lead on from the one before" {
  expect complaint("# nothing") == "0: the schedule is empty"
  expect complaint("cool 50/h to 500") == "1: a schedule has to begin with a climb"
  expect complaint("climb 50/h to 600\nclimb 50/h to 500") == "2: can't climb from 600 to 500"
  expect complaint("climb 50/h to 600\ncool 50/h to 700") == "2: can't cool from 600 to 700"
  expect complaint("climb 50/h to 1220.7\nclimb 50/h to 1220.7 hold 5m") == "accepted"
}

test "a ramp is refused if the hold before it was rounded past its target" {
  expect complaint("climb 50/h to 1220.7\ncool 50/h to 1220") == "accepted"
  expect complaint("climb 50/h to 1220.7\ncool 50/h to 1220.3")
    == "2: can't cool from 1,220.7 to 1,220.3, as the register has no value between them"
  expect complaint("climb 50/h to 1250\ncool 50/h to 1220.3\nclimb 50/h to 1220.7")
    == "3: can't climb from 1,220.3 to 1,220.7, as the register has no value between them"
}
