// Checks generated firings from the controller's side, on a machine with an unsteady clock.
import half { F16 }
import ../controller { Controller, Input, Output }
import ../firing { expect_safe_ending, fire, quick }
import ../journal { Journal, MemoryLog }
import ../operator { Operator, Request }
import ./legs { Legs, Millis, plan_of }

with Journal = MemoryLog {}

// What a wait really does: it may run late, or be cut short by a request.
type Hiccup = late(Millis) | early(Request)

// A machine with an unsteady clock, whose kiln is always exactly at its setpoint. It notes each
// change of setpoint as the controller would see it, by a clock that stops during a pause.
type Bench {
  hiccups: List<Hiccup>,
  write_time: Duration,
  time: Duration = 0s,
  is_paused: Bool = false,
  running_time: Duration = 0s,
  word: u16 = 0x63F8,  // 1,020
  changes: List<(Duration, F64)> = [(0s, 1020.0)],
  off_at: Duration = 0s,
}

fn Bench.pass(edit self, time: Duration) {
  @time += time
  if not @is_paused { @running_time += time }
}

fn Bench.ask(edit self, request: Request) -> Operator.wait {
  @is_paused = match request {
    :pause => true
    :resume => false
    :toggle_pause => not @is_paused
    :stop => @is_paused
  }

  :asked(request)
}

Bench is Controller {
  fn read(self, register: Input) -> Controller.read {
    :word(if register == :thermocouple { @word } else { 0 })
  }

  fn write(edit self, register: Output, word: u16) -> Controller.write {
    // A write may take effect at any point in its time, so alternate between the two ends.
    began_at = @running_time
    @pass(@write_time)
    lands_at = if @changes.size % 2 == 0 { began_at } else { @running_time }
    if register == :element and word == 0 { @off_at = began_at }
    if register == :setpoint and word != @word {
      expect not @is_paused
      @word = word
      @changes.push((lands_at, F64(F16.from_bits(word).to_f32())))
    }

    :done
  }
}

Bench is Operator {
  fn now(self) -> Duration { @time }

  fn wait(edit self, time: Duration) -> Operator.wait {
    match @hiccups.pop() {
      some(:early(request)) => {
        @pass(time / 2)
        return @ask(request)
      }
      some(:late(millis)) => @pass(time + millis * 1ms)
      none => @pass(time)
    }

    // Once the hiccups run out, this ends any pause.
    if @hiccups.is_empty() { @ask(:resume) } else { :elapsed }
  }
}

test "no change overshoots, beats its rate or cuts a hold short, however unsteady the clock is" (
  legs: Legs,
  hiccups: List<Hiccup>,
  write_millis: Millis,
) {
  checked = plan_of(legs, quick) else return
  var bench = Bench { hiccups, write_time: write_millis * 1ms }
  outcome = with Controller, Operator = edit bench { fire(checked) }
  expect outcome.abort is none or hiccups.has(:early(:stop))
  expect_safe_ending()

  // Each leg's changes run until the next half float along would be past its target.
  var at = 0, holds = 0s  // the holds that the current setpoint has to last for
  for index, leg in legs {
    target = F64(leg.target) / 10.0
    is_climb = index == 0 or leg.target >= legs[index - 1].target
    loop {
      (since, from) = bench.changes[at]
      next = if is_climb {
        from + if from >= 1024.0 { 1.0 } else { 0.5 }
      } else {
        from - if from > 1024.0 { 1.0 } else { 0.5 }
      }

      if if is_climb { next > target } else { next < target } { break }
      (time, to) = bench.changes.get(at + 1) else {
        expect outcome.abort == :stopped
        return
      }

      expect if is_climb { from < to <= target } else { target <= to < from }
      expect (to - from).abs() * 3600e6 <= F64(leg.rate * (time - since - holds).micros())
      at += 1
      holds = 0s
    }

    holds += leg.hold * 1ms
  }

  expect at == bench.changes.size - 1
  expect bench.off_at - bench.changes[at].0 >= holds or outcome.abort == :stopped
}
