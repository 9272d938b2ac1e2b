// These tests run the real main on a fake terminal. Time is simulated, so waiting takes no time.
import sockets { FakeSignals }
import system { FakeEnv, FakeLog, FakeStdin, FakeStdout }
import tasks
import unix { FakeTerminal }

with Env = FakeEnv.new(),
  Log = FakeLog.new(),
  Signals = FakeSignals.new(),
  Stdin = FakeStdin { input: [], stays_open: true },
  Stdout, Console = FakeStdout.new(),
  Terminal = FakeTerminal.new()

test "q twice quits a job, and the terminal is put back" {
  // If a q were lost, the program would rightly keep running.
  run_as_written()
  Stdin.after(1s, "\r ")
  Stdin.after(2s, "qq")
  expect main() == 0 and Terminal.mode is :normal
  expect Stdout.out.contains("SLEDGE")
}

test "Ctrl-C isn't a success" {
  run_as_written()
  Stdin.after(1s, "\x03")
  expect main() == 130
}

test "the terminal is put back after SIGTERM" {
  run_as_written()  // If the signal were lost, the program would rightly keep running.
  Signals.after(1s, :term)
  _ = main()
  expect Terminal.mode is :normal and Signals.exit_signal == :term
}

test "it says so if there's no terminal" {
  Terminal.attached = false
  expect main() == 1 and Log.lines.any(line => line.contains("can't use the terminal"))
}

// A terminal that takes no output between these times, as after Scroll Lock.
type FrozenTerminal { from: MonotonicTime, until: MonotonicTime }

FrozenTerminal is Stdout {
  forward write, flush

  fn write_unbuffered(self, data: [u8], more_ms: Int) -> Stdout.write_unbuffered {
    now = Clock.monotonic()
    if @from <= now < @until { _ = tasks.sleep(@until - now) }
    Stdout.write_unbuffered(data, more_ms)
  }
}

// Strikes once, and has the terminal freeze for a while. Returns the game as it is `after` that.
fn played_through_freeze(from: Duration, length: Duration, after: Duration) -> App {
  run_as_written()
  Stdin.after(1s, "\r ")
  Stdin.after(1s + from + length + after, "\x03")  // Q would pause it.

  var app = App.new()
  start = Clock.monotonic() + 1s + from
  with Stdout = FrozenTerminal { from: start, until: start + length } {
    _ = run_on_screen(edit app)
  }

  app
}

test "a swing doesn't land while the terminal is frozen" {
  job = played_through_freeze(from: 100ms, length: 10s, after: 100ms).job
  expect job.helper.swing() is not none and job.last_impact == :hand(2)
}

test "however the terminal freezes, at most 0.1 seconds go by unseen, and the game then goes on" {
  from = each(100ms, 790ms, 1300ms, 1810ms)
  length = each(0s, 60ms, 300ms, 520ms, 3s)

  // A player may well keep pressing keys at a frozen screen.
  if each(false, true) {
    for press in 1..length / 70ms { Stdin.after(1s + from + 70ms * press, "j") }
  }

  seen = from + 500ms
  frame_time = 20ms  // A freeze is only noticed at the next frame, and so is its end.
  clock = played_through_freeze(from, length, after: 500ms).job.clock
  expect seen - frame_time <= clock <= seen + min(length, 100ms + frame_time)
}

test "P pauses the game behind a frozen terminal" {
  Stdin.after(3s, "p")
  expect played_through_freeze(from: 100ms, length: 5s, after: 1s).is_paused
}

test "Q pauses the game behind a frozen terminal" {
  Stdin.after(3s, "q")
  expect played_through_freeze(from: 100ms, length: 5s, after: 1s).is_paused
}

test "Tab skips the fire behind a frozen terminal, unless a swing has yet to be seen" {
  (from, is_swinging) = each((100ms, true), (1300ms, false))
  Stdin.after(3s, "f\t")
  job = played_through_freeze(from, length: 5s, after: 100ms).job
  expect job.is_in_fire() == is_swinging and (job.helper.swing() is not none) == is_swinging
  expect (job.clock < 5s) == is_swinging
}
