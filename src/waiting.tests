import io
import ./fake_kernel { FakeKernel, Script, during }
import ./parser

const every_second = Schedule { interval: 1s, deadline: 60s }

// Returns how the wait ends, and when.
fn run(line: Str, scripts: [Script], schedule: Schedule = every_second) -> (Verdict, Duration) {
  plan = parser.parse(line.words().map(word => "{word}"))
  origin = Clock.monotonic()
  verdict = wait(FakeKernel.new(scripts), plan, schedule)
  (verdict, Clock.monotonic() - origin)
}

test "a wait ends at the first sample after an exit" {
  expect run("7 exited", [Script { pid: 7, life: during(0s, 2.5s) }]) == (:met, 3s)
  expect run("7 exited", []) == (:met, 0s)
}

test "the last sample is taken at the deadline" {
  deadline = each(0s, 300ms, 2.2s, 2.7s, 3s)
  expect run("7 exited", [Script { pid: 7 }], Schedule { interval: 1s, deadline })
    == (:timed_out, deadline)
}

test "a new process with the same ID isn't the one that was named" {
  reused = [Script { pid: 7, life: during(0s, 2.2s) }, Script { pid: 7, life: during(2.4s) }]
  expect run("7 running for 10s", reused) == (:impossible, 3s)
  expect run("7 exited", reused) == (:met, 3s)
  expect run("7 exited for 5s", [Script { pid: 7, life: during(2s) }]) == (:met, 5s)
}

test "a process that can't be read restarts the clock, and hasn't exited" {
  flaky = [Script { pid: 7, hidden: [during(3s, 4s)] }]
  expect run("7 running for 5s", flaky) == (:met, 9s)
  expect run("7 exited", flaky) == (:timed_out, 60s)
}

test "a process that can't be read at the start is an error" {
  expect run("7 exited", [Script { pid: 7, hidden: [during(0s)] }]) fails io.Error {
    reason: :denied,
    ..,
  }
}

test "a sample is missed when it's late by a whole interval, and at least half a second" {
  expect not every_second.is_gap(2s) and every_second.is_gap(2.001s)
  fast = Schedule { interval: 10ms, deadline: 60s }
  expect not fast.is_gap(510ms) and fast.is_gap(511ms)
}
