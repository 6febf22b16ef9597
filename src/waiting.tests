// When a wait ends, and what it reports. The files named waiting_*.tests each take one kind of
// check.
import io
import ./fake_kernel { FakeKernel, FakeProcess, during }
import ./fake_wait { every_second, explanation, outcome_of, plan_of, run, sampler_for }
import ./lookup

test "a wait ends at the first sample after an exit" {
  expect run("7 exited", [FakeProcess { pid: 7, life: during(0s, 2.5s) }]) == (:met, 3s)
  expect run("7 exited", []) == (:met, 0s)
}

test "the last sample is taken at the deadline" {
  deadline = each(0s, 300ms, 2.2s, 2.7s, 3s)
  expect run("7 exited", [FakeProcess { pid: 7 }], Schedule { interval: 1s, deadline })
    == (:timed_out, deadline)
}

test "a new process with the same ID isn't the one that was named" {
  reused = [
    FakeProcess { pid: 7, life: during(0s, 2.2s) },
    FakeProcess { pid: 7, life: during(2.4s) },
  ]
  expect run("7 running for 10s", reused) == (:impossible, 3s)
  expect run("7 exited", reused) == (:met, 3s)
  expect run("7 exited for 5s", [FakeProcess { pid: 7, life: during(2s) }]) == (:met, 5s)
}

test "a process that can't be read restarts the clock, and hasn't exited" {
  flaky = [FakeProcess { pid: 7, hidden: [during(3s, 4s)] }]
  expect run("7 running for 5s", flaky) == (:met, 9s)
  expect run("7 exited", flaky) == (:timed_out, 60s)
}

test "a process that can't be read at the start is an error" {
  expect run("7 exited", [
    FakeProcess { pid: 7, hidden: [during(0s)] },
  ]) fails lookup.Refusal.unreadable(io.error("/proc/7", :denied))
}

test "a sample is missed when it's late by a whole interval, and at least half a second" {
  expect not every_second.is_gap(2s) and every_second.is_gap(2.001s)
  fast = Schedule { interval: 10ms, deadline: 60s }
  expect not fast.is_gap(510ms) and fast.is_gap(511ms)
}

test "a timeout names the step that is unmet" {
  processes = [FakeProcess { pid: 7 }, FakeProcess { pid: 8, life: during(0s, 5s) }]
  expect explanation("8 running for 2s then ( 7 exited or 9 running ) then 8 exited", processes)
    == """
      timed out after 1m0s
        unmet  in order
        met      8 running for 2s
        unmet    any of
        unmet      7 exited: importer (7) is still running
        never      9 running: 9 has exited
        later    8 exited
      """
}

test "a step that was never sampled in its turn says so" {
  expect explanation("7 exited then 8 exited", [FakeProcess { pid: 7, life: during(0s, 3s) }], 3s)
    == """
      timed out after 3s
        unmet  in order
        met      7 exited
        unmet    8 exited: it holds, but only counts from the next sample
      """
}

test "an impossible wait names the step to blame, even before its turn" {
  processes = [FakeProcess { pid: 7 }, FakeProcess { pid: 8, life: during(0s, 5s) }]
  expect explanation("7 exited then 8 running for 1s", processes) == """
    impossible after 5s
      never  in order
      unmet    7 exited: importer (7) is still running
      never    8 running for 1s: 8 has exited
    """
}

test "a wait is impossible once the ways that are left contradict themselves" {
  processes = [FakeProcess { pid: 7 }, FakeProcess { pid: 8, life: during(0s, 5s) }]
  line = each(
    "7 exited and 7 running or 8 busy",
    "7 exited then ( 7 running or 8 busy )",
    "7 exited then ( 7 running or 8 busy or 9 busy )",
    "( 8 busy or 7 exited ) then 7 running for 2s",
    "8 running then 7 running and ( 7 exited or 8 busy )",
  )

  expect outcome_of(line, processes).headline
    == `impossible after 5s: "7 exited" rules out "7 running"`
}

test "a wait goes on while one way is left that doesn't contradict itself" {
  processes = [
    FakeProcess { pid: 7, computes: [during(9s)] },
    FakeProcess { pid: 8, life: during(0s, 5s) },
  ]
  expect run("7 exited and 7 running or 8 busy or 7 busy", processes) == (:met, 10s)
  expect run("7 quiet and 8 quiet then 7 busy", processes) == (:met, 10s)
}

test "a running clock says what last restarted it" {
  processes = [FakeProcess { pid: 7, hidden: [during(3s, 4s)] }]
  expect explanation(
    "7 running for 5s and ( 7 running and 8 exited ) for 4s and 7 exited",
    processes,
    9s,
  ) == """
    timed out after 9s
      unmet  all of
      met      7 running for 5s
      met      for 4s
      met        all of
      met          7 running
      met          8 exited
      unmet    7 exited: importer (7) is still running
    """
  expect explanation("7 running for 5s or 7 exited", processes, 6s) == """
    timed out after 6s
      unmet  any of
      unmet    7 running for 5s: held for 2s; at 3s, can't read /proc/7: access is denied
      unmet    7 exited: importer (7) is still running
    """
}

test "a wait that can't meet its deadline says how much time it lacks" {
  expect explanation("7 running for 5s", [FakeProcess { pid: 7, hidden: [during(3s, 4s)] }], 6s)
    == """
      out of time after 3s: needs at least 5s more, and has 3s
        unmet  7 running for 5s: can't read /proc/7: access is denied
      """
}

test "a name stays with the process that had it at the start" {
  restarted = [
    FakeProcess { pid: 7, life: during(0s, 2.2s) },
    FakeProcess { pid: 8, life: during(2.4s) },
  ]
  expect run("importer running for 10s", restarted) == (:impossible, 3s)
}

test "a name that matches nothing has exited, and meets no other check" {
  expect run("improter exited", [FakeProcess { pid: 7 }]) == (:met, 0s)
  expect explanation("improter running", [FakeProcess { pid: 7 }])
    == "impossible after 0s\n  never  improter running: no process is named improter"
}

test "progress is reported only when something changes" {
  host = FakeKernel.new([FakeProcess { pid: 7, life: during(0s, 4s) }])
  plan = plan_of("7 exited then 7 exited for 9s")
  sampler = sampler_for(plan, host)
  var headlines = List<Text>()
  _ = wait(host, plan, sampler, every_second, outcome => headlines.push(outcome.headline))
  expect headlines == ["still waiting after 0s", "still waiting after 4s"]
}

test "a wait that's canceled has no verdict, and says what's unmet" {
  ending = tasks.within(2.5s, () => outcome_of("7 exited", [FakeProcess { pid: 7 }]))
  :cut_short(outcome) = ending else panic("process 7 never exits")
  expect outcome.verdict is none and outcome.headline == "still waiting after 2s"
  expect outcome.lines[0].detail == "importer (7) is still running"
}

test "slow samples count, unless they take longer than the interval" {
  expect run("7 quiet for 5s", [FakeProcess { pid: 7, delay: 1s }]) == (:met, 9s)
  expect explanation("7 quiet for 5s", [FakeProcess { pid: 7, delay: 2s }])
    .ends_with("a sample came too late for the --interval")
}
