import io
import ./condition { Pid, Role }
import ./fake_kernel { FakeKernel, FakeProcess, HeldSocket, Period, during, hold, socket }
import ./fake_wait {
  every_second, explanation, in_a_storm, outcome_of, plan_of, run, run_on, sampler_for,
}
import ./lookup

test "a wait ends at the first sample after an exit" {
  expect run("7 exited", [FakeProcess { pid: 7, life: during(0s, 2.5s) }]) == (:met, 3s)
  expect run("7 exited", []) == (:met, 0s)
}

test "the last sample is taken at the deadline" {
  deadline = each(0s, 300ms, 2.2s, 2.7s, 3s)
  expect run("7 exited", [FakeProcess { pid: 7 }], Schedule { interval: 1s, deadline })
    == (:timed_out, deadline)
}

test "a new process with the same ID isn't the one that was named" {
  reused = [
    FakeProcess { pid: 7, life: during(0s, 2.2s) },
    FakeProcess { pid: 7, life: during(2.4s) },
  ]
  expect run("7 running for 10s", reused) == (:impossible, 3s)
  expect run("7 exited", reused) == (:met, 3s)
  expect run("7 exited for 5s", [FakeProcess { pid: 7, life: during(2s) }]) == (:met, 5s)
}

test "a process that can't be read restarts the clock, and hasn't exited" {
  flaky = [FakeProcess { pid: 7, hidden: [during(3s, 4s)] }]
  expect run("7 running for 5s", flaky) == (:met, 9s)
  expect run("7 exited", flaky) == (:timed_out, 60s)
}

test "a process that can't be read at the start is an error" {
  expect run("7 exited", [
    FakeProcess { pid: 7, hidden: [during(0s)] },
  ]) fails lookup.Refusal.unreadable(io.error("/proc/7", :denied))
}

test "a sample is missed when it's late by a whole interval, and at least half a second" {
  expect not every_second.is_gap(2s) and every_second.is_gap(2.001s)
  fast = Schedule { interval: 10ms, deadline: 60s }
  expect not fast.is_gap(510ms) and fast.is_gap(511ms)
}

test "a timeout names the step that is unmet" {
  processes = [FakeProcess { pid: 7 }, FakeProcess { pid: 8, life: during(0s, 5s) }]
  expect explanation("8 running for 2s then ( 7 exited or 9 running ) then 8 exited", processes)
    == """
      timed out after 1m0s
        unmet  in order
        met      8 running for 2s
        unmet    any of
        unmet      7 exited: importer (7) is still running
        never      9 running: 9 has exited
        later    8 exited
      """
}

test "a step that was never sampled in its turn says so" {
  expect explanation("7 exited then 8 exited", [FakeProcess { pid: 7, life: during(0s, 3s) }], 3s)
    == """
      timed out after 3s
        unmet  in order
        met      7 exited
        unmet    8 exited: it holds, but only counts from the next sample
      """
}

test "an impossible wait names the step to blame, even before its turn" {
  processes = [FakeProcess { pid: 7 }, FakeProcess { pid: 8, life: during(0s, 5s) }]
  expect explanation("7 exited then 8 running for 1s", processes) == """
    impossible after 5s
      never  in order
      unmet    7 exited: importer (7) is still running
      never    8 running for 1s: 8 has exited
    """
}

test "a wait is impossible once the ways that are left contradict themselves" {
  processes = [FakeProcess { pid: 7 }, FakeProcess { pid: 8, life: during(0s, 5s) }]
  line = each(
    "7 exited and 7 running or 8 busy",
    "7 exited then ( 7 running or 8 busy )",
    "7 exited then ( 7 running or 8 busy or 9 busy )",
    "( 8 busy or 7 exited ) then 7 running for 2s",
    "8 running then 7 running and ( 7 exited or 8 busy )",
  )

  expect outcome_of(line, processes).headline
    == `impossible after 5s: "7 exited" rules out "7 running"`
}

test "a wait goes on while one way is left that doesn't contradict itself" {
  processes = [
    FakeProcess { pid: 7, computes: [during(9s)] },
    FakeProcess { pid: 8, life: during(0s, 5s) },
  ]
  expect run("7 exited and 7 running or 8 busy or 7 busy", processes) == (:met, 10s)
  expect run("7 quiet and 8 quiet then 7 busy", processes) == (:met, 10s)
}

test "a running clock says what last restarted it" {
  processes = [FakeProcess { pid: 7, hidden: [during(3s, 4s)] }]
  expect explanation(
    "7 running for 5s and ( 7 running and 8 exited ) for 4s and 7 exited",
    processes,
    9s,
  ) == """
    timed out after 9s
      unmet  all of
      met      7 running for 5s
      met      for 4s
      met        all of
      met          7 running
      met          8 exited
      unmet    7 exited: importer (7) is still running
    """
  expect explanation("7 running for 5s or 7 exited", processes, 6s) == """
    timed out after 6s
      unmet  any of
      unmet    7 running for 5s: held for 2s; at 3s, can't read /proc/7: access is denied
      unmet    7 exited: importer (7) is still running
    """
}

test "a wait that can't meet its deadline says how much time it lacks" {
  expect explanation("7 running for 5s", [FakeProcess { pid: 7, hidden: [during(3s, 4s)] }], 6s)
    == """
      out of time after 3s: needs at least 5s more, and has 3s
        unmet  7 running for 5s: can't read /proc/7: access is denied
      """
}

test "a name stays with the process that had it at the start" {
  restarted = [
    FakeProcess { pid: 7, life: during(0s, 2.2s) },
    FakeProcess { pid: 8, life: during(2.4s) },
  ]
  expect run("importer running for 10s", restarted) == (:impossible, 3s)
}

test "a name that matches nothing has exited, and meets no other check" {
  expect run("improter exited", [FakeProcess { pid: 7 }]) == (:met, 0s)
  expect explanation("improter running", [FakeProcess { pid: 7 }])
    == "impossible after 0s\n  never  improter running: no process is named improter"
}

test "a process, its children and its tree each exit in their own time" {
  processes = [
    FakeProcess { pid: 7, life: during(0s, 9s) },
    FakeProcess { pid: 8, parent: 7, life: during(0s, 2s) },
    FakeProcess { pid: 9, parent: 8, life: during(1s, 4s) },
    FakeProcess { pid: 10, parent: 7, life: during(6s, 12s) },
  ]

  expect run("children of 7 exited", processes) == (:met, 4s)
  expect run("7 exited", processes) == (:met, 9s)
  expect run("tree of 7 exited", processes) == (:met, 12s)
  expect run("children of 7 running for 5s", processes) == (:met, 11s)
  expect run("children of 7 running for 7s", processes) == (:impossible, 12s)
}

test "a child that becomes hidden hasn't exited" {
  processes = [FakeProcess { pid: 7 }, FakeProcess { pid: 8, parent: 7, hidden: [during(1s)] }]
  expect run("children of 7 exited", processes) == (:timed_out, 60s)
}

test "a child that starts while another is hidden is followed" {
  processes = [
    FakeProcess { pid: 7, life: during(0s, 5s) },
    FakeProcess { pid: 8, parent: 7, life: during(0s, 10s), hidden: [during(1s)] },
    FakeProcess { pid: 9, parent: 7, life: during(2s, 20s) },
  ]

  expect run("tree of 7 exited", processes) == (:met, 20s)
}

test "a child that a sample listed with its parent is followed, whoever was hidden and when" {
  var processes = [
    FakeProcess { pid: 7, life: during(0s, each(4s, 8s)) },
    FakeProcess { pid: 8, parent: 7, life: during(0s, each(4s, 8s)) },
  ]

  start = each(1s, 2s, 3s)
  processes[each(0, 1)].hidden = [during(start, start + each(1s, 3s, 9s))]
  child = FakeProcess { pid: each(5, 9), parent: each(7, 8), life: during(2s, 20s) }
  expect run("{each("tree", "children")} of 7 exited", processes + [child]) == (:met, 20s)
}

// The user's shell, and the process that adopts the orphans of its session in place of process 1.
const shell = FakeProcess { pid: 3, parent: 2, session: 3, group: 3 }
const adopter = FakeProcess { pid: 2, session: 2 }

// A process that the shell's session has, and that starts in its group.
fn job(pid: Pid, parent: Int, life: Period) -> FakeProcess {
  FakeProcess { pid, name: "job", parent, session: shell.session, group: shell.group, life }
}

test "the family ends with its last stray, and nobody else holds it up" {
  root = FakeProcess { ..job(7, shell.pid, during(0s, 5s)), holds: [during(0s)] }
  child = FakeProcess { ..job(8, 7, during(0s, 2s)), group: 8 }
  subshell = job(4, shell.pid, during(0s, 4s))
  (start, group) = (each(-1s, 0.5s, 2.5s, 4.5s, 5.5s), each(3, 8, 50))
  parent = each(1, adopter.pid, shell.pid, subshell.pid)
  other = FakeProcess { ..job(20, parent, during(start, 20s)), group }

  // A group that has no process left can't be joined.
  if group == 8 and start > child.life.end { return }

  was_orphan = parent == 1 or parent == adopter.pid or (parent == subshell.pid and start > 3s)
  is_stray = 0s < start < root.life.end and group != 50 and was_orphan
  processes = [adopter, shell, subshell, root, child, other]
  expect run("tree of 7 {each("exited", "closed data.csv")} for 2s", processes)
    == (:met, if is_stray { 22s } else { 7s })
}

test "while a stray lives, only a member makes a check true, and no family is ruled out" {
  root = job(7, shell.pid, during(0s, each(1.5s, 1h)))
  stray = FakeProcess { ..job(20, 1, during(0.5s)), computes: [during(0s)], holds: [during(0s)] }
  test = each("running", "quiet", "busy", "opened data.csv", "closed data.csv", "exited")
  outcome = outcome_of("children of 7 {test} for 2s", [shell, root, stray])
  expect outcome.verdict == :too_late(2s)
  expect outcome.lines[0].detail.contains("job (20)") and outcome.lines[0].detail.contains("setsid")
}

test "a stray's descendants are strays, wherever they go" {
  processes = [shell, job(7, shell.pid, during(0s, 1s)), job(20, 1, during(0.5s, 4s))]
  child = FakeProcess { pid: 21, parent: 20, session: each(3, 21), life: during(2s, 6.5s) }
  grandchild = FakeProcess {
    ..child,
    pid: 22,
    parent: 21,
    group: 21,
    life: during(each(5s, 6.4s), 9s),
  }

  expect run("tree of 7 exited", processes + [child, grandchild]) == (:met, 9s)
}

test "a stray is followed while it, the root or another member is hidden" {
  var processes = [
    job(7, shell.pid, during(0s, 4s)),
    job(8, 7, during(0s, 4s)),
    job(20, 1, during(0.5s, 6s)),
  ]

  processes[each(0..3)].hidden = [during(each(1.5s, 3.5s), each(3.7s, 9s))]
  child = FakeProcess { pid: 21, parent: 20, life: during(1s, 20s) }
  expect run("tree of 7 exited", processes + [shell, child]) == (:met, 20s)
}

test "a stray that starts and moves on while every sample fails is followed" {
  processes = [
    shell,
    job(7, shell.pid, during(0s, 2s)),
    FakeProcess { ..job(8, 7, during(0s, 8s)), hidden: [during(1s)] },
    job(20, 1, during(1.5s, 4s)),
    FakeProcess { pid: 21, parent: 20, life: during(3s, 20s) },
  ]

  expect run("tree of 7 exited", processes) == (:met, 20s)
}

test "a stray is found even if the root is gone by the first sample" {
  processes = [shell, job(7, shell.pid, during(0s, 1s)), job(20, 1, during(0.5s, 9s))]
  host = FakeKernel.new(processes)
  plan = plan_of("tree of 7 exited")
  sampler = sampler_for(plan, host)
  _ = tasks.sleep(2s)
  expect wait(host, plan, sampler, every_second, _ => {}).headline == "met after 7s"
}

test "a stray is found in a group that its member made after the last sample" {
  stray = FakeProcess { ..job(20, 1, during(1.2s, 9s)), group: 7 }
  expect run("tree of 7 exited", [shell, job(7, shell.pid, during(0s, 1.5s)), stray]) == (:met, 9s)
}

test "a group isn't the family's once its ID is reused" {
  root = FakeProcess { pid: 7, life: during(0s, 1.2s) }
  successor = FakeProcess { pid: 7, life: during(1.4s) }
  orphan = FakeProcess { pid: 9, group: 7, life: during(1.6s) }
  expect run("tree of 7 exited", [root, successor, orphan]) == (:met, 2s)
}

test "an orphan in the family's own session is a member, and not a stray" {
  root = FakeProcess { pid: 7, session: 7 }
  orphan = FakeProcess { pid: 9, session: 7, group: 7, life: during(0.5s) }
  expect run("children of 7 quiet for 2s", [root, orphan]) == (:met, 4s)
}

test "a stray doesn't change an answer that doesn't depend on it" {
  root = FakeProcess { ..job(7, shell.pid, during(0s, 9s)), holds: [during(0s)] }
  worker = FakeProcess { ..job(8, 7, during(0s)), computes: [during(0s)] }
  processes = [shell, root, worker, job(20, 1, during(0.5s))]
  line = each("7 quiet", "children of 7 running", "tree of 7 busy", "tree of 7 opened data.csv")
  expect run("{line} for 3s", processes).0 == :met
  expect run("tree of 7 quiet", processes) == (:impossible, 9s)
}

test "members aren't quiet or done with a file until the stray has exited" {
  family = [job(7, shell.pid, during(0s)), job(8, 7, during(0s))]
  line = "{each("tree", "children")} of 7 {each("quiet", "closed data.csv")} for 3s"
  expect run(line, family + [shell, job(20, 1, during(0.5s, 9s))]) == (:met, 12s)
}

test "a sample that can't tell whether anyone is left is missing" {
  line = "tree of 7 {each("exited", "closed data.csv", "running for 2s", "opened nothing")}"
  outcome = in_a_storm(line, [FakeProcess { pid: 7, life: during(0s, 1s), holds: [during(0s)] }])
  expect outcome.verdict is some(:timed_out | :too_late(_))
  expect outcome.lines[0].detail == "processes were starting too fast to find them all"
}

test "a sample that may have missed a member still knows those that it found" {
  processes = [FakeProcess { pid: 7 }, FakeProcess { pid: 8, parent: 7 }]
  expect in_a_storm("( children of 7 running and 8 quiet ) for 5s", processes).verdict == :met
  expect in_a_storm("children of 7 quiet", processes).verdict == :timed_out
}

test "a sample that may have missed a member can't say that nobody has a file open" {
  outcome =
    in_a_storm("tree of 7 {each("opened", "closed")} data.csv for 2s", [FakeProcess { pid: 7 }])
  expect outcome.verdict == :too_late(2s)
  expect outcome.lines[0].detail == "processes were starting too fast to find them all"
}

test "work restarts the clock, even if it falls between two samples" {
  expect run("7 quiet for 5s", [FakeProcess { pid: 7 }]) == (:met, 6s)
  expect run("7 quiet for 5s", [FakeProcess { pid: 7, computes: [during(4.2s, 4.3s)] }])
    == (:met, 11s)
}

test "quiet isn't measured across a missing sample" {
  expect run("7 quiet for 5s", [FakeProcess { pid: 7, hidden: [during(3s, 4s)] }]) == (:met, 10s)
}

test "an exited process is never quiet" {
  processes = [FakeProcess { pid: 7, life: during(0s, 4s) }, FakeProcess { pid: 8, parent: 7 }]
  expect run("{each("7", "tree of 7")} quiet for 5s", processes) == (:impossible, 4s)
  expect run("{each("9", "tree of 9", "children of 9")} quiet", processes) == (:impossible, 0s)
}

test "a tree can't be quiet once its root has exited, even if a member can't be read" {
  processes = [
    FakeProcess { pid: 7, life: during(0s, 4s) },
    FakeProcess { pid: 8, parent: 7, hidden: [during(1s)] },
  ]
  expect run("tree of 7 quiet", processes) == (:impossible, 4s)
}

test "children have to be quiet all together, whatever their parent does" {
  processes = [
    FakeProcess { pid: 7, computes: [during(0s)] },
    FakeProcess { pid: 8, parent: 7, computes: [during(0s, 2s)] },
    FakeProcess { pid: 9, parent: 8, computes: [during(5s, 6s)] },
  ]

  expect run("children of 7 quiet for 5s", processes) == (:met, 12s)
  expect run("tree of 7 quiet for 5s", processes) == (:too_late(5s), 56s)
}

test "a child that starts or exits restarts the clock" {
  family = [FakeProcess { pid: 7 }, FakeProcess { pid: 8, parent: 7 }]
  visitor = FakeProcess { pid: 9, parent: 7, life: each(during(4s), during(0s, 4s)) }
  expect run("children of 7 quiet for 5s", family + [visitor]) == (:met, 10s)
  expect run("children of 7 quiet for 5s", [FakeProcess { pid: 7, reaps: [3.5s] }, family[1]])
    == (:met, 10s)
}

type Tenths = Int where 0 <= it <= 30

// A process that comes and goes. Its parent reaps it after a while, or never.
data Visit { start: Tenths, length: Tenths, unreaped: Tenths?, is_grandchild: Bool }

test "a child restarts the clock, however briefly it lives and whenever it's reaped" (
  visit: Visit,
) {
  start = 1.05s + visit.start * 100ms
  life = during(start, start + 1ms + visit.length * 10ms)
  unreaped = if visit.unreaped is some(tenths) { tenths * 100ms } else { 1h }
  var processes = [FakeProcess { pid: 7 }, FakeProcess { pid: 8, parent: 7 }]
  edit parent = processes[if visit.is_grandchild { 1 } else { 0 }]
  parent.reaps = [life.end + unreaped]
  visitor = FakeProcess { pid: 9, parent: parent.pid, life, unreaped }

  // The clock starts at the sample after the one that shows the last change.
  last_change = if visit.unreaped is none { life.end } else { life.end + unreaped }
  expect run("{each("children", "tree")} of 7 quiet for 5s", processes + [visitor])
    == (:met, last_change.round_down(1s) + 7s)
}

test "a stranger's zombie, or an old one, doesn't restart the clock" {
  zombie = each(
    FakeProcess { pid: 9, life: during(2.1s, 2.2s), unreaped: 1h },
    FakeProcess { pid: 9, parent: 7, life: during(-2s, -1s), unreaped: 1h },
  )
  expect run("children of 7 quiet for 5s", [
    FakeProcess { pid: 7 },
    FakeProcess { pid: 8, parent: 7 },
    zombie,
  ]) == (:met, 6s)
}

test "children aren't quiet when there are none" {
  processes = [
    FakeProcess { pid: 7, life: during(0s, 30s) },
    FakeProcess { pid: 8, parent: 7, life: during(0s, 2s) },
  ]
  expect run("children of 7 quiet for 5s", processes) == (:impossible, 30s)
  expect explanation("children of 7 quiet", [FakeProcess { pid: 7 }])
    == "timed out after 1m0s\n  unmet  children of 7 quiet: importer (7) has no running children"
}

test "busy then quiet waits for work that hasn't begun" {
  processes = [FakeProcess { pid: 7, computes: [during(20s, 25s)] }]
  expect run("7 busy then 7 quiet for 5s", processes) == (:met, 31s)
}

test "one child's work counts, even if another exits while it's being sampled" {
  processes = [
    FakeProcess { pid: 7 },
    FakeProcess { pid: 8, parent: 7, computes: [during(0s)], delay: 100ms },
    FakeProcess { pid: 9, parent: 7, life: during(1s, 1.15s) },
  ]

  expect run("children of 7 busy", processes) == (:met, 1.2s)
}

test "a stopped process is neither quiet nor busy" {
  expect run("7 quiet or 7 busy", [FakeProcess { pid: 7, stopped: [during(0s, 9s)] }]) == (:met, 9s)
}

const import_settles = "importer closed data.csv then children of importer quiet for 10s"

test "the spec's example: quiet before the file is closed doesn't count" {
  importer = FakeProcess { pid: 7, holds: [during(0s, 20s)] }
  worker = FakeProcess { pid: 8, name: "worker", parent: 7 }
  expect run(import_settles, [importer, worker]) == (:met, 31s)

  restless = FakeProcess { ..worker, computes: [during(25s, 26s), during(35.5s, 35.75s)] }
  expect run(import_settles, [importer, restless]) == (:met, 47s)
  expect explanation(import_settles, [importer, restless], 40s) == """
    out of time after 36s: needs at least 10s more, and has 4s
      unmet  in order
      met      importer closed data.csv
      unmet    children of importer quiet for 10s: worker (8) used 25% of a CPU
    """
}

test "a file is open while any of the group has it open" {
  processes = [
    FakeProcess { pid: 7, holds: [during(2s, 4s)] },
    FakeProcess { pid: 8, parent: 7, holds: [during(3s, 8s)] },
  ]

  expect run("7 opened data.csv then 7 closed data.csv", processes) == (:met, 4s)
  expect run("7 opened data.csv then tree of 7 closed data.csv", processes) == (:met, 8s)
}

test "a file is open until the last descriptor or mapping has gone, whoever has which" {
  var processes = [FakeProcess { pid: 7 }, FakeProcess { pid: 8, parent: 7 }]
  for period in [during(2s, 5s), during(5s, 8s)] {
    edit process = processes[each(0, 1)]
    if each(true, false) { process.maps.push(period) } else { process.holds.push(period) }
  }

  expect run("tree of 7 opened data.csv for 5s then tree of 7 closed data.csv", processes)
    == (:met, 8s)
  expect run("tree of 7 opened data.csv then tree of 7 closed data.csv", processes) == (:met, 8s)
}

test "an exited process has closed its files, and will open no more" {
  processes = [FakeProcess { pid: 7, life: during(0s, 3s), holds: [during(0s)] }]
  expect run("7 closed data.csv", processes) == (:met, 3s)
  expect run("7 opened data.csv for 5s", processes) == (:impossible, 3s)
}

test "a mistyped name or path isn't taken for a closed file" {
  expect run("7 closed dtaa.csv", [FakeProcess { pid: 7 }]) == (:timed_out, 60s)
  expect run("7 closed dtaa.csv", [FakeProcess { pid: 7, life: during(0s, 3s) }])
    == (:impossible, 3s)
  expect run("improter closed data.csv", [FakeProcess { pid: 7 }]) == (:impossible, 0s)
}

test "progress is reported only when something changes" {
  host = FakeKernel.new([FakeProcess { pid: 7, life: during(0s, 4s) }])
  plan = plan_of("7 exited then 7 exited for 9s")
  sampler = sampler_for(plan, host)
  var headlines = List<Text>()
  _ = wait(host, plan, sampler, every_second, outcome => headlines.push(outcome.headline))
  expect headlines == ["still waiting after 0s", "still waiting after 4s"]
}

test "a wait that's canceled has no verdict, and says what's unmet" {
  ending = tasks.within(2.5s, () => outcome_of("7 exited", [FakeProcess { pid: 7 }]))
  :cut_short(outcome) = ending else panic("process 7 never exits")
  expect outcome.verdict is none and outcome.headline == "still waiting after 2s"
  expect outcome.lines[0].detail == "importer (7) is still running"
}

test "slow samples count, unless they take longer than the interval" {
  expect run("7 quiet for 5s", [FakeProcess { pid: 7, delay: 1s }]) == (:met, 9s)
  expect explanation("7 quiet for 5s", [FakeProcess { pid: 7, delay: 2s }])
    .ends_with("a sample came too late for the --interval")
}

// A process that has every role on port 80 for a while.
fn on_port_80(process: FakeProcess, start: Duration = 0s, end: Duration = forever) -> FakeProcess {
  own = [socket(5, :listening(0), 80), socket(6, :established, 80, 80)]
  FakeProcess { ..process, sockets: own.map(held => hold(held, start, end)) }
}

test "a role is had while a member has the socket, from the first sample on" {
  role = each(Role.all).name
  processes = [
    on_port_80(FakeProcess { pid: 7 }, 0s, 2s),
    on_port_80(FakeProcess { pid: 8, parent: 7 }, 3s),
    on_port_80(FakeProcess { pid: 9 }),
  ]

  expect run("7 {role} 80", processes) == (:met, 0s)
  expect run("children of 7 {role} 80", processes) == (:met, 3s)
  expect run("tree of 7 {role} 80 for 4s", processes) == (:met, 7s)
  expect run("7 {role} 80 for 4s", processes).0 == :too_late(4s)
}

test "a role is impossible only once the subject is gone for good" {
  (scope, role) = (each("", "children of", "tree of"), each(Role.all).name)
  processes = [
    FakeProcess { pid: 7, life: during(0s, 3s) },
    on_port_80(FakeProcess { pid: 9, name: "other" }),
  ]
  expect run("{scope} 7 {role} 80", processes) == (:impossible, 3s)
  expect run("{scope} improter {role} 80", processes) == (:impossible, 0s)
}

test "a stray's sockets give its family no role, but keep that from being ruled out" {
  processes = [shell, job(7, shell.pid, during(0s, 1s)), on_port_80(job(20, 1, during(0.5s, 9s)))]
  line = "tree of 7 {each(Role.all).name} 80"
  expect run(line, processes) == (:impossible, 9s)
  expect explanation(line, processes, 5s).contains("job (20) is a stray")
}

test "a port is drained once no member serves it, though it's still listened on" {
  listener = hold(socket(4, :listening(0), 80))
  processes = [
    FakeProcess { pid: 7, sockets: [listener] },
    on_port_80(FakeProcess { pid: 8, parent: 7 }, 0s, 4s),
    on_port_80(FakeProcess { pid: 9 }),
  ]

  expect run("7 drained 80 and tree of 7 drained 81", processes) == (:met, 0s)
  expect run("tree of 7 drained 80 for 2s", processes) == (:met, 6s)
}

test "a subject with no members is drained, unless its name matches nothing" {
  scope = each("", "children of", "tree of")
  expect run("{scope} 7 drained 80", []) == (:met, 0s)
  expect run("{scope} improter drained 80", []) == (:impossible, 0s)
  expect run("children of 7 drained 80", [on_port_80(FakeProcess { pid: 7 })]) == (:met, 0s)
  expect run("7 drained 80", [on_port_80(FakeProcess { pid: 7, life: during(0s, 3s) })])
    == (:met, 3s)
}

test "a family isn't drained while a stray lives, or a member is unread or may have been missed" {
  line = "{each("tree", "children")} of 7 drained 80 for 3s"
  root = job(7, shell.pid, during(0s, each(2s, 1h)))
  expect run(line, [shell, root, job(20, 1, during(0.5s, 9s))]) == (:met, 12s)
  expect run(line, [root, FakeProcess { pid: 8, parent: 7, hidden: [during(1s, 9s)] }])
    == (:met, 12s)
  expect in_a_storm(line, [root]).verdict == :too_late(3s)
}

// Process 7 listens on port 80. Until 9s it always has a connection on the given port, each for
// 5ms. The table shows only those of every third second.
fn drained_beside(port: u16, lag: Duration) -> Duration {
  var sockets: List<HeldSocket> = [hold(socket(5, :listening(0), 80))]
  for turn in 0..1800 {
    brief = socket(10 + turn, :established, port, u16(4000 + turn))
    sockets.push(HeldSocket {
      ..hold(brief, turn * 5ms, (turn + 1) * 5ms),
      is_listed: turn / 200 % 3 == 1,
    })
  }

  host = FakeKernel.new([FakeProcess { pid: 7, sockets }], lag)
  (verdict, time) = run_on("7 drained 80", host, Schedule { interval: 500ms, deadline: 60s })
  expect verdict == :met
  time
}

test "brief connections hold up their own port alone, however few looks a sample has time for" {
  lag = each(10ms, 30ms, 60ms)
  expect 9s <= drained_beside(80, lag) <= 11s
  expect drained_beside(81, lag) < 9s
}

test "not reverses a test of the subject as a whole, and its report names a member" {
  worker = FakeProcess { pid: 8, name: "worker", parent: 7, life: during(0s, 4s) }
  active = on_port_80(FakeProcess { ..worker, computes: [during(0s)], holds: [during(0s)] })
  processes = [FakeProcess { pid: 7 }, active]
  (word, reason) = each(
    ("busy", "used 100% of a CPU"),
    ("opened data.csv", "has it open"),
    ("listening 80", "is listening on it"),
    ("serving 80", "has a connection from 127.0.0.1:80"),
    ("connected 80", "has a connection to 127.0.0.1:80"),
  )

  line = "{each("tree", "children")} of 7 not {word}"
  expect explanation(line, processes, 2s)
    == "timed out after 2s\n  unmet  {line}: worker (8) {reason}"
  expect run("{line} for 2s", processes) == (:met, 6s)
  expect run("7 not {word} and 8 busy", processes) == (:met, 1s)
  expect explanation("children of 7 not running", processes, 2s)
    .ends_with("worker (8) is still running")
}

test "not before one of two opposite tests is the other" {
  (one, other) = each(
    ("running", "exited"),
    ("opened data.csv", "closed data.csv"),
    ("opened x", "closed x"),
    ("serving 80", "drained 80"),
  )
  (negated, plain) = each((one, other), (other, one))
  subject = each("7", "children of 7", "tree of 7", "9", "improter")
  root = job(7, shell.pid, during(0s, 3s))
  child = FakeProcess { ..job(8, 7, during(1s, 6s)), holds: [during(2s, 5s)] }
  extra: List<FakeProcess> = each(
    [],
    [job(20, 1, during(0.5s, 9s))],
    [FakeProcess { ..job(21, 7, during(0s, 9s)), hidden: [during(1s)] }],
  )
  processes = extra + [shell, root, on_port_80(child, 2s, 5s)]
  span = each("", "for 2s", "for 8s")
  expect run("{subject} not {negated} {span}", processes)
    == run("{subject} {plain} {span}", processes)
}

const member_tests: List<Text> = [
  "running", "quiet", "busy", "opened data.csv", "listening 80", "serving 80", "connected 80",
]

const absence_tests: List<Text> = ["exited", "closed data.csv", "drained 80"]

test "once a subject is gone, a check with not holds for good or is impossible" {
  subject = each("7", "children of 7", "tree of 7")
  processes = [FakeProcess { pid: 7, life: during(0s, 3s) }]
  for word in member_tests {
    expect run("7 exited then {subject} not {word} for 2s", processes) == (:met, 6s)
  }

  for word in absence_tests {
    expect run("{subject} not {word} for 9s", processes) == (:impossible, 3s)
  }
}

test "not doesn't turn a missing sample into a true one" {
  line = "children of 7 not {each(member_tests + absence_tests)} for 2s"
  root = job(7, shell.pid, during(0s))
  expect run(line, [FakeProcess { ..root, hidden: [during(0.5s)] }]).0 == :too_late(2s)
  expect run(line, [shell, root, job(20, 1, during(0.5s))]).0 == :too_late(2s)
  expect in_a_storm(line, [root]).verdict == :too_late(2s)
}

test "not doesn't let a mistyped name or path release a script" {
  for word in member_tests + absence_tests {
    verdict: Verdict = if word == "running" { :met } else { :impossible }
    expect run("improter not {word}", [FakeProcess { pid: 7 }]) == (verdict, 0s)
  }

  expect explanation("7 not {each("opened", "closed")} dtaa.csv", [FakeProcess { pid: 7 }])
    .ends_with("dtaa.csv doesn't exist")
}

test "a path that can't be read meets nothing, and isn't waited for once the subject is gone" {
  line = "7 not {each("opened", "closed")} locked/data.csv"
  expect run(line, [FakeProcess { pid: 7, life: during(0s, 3s) }]) == (:impossible, 3s)
}

test "not busy and not quiet compare two samples, and a stopped process meets both" {
  worker = [FakeProcess { pid: 7, computes: [during(0s, 2s), during(4.2s, 4.3s)] }]
  expect run("7 not quiet", worker) == (:met, 1s)
  expect run("7 not busy", worker) == (:met, 3s)
  expect run("7 not busy for 2s", worker) == (:met, 8s)
  expect run("7 not quiet", [FakeProcess { pid: 7 }]) == (:timed_out, 60s)
  expect run("7 not quiet and 7 not busy", [FakeProcess { pid: 7, stopped: [during(0s)] }])
    == (:met, 1s)
}

test "short jobs restart the clock of not busy, though no sample finds a child" {
  processes = [FakeProcess { pid: 7, reaps: List.filled_by(110, turn => turn * 50ms) }]
  expect run("children of 7 not busy for 2s", processes) == (:met, 9s)
  expect explanation("children of 7 not busy for 2s", processes, 5s).contains("had a child exit")
  expect run("children of 7 not busy", processes) == (:met, 0s)
}

test "a child that came and went restarts the clock of not busy, whoever else is there" (
  visit: Visit,
) {
  start = 1.05s + visit.start * 100ms
  life = during(start, start + 1ms + visit.length * 10ms)
  unreaped = if visit.unreaped is some(tenths) { tenths * 100ms } else { 1h }

  // Another child may sleep throughout, or exit before the sample that follows the visit.
  gone = life.end.round_down(1s) + 0.99s
  sibling = FakeProcess { pid: 8, parent: 7, life: during(0s, each(gone, forever)), unreaped: 1h }
  var processes: List<FakeProcess> = [FakeProcess { pid: 7 }]
  if visit.is_grandchild or each(true, false) { processes.push(sibling) }
  edit parent = processes[if visit.is_grandchild { 1 } else { 0 }]
  if life.end + unreaped < parent.life.end { parent.reaps = [life.end + unreaped] }
  visitor = FakeProcess { pid: 9, parent: parent.pid, life, unreaped }

  // An orphan's zombie isn't the family's, so nothing is left to see.
  if parent.reaps.is_empty() and parent.life.end == gone { return }
  (verdict, time) = run("{each("children", "tree")} of 7 not busy for 5s", processes + [visitor])
  last_change = if visit.unreaped is none { life.end } else { life.end + unreaped }
  expect verdict == :met and start + 5s < time <= last_change + 7s
}

test "a member that exits before it's read may have been busy" {
  processes = [
    FakeProcess { pid: 7, delay: 100ms },
    FakeProcess { pid: 8, parent: 7, life: during(0s, 1.15s), computes: [during(0s)] },
  ]

  expect run("tree of 7 not busy", processes) == (:met, 2.3s)
}

test "a check and its negation each keep their meaning when a condition has both" {
  word = each(member_tests + absence_tests)
  subject = each("7", "tree of 7", "9", "improter")
  (plain, negated) = ("{subject} {word}", "{subject} not {word}")
  (wanted, other) = each((plain, negated), (negated, plain))
  active = [during(1s, 5s)]
  processes = [
    on_port_80(
      FakeProcess { pid: 7, life: during(0s, 9s), computes: active, holds: active },
      1s,
      5s,
    ),
  ]
  line = "{wanted} for {each("2s", "20s")}"
  expect run("{other} and 99 running or {line}", processes) == run(line, processes)
}
