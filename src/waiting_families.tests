// Waits on a family, whose members may be orphaned, hidden or too quick to list.
import ./fake_kernel { FakeProcess, during }
import ./fake_wait { in_a_storm, run }

test "a process, its children and its tree each exit in their own time" {
  processes = [
    FakeProcess { pid: 7, life: during(0s, 9s) },
    FakeProcess { pid: 8, parent: 7, life: during(0s, 2s) },
    FakeProcess { pid: 9, parent: 8, life: during(1s, 4s) },
    FakeProcess { pid: 10, parent: 7, life: during(6s, 12s) },
  ]

  expect run("children of 7 exited", processes) == (:met, 4s)
  expect run("7 exited", processes) == (:met, 9s)
  expect run("tree of 7 exited", processes) == (:met, 12s)
  expect run("children of 7 running for 5s", processes) == (:met, 11s)
  expect run("children of 7 running for 7s", processes) == (:impossible, 12s)
}

test "a child that becomes hidden hasn't exited" {
  processes = [FakeProcess { pid: 7 }, FakeProcess { pid: 8, parent: 7, hidden: [during(1s)] }]
  expect run("children of 7 exited", processes) == (:timed_out, 60s)
}

test "a child that starts while another is hidden is followed" {
  processes = [
    FakeProcess { pid: 7, life: during(0s, 5s) },
    FakeProcess { pid: 8, parent: 7, life: during(0s, 10s), hidden: [during(1s)] },
    FakeProcess { pid: 9, parent: 7, life: during(2s, 20s) },
  ]

  expect run("tree of 7 exited", processes) == (:met, 20s)
}

test "a child that a sample listed with its parent is followed, whoever was hidden and when" {
  var processes = [
    FakeProcess { pid: 7, life: during(0s, each(4s, 8s)) },
    FakeProcess { pid: 8, parent: 7, life: during(0s, each(4s, 8s)) },
  ]

  start = each(1s, 2s, 3s)
  processes[each(0, 1)].hidden = [during(start, start + each(1s, 3s, 9s))]
  child = FakeProcess { pid: each(5, 9), parent: each(7, 8), life: during(2s, 20s) }
  expect run("{each("tree", "children")} of 7 exited", processes + [child]) == (:met, 20s)
}

test "a sample that can't tell whether anyone is left is missing" {
  line = "tree of 7 {each("exited", "closed data.csv", "running for 2s", "opened nothing")}"
  outcome = in_a_storm(line, [FakeProcess { pid: 7, life: during(0s, 1s), holds: [during(0s)] }])
  expect outcome.verdict is some(:timed_out | :too_late(_))
  expect outcome.lines[0].detail == "processes were starting too fast to find them all"
}

test "a sample that may have missed a member still knows those that it found" {
  processes = [FakeProcess { pid: 7 }, FakeProcess { pid: 8, parent: 7 }]
  expect in_a_storm("( children of 7 running and 8 quiet ) for 5s", processes).verdict == :met
  expect in_a_storm("children of 7 quiet", processes).verdict == :timed_out
}

test "a sample that may have missed a member can't say that nobody has a file open" {
  outcome =
    in_a_storm("tree of 7 {each("opened", "closed")} data.csv for 2s", [FakeProcess { pid: 7 }])
  expect outcome.verdict == :too_late(2s)
  expect outcome.lines[0].detail == "processes were starting too fast to find them all"
}
