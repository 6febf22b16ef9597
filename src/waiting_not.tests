// What `not` does to every kind of test.
import ./fake_kernel { FakeProcess, during, job, on_port_80, shell }
import ./fake_wait { explanation, in_a_storm, run }
import ./progress { Verdict }

test "not reverses a test of the subject as a whole, and its report names a member" {
  worker = FakeProcess { pid: 8, name: "worker", parent: 7, life: during(0s, 4s) }
  active = on_port_80(FakeProcess { ..worker, computes: [during(0s)], holds: [during(0s)] })
  processes = [FakeProcess { pid: 7 }, active]
  (word, reason) = each(
    ("busy", "used 100% of a CPU"),
    ("opened data.csv", "has it open"),
    ("listening 80", "is listening on it"),
    ("serving 80", "has a connection from 127.0.0.1:80"),
    ("connected 80", "has a connection to 127.0.0.1:80"),
  )

  line = "{each("tree", "children")} of 7 not {word}"
  expect explanation(line, processes, 2s)
    == "timed out after 2s\n  unmet  {line}: worker (8) {reason}"
  expect run("{line} for 2s", processes) == (:met, 6s)
  expect run("7 not {word} and 8 busy", processes) == (:met, 1s)
  expect explanation("children of 7 not running", processes, 2s)
    .ends_with("worker (8) is still running")
}

test "not before one of two opposite tests is the other" {
  (one, other) = each(
    ("running", "exited"),
    ("opened data.csv", "closed data.csv"),
    ("opened x", "closed x"),
    ("serving 80", "drained 80"),
  )
  (negated, plain) = each((one, other), (other, one))
  subject = each("7", "children of 7", "tree of 7", "9", "improter")
  root = job(7, shell.pid, during(0s, 3s))
  child = FakeProcess { ..job(8, 7, during(1s, 6s)), holds: [during(2s, 5s)] }
  extra: List<FakeProcess> = each(
    [],
    [job(20, 1, during(0.5s, 9s))],
    [FakeProcess { ..job(21, 7, during(0s, 9s)), hidden: [during(1s)] }],
  )
  processes = extra + [shell, root, on_port_80(child, 2s, 5s)]
  span = each("", "for 2s", "for 8s")
  expect run("{subject} not {negated} {span}", processes)
    == run("{subject} {plain} {span}", processes)
}

const member_tests: List<Text> = [
  "running", "quiet", "busy", "opened data.csv", "listening 80", "serving 80", "connected 80",
]

const absence_tests: List<Text> = ["exited", "closed data.csv", "drained 80"]

test "once a subject is gone, a check with not holds for good or is impossible" {
  subject = each("7", "children of 7", "tree of 7")
  processes = [FakeProcess { pid: 7, life: during(0s, 3s) }]
  for word in member_tests {
    expect run("7 exited then {subject} not {word} for 2s", processes) == (:met, 6s)
  }

  for word in absence_tests {
    expect run("{subject} not {word} for 9s", processes) == (:impossible, 3s)
  }
}

test "not doesn't turn a missing sample into a true one" {
  line = "children of 7 not {each(member_tests + absence_tests)} for 2s"
  root = job(7, shell.pid, during(0s))
  expect run(line, [FakeProcess { ..root, hidden: [during(0.5s)] }]).0 == :too_late(2s)
  expect run(line, [shell, root, job(20, 1, during(0.5s))]).0 == :too_late(2s)
  expect in_a_storm(line, [root]).verdict == :too_late(2s)
}

test "not doesn't let a mistyped name or path release a script" {
  for word in member_tests + absence_tests {
    verdict: Verdict = if word == "running" { :met } else { :impossible }
    expect run("improter not {word}", [FakeProcess { pid: 7 }]) == (verdict, 0s)
  }

  expect explanation("7 not {each("opened", "closed")} dtaa.csv", [FakeProcess { pid: 7 }])
    .ends_with("dtaa.csv doesn't exist")
}

test "a path that can't be read meets nothing, and isn't waited for once the subject is gone" {
  line = "7 not {each("opened", "closed")} locked/data.csv"
  expect run(line, [FakeProcess { pid: 7, life: during(0s, 3s) }]) == (:impossible, 3s)
}

test "a check and its negation each keep their meaning when a condition has both" {
  word = each(member_tests + absence_tests)
  subject = each("7", "tree of 7", "9", "improter")
  (plain, negated) = ("{subject} {word}", "{subject} not {word}")
  (wanted, other) = each((plain, negated), (negated, plain))
  active = [during(1s, 5s)]
  processes = [
    on_port_80(
      FakeProcess { pid: 7, life: during(0s, 9s), computes: active, holds: active },
      1s,
      5s,
    ),
  ]
  line = "{wanted} for {each("2s", "20s")}"
  expect run("{other} and 99 running or {line}", processes) == run(line, processes)
}
