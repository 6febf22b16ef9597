// Waits on a family that may have strays. README.md gives the rule.
import tasks
import ./condition { Role }
import ./fake_kernel { FakeKernel, FakeProcess, adopter, during, job, on_port_80, shell }
import ./fake_wait { every_second, explanation, outcome_of, plan_of, run, sampler_for }
import ./waiting

test "the family ends with its last stray, and nobody else holds it up" {
  root = FakeProcess { ..job(7, shell.pid, during(0s, 5s)), holds: [during(0s)] }
  child = FakeProcess { ..job(8, 7, during(0s, 2s)), group: 8 }
  subshell = job(4, shell.pid, during(0s, 4s))
  (start, group) = (each(-1s, 0.5s, 2.5s, 4.5s, 5.5s), each(3, 8, 50))
  parent = each(1, adopter.pid, shell.pid, subshell.pid)
  other = FakeProcess { ..job(20, parent, during(start, 20s)), group }

  // A group that has no process left can't be joined.
  if group == 8 and start > child.life.end { return }

  was_orphan = parent == 1 or parent == adopter.pid or (parent == subshell.pid and start > 3s)
  is_stray = 0s < start < root.life.end and group != 50 and was_orphan
  processes = [adopter, shell, subshell, root, child, other]
  expect run("tree of 7 {each("exited", "closed data.csv")} for 2s", processes)
    == (:met, if is_stray { 22s } else { 7s })
}

test "while a stray lives, only a member makes a check true, and no family is ruled out" {
  root = job(7, shell.pid, during(0s, each(1.5s, 1h)))
  stray = FakeProcess { ..job(20, 1, during(0.5s)), computes: [during(0s)], holds: [during(0s)] }
  test = each("running", "quiet", "busy", "opened data.csv", "closed data.csv", "exited")
  outcome = outcome_of("children of 7 {test} for 2s", [shell, root, stray])
  expect outcome.verdict == :too_late(2s)
  expect outcome.lines[0].detail.contains("job (20)") and outcome.lines[0].detail.contains("setsid")
}

test "a stray's descendants are strays, wherever they go" {
  processes = [shell, job(7, shell.pid, during(0s, 1s)), job(20, 1, during(0.5s, 4s))]
  child = FakeProcess { pid: 21, parent: 20, session: each(3, 21), life: during(2s, 6.5s) }
  grandchild = FakeProcess {
    ..child,
    pid: 22,
    parent: 21,
    group: 21,
    life: during(each(5s, 6.4s), 9s),
  }

  expect run("tree of 7 exited", processes + [child, grandchild]) == (:met, 9s)
}

test "a stray is followed while it, the root or another member is hidden" {
  var processes = [
    job(7, shell.pid, during(0s, 4s)),
    job(8, 7, during(0s, 4s)),
    job(20, 1, during(0.5s, 6s)),
  ]

  processes[each(0..3)].hidden = [during(each(1.5s, 3.5s), each(3.7s, 9s))]
  child = FakeProcess { pid: 21, parent: 20, life: during(1s, 20s) }
  expect run("tree of 7 exited", processes + [shell, child]) == (:met, 20s)
}

test "a stray that starts and moves on while every sample fails is followed" {
  processes = [
    shell,
    job(7, shell.pid, during(0s, 2s)),
    FakeProcess { ..job(8, 7, during(0s, 8s)), hidden: [during(1s)] },
    job(20, 1, during(1.5s, 4s)),
    FakeProcess { pid: 21, parent: 20, life: during(3s, 20s) },
  ]

  expect run("tree of 7 exited", processes) == (:met, 20s)
}

test "a stray is found even if the root is gone by the first sample" {
  processes = [shell, job(7, shell.pid, during(0s, 1s)), job(20, 1, during(0.5s, 9s))]
  host = FakeKernel.new(processes)
  plan = plan_of("tree of 7 exited")
  sampler = sampler_for(plan, host)
  _ = tasks.sleep(2s)
  expect waiting.wait(host, plan, sampler, every_second, _ => {}).headline == "met after 7s"
}

test "a stray is found in a group that its member made after the last sample" {
  stray = FakeProcess { ..job(20, 1, during(1.2s, 9s)), group: 7 }
  expect run("tree of 7 exited", [shell, job(7, shell.pid, during(0s, 1.5s)), stray]) == (:met, 9s)
}

test "a group isn't the family's once its ID is reused" {
  root = FakeProcess { pid: 7, life: during(0s, 1.2s) }
  successor = FakeProcess { pid: 7, life: during(1.4s) }
  orphan = FakeProcess { pid: 9, group: 7, life: during(1.6s) }
  expect run("tree of 7 exited", [root, successor, orphan]) == (:met, 2s)
}

test "an orphan in the family's own session is a member, and not a stray" {
  root = FakeProcess { pid: 7, session: 7 }
  orphan = FakeProcess { pid: 9, session: 7, group: 7, life: during(0.5s) }
  expect run("children of 7 quiet for 2s", [root, orphan]) == (:met, 4s)
}

test "a stray doesn't change an answer that doesn't depend on it" {
  root = FakeProcess { ..job(7, shell.pid, during(0s, 9s)), holds: [during(0s)] }
  worker = FakeProcess { ..job(8, 7, during(0s)), computes: [during(0s)] }
  processes = [shell, root, worker, job(20, 1, during(0.5s))]
  line = each("7 quiet", "children of 7 running", "tree of 7 busy", "tree of 7 opened data.csv")
  expect run("{line} for 3s", processes).0 == :met
  expect run("tree of 7 quiet", processes) == (:impossible, 9s)
}

test "members aren't quiet or done with a file until the stray has exited" {
  family = [job(7, shell.pid, during(0s)), job(8, 7, during(0s))]
  line = "{each("tree", "children")} of 7 {each("quiet", "closed data.csv")} for 3s"
  expect run(line, family + [shell, job(20, 1, during(0.5s, 9s))]) == (:met, 12s)
}

test "a stray's sockets give its family no role, but keep that from being ruled out" {
  processes = [shell, job(7, shell.pid, during(0s, 1s)), on_port_80(job(20, 1, during(0.5s, 9s)))]
  line = "tree of 7 {each(Role.all).name} 80"
  expect run(line, processes) == (:impossible, 9s)
  expect explanation(line, processes, 5s).contains("job (20) is a stray")
}
