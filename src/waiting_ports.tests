// Waits on one port. several_ports.tests has those on more.
import ./condition { Role }
import ./fake_kernel {
  FakeKernel, FakeProcess, brief_connections, during, hold, job, on_port_80, shell, socket,
}
import ./fake_wait { in_a_storm, run, run_on }
import ./waiting { Schedule }

test "a role is had while a member has the socket, from the first sample on" {
  role = each(Role.all).name
  processes = [
    on_port_80(FakeProcess { pid: 7 }, 0s, 2s),
    on_port_80(FakeProcess { pid: 8, parent: 7 }, 3s),
    on_port_80(FakeProcess { pid: 9 }),
  ]

  expect run("7 {role} 80", processes) == (:met, 0s)
  expect run("children of 7 {role} 80", processes) == (:met, 3s)
  expect run("tree of 7 {role} 80 for 4s", processes) == (:met, 7s)
  expect run("7 {role} 80 for 4s", processes).0 == :too_late(4s)
}

test "a role is impossible only once the subject is gone for good" {
  (scope, role) = (each("", "children of", "tree of"), each(Role.all).name)
  processes = [
    FakeProcess { pid: 7, life: during(0s, 3s) },
    on_port_80(FakeProcess { pid: 9, name: "other" }),
  ]
  expect run("{scope} 7 {role} 80", processes) == (:impossible, 3s)
  expect run("{scope} improter {role} 80", processes) == (:impossible, 0s)
}

test "a port is drained once no member serves it, though it's still listened on" {
  listener = hold(socket(4, :listening(0), 80))
  processes = [
    FakeProcess { pid: 7, sockets: [listener] },
    on_port_80(FakeProcess { pid: 8, parent: 7 }, 0s, 4s),
    on_port_80(FakeProcess { pid: 9 }),
  ]

  expect run("7 drained 80 and tree of 7 drained 81", processes) == (:met, 0s)
  expect run("tree of 7 drained 80 for 2s", processes) == (:met, 6s)
}

test "a subject with no members is drained, unless its name matches nothing" {
  scope = each("", "children of", "tree of")
  expect run("{scope} 7 drained 80", []) == (:met, 0s)
  expect run("{scope} improter drained 80", []) == (:impossible, 0s)
  expect run("children of 7 drained 80", [on_port_80(FakeProcess { pid: 7 })]) == (:met, 0s)
  expect run("7 drained 80", [on_port_80(FakeProcess { pid: 7, life: during(0s, 3s) })])
    == (:met, 3s)
}

test "a family isn't drained while a stray lives, or a member is unread or may have been missed" {
  line = "{each("tree", "children")} of 7 drained 80 for 3s"
  root = job(7, shell.pid, during(0s, each(2s, 1h)))
  expect run(line, [shell, root, job(20, 1, during(0.5s, 9s))]) == (:met, 12s)
  expect run(line, [root, FakeProcess { pid: 8, parent: 7, hidden: [during(1s, 9s)] }])
    == (:met, 12s)
  expect in_a_storm(line, [root]).verdict == :too_late(3s)
}

// Process 7 listens on port 80. Until 9s it always has a connection on the given port, each for
// 5ms. The table shows only those of every third second.
fn drained_beside(port: Int, lag: Duration) -> Duration {
  var sockets = brief_connections(:serving, port, 1800, 5ms)
  for turn, edit brief in sockets { brief.is_listed = turn / 200 % 3 == 1 }
  sockets.insert(0, hold(socket(5, :listening(0), 80)))

  host = FakeKernel.new([FakeProcess { pid: 7, sockets }], lag)
  (verdict, time) = run_on("7 drained 80", host, Schedule { interval: 500ms, deadline: 60s })
  expect verdict == :met
  time
}

test "brief connections hold up their own port alone, however few looks a sample has time for" {
  lag = each(10ms, 30ms, 60ms)
  expect 9s <= drained_beside(80, lag) <= 11s
  expect drained_beside(81, lag) < 9s
}
