// However a connection's moves fall among a sample's reads, its port isn't drained. Nor does a
// socket that moves meet a check with `not`.
import ./activity { Limits }
import ./census { Census }
import ./fake_kernel {
  FakeKernel, FakeProcess, HeldSocket, brief_connections, during, hold, socket, socket_for,
}
import ./fake_wait { plan_of }
import ./probe { Probe }
import ./progress { Truth }
import ./searches

// One sample of `tree of 7 TEST 80`, where 7 has the child 8. Only the reads of sockets take time.
fn truth_of(test: Str, processes: [FakeProcess], lag: Duration) -> Truth {
  still = FakeKernel.new(processes)
  var host = FakeKernel.new(processes, lag)
  host.is_listing_instant = true
  check = plan_of("tree of 7 {test} 80").checks[0]
  root = still.status(7) else panic("it's running")
  var probes = [
    Probe(check, :running(root), Limits {}, is_two_sided: check.is_negated, is_joined: false),
  ]
  :pending(search) = probes[0].read(still, :ok(root), :ok(Frozen.of(Census(still))))
    else panic("there are members to read")
  var pending = Map<Size, Search>.of_pairs([(0, search)])
  searches.run(host, edit probes, edit pending)[0].truth
}

fn drained(processes: [FakeProcess], lag: Duration = 1ms) -> Truth {
  truth_of("drained", processes, lag)
}

fn pair() -> List<FakeProcess> { [FakeProcess { pid: 7 }, FakeProcess { pid: 8, parent: 7 }] }

const connection = socket(6, :established, 80, 4000)

test "a connection is found whenever it's accepted, and whoever by" {
  var processes = pair()
  accepted = each(0..20) * 1ms
  processes[each(0, 1)].sockets = [
    hold(socket(5, :listening(1), 80), 0s, accepted),
    hold(socket(0, :unaccepted, 80, 4000), 0s, accepted),
    hold(socket(5, :listening(0), 80), accepted, each(accepted, forever)),
  ]

  processes[each(0, 1)].sockets.push(hold(connection, accepted))
  expect drained(processes) == :no
}

test "a port isn't drained while a member is held up in the middle of accepting" {
  var processes = pair()
  processes[0].sockets = [
    hold(socket(5, :listening(0), 80)),
    hold(socket(0, :unaccepted, 80, 4000)),
  ]
  processes[0].computes = [during(0s)]
  expect drained(processes) == :missing
}

test "a connection is found however it's passed back and forth" {
  var processes = pair(), holder = each(0, 1), time = 0s
  for _ in 0..4 {
    end = time + each(1..=6) * 1ms
    processes[holder].sockets.push(hold(connection, time, end))
    (holder, time) = (1 - holder, end)
  }

  processes[holder].sockets.push(hold(connection, time))
  expect drained(processes) == :no
}

test "a connection that's passed in step with a slow sample's reads isn't taken for a stranger's" {
  var processes = pair()
  (stay, first) = (each(1..=12) * 10ms, each(0, 1))
  for turn in 0..200 {
    processes[(first + turn) % 2].sockets.push(hold(connection, turn * stay, (turn + 1) * stay))
  }

  expect drained(processes, each(10ms, 20ms, 30ms)) is :no | :missing
}

test "a connection is found even if one read of the table skips it" {
  var processes = pair()
  start = each(0..10) * 1ms
  skipped = HeldSocket { ..hold(connection, start, start + 2ms), is_listed: false }
  processes[0].sockets = [hold(connection, 0s, start), skipped, hold(connection, start + 2ms)]
  expect drained(processes) == :no
}

test "connections that are too brief to match with a descriptor hold up their own port alone" {
  var processes = pair()
  port = each(80, 81)
  processes[0].sockets = [hold(socket(5, :listening(0), 80))]
  processes[each(0, 1)].sockets.append(brief_connections(:serving, port, 200))
  expect drained(processes) == if port == 80 { :missing } else { :yes }
}

test "a stranger's connections don't hold up a family that doesn't listen, or is asleep" {
  var processes = pair()
  if each(true, false) {
    processes[0].computes = [during(0s)]
  } else {
    processes[0].sockets = [hold(socket(5, :listening(0), 80))]
  }

  sockets =
    brief_connections(:serving, 80, 200) + [hold(socket(4, :listening(0), 80)), hold(connection)]
  expect drained(processes + [FakeProcess { pid: 9, sockets }]) == :yes
}

test "a connection that has been sent to a member holds up its own port alone" {
  var processes = pair() + [FakeProcess { pid: 9 }]
  (receiver, port) = (each(0..3), each(80, 81))
  sent = hold(socket(6, :established, u16(port), 4000))
  processes[receiver].sockets = [
    hold(socket(5, :listening(0), 80)),
    HeldSocket { ..sent, is_received: false },
  ]
  expect drained(processes)
    == if port == 80 and processes[receiver].pid != 9 { :missing } else { :yes }
}

fn lacks(role: Role, processes: [FakeProcess], lag: Duration = 1ms) -> Truth {
  truth_of("not {role.name}", processes, lag)
}

test "a role isn't lost while its socket is passed in step with a sample's reads" {
  var processes = pair()
  (role, stay, first) = (each(Role.all), each(1..=12) * 10ms, each(0, 1))
  for turn in 0..200 {
    held = hold(socket_for(role, 80), turn * stay, (turn + 1) * stay)
    processes[(first + turn) % 2].sockets.push(held)
  }

  expect lacks(role, processes, each(1ms, 10ms, 20ms, 30ms)) is :no | :missing
}

test "a role isn't lost while its socket is on the way to a member" {
  var processes = pair() + [FakeProcess { pid: 9 }]
  (role, receiver, port) = (each(Role.all), each(0..3), each(80, 81))
  processes[receiver].sockets = [HeldSocket { ..hold(socket_for(role, port)), is_received: false }]
  expect lacks(role, processes)
    == if port == 80 and processes[receiver].pid != 9 { :missing } else { :yes }
}

test "brief connections to a port keep a member from being not connected to that one alone" {
  var processes = pair()
  port = each(80, 81)
  processes[each(0, 1)].sockets = brief_connections(:connected, port, 400)
  expect lacks(:connected, processes) == if port == 80 { :missing } else { :yes }
}

test "brief connections to a port are noticed even if the first few tables skip them" {
  var processes = pair()
  skipped = each(1..=10) * 5ms
  processes[0].sockets = brief_connections(:connected, 80, 400)
    .map(call => HeldSocket { ..call, is_listed: call.period.start > skipped })
  expect lacks(:connected, processes) == :missing
}

test "a connection that's being closed doesn't hide a successor that one table skips" {
  var processes = pair()
  replaced = each(1..=8) * 1ms
  (call, successor) = (socket_for(:connected, 80), socket_for(:connected, 80, 7))
  processes[each(0, 1)].sockets = [
    hold(call, 0s, replaced),
    hold(Socket { ..call, state: :half_open }, replaced),
    HeldSocket { ..hold(successor, replaced, replaced + 2ms), is_listed: false },
    hold(successor, replaced + 2ms),
  ]

  expect lacks(:connected, processes) == :no
}

test "a stranger's sockets don't keep a family from lacking a role, even while it's running" {
  var processes = pair()
  role = each(Role.all)
  if each(true, false) { processes[0].computes = [during(0s)] }
  stranger = FakeProcess {
    pid: 9,
    sockets: brief_connections(:connected, 80, 400) + [hold(socket_for(role, 80))],
  }

  expect lacks(role, processes + [stranger]) == :yes
}
