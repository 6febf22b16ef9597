// However a connection's moves fall among a sample's reads, its port isn't drained. Nor does a
// socket that moves meet a check with `not`.
import ./condition { Subject }
import ./fake_kernel { FakeKernel, Lease, Script, during, lease, socket }
import ./progress { Truth }
import ./searches { Company }

fn tree_of_7(scripts: [Script]) -> Group {
  still = FakeKernel.new(scripts)
  subject = Subject { scope: :tree, target: :id(7) }
  child = still.status(8) else panic("it's running")
  Group { subject, root: still.status(7), descendants: [child], is_complete: true }
}

// One sample of process 7 and its child 8.
fn search_for(role: Role, watch: PortWatch, scripts: [Script], lag: Duration) -> Search {
  var one = [Company {}]
  one[0].searches[0] = Search(tree_of_7(scripts), role, 80, watch, Family(7), Strays(none))
  searches.run(FakeKernel.new(scripts, lag), edit one, none)
  one[0].searches[0]
}

fn drained(scripts: [Script], lag: Duration = 1ms) -> Truth {
  search_for(:serving, PortWatch(), scripts, lag).is_drained().truth
}

fn pair() -> List<Script> { [Script { pid: 7 }, Script { pid: 8, parent: 7 }] }

const connection = socket(6, :established, 80, 4000)

test "a connection is found whenever it's accepted, and whoever by" {
  var scripts = pair()
  accepted = each(0..20) * 1ms
  scripts[each(0, 1)].sockets = [
    lease(socket(5, :listening(1), 80), 0s, accepted),
    lease(socket(0, :unaccepted, 80, 4000), 0s, accepted),
    lease(socket(5, :listening(0), 80), accepted, each(accepted, forever)),
  ]

  scripts[each(0, 1)].sockets.push(lease(connection, accepted))
  expect drained(scripts) == :no
}

test "a port isn't drained while a member is held up in the middle of accepting" {
  var scripts = pair()
  scripts[0].sockets = [
    lease(socket(5, :listening(0), 80)),
    lease(socket(0, :unaccepted, 80, 4000)),
  ]
  scripts[0].computes = [during(0s)]
  expect drained(scripts) == :missing
}

test "a connection is found however it's passed back and forth" {
  var scripts = pair(), holder = each(0, 1), time = 0s
  for _ in 0..4 {
    end = time + each(1..=6) * 1ms
    scripts[holder].sockets.push(lease(connection, time, end))
    (holder, time) = (1 - holder, end)
  }

  scripts[holder].sockets.push(lease(connection, time))
  expect drained(scripts) == :no
}

test "a connection that's passed in step with a slow sample's reads isn't taken for a stranger's" {
  var scripts = pair()
  (stay, first) = (each(1..=12) * 10ms, each(0, 1))
  for turn in 0..200 {
    scripts[(first + turn) % 2].sockets.push(lease(connection, turn * stay, (turn + 1) * stay))
  }

  expect drained(scripts, each(10ms, 20ms, 30ms)) is :no | :missing
}

test "a connection is found even if one read of the table skips it" {
  var scripts = pair()
  start = each(0..10) * 1ms
  skipped = Lease { ..lease(connection, start, start + 2ms), is_listed: false }
  scripts[0].sockets = [lease(connection, 0s, start), skipped, lease(connection, start + 2ms)]
  expect drained(scripts) == :no
}

// A new connection takes the place of the last one each millisecond.
fn brief_connections(port: u16) -> List<Lease> {
  List.filled_by(200, turn => {
    lease(socket(10 + turn, :established, port, u16(4000 + turn)), turn * 1ms, (turn + 1) * 1ms)
  })
}

test "connections that are too brief to match with a descriptor hold up their own port alone" {
  var scripts = pair()
  port: u16 = each(80, 81)
  scripts[0].sockets = [lease(socket(5, :listening(0), 80))]
  scripts[each(0, 1)].sockets.append(brief_connections(port))
  expect drained(scripts) == if port == 80 { :missing } else { :yes }
}

test "a stranger's connections don't hold up a family that doesn't listen, or is asleep" {
  var scripts = pair()
  if each(true, false) {
    scripts[0].computes = [during(0s)]
  } else {
    scripts[0].sockets = [lease(socket(5, :listening(0), 80))]
  }

  sockets = brief_connections(80) + [lease(socket(4, :listening(0), 80)), lease(connection)]
  expect drained(scripts + [Script { pid: 9, sockets }]) == :yes
}

test "a connection that has been sent to a member holds up its own port alone" {
  var scripts = pair() + [Script { pid: 9 }]
  (receiver, port) = (each(0..3), each(80, 81))
  sent = lease(socket(6, :established, u16(port), 4000))
  scripts[receiver].sockets = [
    lease(socket(5, :listening(0), 80)),
    Lease { ..sent, is_received: false },
  ]
  expect drained(scripts) == if port == 80 and scripts[receiver].pid != 9 { :missing } else { :yes }
}

// One sample of `tree of 7 not ROLE 80`.
fn lacks(role: Role, scripts: [Script], lag: Duration = 1ms) -> Truth {
  search_for(role, PortWatch(is_two_sided: true), scripts, lag).has_role().opposite
}

fn socket_for(role: Role, port: u16) -> Socket {
  match role {
    :listening => socket(6, :listening(0), port)
    :serving => socket(6, :established, port, 4000)
    :connected => socket(6, :established, 4000, port)
  }
}

test "a role isn't lost while its socket is passed in step with a sample's reads" {
  var scripts = pair()
  (role, stay, first) = (each(Role.all), each(1..=12) * 10ms, each(0, 1))
  for turn in 0..200 {
    held = lease(socket_for(role, 80), turn * stay, (turn + 1) * stay)
    scripts[(first + turn) % 2].sockets.push(held)
  }

  expect lacks(role, scripts, each(1ms, 10ms, 20ms, 30ms)) is :no | :missing
}

test "a role isn't lost while its socket is on the way to a member" {
  var scripts = pair() + [Script { pid: 9 }]
  (role, receiver, port) = (each(Role.all), each(0..3), each(80, 81))
  scripts[receiver].sockets = [Lease { ..lease(socket_for(role, u16(port))), is_received: false }]
  expect lacks(role, scripts)
    == if port == 80 and scripts[receiver].pid != 9 { :missing } else { :yes }
}

// A new connection to the port takes the place of the last one each millisecond.
fn brief_calls(port: u16) -> List<Lease> {
  List.filled_by(400, turn => {
    call = socket(10 + turn, :established, u16(4000 + turn), port)
    lease(call, turn * 1ms, (turn + 1) * 1ms)
  })
}

test "brief connections to a port keep a member from being not connected to that one alone" {
  var scripts = pair()
  port: u16 = each(80, 81)
  scripts[each(0, 1)].sockets = brief_calls(port)
  expect lacks(:connected, scripts) == if port == 80 { :missing } else { :yes }
}

test "brief connections to a port are noticed even if the first few tables skip them" {
  var scripts = pair()
  skipped = each(1..=10) * 5ms
  scripts[0].sockets =
    brief_calls(80).map(call => Lease { ..call, is_listed: call.period.start > skipped })
  expect lacks(:connected, scripts) == :missing
}

test "a connection that's being closed doesn't hide a successor that one table skips" {
  var scripts = pair()
  replaced = each(1..=8) * 1ms
  successor = socket(7, :established, 4001, 80)
  scripts[each(0, 1)].sockets = [
    lease(socket_for(:connected, 80), 0s, replaced),
    lease(socket(6, :half_open, 4000, 80), replaced),
    Lease { ..lease(successor, replaced, replaced + 2ms), is_listed: false },
    lease(successor, replaced + 2ms),
  ]

  expect lacks(:connected, scripts) == :no
}

test "a stranger's sockets don't keep a family from lacking a role, even while it's running" {
  var scripts = pair()
  role = each(Role.all)
  if each(true, false) { scripts[0].computes = [during(0s)] }
  stranger = Script { pid: 9, sockets: brief_calls(80) + [lease(socket_for(role, 80))] }
  expect lacks(role, scripts + [stranger]) == :yes
}
