import ./fake_kernel { socket }
import ./kernel { Identity }
import ./tcp { State }

const server = Status {
  id: Identity { pid: 7, start_time: 0 },
  name: "server",
  parent: 1,
  session: 7,
  group: 7,
}

fn survey_of(own: [Socket], others: [Socket] = []) -> Survey {
  Survey {
    sockets: Frozen.of(others + own),
    holders: Frozen.of(Map.of(own, held => (held.inode, server))),
  }
}

test "a role takes the group's own socket, in the right state, with the port at the right end" {
  state: State = each(:listening(0), :established, :half_open, :detached)
  (near, far, is_own) = (each(80, 81), each(80, 81), each(true, false))
  one = socket(5, state, u16(near), u16(far))
  found = if is_own { survey_of([one]) } else { survey_of([], [one]) }
  expect found.shows(:listening, 80) == (is_own and near == 80 and state is :listening(_))
  expect found.shows(:serving, 80) == (is_own and near == 80 and state is :established | :half_open)
  expect found.shows(:connected, 80) == (is_own and far == 80 and state is :established)
}

fn ports_told(ports: [u16]) -> Text {
  own = List.filled_by(ports.size, at => socket(10 + at, :listening(0), ports[at]))
  survey_of(own + [socket(5, :established, 2)], [socket(6, :listening(0), 1)]).lack(:listening)
}

test "the ports that are listened on are told once each, lowest first and five at most" {
  expect ports_told([]) == "no listener on it, and none on any other port"
  expect ports_told([443, 9, 443, 10, 8, 7]) == "no listener on it, only on 7, 8, 9, 10, 443"
  expect ports_told([443, 9, 11, 10, 8, 7])
    == "no listener on it, only on 7, 8, 9, 10, 11 and others"
}

fn at(address: Str, original: Socket) -> Socket {
  Socket { ..original, near: addr.parse_endpoint(address) else panic("it's well formed") }
}

const caller = socket(0, :unaccepted, 80, 4000)

test "a connection waits on a listener that has a queue, and that it could have come to" {
  listener = socket(5, :listening(1), 80)
  (bound, called, is_match) = each(
    ("127.0.0.1:80", "127.0.0.1:80", true),
    ("0.0.0.0:80", "127.0.0.1:80", true),
    ("[::]:80", "[::1]:80", true),
    ("[::]:80", "[::ffff:127.0.0.1]:80", true),
    ("[::ffff:0.0.0.0]:80", "[::ffff:127.0.0.1]:80", true),
    ("[::]:80", "127.0.0.1:80", false),
    ("127.0.0.2:80", "127.0.0.1:80", false),
    ("0.0.0.0:80", "127.0.0.1:81", false),
  )
  expect survey_of([at(bound, listener)], [at(called, caller)]).shows(:serving, 80) == is_match
}

test "a connection doesn't wait if it was reset, or is in a stranger's queue" {
  (idle, busy) = (socket(5, :listening(0), 80), socket(6, :listening(1), 80))
  expect not survey_of([busy]).shows(:serving, 80)
  expect not survey_of([idle], [busy, caller]).shows(:serving, 80)
  expect not survey_of([busy], [Socket { ..caller, network: 2 }]).shows(:serving, 80)
}

test "the load counts each of the group's connections once" {
  own = [
    socket(5, :listening(2), 80),
    socket(6, :established, 80, 4001),
    socket(7, :half_open, 80, 4002),
  ]
  others = [caller, caller, socket(8, :established, 80, 4003)]
  expect survey_of(own[..] + own, others).load(80)
    == "2 open and 1 waiting to be accepted; server (7) has a connection from 127.0.0.1:4001"
  expect survey_of(own[..1], others).load(80)
    == "0 open and 1 waiting to be accepted; server (7) has the listener"
}

test "an example of a role names the member that has it" {
  own = [socket(5, :listening(0), 80), socket(6, :established, 4000, 80)]
  var found = survey_of([socket(4, :listening(0), 81)] + own, [socket(3, :listening(0), 80)])
  found.holders.edit_value(holders => {
    holders[4] = Status { ..server, name: "other" }
    holders[6] = Status { ..server, name: "worker" }
  })

  expect found.example(:listening, 80) == "server (7) is listening on it"
  expect found.example(:connected, 80) == "worker (7) has a connection to 127.0.0.1:80"
}
