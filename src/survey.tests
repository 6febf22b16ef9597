import ./fake_kernel { socket }
import ./kernel { Identity }
import ./tcp { State }

const server = Status {
  id: Identity { pid: 7, start_time: 0 },
  name: "server",
  parent: 1,
  session: 7,
  group: 7,
}

fn survey_of(own: [Socket], others: [Socket] = []) -> Survey {
  Survey { sockets: others + own, holders: Map.of(own, held => (held.inode, server)) }
}

test "a role takes the group's own socket, in the right state, with the port at the right end" {
  state: State = each(:listening(0), :established, :half_open, :detached)
  (near, far, is_own) = (each(80, 81), each(80, 81), each(true, false))
  one = socket(5, state, u16(near), u16(far))
  found = if is_own { survey_of([one]) } else { survey_of([], [one]) }
  expect found.shows(:listening, 80) == (is_own and near == 80 and state is :listening(_))
  expect found.shows(:connected, 80) == (is_own and far == 80 and state is :established)
}

fn ports_told(ports: [u16]) -> Text {
  own = List.filled_by(ports.size, at => socket(10 + at, :listening(0), ports[at]))
  survey_of(own + [socket(5, :established, 2)], [socket(6, :listening(0), 1)]).lack(:listening)
}

test "the ports that are listened on are told once each, lowest first and five at most" {
  expect ports_told([]) == "no listener on it, and none on any other port"
  expect ports_told([443, 9, 443, 10, 8, 7]) == "no listener on it, only on 7, 8, 9, 10, 443"
  expect ports_told([443, 9, 11, 10, 8, 7])
    == "no listener on it, only on 7, 8, 9, 10, 11 and others"
}
