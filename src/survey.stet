// Says what a group's sockets are doing. All of it is decided from what has already been read.
import addr { Endpoint }
import ./condition { Port, Role }
import ./kernel { Status }
import ./tcp { Socket }

// `sockets` are everyone's. `holders` has a member for the inode of each socket that the group has.
pub data Survey {
  sockets: Frozen<List<Socket>> = Frozen.of([]),
  holders: Frozen<Map<Int, Status>> = Frozen.of(Map()),
}

// Whether the socket gives the role to whoever has a descriptor for it.
fn gives(socket: Socket, role: Role, port: Port) -> Bool {
  match role {
    :listening => socket.state is :listening(_) and socket.near.port == port
    :serving => socket.state is :established | :half_open and socket.near.port == port
    :connected => socket.state is :established and socket.far.port == port
  }
}

fn Survey.owns(self, socket: Socket) -> Bool { @holders.has(socket.inode) }

// What it takes for a descriptor of `socket` to make a check true, as README.md puts it.
spec fn counts(socket: Socket, all: [Socket], role: Role, port: Port) -> Bool {
  match (role, socket.state) {
    (:listening, :listening(_)) | (:serving, :established | :half_open) => socket.near.port == port
    (:connected, :established) => socket.far.port == port
    (:serving, :listening(count)) => socket.near.port == port
      and count > 0
      and any other in all { other.state is :unaccepted and accepts(socket, other) }
    else => false
  }
}

pub spec fn Survey.has(self, role: Role, port: Port) -> Bool {
  any socket in @sockets {
    @holders.has(socket.inode) and counts(socket, @sockets, role, port)
  }
}

pub fn Survey.shows(self, role: Role, port: Port) -> Bool {
  claim result == @has(role, port)

  // Neither a stranger's socket nor one on another port can release a script.
  claim if result {
    any socket in @sockets {
      @holders.has(socket.inode) and (socket.near.port == port or socket.far.port == port)
    }
  }

  @sockets.any(socket => gives(socket, role, port) and @owns(socket))
    or (role is :serving and not @backlogged(port).is_empty())
}

// Whether a connection to this address would come to the listener.
fn accepts(listener: Socket, connection: Socket) -> Bool {
  (bound, address) = (listener.near.address, connection.near.address)
  is_wildcard = bound.unmapped() is :v4(0) | :v6(0, 0)
  listener.network == connection.network
    and listener.near.port == connection.near.port
    and (bound == address or (is_wildcard and (bound is :v4(_)) == (address is :v4(_))))
}

fn queued(socket: Socket) -> Size {
  if socket.state is :listening(count) { count } else { 0 }
}

fn is_waiting_at(connection: Socket, listener: Socket) -> Bool {
  connection.state is :unaccepted and accepts(listener, connection)
}

// The group's listeners that have a connection waiting. A listener's own count isn't enough, as it
// keeps those that were reset. Nor is a connection's address, which a stranger may listen on too.
fn Survey.backlogged(self, port: Port) -> List<Socket> {
  @sockets.filter(
    listener => listener.near.port == port
      and queued(listener) > 0
      and @owns(listener)
      and @sockets.any(connection => is_waiting_at(connection, listener))
  )
}

// Whether anyone has the role, or a listener through which they could come to serve the port.
pub fn Survey.anyone_has_or_listens_for(self, role: Role, port: Port) -> Bool {
  @sockets.any(
    socket => gives(socket, role, port)
      or (role is :serving and socket.near.port == port and socket.state is not :detached)
  )
}

// Whether the group has gained a socket since the earlier survey that isn't among the TCP ones.
pub fn Survey.has_unidentified(self, earlier: Survey) -> Bool {
  listed = Set.of(@sockets.map(socket => socket.inode))
  @holders.any((inode, _) => not earlier.holders.has(inode) and not listed.has(inode))
}

// Whether the group has a connection to the port that's being made, or has been shut down.
pub fn Survey.has_half_open_call(self, port: Port) -> Bool {
  @sockets.any(socket => socket.state is :half_open and socket.far.port == port and @owns(socket))
}

// Whether anyone at all has the role, be it a member or a stranger.
pub fn Survey.anyone_has_now(self, role: Role, port: Port) -> Bool {
  @sockets.any(
    socket => gives(socket, role, port)
      or (role is :serving and socket.near.port == port and socket.state is :unaccepted)
  )
}

// Whether the group could have the role through connections that are too brief to be listed.
pub fn Survey.could_have_briefly(self, role: Role, port: Port) -> Bool {
  role is :connected or (role is :serving and @shows(:listening, port))
}

// Whether anyone has made a connection to the port since the earlier survey, even one that has
// ended.
pub fn Survey.has_new_call(self, earlier: Survey, port: Port) -> Bool {
  calls = earlier.sockets.filter(socket => socket.far.port == port)
  known = Set.of(calls.map(socket => (socket.near, socket.far)))
  @sockets.any(socket => socket.far.port == port and not known.has((socket.near, socket.far)))
}

// Whether a connection has come to one of the group's listeners since the earlier survey, or has
// left the queue and has no descriptor yet.
pub fn Survey.has_traffic(self, earlier: Survey, port: Port) -> Bool {
  known = Set.of(earlier.on_port(port).map(socket => (socket.near, socket.far)))
  present = @on_port(port)
  listeners = present.filter(socket => socket.state is :listening(_))
  present.any(socket => {
    if socket.state is :listening(_) { return false }
    is_leaving = socket.state is :unaccepted
      and not listeners.any(listener => queued(listener) > 0 and accepts(listener, socket))
    (is_leaving or not known.has((socket.near, socket.far)))
      and listeners.any(listener => @owns(listener) and accepts(listener, socket))
  })
}

fn Survey.on_port(self, port: Port) -> List<Socket> {
  @sockets.filter(socket => socket.near.port == port)
}

// Says what the group is serving. A socket that's listed twice is counted once.
pub fn Survey.load(self, port: Port) -> Text {
  open = @sockets.filter(socket => gives(socket, :serving, port) and @owns(socket))
  listeners = Map.of(@backlogged(port), listener => (listener.inode, listener)).values()
  callers = @sockets.filter(socket => listeners.any(listener => is_waiting_at(socket, listener)))
  waiting = min(listeners.sum(listener => queued(listener)), Set.of(callers).size)
  open_count = Set.of(open.map(socket => socket.inode)).size
  "{open_count} open and {waiting} waiting to be accepted; {@example(:serving, port)}"
}

// Names a member that has the role. There has to be one.
pub fn Survey.example(self, role: Role, port: Port) -> Text {
  socket = @sockets.first_where(socket => gives(socket, role, port) and @owns(socket))
    else return "{@holders[@backlogged(port)[0].inode]} has the listener"
  member = @holders[socket.inode]
  peer = Endpoint { ..socket.far, address: socket.far.address.unmapped() }
  match role {
    :listening => "{member} is listening on it"
    :serving => "{member} has a connection from {peer}"
    :connected => "{member} has a connection to {peer}"
  }
}

// Says why the group doesn't have the role.
pub fn Survey.lack(self, role: Role) -> Text {
  match role {
    :listening => "no listener on it, {@other_ports()}"
    :serving => "no connection is open or waiting to be accepted"
    :connected => "no connection to it is established"
  }
}

const most_ports_shown = 5

fn Survey.other_ports(self) -> Text {
  listeners = @sockets.filter(socket => socket.state is :listening(_) and @owns(socket))
  ports = Set.of(listeners.map(listener => listener.near.port)).keys().sorted()
  if ports.is_empty() { return "and none on any other port" }
  shown = ports.first_items(most_ports_shown).map(port => "{port}").join(", ")
  if ports.size > most_ports_shown { "only on {shown} and others" } else { "only on {shown}" }
}
