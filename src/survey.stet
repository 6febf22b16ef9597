// Says what a group's sockets are doing. All of it is decided from what has already been read.
import ./condition { Port, Role }
import ./kernel { Status }
import ./tcp { Socket }

// `sockets` are everyone's. `holders` has a member for the inode of each socket that the group has.
pub data Survey { sockets: List<Socket> = [], holders: Map<Int, Status> = Map() }

// Whether the socket gives the role to whoever has a descriptor for it.
fn gives(socket: Socket, role: Role, port: Port) -> Bool {
  match role {
    :listening => socket.state is :listening(_) and socket.near.port == port
    :connected => socket.state is :established and socket.far.port == port
  }
}

fn Survey.owns(self, socket: Socket) -> Bool { @holders.has(socket.inode) }

pub fn Survey.shows(self, role: Role, port: Port) -> Bool {
  @sockets.any(socket => gives(socket, role, port) and @owns(socket))
}

// Says why the group doesn't have the role.
pub fn Survey.lack(self, role: Role) -> Text {
  match role {
    :listening => "no listener on it, {@other_ports()}"
    :connected => "no connection to it is established"
  }
}

const most_ports_shown = 5

fn Survey.other_ports(self) -> Text {
  listeners = @sockets.filter(socket => socket.state is :listening(_) and @owns(socket))
  ports = Set.of(listeners.map(listener => listener.near.port)).keys().sorted()
  if ports.is_empty() { return "and none on any other port" }
  shown = ports.first_items(most_ports_shown).map(port => "{port}").join(", ")
  if ports.size > most_ports_shown { "only on {shown} and others" } else { "only on {shown}" }
}
