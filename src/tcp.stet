// Parses /proc/PID/net/tcp and tcp6, which list the TCP sockets of a network namespace.
import addr { Addr, Endpoint }

pub type State =
  | listening(queued: Size)  // The count includes any that were reset while they waited.
  | unaccepted
  | established
  | half_open  // Still being made, or shut down and not yet fully ended.
  | detached   // A handshake that's under way, or what's left of a connection that was closed.

// `network` names its namespace. `inode` is what its descriptors lead to, or 0 if it has none.
pub data Socket { network: Int, inode: Int, state: State, near: Endpoint, far: Endpoint }

// None if the listing is malformed. After the heading, its lines are like
// "1: 0100007F:84BB 00000000:0000 0A 00000000:00000001 00:00000000 00000000 0 0 7921 2".
pub fn sockets(listing: [u8], network: Int) -> List<Socket>? {
  var found = List<Socket>()
  for line in (try listing.cut('\n').1).split('\n') {
    if not line.is_empty() { found.push(try parse_socket(line, network)) }
  }

  found
}

fn parse_socket(line: [u8], network: Int) -> Socket? {
  [_, near, far, code, queues, _, _, _, _, number, ..] = line.words().list() else return none
  inode = try number.to_int()
  queued = try (try queues.cut(':').1).parse_digits_max(16, 0xffff_ffff)
  Socket {
    network,
    inode,
    state: state_of(try code.parse_digits(16), inode != 0, queued),
    near: try parse_endpoint(near),
    far: try parse_endpoint(far),
  }
}

// The codes are those of Linux's tcp_states.h.
fn state_of(code: Int, has_inode: Bool, queued: Size) -> State {
  match (code, has_inode) {
    (10, _) => :listening(queued)
    (1 | 8, false) => :unaccepted         // ESTABLISHED or CLOSE_WAIT
    (_, false) | (6 | 7, _) => :detached  // TIME_WAIT or CLOSE
    (1, true) => :established
    else => :half_open
  }
}

// An address is written as one or four 32-bit words, each with its bytes in reverse.
fn parse_endpoint(text: [u8]) -> Endpoint? {
  (digits, port) = text.cut(':')
  var bytes = List<u8>()
  for word in digits.chunks(8) { bytes.put_le32(try u32.of(try word.parse_digits(16))) }
  Endpoint {
    address: try addr.from_bytes(bytes),
    port: try u16.of(try (try port).parse_digits(16)),
  }
}
