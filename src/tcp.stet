// Parses /proc/PID/net/tcp and tcp6, which list the TCP sockets of a network namespace.
import addr { Addr, Endpoint }
import io

pub type State =
  | listening(queued: Size)  // The count includes any that were reset while they waited.
  | unaccepted
  | established
  | half_open  // Still being made, or shut down and not yet fully ended.
  | detached   // A handshake that's under way, or what's left of a connection that was closed.

// `network` names its namespace. `inode` is what its descriptors lead to, or 0 if it has none.
pub data Socket { network: Int, inode: Int, state: State, near: Endpoint, far: Endpoint }

// At the end of a table that has grown meanwhile, Linux walks all of it again and repeats its last
// lines. That goes on for as long as it keeps growing, so this many repeats in a row mean the end.
const most_repeats = 8

// `next` gives the listing a piece at a time, and is empty at the end. None if it's malformed.
pub fn read_table(network: Int, next: fn() -> List<u8> fails io.Error) -> List<Socket>? {
  var found = Set<Socket>(), pending = List<u8>(), has_heading = false, repeats = 0
  while repeats < most_repeats {
    piece = next()
    if piece.is_empty() {
      return if has_heading and pending.is_empty() { found.into_list() } else { none }
    }

    pending.extend(piece)
    end = pending.find_last('\n') else continue
    for line in pending[..end].split('\n') {
      if not replace(edit has_heading, true) { continue }
      socket = try parse_socket(line, network)

      // Many listeners can be repeated near the start, as others join them on their port.
      repeats = if found.has(socket) and socket.state is not :listening(_) {
        repeats + 1
      } else {
        0
      }

      found.add(socket)
    }

    pending.remove_range(0, end + 1)
  }

  found.into_list()
}

// A line is like "1: 0100007F:84BB 00000000:0000 0A 00000000:00000001 00:00000000 00000000 0 0
// 7921".
fn parse_socket(line: [u8], network: Int) -> Socket? {
  [_, near, far, code, queues, _, _, _, _, number, ..] = line.words().list() else return none
  inode = try number.to_int()
  queued = try (try queues.cut(':').1).parse_digits_max(16, 0xffff_ffff)
  Socket {
    network,
    inode,
    state: state_of(try code.parse_digits(16), inode != 0, queued),
    near: try parse_endpoint(near),
    far: try parse_endpoint(far),
  }
}

// The codes are those of Linux's tcp_states.h.
fn state_of(code: Int, has_inode: Bool, queued: Size) -> State {
  match (code, has_inode) {
    (10, _) => :listening(queued)
    (1 | 8, false) => :unaccepted         // ESTABLISHED or CLOSE_WAIT
    (_, false) | (6 | 7, _) => :detached  // TIME_WAIT or CLOSE
    (1, true) => :established
    else => :half_open
  }
}

// An address is written as one or four 32-bit words, each with its bytes in reverse.
fn parse_endpoint(text: [u8]) -> Endpoint? {
  (digits, port) = text.cut(':')
  var bytes = List<u8>()
  for word in digits.chunks(8) { bytes.put_le32(try u32.of(try word.parse_digits(16))) }
  Endpoint {
    address: try addr.from_bytes(bytes),
    port: try u16.of(try (try port).parse_digits(16)),
  }
}
