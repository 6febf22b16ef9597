// Reads which of a process's descriptors are for sockets.
part of procfs

fn read_open_sockets(thread: Pid) -> OpenSockets {
  network = read_network("/proc/{thread}")
  var descriptors = Map<Int, Int>(), has_lost_one = false
  for number in list_numbers("/proc/{thread}/fd") {
    match file_details.metadata(descriptor_link(thread, number), follow: true) {
      some(file) => if is_open_socket(thread, number, file) { descriptors[file.inode] = number }
      none => has_lost_one = true
    }
  }

  fail_if_ended(thread)
  OpenSockets { thread, network, descriptors, has_lost_one }
}

// A descriptor that was opened with O_PATH may lead to a Unix socket's name on a disk, whose inode
// could have the number of a stranger's TCP socket. Linux gives no times to a socket itself.
fn is_open_socket(thread: Pid, number: Int, file: Metadata) -> Bool {
  if file.kind is not :socket { return false }
  if file.changed == FileTime.from_seconds(0) { return true }
  flags = read_descriptor_field(thread, number, "flags")?.parse_digits(8) else return false
  (flags & o_path) == 0
}

const o_path = 0x20_0000

// None if the descriptor has no such field, or has been closed.
fn read_descriptor_field(thread: Pid, number: Int, label: Str) -> List<u8>? {
  fields = io.read("/proc/{thread}/fdinfo/{number}") catch io.Error { reason: :missing, .. } {
    return none
  }

  labeled(fields, label)
}
