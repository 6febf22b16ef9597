// Reads other processes from Linux's /proc, as proc(5) describes it. This is the only module that
// may use files, so it's divided into parts, and not into further modules.
import file_details
import io
import system { FileTime }
import unix { Metadata, Watch, Watcher }
import ./condition { Check, Pid }
import ./kernel {
  Care, Descriptor, File, Holdings, Identity, Inode, Kernel, Mapping, Mark, Naps, OpenSockets,
  Status, Thread, Usage,
}
import ./maps
import ./tcp { Socket }

part procfs/command_line, procfs/holdings, procfs/marks, procfs/networks
part procfs/sockets, procfs/stat, procfs/usage

pub type Procfs { watcher: Watcher? = none }

// A user may only have a few watchers, so none is taken unless there's a file to mark.
pub fn Procfs.new(checks: [Check]) -> Procfs {
  if not checks.any(check => check.test is :opened(_) | :closed(_)) { return Procfs {} }
  :ok(watcher) = Watch.open() else return Procfs {}
  Procfs { watcher }
}

pub Procfs is Kernel {
  fn status(self, pid: Pid) -> Status? fails io.Error { (try living_stat(pid)).status(pid) }

  fn zombie(self, pid: Pid) -> Status? fails io.Error {
    stat = try any_stat(pid)
    if stat.has_exited() { stat.status(pid) } else { none }
  }

  fn pids(self) -> List<Pid> fails io.Error { list_ids("/proc") }

  fn newest_pid(self) -> Int fails io.Error { read_last_number("/proc/loadavg") }

  fn pid_limit(self) -> Int fails io.Error { read_last_number("/proc/sys/kernel/pid_max") }

  fn usage(self, id: Identity) -> Usage? fails io.Error {
    while_alive(id, stat => read_usage(id.pid, stat))
  }

  fn holdings(self, id: Identity, care: Care) -> Holdings fails io.Error {
    while_alive(id, stat => read_holdings(id.pid, stat, care)) else Holdings {}
  }

  fn file_at(self, path: Str) -> File? fails io.Error {
    // The path is a word of the command line, which the user is free to choose, or a file's name.
    @marked_file_at(system.any_path(path))
  }

  fn mark_of(self, descriptor: Descriptor) -> Mark? {
    @mark_at(descriptor_link(descriptor.thread, descriptor.number))
  }

  fn path_of(self, descriptor: Descriptor) -> Text? {
    io.real_path(descriptor_link(descriptor.thread, descriptor.number)) catch _ { none }
  }

  fn open_sockets(self, id: Identity) -> OpenSockets? fails io.Error {
    while_alive(id, stat => read_open_sockets(living_thread(id.pid, stat)))
  }

  fn has_parcel(self, process: OpenSockets, number: Int) -> Bool fails io.Error {
    read_descriptor_field(process.thread, number, "scm_fds") is some(count) and count != "0".bytes
  }

  fn tcp_sockets(self, processes: [OpenSockets]) -> List<Socket> fails io.Error {
    read_tcp_sockets(processes)
  }

  fn naps(self, pid: Pid) -> Map<Pid, Naps>? {
    read_naps(pid) catch _ { none }
  }

  fn arguments(self, pid: Pid) -> List<Text> fails io.Error { read_arguments(pid) }
}

fn read_last_number(path: Path) -> Int {
  io.read(path).words().last()?.to_int() else fail io.error(path, :invalid)
}

fn labeled(contents: [u8], label: Str) -> [u8]? {
  line = try contents.split('\n').first_where(line => line.cut(':').0 == label.bytes)
  (try line.cut(':').1).trim()
}

// The kernel makes these links, and they lead wherever the process has a file open.
fn descriptor_link(thread: Pid, number: Int) -> Path {
  link: Path = "/proc/{thread}/fd/{number}"
  link.any_links()
}

fn inode_at(path: Path) -> Inode? {
  file = try file_details.metadata(path, follow: true)
  Inode { device: file.device, number: file.inode }
}

fn list_numbers(folder: Path) -> List<Int> {
  io.list_names(folder).filter_map(name => name.to_int())
}

fn list_ids(folder: Path) -> List<Pid> { list_numbers(folder).filter_map(number => Pid.of(number)) }
