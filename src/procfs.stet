// Reads other processes from Linux's /proc, as proc(5) describes it.
import file_details
import io
import system { FileTime }
import unix { Metadata, Watch, Watcher }
import ./condition { Check, Pid }
import ./kernel {
  Care, Descriptor, File, Holdings, Identity, Inode, Kernel, Mapping, Mark, Naps, OpenSockets,
  Status, Thread, Usage,
}
import ./maps
import ./tcp { Socket }

pub type Procfs { watcher: Watcher? = none }

// A user may only have a few watchers, so none is taken unless there's a file to mark.
pub fn Procfs.new(checks: [Check]) -> Procfs {
  if not checks.any(check => check.test is :opened(_) | :closed(_)) { return Procfs {} }
  :ok(watcher) = Watch.open() else return Procfs {}
  Procfs { watcher }
}

pub Procfs is Kernel {
  fn status(self, pid: Pid) -> Status? fails io.Error { (try living_stat(pid)).status(pid) }

  fn zombie(self, pid: Pid) -> Status? fails io.Error {
    stat = try any_stat(pid)
    if stat.has_exited() { stat.status(pid) } else { none }
  }

  fn pids(self) -> List<Pid> fails io.Error { list_ids("/proc") }

  fn newest_pid(self) -> Int fails io.Error { read_last_number("/proc/loadavg") }

  fn pid_limit(self) -> Int fails io.Error { read_last_number("/proc/sys/kernel/pid_max") }

  fn usage(self, id: Identity) -> Usage? fails io.Error {
    while_alive(id, stat => read_usage(id.pid, stat))
  }

  fn holdings(self, id: Identity, care: Care) -> Holdings fails io.Error {
    while_alive(id, stat => read_holdings(id.pid, stat, care)) else Holdings {}
  }

  fn file_at(self, path: Str) -> File? fails io.Error {
    // The path is a word of the command line, which the user is free to choose, or a file's name.
    place = system.any_path(path)
    var inode = try inode_at(place)
    for _ in 0..most_looks {
      // The mark is only this file's if the path still leads to it.
      mark = @mark_at(place)
      after = try inode_at(place)
      if after == inode { return File { inode, mark } }
      inode = after
    }

    File { inode, mark: none }
  }

  fn mark_of(self, descriptor: Descriptor) -> Mark? {
    @mark_at(descriptor_link(descriptor.thread, descriptor.number))
  }

  fn path_of(self, descriptor: Descriptor) -> Text? {
    io.real_path(descriptor_link(descriptor.thread, descriptor.number)) catch _ { none }
  }

  fn open_sockets(self, id: Identity) -> OpenSockets? fails io.Error {
    while_alive(id, stat => read_open_sockets(living_thread(id.pid, stat)))
  }

  fn has_parcel(self, process: OpenSockets, number: Int) -> Bool fails io.Error {
    read_descriptor_field(process.thread, number, "scm_fds") is some(count) and count != "0".bytes
  }

  fn tcp_sockets(self, processes: [OpenSockets]) -> List<Socket> fails io.Error {
    own = read_network("/proc/self") else 0  // A kernel may be built without namespaces.
    var sockets = List<Socket>()
    for network in Set.of(processes.filter_map(process => process.network)) {
      if network != own { sockets.append(read_other_tcp(network, processes)) }
    }

    // A socket stays in the namespace where it was made, which may be before a container was.
    sockets + read_tcp(open_tcp("/proc/self"), own)
  }

  fn naps(self, pid: Pid) -> Map<Pid, Naps>? {
    read_naps(pid) catch _ { none }
  }

  fn arguments(self, pid: Pid) -> List<Text> fails io.Error {
    line = read_command_line(pid) catch e {
      if Process.is_alive(pid) { fail e }
      return []
    }

    if line.is_empty() { [] } else { line.split(0).map(word => word.utf8_lossy()) }
  }
}

// A mark is the ID of an inotify watch, which Linux gives again for the same file, and ends when
// the file is gone. The events are never read. Unlike asking when a file was created, this doesn't
// open it.
fn Procfs.mark_at(self, path: Path) -> Mark? {
  some(watcher) = @watcher else return none
  if Watch.add(watcher, path) is :ok(id) { Mark(id) } else { none }
}

// A first thread that has ended shows no command line, so another thread's is needed. Those may be
// ending too, after starting others.
fn read_command_line(pid: Pid) -> List<u8> {
  var tried = Set<Pid>(), untried: List<Pid> = [pid]
  for _ in 0..most_looks {
    for id in untried {
      folder: Path = "/proc/{pid}/task/{id}"
      line = io.read("{folder}/cmdline") catch e {
        if io.exists(folder) { fail e }
        continue  // The thread has ended.
      }

      if not line.is_empty() { return line }
    }

    tried.extend(untried)
    untried = list_ids("/proc/{pid}/task").filter(id => not tried.has(id))
    if untried.is_empty() { return [] }
  }

  fail io.error("/proc/{pid}/task", :changed)
}

fn any_stat(pid: Pid) -> Stat? {
  read_stat("/proc/{pid}/stat") catch e {
    // /proc may be mounted to hide other users' processes, so a missing file isn't an exit.
    if Process.is_alive(pid) { fail e }
    return none
  }
}

fn living_stat(pid: Pid) -> Stat? {
  stat = try any_stat(pid)
  if stat.has_exited() { none } else { stat }
}

fn stat_of(id: Identity) -> Stat? {
  stat = try living_stat(id.pid)
  if stat.start_time == id.start_time { stat } else { none }
}

// Returns none unless the process was alive both before and after the work, since only then was it
// the one whose files were read.
fn while_alive<T: Owned>(id: Identity, work: fn(Stat) -> T fails io.Error) -> T? {
  stat = try stat_of(id)
  value = work(stat) catch e {
    if stat_of(id) is none { return none }
    fail e
  }

  if stat_of(id) is none { none } else { value }
}

// `stat` has to be read before the threads are, so that its total can't run ahead of theirs.
fn read_usage(pid: Pid, stat: Stat) -> Usage {
  time = Clock.monotonic_micros() * 1us
  var threads = Map<Int, Thread>(), nanoseconds = 0
  for id in list_ids("/proc/{pid}/task") {
    folder: Path = "/proc/{pid}/task/{id}"
    (thread, cpu) = (read_thread(folder), read_nanoseconds(folder)) catch e {
      if io.exists(folder) { fail e }
      continue  // The thread has ended.
    }

    threads[id] = thread
    nanoseconds += cpu
  }

  Usage {
    time,
    total_cpu: stat.cpu_ticks * clock_tick,
    thread_cpu: nanoseconds / 1000 * 1us,
    bytes: read_counters("/proc/{pid}/io", ["rchar", "wchar"]),
    reaped: stat.reaped,
    threads,
  }
}

// The unit of a stat file's times, which is the same whatever the kernel's own tick is.
const clock_tick = 10ms

fn read_thread(folder: Path) -> Thread {
  match read_stat("{folder}/stat").state {
    'R' => :runnable(read_counters("{folder}/status", ["voluntary_ctxt_switches"]))
    'D' => :awaits_disk
    'T' | 't' => :stopped
    else => :asleep
  }
}

// A kernel may be built without this file.
fn read_schedule(folder: Path) -> List<u8>? {
  io.read("{folder}/schedstat") catch io.Error { reason: :missing, .. } { return none }
}

// Where the kernel doesn't say, all CPU time is taken from the process's total.
fn read_nanoseconds(folder: Path) -> Int {
  line = read_schedule(folder) else return 0
  line.cut(' ').0.to_int() else fail io.error("{folder}/schedstat", :invalid)
}

fn read_last_number(path: Path) -> Int {
  io.read(path).words().last()?.to_int() else fail io.error(path, :invalid)
}

fn read_counters(path: Path, names: [Str]) -> u64 {
  sum_counters(io.read(path), names) else fail io.error(path, :invalid)
}

// Adds up some of the lines of a file whose lines are like "rchar: 6976".
fn sum_counters(contents: [u8], names: [Str]) -> u64? {
  var sum: u64 = 0
  for name in names {
    sum = try sum.checked_add(try (try labeled(contents, name)).to_u64())
  }

  sum
}

fn labeled(contents: [u8], label: Str) -> [u8]? {
  line = try contents.split('\n').first_where(line => line.cut(':').0 == label.bytes)
  (try line.cut(':').1).trim()
}

// A main thread that has ended shows no descriptors or mappings, so another thread's are needed.
fn living_thread(pid: Pid, stat: Stat) -> Pid {
  if not stat.has_thread_ended() { return pid }
  folder: Path = "/proc/{pid}/task"
  list_ids(folder).first_where(id => id != pid) else fail io.error(folder, :changed)
}

// How often the descriptors of a running process are read, and how many reads that may take in all.
// Its mappings are read with them, until that has come to so many bytes.
const most_looks = 32
const most_reads = 4000
const most_map_bytes = 1_000_000

// Descriptors can only be read one at a time, and meanwhile a process can move a file from one that
// hasn't been read to one that has, as a shell does around a redirection. It can do the same with a
// mapping. So unless the process slept through the first look, a thorough read takes many, and
// returns all that any of them found.
fn read_holdings(pid: Pid, stat: Stat, care: Care) -> Holdings {
  thread = living_thread(pid, stat)
  naps = if care is :thorough { read_naps(pid) } else { none }
  var numbers = Set<Int>(), found = Map<(Int, Inode), Descriptor>(), reads = 0
  var mappings = Set<Mapping>(), map_bytes = 0
  for look in 0..most_looks {
    numbers.extend(list_numbers("/proc/{thread}/fd"))
    for number in numbers {
      // It's missing if it has been closed since it was listed.
      inode = inode_at(descriptor_link(thread, number)) else continue
      found[(number, inode)] = Descriptor { thread, number, inode }
    }

    // These come second, since a file is usually opened, then mapped, and then closed.
    if map_bytes <= most_map_bytes {
      path: Path = "/proc/{thread}/maps"
      listing = io.read(path)
      mappings.extend(maps.shared_writable(listing) else fail io.error(path, :invalid))
      map_bytes += listing.size
    }

    reads += numbers.size
    if care is :glance or reads > most_reads { break }
    if look == 0 and naps is not none and read_naps(pid) == naps { break }
  }

  fail_if_ended(thread)
  Holdings { descriptors: found.values(), mappings: mappings.keys().flat_map(with_alias) }
}

// A thread that ended while it was being read would have seemed to close everything.
fn fail_if_ended(thread: Pid) {
  path: Path = "/proc/{thread}/stat"
  if read_stat(path).has_thread_ended() { fail io.error(path, :changed) }
}

// On btrfs and overlayfs, a stat may give a file another device than /proc does. So the mapping is
// listed under that one too.
fn with_alias(mapping: Mapping) -> List<Mapping> {
  device = device_by_name(mapping) else return [mapping]
  if device == mapping.inode.device { return [mapping] }
  [mapping, Mapping { ..mapping, inode: Inode { ..mapping.inode, device } }]
}

// A file that has lost its name goes by the folder that it was in. That's only a guess, so it's
// left to the file systems that make their devices up.
fn device_by_name(mapping: Mapping) -> Int? {
  if not mapping.path.starts_with("/") { return none }
  if look_at(mapping.path) is some(file) and file.inode == mapping.inode.number {
    return file.device
  }

  folder = try look_at("{mapping.path.cut_last('/').0}/")
  if maps.is_made_up(folder.device) { folder.device } else { none }
}

// The name is one that another process sees, so this one needn't be able to reach it.
fn look_at(name: Str) -> Metadata? {
  file_details.metadata(system.any_path(name), follow: false) catch _ { none }
}

fn read_open_sockets(thread: Pid) -> OpenSockets {
  network = read_network("/proc/{thread}")
  var descriptors = Map<Int, Int>(), has_lost_one = false
  for number in list_numbers("/proc/{thread}/fd") {
    match file_details.metadata(descriptor_link(thread, number), follow: true) {
      some(file) => if is_open_socket(thread, number, file) { descriptors[file.inode] = number }
      none => has_lost_one = true
    }
  }

  fail_if_ended(thread)
  OpenSockets { thread, network, descriptors, has_lost_one }
}

// A descriptor that was opened with O_PATH may lead to a Unix socket's name on a disk, whose inode
// could have the number of a stranger's TCP socket. Linux gives no times to a socket itself.
fn is_open_socket(thread: Pid, number: Int, file: Metadata) -> Bool {
  if file.kind is not :socket { return false }
  if file.changed == FileTime.from_seconds(0) { return true }
  flags = read_descriptor_field(thread, number, "flags")?.parse_digits(8) else return false
  (flags & o_path) == 0
}

const o_path = 0x20_0000

// None if the descriptor has no such field, or has been closed.
fn read_descriptor_field(thread: Pid, number: Int, label: Str) -> List<u8>? {
  fields = io.read("/proc/{thread}/fdinfo/{number}") catch io.Error { reason: :missing, .. } {
    return none
  }

  labeled(fields, label)
}

fn read_network(process: Path) -> Int? {
  link: Path = "{process}/ns/net"
  file_details.metadata(link.any_links(), follow: true)?.inode
}

// Another namespace can only be reached through a process that's still in it.
fn read_other_tcp(network: Int, processes: [OpenSockets]) -> List<Socket> {
  var failure: io.Error? = none
  for process in processes {
    if process.network != network { continue }
    folder: Path = "/proc/{process.thread}"
    tables = open_tcp(folder) catch e {
      failure = e
      continue
    }

    if read_network(folder) == network { return read_tcp(tables, network) }
    failure = io.error("{folder}/net", :changed)
  }

  fail failure else panic("one of the processes was in this namespace")
}

// Both are opened before either is read, since an open one outlasts the process.
fn open_tcp(process: Path) -> List<io.File> {
  v4 = io.open("{process}/net/tcp")

  // A kernel may be without IPv6.
  v6 = io.open("{process}/net/tcp6") catch io.Error { reason: :missing, .. } { return [v4] }
  [v4, v6]
}

fn read_tcp(tables: [io.File], network: Int) -> List<Socket> {
  var sockets = List<Socket>()
  for file in tables { sockets.append(read_table(file, network)) }

  sockets
}

// The pieces are small, since each line that's read past the end can cost a walk of the table.
fn read_table(file: io.File, network: Int) -> List<Socket> {
  var at = 0, piece = List.filled(1024, u8(0))
  sockets = tcp.read_table(network, () => match Disk.read_at(file.handle, at, edit piece) {
    :ok(size) => {
      at += size
      copy piece[..size]
    }
    :failed(reason) => fail file.error(reason)
  })

  sockets else fail file.error(:invalid)
}

fn read_naps(pid: Pid) -> Map<Pid, Naps>? {
  var naps = Map<Pid, Naps>()
  for id in list_ids("/proc/{pid}/task") {
    folder: Path = "/proc/{pid}/task/{id}"
    (schedule, status) = (read_schedule(folder) else [], io.read("{folder}/status")) catch _ {
      return none
    }

    if (try labeled(status, "State")).starts_with("R") { return none }
    switches = try sum_counters(status, ["voluntary_ctxt_switches", "nonvoluntary_ctxt_switches"])
    naps[id] = Naps { schedule, switches }
  }

  naps
}

// The kernel makes these links, and they lead wherever the process has a file open.
fn descriptor_link(thread: Pid, number: Int) -> Path {
  link: Path = "/proc/{thread}/fd/{number}"
  link.any_links()
}

fn inode_at(path: Path) -> Inode? {
  file = try file_details.metadata(path, follow: true)
  Inode { device: file.device, number: file.inode }
}

fn list_numbers(folder: Path) -> List<Int> {
  io.list_names(folder).filter_map(name => name.to_int())
}

fn list_ids(folder: Path) -> List<Pid> { list_numbers(folder).filter_map(number => Pid.of(number)) }

// The fields that are needed from the stat file of a process or a thread.
data Stat {
  name: Text,
  state: u8,
  parent: Int,
  group: Int,
  session: Int,
  reaped: Int,
  cpu_ticks: Int,
  thread_count: Int,
  start_time: Int,
  is_thread: Bool,
}

fn Stat.status(self, pid: Pid) -> Status {
  Status {
    id: Identity { pid, start_time: @start_time },
    name: @name,
    parent: @parent,
    session: @session,
    group: @group,
    reaped: @reaped,
    is_thread: @is_thread,
    is_self: pid == Process.pid(),
  }
}

fn Stat.has_thread_ended(self) -> Bool { @state is 'Z' | 'X' }

// A process's state is its main thread's, which can end while the others carry on.
fn Stat.has_exited(self) -> Bool { @has_thread_ended() and @thread_count <= 1 }

fn read_stat(path: Path) -> Stat { parse_stat(io.read(path)) else fail io.error(path, :invalid) }

fn parse_stat(line: [u8]) -> Stat? {
  // A process chooses its own name, which may hold spaces, parentheses or line breaks.
  (_, after_pid) = line.cut('(')
  (name, after_name) = (try after_pid).cut_last(')')
  fields = (try after_name).words().list()
  [state] = try fields.first() else return none
  Stat {
    name: name.utf8_lossy(),
    state,
    parent: try stat_field(fields, 4),
    group: try stat_field(fields, 5),
    session: try stat_field(fields, 6),
    // The page faults of reaped children. Every child has some.
    reaped: try stat_field(fields, 11),
    cpu_ticks: (try stat_field(fields, 14)) + (try stat_field(fields, 15)),
    thread_count: try stat_field(fields, 20),
    start_time: try stat_field(fields, 22),
    is_thread: try stat_field(fields, 38) == -1,  // Only a process signals its parent as it exits.
  }
}

// `number` is as in proc(5), where the first field after the name is the third.
fn stat_field(fields: [[u8]], number: Int) -> Int? { (try fields.get(number - 3)).to_int() }
