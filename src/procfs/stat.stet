// Reads a stat file, which says who a process is and whether it's alive.
part of procfs

// The fields that are needed from the stat file of a process or a thread.
data Stat {
  name: Text,
  state: u8,
  parent: Int,
  group: Int,
  session: Int,
  reaped: Int,
  cpu_ticks: Int,
  thread_count: Int,
  start_time: Int,
  is_thread: Bool,
}

fn Stat.status(self, pid: Pid) -> Status {
  Status {
    id: Identity { pid, start_time: @start_time },
    name: @name,
    parent: @parent,
    session: @session,
    group: @group,
    reaped: @reaped,
    is_thread: @is_thread,
    is_self: pid == Process.pid(),
  }
}

fn Stat.has_thread_ended(self) -> Bool { @state is 'Z' | 'X' }

// A process's state is its main thread's, which can end while the others carry on.
fn Stat.has_exited(self) -> Bool { @has_thread_ended() and @thread_count <= 1 }

fn any_stat(pid: Pid) -> Stat? {
  read_stat("/proc/{pid}/stat") catch e {
    // /proc may be mounted to hide other users' processes, so a missing file isn't an exit.
    if Process.is_alive(pid) { fail e }
    return none
  }
}

fn living_stat(pid: Pid) -> Stat? {
  stat = try any_stat(pid)
  if stat.has_exited() { none } else { stat }
}

fn stat_of(id: Identity) -> Stat? {
  stat = try living_stat(id.pid)
  if stat.start_time == id.start_time { stat } else { none }
}

// Returns none unless the process was alive both before and after the work, since only then was it
// the one whose files were read.
fn while_alive<T: Owned>(id: Identity, work: fn(Stat) -> T fails io.Error) -> T? {
  stat = try stat_of(id)
  value = work(stat) catch e {
    if stat_of(id) is none { return none }
    fail e
  }

  if stat_of(id) is none { none } else { value }
}

// A main thread that has ended shows no descriptors or mappings, so another thread's are needed.
fn living_thread(pid: Pid, stat: Stat) -> Pid {
  if not stat.has_thread_ended() { return pid }
  folder: Path = "/proc/{pid}/task"
  list_ids(folder).first_where(id => id != pid) else fail io.error(folder, :changed)
}

// A thread that ended while it was being read would have seemed to close everything.
fn fail_if_ended(thread: Pid) {
  path: Path = "/proc/{thread}/stat"
  if read_stat(path).has_thread_ended() { fail io.error(path, :changed) }
}

fn read_stat(path: Path) -> Stat { parse_stat(io.read(path)) else fail io.error(path, :invalid) }

fn parse_stat(line: [u8]) -> Stat? {
  // A process chooses its own name, which may hold spaces, parentheses or line breaks.
  (_, after_pid) = line.cut('(')
  (name, after_name) = (try after_pid).cut_last(')')
  fields = (try after_name).words().list()
  [state] = try fields.first() else return none
  Stat {
    name: name.utf8_lossy(),
    state,
    parent: try stat_field(fields, 4),
    group: try stat_field(fields, 5),
    session: try stat_field(fields, 6),
    // The page faults of reaped children. Every child has some.
    reaped: try stat_field(fields, 11),
    cpu_ticks: (try stat_field(fields, 14)) + (try stat_field(fields, 15)),
    thread_count: try stat_field(fields, 20),
    start_time: try stat_field(fields, 22),
    is_thread: try stat_field(fields, 38) == -1,  // Only a process signals its parent as it exits.
  }
}

// `number` is as in proc(5), where the first field after the name is the third.
fn stat_field(fields: [[u8]], number: Int) -> Int? { (try fields.get(number - 3)).to_int() }
