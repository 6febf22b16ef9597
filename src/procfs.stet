// Reads other processes from Linux's /proc, as proc(5) describes it.
import io
import unix
import ./condition { Pid }
import ./kernel { Identity, Kernel, Status }

pub data Procfs {}

pub Procfs is Kernel {
  fn status(self, pid: Pid) -> Status? fails io.Error {
    stat = read_stat("/proc/{pid}/stat") catch e {
      // /proc may be mounted to hide other users' processes, so a missing file isn't an exit.
      if Process.is_alive(pid) { fail e }
      return none
    }

    if stat.has_exited() { return none }
    Status {
      id: Identity { pid, start_time: stat.start_time },
      name: stat.name,
      parent: stat.parent,
      session: stat.session,
      is_thread: stat.is_thread,
    }
  }

  fn others(self) -> List<Status> fails io.Error {
    var found = List<Status>()
    for pid in list_ids("/proc") {
      if pid == Process.pid() { continue }
      status = @status(pid) catch io.Error { reason: :denied, .. } { continue }
      if status is some(process) { found.push(process) }
    }

    found
  }

  fn arguments(self, pid: Pid) -> List<Text> fails io.Error {
    line = io.read("/proc/{pid}/cmdline") catch e {
      if Process.is_alive(pid) { fail e }
      return []
    }

    line.split(0).map(word => word.utf8_lossy())
  }
}

fn list_ids(folder: Path) -> List<Pid> {
  io.list_names(folder).filter_map(name => Pid.of(try name.parse_digits(10)))
}

// The fields that are needed from the stat file of a process or a thread.
data Stat {
  name: Text,
  state: u8,
  parent: Int,
  session: Int,
  thread_count: Int,
  start_time: Int,
  is_thread: Bool,
}

// The state is the main thread's, which can end while the others carry on.
fn Stat.has_exited(self) -> Bool { @state is 'Z' | 'X' and @thread_count <= 1 }

fn read_stat(path: Path) -> Stat { parse_stat(io.read(path)) else fail io.error(path, :invalid) }

fn parse_stat(line: [u8]) -> Stat? {
  // A process chooses its own name, which may hold spaces, parentheses or line breaks.
  (_, after_pid) = line.cut('(')
  (name, after_name) = (try after_pid).cut_last(')')
  fields = (try after_name).words().list()
  [state] = try fields.first() else return none
  Stat {
    name: name.utf8_lossy(),
    state,
    parent: try stat_field(fields, 4),
    session: try stat_field(fields, 6),
    thread_count: try stat_field(fields, 20),
    start_time: try stat_field(fields, 22),
    is_thread: try stat_field(fields, 38) == -1,  // Only a process signals its parent as it exits.
  }
}

// `number` is as in proc(5), where the first field after the name is the third.
fn stat_field(fields: [[u8]], number: Int) -> Int? { (try fields.get(number - 3)).to_int() }
