// What the kernel can tell about other processes. src/procfs.stet provides it.
import io
import ./condition { Pid }
import ./tcp { Socket }

// IDs are reused, so it takes the start time as well to name one process.
pub data Identity { pid: Pid, start_time: Int }

// A process that hasn't exited, unless it's said to be a zombie.
pub data Status {
  id: Identity,
  name: Text,
  parent: Int,
  session: Int,
  group: Int,       // Its process group.
  reaped: Int = 0,  // Changes whenever it collects a child that has exited.
  is_thread: Bool = false,
  is_self: Bool = false,  // It's this program.
}

pub fn Status.leads_session(self) -> Bool { @session == @id.pid }

// `sleeps` counts the times that the thread has given up its CPU willingly.
pub type Thread = asleep | runnable(sleeps: u64) | awaits_disk | stopped

// The user and system times in a total are each rounded down to a clock tick of 10ms.
pub const total_cpu_rounding = 20ms

// What a process has used since it started.
pub data Usage {
  time: Duration,        // When this was read, on a monotonic clock.
  total_cpu: Duration,   // By all its threads, past and present, rounded down.
  thread_cpu: Duration,  // By its present threads, exactly.
  bytes: u64,            // Read and written.
  reaped: Int,           // As in Status.
  threads: Map<Int, Thread>,
}

pub data Inode { device: Int, number: Int }

// A deleted file's inode is soon given to a new file, but its mark never is. A file keeps its mark
// for as long as it has a name, and usually for as long as it's open.
pub type Mark = distinct Int

// There's no mark if this user can't read the file, or has run out of inotify watches.
pub data File { inode: Inode, mark: Mark? }

// `thread` is one of the threads that share the descriptor.
pub data Descriptor { thread: Pid, number: Int, inode: Inode }

// A mapping that's both shared and writable. `path` is only a hint, as the file may not be there.
pub data Mapping { inode: Inode, path: Text }

// The ways that a process has files open.
pub data Holdings { descriptors: List<Descriptor> = [], mappings: List<Mapping> = [] }

// A glance can miss a file that's being moved among those, but takes far less time.
pub type Care = glance | thorough

// A process's sockets of every kind. `descriptors` has a number for each one's inode. `network` is
// the process's network namespace, which it loses as it exits.
pub data OpenSockets {
  thread: Pid,
  network: Int?,
  descriptors: Map<Int, Int>,
  has_lost_one: Bool = false,  // Some descriptor was listed, but closed before it could be read.
}

// `schedule` changes as soon as a thread is given a CPU, and `switches` once it has left it. It
// takes both, since a thread is shown as asleep a moment before it leaves.
pub data Naps { schedule: List<u8>, switches: u64 }

pub trait Kernel {
  // None if there's no such process, or it has exited and is only waiting to be reaped.
  status(self, pid: Pid) -> Status? fails io.Error

  // None unless the process has exited, and is only waiting to be reaped.
  zombie(self, pid: Pid) -> Status? fails io.Error

  // Lists the processes that this user can see, with zombies. It may miss any that start or exit
  // meanwhile.
  pids(self) -> List<Pid> fails io.Error

  // The ID that was last given to a process or a thread. IDs count up, skipping any that are in
  // use, and start again from the bottom on reaching `pid_limit`.
  newest_pid(self) -> Int fails io.Error

  pid_limit(self) -> Int fails io.Error

  // None if the process exits before all of this has been read.
  usage(self, id: Identity) -> Usage? fails io.Error

  // The files that a process has open, which are none once it has exited.
  holdings(self, id: Identity, care: Care) -> Holdings fails io.Error

  // None if nothing is there.
  file_at(self, path: Str) -> File? fails io.Error

  // The mark of whichever file the descriptor is for by now.
  mark_of(self, descriptor: Descriptor) -> Mark?

  // The name that its file goes by, if it has one. That's only a hint, as a mapping's path is.
  path_of(self, descriptor: Descriptor) -> Text?

  // None once the process has exited. It can miss a socket that's moving between descriptors.
  open_sockets(self, id: Identity) -> OpenSockets? fails io.Error

  // Whether descriptors have been sent to this one of its sockets, and not yet received.
  has_parcel(self, process: OpenSockets, number: Int) -> Bool fails io.Error

  // Everyone's TCP sockets, in these processes' network namespaces and in this program's. While
  // some come and go, it may miss any of them, or list one twice.
  tcp_sockets(self, processes: [OpenSockets]) -> List<Socket> fails io.Error

  // The same answer twice means that no thread ran in between. It's none if one may be running now.
  naps(self, pid: Pid) -> Map<Pid, Naps>?

  // The command line, which is empty once the process has exited.
  arguments(self, pid: Pid) -> List<Text> fails io.Error
}

Status is Shown {
  fn text(self) -> Text { "{@name} ({@id.pid})" }
}

// None if the process has exited, even if another one now has its ID.
pub fn status_of(host: any Kernel, id: Identity) -> Status? {
  claim if succeeds and result is some(found) { found.id == id }

  status = try host.status(id.pid)
  if status.id == id { status } else { none }
}
