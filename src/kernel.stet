// What the kernel can tell about other processes. src/procfs.stet provides it.
import io
import ./condition { Pid }

// IDs are reused, so it takes the start time as well to name one process.
pub data Identity { pid: Pid, start_time: Int }

// A process that hasn't exited.
pub data Status { id: Identity, name: Text, parent: Int, session: Int, is_thread: Bool = false }

pub fn Status.leads_session(self) -> Bool { @session == @id.pid }

pub trait Kernel {
  // None if there's no such process, or it has exited and is only waiting to be reaped.
  status(self, pid: Pid) -> Status? fails io.Error

  // Every process that this user can see, apart from this one.
  others(self) -> List<Status> fails io.Error

  // The command line, which is empty once the process has exited.
  arguments(self, pid: Pid) -> List<Text> fails io.Error
}

Status is Shown {
  fn text(self) -> Text { "{@name} ({@id.pid})" }
}

// None if the process has exited, even if another one now has its ID.
pub fn status_of(host: any Kernel, id: Identity) -> Status? {
  status = try host.status(id.pid)
  if status.id == id { status } else { none }
}
