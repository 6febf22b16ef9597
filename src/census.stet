// Finds the processes on the machine.
import io
import ./kernel { Kernel, Status }

// Every process that this user can see, apart from this one.
pub fn others(host: any Kernel) -> List<Status> {
  var found = List<Status>()
  for pid in host.pids() {
    if pid == host.own_pid() { continue }
    status = host.status(pid) catch io.Error { reason: :denied, .. } { continue }
    if status is some(process) { found.push(process) }
  }

  found
}
