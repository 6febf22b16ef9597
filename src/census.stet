// Finds the processes on the machine. They can only be read one at a time, and meanwhile one that
// hasn't been read may start a successor and exit, so a single pass could miss both.
import io
import ./arrivals { Arrival, Register }
import ./condition { Pid }
import ./kernel { Kernel, Status }

// `processes` are those that this user can see. If `is_complete`, there was a moment when each
// living process was among them, or was still being started by one that is.
pub type Census {
  pub readonly processes: List<Status> = [],
  pub readonly zombies: List<Status> = [],    // Those that had exited when their turn came.
  pub readonly arrivals: List<Arrival> = [],  // Of `processes`, in a census for a sample.
  pub readonly is_complete: Bool = false,
  newest_before: Int,  // The last ID that was handed out before the census began.
}

// How long to keep reading new processes, if they start as fast as they can be read.
const patience = 250ms

pub fn Census.new(host: any Kernel) -> Census {
  var census = Census { newest_before: host.newest_pid() }
  for pid in host.pids() {
    if visible(() => host.status(pid)) is some(process) {
      census.processes.push(process)
    } else if visible(() => host.zombie(pid)) is some(zombie) {
      census.zombies.push(zombie)
    }
  }

  var newcomers = List<Status>()
  census.is_complete = census.catch_up(host, process => newcomers.push(process))
  census.processes.append(newcomers)
  census
}

pub fn Census.for_sample(host: any Kernel, edit register: Register) -> Census {
  var census = Census(host)
  census.arrivals = register.record(census.processes)
  census
}

// Visits the processes that the census lacks, parents first, until no more have started. Returns
// false if that moment didn't come.
//
// Linux hands out IDs in order, and each is tried in that order. So if a process is found to have
// exited, its children are still to be tried, and if one is too young to be found, its parent has
// been found alive.
pub fn Census.catch_up(self, host: any Kernel, visit: fn(Status) fails io.Error) -> Bool {
  counted = Map.of(@processes, process => (process.id.pid, process.id))
  listed = Set.of(host.pids().filter(pid => not counted.has(pid)))
  var newest = host.newest_pid()
  issued = issued_between(host, @newest_before, newest)

  // A process gets its ID before it appears, so one with an earlier ID may have appeared late.
  var due = listed.difference(Set.of(issued)).into_list() + issued
  give_up = Clock.monotonic() + patience
  loop {
    for pid in due {
      if visible(() => host.status(pid)) is some(process) and counted.get(pid) != process.id {
        visit(process)
      }
    }

    tried = replace(edit newest, host.newest_pid())
    if newest == tried { return true }
    if Clock.monotonic() > give_up { return false }
    due = issued_between(host, tried, newest)
  }
}

// The IDs that may have been handed out after one and up to another, oldest first.
fn issued_between(host: any Kernel, after: Int, last: Int) -> List<Pid> {
  if last >= after { return pids_between(after, last) }
  pids_between(after, host.pid_limit() - 1) + pids_between(0, last)
}

fn pids_between(after: Int, last: Int) -> List<Pid> {
  var pids = List<Pid>()
  for number in after + 1..=last { pids.push(Pid(number)) }
  pids
}

// /proc may be mounted so that other users' processes are denied, or seem to be missing.
fn visible(look: fn() -> Status? fails io.Error) -> Status? {
  status = try (look() catch io.Error { reason: :denied | :missing, .. } { none })
  if status.is_thread { none } else { status }
}
