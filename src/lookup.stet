// Finds the processes that the user named. That's done once, at the start of the wait.
import io
import ./census { Census }
import ./condition { Check, Pid, Target }
import ./kernel { Identity, Kernel, Status }

pub type Found = running(Identity) | exited | unknown_name

pub type Refusal = ambiguous(name: Text, pids: List<Pid>) | thread(Pid) | unreadable(io.Error)

Refusal is Shown {
  fn text(self) -> Text {
    match self {
      :ambiguous(name, pids) => "several processes are named {name}, so give one of the IDs {pids}"
      :thread(pid) => "{pid} is a thread, and not a process"
      :unreadable(failure) => "can't read {failure.unquoted()}"
    }
  }
}

pub fn find_targets(host: any Kernel, checks: [Check]) -> Map<Target, Found> {
  has_names = checks.any(check => check.subject.target is :named(_))
  census = (if has_names { Census(host).processes } else { List<Status>() }) catch e {
    fail Refusal.unreadable(e)
  }

  var targets = Map<Target, Found>()
  for check in checks {
    target = check.subject.target
    if targets.has(target) { continue }
    targets[target] = match target {
      :id(pid) => find_by_id(host, pid)
      :named(name) => find_by_name(host, census, name)
    } catch io.Error(failure) {
      fail Refusal.unreadable(failure)
    }
  }

  targets
}

fn find_by_id(host: any Kernel, pid: Pid) -> Found {
  status = host.status(pid) else return :exited
  if status.is_thread { fail Refusal.thread(pid) }
  :running(status.id)
}

// Forked workers inherit their parent's name, which then means the parent.
fn find_by_name(host: any Kernel, census: [Status], name: Str) -> Found {
  matches = census.filter(process => is_named(host, process, name))
  pids = Set.of(matches.map(process => Int(process.id.pid)))
  match matches.filter(process => not pids.has(process.parent)) {
    [] => :unknown_name
    [only] => :running(only.id)
    several => fail Refusal.ambiguous(name, several.map(process => process.id.pid))
  }
}

const kept_name_bytes = 15

// The kernel cuts a long name short, so the rest of it is looked for in the command line.
fn is_named(host: any Kernel, process: Status, name: Str) -> Bool {
  if process.name == name { return true }
  if name.size <= kept_name_bytes { return false }
  process.name == name.bytes[..kept_name_bytes].utf8_lossy()
    and host.arguments(process.id.pid).any(word => word == name or word.ends_with("/{name}"))
}
