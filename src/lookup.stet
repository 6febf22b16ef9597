// Finds the processes that the user named. That's done once, at the start of the wait.
import io
import ./census { Census }
import ./condition { Check, Pid, Target }
import ./kernel { Kernel, Status }
import ./scripts { Scripts }

// A running process's status is as of the lookup.
pub type Found = running(Status) | exited | unknown_name

pub type Refusal =
  | ambiguous(name: Text, pids: List<Pid>)
  | retitled(name: Text, pid: Pid)
  | unclear_script(name: Text, pid: Pid)
  | unsure(name: Text)
  | thread(Pid)
  | unreadable(io.Error)

Refusal is Shown {
  fn text(self) -> Text {
    match self {
      :ambiguous(name, pids) => "several processes are named {name}, so give one of the IDs {pids}"
      :retitled(name, pid) => "can't tell whether {pid} is named {name}, so give an ID"
      :unclear_script(name, pid) =>
        "can't tell from its options whether {pid} is running {name}, so give an ID"
      :unsure(name) => "processes were starting too fast to find one named {name}"
      :thread(pid) => "{pid} is a thread, and not a process"
      :unreadable(failure) => "can't read {failure.unquoted()}"
    }
  }
}

pub fn find_targets(host: any Kernel, checks: [Check]) -> Map<Target, Found> {
  has_names = checks.any(check => check.subject.target is :named(_))
  census: Census? = (if has_names { some(Census(host)) } else { none }) catch e {
    fail Refusal.unreadable(e)
  }

  var targets = Map<Target, Found>()
  for check in checks {
    target = check.subject.target
    if targets.has(target) { continue }
    targets[target] = match target {
      :id(pid) => find_by_id(host, pid)
      :named(name) => find_by_name(host, census else panic("a name takes a census"), name)
    } catch io.Error(failure) {
      fail Refusal.unreadable(failure)
    }
  }

  targets
}

// The IDs whose families are checked, but that were gone when the wait began and left nobody in a
// session of their own. Nothing is left to follow their orphans by.
pub fn find_untraceable(
  host: any Kernel,
  checks: [Check],
  targets: Map<Target, Found>,
) -> List<Pid> {
  var gone = Set<Pid>()
  for check in checks {
    target = check.subject.target
    if check.is_on_family() and target is :id(pid) and targets.get(target) is some(:exited) {
      gone.add(pid)
    }
  }

  if gone.is_empty() { return [] }

  // If this fails, the samples will say why.
  census = Census(host) catch _ { return gone.keys() }
  sessions = Set.of(census.processes.map(process => process.session))
  gone.keys().filter(pid => not sessions.has(pid))
}

fn find_by_id(host: any Kernel, pid: Pid) -> Found {
  status = host.status(pid) else return :exited
  if status.is_thread { fail Refusal.thread(pid) }
  :running(status)
}

// Forked workers inherit their parent's name, which then means the parent.
fn find_by_name(host: any Kernel, census: Census, name: Str) -> Found {
  // A name that matches nothing counts as exited, so that takes a census that missed nobody.
  claim if succeeds and result is not :running(_) { census.is_complete }

  processes = census.processes.filter(process => not process.is_self)

  // A wrapper script often has the name of the program that it runs, so the kernel's name wins.
  var matches = processes.filter(process => is_named(host, process, name))
  var unclear = Set<Pid>()
  if matches.is_empty() {
    for process in processes {
      found = scripts_of(host, process)
      if found.sure is some(path) and file_name(path) == name {
        matches.push(process)
      } else if found.possible.any(path => file_name(path) == name) {
        matches.push(process)
        unclear.add(process.id.pid)
      }
    }
  }

  if matches.is_empty()
      and processes.first_where(other => may_be_named(host, other, name)) is some(other) {
    fail Refusal.retitled(name, other.id.pid)
  }

  pids = Set.of(matches.map(process => Int(process.id.pid)))
  match matches.filter(process => not pids.has(process.parent)) {
    [] => if census.is_complete { :unknown_name } else { fail Refusal.unsure(name) }
    [only] if unclear.has(only.id.pid) => fail Refusal.unclear_script(name, only.id.pid)
    [only] => :running(only)
    several => fail Refusal.ambiguous(name, several.map(process => process.id.pid))
  }
}

const kept_name_bytes = 15

// What's left of a long name once the kernel has cut it short. It's none for one that fits.
fn stump(name: Str) -> [u8]? {
  if name.size > kept_name_bytes { name.bytes[..kept_name_bytes] } else { none }
}

// The rest of a long name is looked for in the command line.
fn is_named(host: any Kernel, process: Status, name: Str) -> Bool {
  process.name == name
    or (process.name == stump(name)?.utf8_lossy() and mentions(host, process).has(name))
}

// Whether the process has the start of a long name, and nothing shows how its own goes on.
fn may_be_named(host: any Kernel, process: Status, name: Str) -> Bool {
  start = stump(name) else return false
  if process.name != start.utf8_lossy() { return false }
  names = mentions(host, process)

  // One that's exiting has no command line left.
  not names.is_empty() and not names.any(other => other.bytes.starts_with(start))
}

const title_separators = ascii_set(" :")

// The file names in a command line, which may have been rewritten as a title: "NAME: idle".
fn mentions(host: any Kernel, process: Status) -> List<Text> {
  arguments = host.arguments(process.id.pid)

  // A process that a `#!` line started is named after its script, and not after what follows that.
  found = scripts.find(file_name(arguments.first() else return []), arguments)
  if found.sure is some(path) and process.name == stump(file_name(path))?.utf8_lossy() {
    return [file_name(path)]
  }

  var names = List<Text>()
  for argument in arguments {
    names.push(file_name(argument))
    for word in argument.split_in(title_separators) { names.push(file_name(word)) }
  }

  names
}

// The kernel names a script after its interpreter if it's started by `#!/usr/bin/env`, or by hand.
fn scripts_of(host: any Kernel, process: Status) -> Scripts {
  if not scripts.is_interpreter(process.name) { return Scripts {} }
  scripts.find(process.name, host.arguments(process.id.pid))
}

fn file_name(path: Str) -> Str { path.cut_last('/').1 else path }
