// Reads the words that a process was started with.
part of procfs

fn read_arguments(pid: Pid) -> List<Text> {
  line = read_command_line(pid) catch e {
    if Process.is_alive(pid) { fail e }
    return []
  }

  if line.is_empty() { [] } else { line.split(0).map(word => word.utf8_lossy()) }
}

// How often a process's threads are listed, in search of one that has yet to end.
const most_thread_listings = 32

// A first thread that has ended shows no command line, so another thread's is needed. Those may be
// ending too, after starting others.
fn read_command_line(pid: Pid) -> List<u8> {
  var tried = Set<Pid>(), untried: List<Pid> = [pid]
  for _ in 0..most_thread_listings {
    for id in untried {
      folder: Path = "/proc/{pid}/task/{id}"
      line = io.read("{folder}/cmdline") catch e {
        if io.exists(folder) { fail e }
        continue  // The thread has ended.
      }

      if not line.is_empty() { return line }
    }

    tried.extend(untried)
    untried = list_ids("/proc/{pid}/task").filter(id => not tried.has(id))
    if untried.is_empty() { return [] }
  }

  fail io.error("/proc/{pid}/task", :changed)
}
