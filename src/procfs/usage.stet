// Reads what a process's threads have used, and whether they have run.
part of procfs

// `stat` has to be read before the threads are, so that its total can't run ahead of theirs.
fn read_usage(pid: Pid, stat: Stat) -> Usage {
  time = Clock.monotonic_micros() * 1us
  var threads = Map<Int, Thread>(), nanoseconds = 0
  for id in list_ids("/proc/{pid}/task") {
    folder: Path = "/proc/{pid}/task/{id}"
    (thread, cpu) = (read_thread(folder), read_nanoseconds(folder)) catch e {
      if io.exists(folder) { fail e }
      continue  // The thread has ended.
    }

    threads[id] = thread
    nanoseconds += cpu
  }

  Usage {
    time,
    total_cpu: stat.cpu_ticks * clock_tick,
    thread_cpu: nanoseconds / 1000 * 1us,
    bytes: read_counters("/proc/{pid}/io", ["rchar", "wchar"]),
    reaped: stat.reaped,
    threads,
  }
}

// The unit of a stat file's times, which is the same whatever the kernel's own tick is.
const clock_tick = 10ms

fn read_thread(folder: Path) -> Thread {
  match read_stat("{folder}/stat").state {
    'R' => :runnable(read_counters("{folder}/status", ["voluntary_ctxt_switches"]))
    'D' => :awaits_disk
    'T' | 't' => :stopped
    else => :asleep
  }
}

// A kernel may be built without this file.
fn read_schedule(folder: Path) -> List<u8>? {
  io.read("{folder}/schedstat") catch io.Error { reason: :missing, .. } { return none }
}

// Where the kernel doesn't say, all CPU time is taken from the process's total.
fn read_nanoseconds(folder: Path) -> Int {
  line = read_schedule(folder) else return 0
  line.cut(' ').0.to_int() else fail io.error("{folder}/schedstat", :invalid)
}

fn read_counters(path: Path, names: [Str]) -> u64 {
  sum_counters(io.read(path), names) else fail io.error(path, :invalid)
}

// Adds up some of the lines of a file whose lines are like "rchar: 6976".
fn sum_counters(contents: [u8], names: [Str]) -> u64? {
  var sum: u64 = 0
  for name in names {
    sum = try sum.checked_add(try (try labeled(contents, name)).to_u64())
  }

  sum
}

fn read_naps(pid: Pid) -> Map<Pid, Naps>? {
  var naps = Map<Pid, Naps>()
  for id in list_ids("/proc/{pid}/task") {
    folder: Path = "/proc/{pid}/task/{id}"
    (schedule, status) = (read_schedule(folder) else [], io.read("{folder}/status")) catch _ {
      return none
    }

    if (try labeled(status, "State")).starts_with("R") { return none }
    switches = try sum_counters(status, ["voluntary_ctxt_switches", "nonvoluntary_ctxt_switches"])
    naps[id] = Naps { schedule, switches }
  }

  naps
}
