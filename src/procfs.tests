import system { FakeDisk }

with Fs, Disk, FileInfo, FileControl = FakeDisk.new()

fn stat_line(name: Str, state: Str = "S", threads: Int = 1) -> Text {
  "71 ({name}) {state} 70 69 68 0 -1 4194304 173 11 2 3 40 5 600 7 20 0 {threads} 0 12135 "
    + "2990080 222 18446744073709551615 94 95 140 0 0 0 0 0 0 1 0 0 17 2 0 0 0 0 0\n"
}

test "a stat line is read, whatever the process calls itself" {
  name = each("sleep", "", "a b", "x) Z 1 (y", "two\nlines")
  expect parse_stat(stat_line(name)) == Stat {
    name,
    state: 'S',
    parent: 70,
    group: 69,
    session: 68,
    reaped: 11,
    cpu_ticks: 45,
    thread_count: 1,
    start_time: 12135,
    is_thread: false,
  }
}

test "a stat line that is cut short is refused" {
  expect parse_stat(stat_line("sleep").first_bytes(each(0..120))) is none
}

test "a zombie has exited, unless some of its threads are still running" {
  expect parse_stat(stat_line("a", "Z"))?.has_exited() == true
  expect parse_stat(stat_line("a", "Z", threads: 2))?.has_exited() == false
  expect parse_stat(stat_line("a", "S"))?.has_exited() == false
}

test "counters are found by their whole names" {
  contents = "rchar: 6976\nwchar: 24\nnonvoluntary_ctxt_switches:\t5\nvoluntary_ctxt_switches:\t9\n"
  expect sum_counters(contents, ["rchar", "wchar"]) == 7000
  expect sum_counters(contents, ["voluntary_ctxt_switches"]) == 9
  expect sum_counters(contents, ["rchar", "char"]) is none
}

// A thread of process 7. `turns` counts the times that it has been given a CPU.
data Task { state: Text = "S", sleeps: Int = 5, preemptions: Int = 2, turns: Int = 7 }

fn show_task(id: Pid, task: Task) {
  Fs.files["/proc/7/task/{id}/schedstat"] = copy "527403 9449 {task.turns}\n".bytes
  Fs.files["/proc/7/task/{id}/status"] = concat([
    "State:\t{task.state}\n",
    "voluntary_ctxt_switches:\t{task.sleeps}\n",
    "nonvoluntary_ctxt_switches:\t{task.preemptions}\n",
  ])
}

// Linux shows a thread as asleep a moment before it leaves its CPU, and counts the switch after.
test "a thread that woke and is just going back to sleep hasn't slept throughout" {
  show_task(7, Task {})
  before = read_naps(7)
  show_task(7, Task { turns: 8 })
  expect read_naps(7) != before
}

test "a process slept throughout exactly if none of its threads was on a CPU, however briefly" {
  for id in [7, 8] { show_task(Pid(id), Task {}) }
  before = read_naps(7)

  // One thread takes some whole turns, and may be in the middle of another.
  (sleeps, preemptions, is_on_cpu) = (each(0, 1), each(0, 1), each(false, true))
  turns = sleeps + preemptions + (if is_on_cpu { 1 } else { 0 })
  show_task(each(7, 8), Task {
    state: if is_on_cpu { each("R", "S", "D") } else { "S" },
    sleeps: 5 + sleeps,
    preemptions: 2 + preemptions,
    turns: 7 + turns,
  })

  expect before is not none and (read_naps(7) == before) == (turns == 0)
}

// Process 7 is asleep, and has no descriptors.
fn holdings_with(maps_file: Str) -> Holdings {
  show_task(7, Task {})
  Fs.files["/proc/7/stat"] = copy stat_line("writer").bytes
  Fs.files["/proc/7/maps"] = copy maps_file.bytes
  Fs.folders["/proc/7/fd"] = true
  read_holdings(7, read_stat("/proc/7/stat"), :thorough)
}

test "mappings that can't be read aren't taken for none" {
  expect holdings_with("") == Holdings {}
  expect holdings_with("10-20 rw-s\n") fails io.Error { reason: :invalid, .. }
  Fs.denied = ["/proc/7/maps"]
  expect holdings_with("") fails io.Error { reason: :denied, .. }
}

test "a mapping is matched with its file even if /proc gives it another device" {
  Fs.files["/data/out.bin"] = []
  file = Procfs {}.file_at("/data/out.bin") else panic("it was just made")
  name = each("/data/out.bin", "/data/gone.bin (deleted)")
  found = holdings_with("10-20 rw-s 00000000 00:63 {file.inode.number}   {name}\n").mappings
  expect found.map(mapping => mapping.inode) == [Inode { ..file.inode, device: 0x63 }, file.inode]
}

// Puts a process in a namespace, whose one socket listens on the port of the same number.
fn show_network(process: Str, network: Int) {
  Fs.files["/namespaces/{network}"] = []
  Fs.folders["/proc/{process}/ns"] = true
  io.remove("/proc/{process}/ns/net")
  file_details.make_symlink(system.any_path("/namespaces/{network}"), "/proc/{process}/ns/net")
  Fs.folders["/proc/{process}/fd"] = true
  Fs.files["/proc/{process}/stat"] = copy stat_line("server").bytes
  Fs.files["/proc/{process}/net/tcp"] =
    concat(["sl\n0: 00000000:{network.hex(4)} 00000000:0000 0A 0:0 0:0 0 0 0 {network}00\n"])
}

fn ports_seen_by(processes: [OpenSockets]) -> List<u16> {
  Procfs {}.tcp_sockets(processes).map(socket => socket.near.port).sorted()
}

test "a socket's name on a disk isn't taken for a socket" {
  Fs.files["/proc/7/fdinfo/3"] = concat(["pos:\t0\nflags:\t012000000\n"])
  Fs.files["/proc/7/fdinfo/4"] = concat(["pos:\t0\nflags:\t02000002\n"])
  file = look_at("/proc/7/fdinfo/3") else panic("it was just made")
  expect not is_open_socket(7, 3, Metadata { ..file, kind: :socket })
  expect is_open_socket(7, 4, Metadata { ..file, kind: :socket })
  expect not is_open_socket(7, 4, file)
}

test "sockets that can't be read aren't taken for none" {
  show_network("7", 1)
  expect read_open_sockets(7).descriptors.is_empty()
  Fs.denied = ["/proc/7/fd"]
  expect read_open_sockets(7) fails io.Error { reason: :denied, .. }
}

test "each network namespace is read once, through a process that's in it" {
  for (process, network) in [("self", 1), ("6", 1), ("7", 2), ("8", 2), ("9", 3)] {
    show_network(process, network)
  }

  expect ports_seen_by([read_open_sockets(6)]) == [1]
  expect ports_seen_by([read_open_sockets(7), read_open_sockets(8), read_open_sockets(9)])
    == [1, 2, 3]
}

test "a namespace isn't read through a process that has left it, nor taken to be empty" {
  for (process, network) in [("self", 1), ("7", 2), ("8", 2)] { show_network(process, network) }
  (leaver, stayer) = (read_open_sockets(7), read_open_sockets(8))
  if each(true, false) { show_network("7", 3) } else { io.remove_tree("/proc/7") }
  expect ports_seen_by([leaver, stayer]) == [1, 2]
  expect ports_seen_by([leaver]) fails io.Error { .. }
}

test "IPv6 sockets that can't be read aren't taken for none" {
  show_network("self", 1)
  Fs.files["/proc/self/net/tcp6"] = concat(["sl\n0: 00\n"])
  expect ports_seen_by([]) fails io.Error { reason: :invalid, .. }
  Fs.denied = ["/proc/self/net/tcp6"]
  expect ports_seen_by([]) fails io.Error { reason: :denied, .. }
}
