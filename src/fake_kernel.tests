// A machine whose processes do as the test lays down, in the test's simulated time.
import addr { Addr, Endpoint }
import io
import tasks
import ./condition { Pid, Role }
import ./kernel {
  Care, Descriptor, File, Holdings, Identity, Inode, Kernel, Mapping, Mark, Naps, OpenSockets,
  Status, Thread, Usage,
}
import ./tcp { Socket, State }

pub data Period { start: Duration, end: Duration = forever }

pub fn during(start: Duration, end: Duration = forever) -> Period { Period { start, end } }

// A process has this socket for a while. One with no inode exists meanwhile, but has no descriptor.
pub data HeldSocket {
  socket: Socket,
  period: Period,
  is_received: Bool = true,  // Otherwise it has only been sent to the process, over a Unix socket.
  is_listed: Bool = true,    // Otherwise it comes and goes while another part of the table is read.
}

const unix_socket = 1
const loopback: Addr = :v4(0x7f00_0001)

pub fn socket(inode: Int, state: State, near: u16, far: u16 = 0) -> Socket {
  Socket {
    network: 1,
    inode,
    state,
    near: Endpoint { address: loopback, port: near },
    far: Endpoint { address: loopback, port: far },
  }
}

pub fn hold(held: Socket, start: Duration = 0s, end: Duration = forever) -> HeldSocket {
  HeldSocket { socket: held, period: during(start, end) }
}

// A socket that gives the role on the port. A connection's other port goes by its inode.
pub fn socket_for(role: Role, port: Int, inode: Int = 6) -> Socket {
  (known, brief) = (u16(port), u16(4000 + inode))
  match role {
    :listening => socket(inode, :listening(0), known)
    :serving => socket(inode, :established, known, brief)
    :connected => socket(inode, :established, brief, known)
  }
}

// From the start, a new connection takes the place of the last one after each `stay`.
pub fn brief_connections(
  role: Role,
  port: Int,
  count: Size,
  stay: Duration = 1ms,
) -> List<HeldSocket> {
  List.filled_by(
    count,
    turn => hold(socket_for(role, port, 10 + turn), turn * stay, (turn + 1) * stay),
  )
}

pub data FakeProcess {
  pid: Pid,
  name: Text = "importer",
  arguments: List<Text> = [],
  parent: Int = 1,
  session: Int = 1,
  group: Int? = none,  // Otherwise it leads its own.
  life: Period = Period { start: 0s },
  birth: Duration = 0s,     // How long before its life it's given its ID.
  unreaped: Duration = 0s,  // How long after its life it's still listed, as a zombie.
  computes: List<Period> = [],
  stopped: List<Period> = [],
  reaps: List<Duration> = [],  // When it collects a child that no sample saw.
  holds: List<Period> = [],    // It has data.csv open, which is the only file that exists.
  maps: List<Period> = [],     // It has a shared, writable mapping of data.csv.
  sockets: List<HeldSocket> = [],
  delay: Duration = 0s,       // How long it takes to read its usage.
  hidden: List<Period> = [],  // Nothing about it can be read.
}

// The user's shell, and the process that adopts the orphans of its session in place of process 1.
pub const shell = FakeProcess { pid: 3, parent: 2, session: 3, group: 3 }
pub const adopter = FakeProcess { pid: 2, session: 2 }

// A process that the shell's session has, and that starts in its group.
pub fn job(pid: Pid, parent: Int, life: Period) -> FakeProcess {
  FakeProcess { pid, name: "job", parent, session: shell.session, group: shell.group, life }
}

// A process that has every role on port 80 for a while.
pub fn on_port_80(
  process: FakeProcess,
  start: Duration = 0s,
  end: Duration = forever,
) -> FakeProcess {
  own = [socket(5, :listening(0), 80), socket(6, :established, 80, 80)]
  FakeProcess { ..process, sockets: own.map(held => hold(held, start, end)) }
}

fn FakeProcess.status(self, now: Duration) -> Status {
  Status {
    id: Identity { pid: @pid, start_time: @life.start.ms() },
    name: @name,
    parent: @parent,
    session: @session,
    group: @group else @pid,
    reaped: @reaps.count(time => time <= now),
    is_self: @pid == own_pid,
  }
}

fn FakeProcess.afterlife(self) -> Period { during(@life.end, @life.end + @unreaped) }

const data_file = File { inode: Inode { device: 1, number: 2 }, mark: Mark(1) }

// IDs start again from the lowest when they reach this.
pub const pid_limit = 200

// The ID of the program under test. None that's handed out is the same.
pub const own_pid: Pid = pid_limit

// Each read takes as long as `lag`, so processes come and go in the middle of a sample. During a
// storm, IDs are handed out faster than they can be tried.
pub type FakeKernel {
  origin: MonotonicTime,
  processes: List<FakeProcess>,
  lag: Duration,
  storms: List<Period>,
  pub is_listing_instant: Bool = false,  // The lag spares the list of IDs, and the newest one.
  pub table_lag: Duration = 0s,          // How much longer it takes to read the table of sockets.
}

pub fn FakeKernel.new(
  processes: [FakeProcess],
  lag: Duration = 0s,
  storms: [Period] = [],
) -> FakeKernel {
  FakeKernel { origin: Clock.monotonic(), processes, lag, storms }
}

fn FakeKernel.pause(self) {
  if @lag > 0s { _ = tasks.sleep(@lag) }
}

fn FakeKernel.now(self) -> Duration { Clock.monotonic() - @origin }

fn FakeKernel.is_in(self, periods: [Period]) -> Bool {
  periods.any(period => period.start <= @now() < period.end)
}

fn FakeKernel.running(self, pid: Pid) -> FakeProcess? {
  @pause()
  process = try @processes.first_where(process => process.pid == pid and @is_in([process.life]))
  if @is_in(process.hidden) { fail io.error("/proc/{pid}", :denied) }
  process
}

fn FakeKernel.sockets(self) -> List<Socket> {
  @pause()
  sockets =
    @processes.filter(process => @is_in([process.life])).flat_map(process => process.sockets)
  sockets.filter(held => held.is_listed and @is_in([held.period])).map(held => held.socket)
}

pub FakeKernel is Kernel {
  fn status(self, pid: Pid) -> Status? fails io.Error {
    status = (try @running(pid)).status(@now())
    is_orphan =
      @processes.any(process => process.pid == status.parent and process.life.end <= @now())
    if is_orphan { Status { ..status, parent: 1 } } else { status }
  }

  fn zombie(self, pid: Pid) -> Status? fails io.Error {
    @pause()
    @processes
      .first_where(process => process.pid == pid and @is_in([process.afterlife()]))
      ?.status(@now())
  }

  fn pids(self) -> List<Pid> fails io.Error {
    var listed = List<Pid>()
    for process in @processes.sorted_by(process => process.pid) {
      if not @is_in([process.life, process.afterlife()]) or @is_in(process.hidden) { continue }
      listed.push(process.pid)
      if not @is_listing_instant { @pause() }
    }

    listed
  }

  fn newest_pid(self) -> Int fails io.Error {
    if not @is_listing_instant { @pause() }
    if @is_in(@storms) {
      _ = tasks.sleep(1ms)
      return @now().ms() % pid_limit
    }

    @processes
        .filter(process => process.life.start - process.birth <= @now())
        .sorted_by(process => process.life.start - process.birth)
        .last()?.pid
      else 0
  }

  fn pid_limit(self) -> Int fails io.Error { pid_limit }

  fn usage(self, id: Identity) -> Usage? fails io.Error {
    process = try @running(id.pid)
    _ = tasks.sleep(process.delay)
    time = @now()
    var cpu = 0s
    for period in process.computes { cpu += time.clamp(period.start, period.end) - period.start }
    thread: Thread = if @is_in(process.stopped) { :stopped } else { :asleep }
    threads = Map<Int, Thread>.of_pairs([(id.pid, thread)])
    reaped = process.status(time).reaped
    Usage { time, total_cpu: cpu.round_down(10ms), thread_cpu: cpu, bytes: 0, reaped, threads }
  }

  fn holdings(self, id: Identity, _care: Care) -> Holdings fails io.Error {
    var found = Holdings {}
    process = @running(id.pid) else return found
    if @is_in(process.holds) {
      found.descriptors.push(Descriptor { thread: id.pid, number: 3, inode: data_file.inode })
    }

    if @is_in(process.maps) {
      found.mappings.push(Mapping { inode: data_file.inode, path: "data.csv" })
    }

    found
  }

  fn file_at(self, path: Str) -> File? fails io.Error {
    if path == "locked/data.csv" { fail io.error("locked/data.csv", :denied) }
    if path == "data.csv" { data_file } else { none }
  }

  fn mark_of(self, _descriptor: Descriptor) -> Mark? { data_file.mark }

  fn path_of(self, _descriptor: Descriptor) -> Text? { "data.csv" }

  fn open_sockets(self, id: Identity) -> OpenSockets? fails io.Error {
    var descriptors = Map<Int, Int>()
    for number, held in (try @running(id.pid)).sockets {
      inode = if held.is_received { held.socket.inode } else { unix_socket }
      if inode != 0 and @is_in([held.period]) { descriptors[inode] = number }
    }

    OpenSockets { thread: id.pid, network: 1, descriptors }
  }

  fn has_parcel(self, process: OpenSockets, number: Int) -> Bool fails io.Error {
    receiver = @running(process.thread) else return false
    held = receiver.sockets[number]
    not held.is_received and @is_in([held.period])
  }

  fn tcp_sockets(self, _processes: [OpenSockets]) -> List<Socket> fails io.Error {
    if @table_lag > 0s { _ = tasks.sleep(@table_lag) }

    // Linux lists the listeners first.
    listeners = @sockets().filter(found => found.state is :listening(_))
    listeners + @sockets().filter(found => found.state is not :listening(_))
  }

  // A process wakes for a moment whenever it gains or loses a socket.
  fn naps(self, pid: Pid) -> Map<Pid, Naps>? {
    process = try (@running(pid) catch _ { none })
    if @is_in(process.computes) { return none }
    times = process.sockets.flat_map(held => [held.period.start, held.period.end])
    Map.of_pairs([(pid, Naps { schedule: [], switches: u64(times.count(time => time <= @now())) })])
  }

  fn arguments(self, pid: Pid) -> List<Text> fails io.Error { @running(pid)?.arguments else [] }
}
