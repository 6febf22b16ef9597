// However a subject's moves between ports fall among a sample's reads, checks that are joined by
// `and` are only met once they're true together. Nor does having many checks make a sample late.
import ./condition { Pid, Role }
import ./fake_kernel { FakeKernel, FakeProcess, HeldSocket, hold, socket_for }
import ./fake_wait { run_on }
import ./waiting { Schedule }

// How long the wait takes to be met, if it is.
fn time_to_meet(
  line: Str,
  host: FakeKernel,
  interval: Duration,
  deadline: Duration = 4s,
) -> Duration? {
  (verdict, time) = run_on(line, host, Schedule { interval, deadline })
  if verdict is :met { time } else { none }
}

type Stay = Int where 30 <= it <= 150
type Interval = Int where 1 <= it <= 40

// Process 7 has the role on each port in turn until 2s, for `stay` milliseconds at a time.
data Tour {
  role: Role,
  has_third_port: Bool,
  stay: Stay,
  is_running: Bool,
  has_company: Bool,  // A stranger has the role on every port.
  interval: Interval,
}

const tour_ends = 2s

fn Tour.ports(self) -> List<Int> {
  if @has_third_port { [80, 81, 82] } else { [80, 81] }
}

// `sockets` gives the sockets for one turn, from its number, its port and when it starts.
fn Tour.time_to_meet(
  self,
  line: Str,
  sockets: fn(Int, Int, Duration) -> List<HeldSocket>,
) -> Duration? {
  ports = @ports()
  var subject = FakeProcess { pid: 7 }, stranger = FakeProcess { pid: 9, name: "stranger" }
  for turn in 0..tour_ends.ms().ceil_div(@stay) {
    subject.sockets.append(sockets(turn, ports[turn % ports.size], turn * @stay * 1ms))
  }

  if @is_running { subject.computes = [fake_kernel.during(0s)] }
  if @has_company {
    stranger.sockets = ports.map(port => hold(socket_for(@role, port, 1000 + port)))
  }

  time_to_meet(line, FakeKernel.new([subject, stranger], 1ms), @interval * 1ms)
}

fn Tour.on_every_port(self, subject: Str, test: Str) -> Text {
  @ports().map(port => "{subject} {test} {port}").join(" and ")
}

test "a subject that always has one of the ports is only free of them all once it stops" (
  tour: Tour,
) {
  test = if tour.role is :serving { "drained" } else { "not {tour.role.name}" }
  line = tour.on_every_port(each("7", "tree of 7"), test)
  met = tour.time_to_meet(line, (turn, port, start) => {
    end = min(start + (tour.stay + 1) * 1ms, tour_ends)
    [hold(socket_for(tour.role, port, 10 + turn), start, end)]
  })

  expect met is some(time) and tour_ends <= time <= tour_ends + 1s
}

test "a subject that lets go of each port before it takes the next never has them all" (
  tour: Tour,
) {
  met = tour.time_to_meet(tour.on_every_port("7", tour.role.name), (turn, port, start) => {
    [hold(socket_for(tour.role, port, 10 + turn), start, start + (tour.stay - 1) * 1ms)]
  })

  expect met is none
}

// The subject only has port 80 while it has port 81.
fn Tour.time_to_have_one_alone(self) -> Duration? {
  (has, lacks) = ("7 {@role.name} 80", "7 not {@role.name} 81")
  line = each("{has} and {lacks}", "{lacks} and {has}")
  @time_to_meet(line, (turn, port, start) => {
    if port != 80 { return [] }
    end = start + @stay * 1ms
    [
      hold(socket_for(@role, 81, 500 + turn), start, end),
      hold(socket_for(@role, 80, 10 + turn), start + 1ms, end - 1ms),
    ]
  })
}

test "a subject that only has one port while it has another never has it alone" (tour: Tour) {
  expect tour.time_to_have_one_alone() is none
}

test "nor does it if it takes both just as a sample's time runs out" {
  tour = Tour {
    role: :serving,
    has_third_port: false,
    stay: 107,
    is_running: true,
    has_company: true,
    interval: 1,
  }

  expect tour.time_to_have_one_alone() is none
}

test "a port that's kept throughout is met together with one that's never had" (tour: Tour) {
  line = "7 {tour.role.name} 80 and 7 not {tour.role.name} 81"
  met = tour.time_to_meet("( {line} ) for 1s", (turn, _, start) => {
    [hold(socket_for(tour.role, 80, 10 + turn), start, start + (tour.stay + 1) * 1ms)]
  })

  expect met is some(time) and time <= 1.7s
}

test "a socket that's passed in step with a sample's reads isn't missed as it changes port" {
  (role, stay, first) = (each(Role.all), each(1..=12) * 10ms, each(0, 1))
  var processes = [FakeProcess { pid: 7 }, FakeProcess { pid: 8, parent: 7 }]

  // The second port is free for long enough to have been swept many times.
  processes[0].sockets.push(hold(socket_for(role, 80, 80), 0s, 14s + 1ms))
  for turn in 0..6s.ms() / stay.ms() {
    start = 14s + turn * stay
    processes[(first + turn) % 2].sockets.push(
      hold(socket_for(role, 81, 81), start, start + stay + 1ms)
    )
  }

  line = "tree of 7 not {role.name} 80 and tree of 7 not {role.name} 81"
  expect time_to_meet(line, FakeKernel.new(processes, each(10ms, 20ms, 30ms)), 10ms, 16s) is none
}

type Count = Int where 1 <= it <= 20
type TableLag = Int where 0 <= it <= 100

// Old servers, numbered from 10, which keep running after a stranger has taken their role on
// port 80.
data Fleet { count: Count, role: Role, are_trees: Bool, are_alternatives: Bool }

fn Fleet.time_to_clear(self, table_lag: Duration, lag: Duration = 0s) -> Duration? {
  var processes = List.filled_by(@count, at => FakeProcess {
    pid: Pid(10 + at),
    computes: [fake_kernel.during(0s)],
  })

  test = if @role is :serving { "drained" } else { "not {@role.name}" }
  checks =
    processes.map(process => "{if @are_trees { "tree of" } else { "" }} {process.pid} {test} 80")
  processes.push(FakeProcess {
    pid: 9,
    name: "stranger",
    sockets: [hold(socket_for(@role, 80, 5))],
  })

  var host = FakeKernel.new(processes, lag)
  host.table_lag = table_lag
  time_to_meet(
    "( {checks.join(if @are_alternatives { " or " } else { " and " })} ) for 2s",
    host,
    200ms,
    8s,
  )
}

test "however many subjects lack a port that a stranger is using, no sample is late" (
  fleet: Fleet,
  table_lag: TableLag,
) {
  expect fleet.time_to_clear(table_lag * 1ms) is some(time) and 2s <= time <= 4s
}

test "nor is one late if their descriptors are slow to read" {
  fleet = Fleet { count: 20, role: each(Role.all), are_trees: false, are_alternatives: false }
  expect fleet.time_to_clear(0s, lag: 1ms) is some(time) and 2s <= time <= 4s
}

test "a table that's slow enough to make samples late still restarts the clock" (fleet: Fleet) {
  expect fleet.time_to_clear(300ms) is none
}
