// However a family's handovers fall among a sample's reads, its end is told after it has come, and
// soon after.
import ./condition { Pid, Subject }
import ./fake_kernel { FakeKernel, FakeProcess, during, hold, own_pid, pid_limit, socket }
import ./fake_wait { plan_of, run_on, sampler_for }
import ./lineage { Lineage }
import ./progress { Verdict }
import ./waiting { Schedule }

type Millis = Int where 0 <= it <= 40

// One member's turn. It rests, spends a while on starting its successor, and then closes the file.
// It exits at once, or lingers. It has the file through a mapping, or else a descriptor.
data Leg { rest: Millis, fork: Millis, linger: Millis?, is_mapped: Bool = false }

type Legs = List<Leg> where it.size <= 12
type Counter = Int where 0 <= it < pid_limit
type Few = Int where 0 <= it <= 8
type Pace = Int where 5 <= it <= 40

// The leader has data.csv and a connection open, and hands them down a line of successors.
data Scene {
  legs: Legs,
  has_session: Bool,  // Otherwise the family shares a process group with the idle strangers.
  counter: Counter,   // The first ID that's handed out.
  idle: Few,          // Strangers that do nothing, besides the one with that ID.
  churn: Pace?,       // Another stranger starts, and one exits, after this many milliseconds.
  interval: Pace,
}

// The leader's ID is in the middle, so that its successors' may be either side of it.
const leader: Pid = 100

const shared_group = 1

// Time enough to be identified before the first handover.
const head_start = 20ms

// The family and the strangers, with IDs in the order of their births, as Linux gives them.
fn Scene.processes(self) -> List<FakeProcess> {
  var born = List.filled(1 + @idle, FakeProcess { pid: 1, group: shared_group })
  if @churn is some(pace) {
    for turn in 0..150 {
      born.push(FakeProcess { pid: 1, life: during(turn * pace * 1ms, (turn + 1) * pace * 1ms) })
    }
  }

  born.append(@family())
  born.sort_by(process => process.life.start - process.birth)
  free = (List.filled_by(pid_limit, step => (@counter + step) % pid_limit)).filter(
    pid => pid > 1 and pid != leader
  )
  var parent: Int = 1
  for index, edit process in born {
    is_member = not (process.holds + process.maps).is_empty()
    process.pid = if is_member and parent == 1 { leader } else { Pid(free[index]) }
    if is_member { process.parent = replace(edit parent, process.pid) }
  }

  born
}

fn Scene.family(self) -> List<FakeProcess> {
  var members = List<FakeProcess>(), start = 0s, birth = 1s  // The leader is the oldest.
  group = if @has_session { leader } else { shared_group }
  for leg in @legs + [Leg { rest: 0, fork: 0, linger: none }] {
    handover = max(start, head_start) + (1 + leg.rest + leg.fork) * 1ms
    life = during(start, handover + (leg.linger else 0) * 1ms)
    var member = FakeProcess { pid: 1, session: group, group, life, birth }
    edit periods = if leg.is_mapped { member.maps } else { member.holds }
    periods.push(during(start, handover))
    member.sockets.push(hold(socket(5, :established, 80, 4000), start, handover))
    members.push(member)
    start = handover
    birth = leg.fork * 1ms
  }

  members
}

fn Scene.gone(self) -> Duration { @family().map(member => member.life.end).max() else 0s }

fn Scene.closed(self) -> Duration { @family().last()?.life.end else 0s }

fn Scene.expect_ending(self, line: Str, verdict: Verdict, due: Duration) {
  schedule = Schedule { interval: @interval * 1ms, deadline: 60s }
  (ending, time) = run_on(line, FakeKernel.new(@processes(), lag: 1ms), schedule)
  expect ending == verdict
  expect due <= time <= due + 300ms
}

test "a family has exited once its last member has" (scene: Scene) {
  scene.expect_ending("tree of {leader} exited", :met, scene.gone())
}

test "a wait that needs a member is impossible once the last has exited" (scene: Scene) {
  need = each("running", "quiet", "busy", "opened data.csv", "serving 80")
  scene.expect_ending("children of {leader} {need} for 30s", :impossible, scene.gone())
}

test "a family has closed a file once its last holder has" (scene: Scene) {
  scene.expect_ending("tree of {leader} closed data.csv", :met, scene.closed())
}

test "a family has drained once the last holder of its connection has closed it" (scene: Scene) {
  scene.expect_ending("tree of {leader} drained 80", :met, scene.closed())
}

// Generated scenes seldom line these up.
test "a handover is followed as the IDs start again from the bottom" {
  leg = Leg { rest: each(0..4), fork: 0, linger: none }
  counter = Counter(pid_limit - each(1..12))
  has_session = each(true, false)
  scene = Scene {
    legs: List.filled(12, leg),
    has_session,
    counter,
    idle: 0,
    churn: none,
    interval: 5,
  }

  scene.expect_ending("tree of {leader} exited", :met, scene.gone())
}

// Each process's parent is one that comes before it, or else the one with ID 1.
type Parents = List<Few> where it.size <= 8

test "a family is all that's below its root but settle, wherever that is" (parents: Parents) {
  root_at = each(0..=parents.size)
  own_at = each(0..=parents.size + 1)
  pids = List.filled_by(parents.size + 1, at => if at == own_at { own_pid } else { Pid(50 - at) })
  root = pids[root_at]
  var processes: List<FakeProcess> = [FakeProcess { pid: pids[0] }], below = List<Pid>()
  for before, choice in parents {
    parent = pids.first_items(before + 1).get(choice) else 1
    processes.push(FakeProcess { pid: pids[before + 1], parent })
    if parent == root or below.has(parent) { below.push(pids[before + 1]) }
  }

  host = FakeKernel.new(processes)
  subject = Subject { scope: :children, target: :id(root) }
  var lineage = Lineage(root, host.status(root))
  found = lineage.find_group(host, subject, host.status(root), Frozen.of(Census(host))).members()
  expect found.map(member => member.id.pid).sorted() == below.filter(pid => pid != own_pid).sorted()
}

test "a check and its negation aren't both true, whenever the process changes during a sample" {
  word = each(
    "running",
    "exited",
    "quiet",
    "busy",
    "opened data.csv",
    "closed data.csv",
    "listening 80",
    "serving 80",
    "drained 80",
    "connected 80",
  )
  subject = each("7", "tree of 7")
  line =
    each("{subject} {word} or {subject} not {word}", "{subject} not {word} or {subject} {word}")
  change = each(5..30) * 1ms
  active = each(during(0s, change), during(change))
  own = [socket(5, :listening(0), 80), socket(6, :established, 80, 80)]
  sockets = own.map(held => hold(held, active.start, active.end))
  process = FakeProcess {
    pid: 7,
    life: during(0s, change * 2),
    computes: [active],
    holds: [active],
    sockets,
  }

  host = FakeKernel.new([process], lag: 1ms)
  var sampler = sampler_for(plan_of(line), host)
  counts = List.filled_by(60, _ => sampler.read(host).count(answer => answer.truth is :yes))
  expect counts.max() == 1 and counts.last() == 1
}
