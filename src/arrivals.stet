// Tells which processes started during the wait, and whether each was an orphan when first seen.
import ./condition { Check, Pid }
import ./kernel { Identity, Kernel, Status }

// A process that started during the wait. `was_orphan` is as of the first sample to see it, and
// `is_new` says that this is that sample.
pub data Arrival { status: Status, was_orphan: Bool, is_new: Bool = true }

type Origin = before_wait | during_wait(was_orphan: Bool)

pub type Register {
  // The IDs in use when the wait began, until a sample has said whose they are. Start times won't
  // do, as they're rounded to a clock tick.
  listed: Set<Pid>,
  seen: Map<Identity, Origin> = Map(),  // By the previous sample.
}

// Marks the start of the wait. If the processes can't be listed, any of them may be an arrival.
pub fn Register.new(host: any Kernel, checks: [Check]) -> Register {
  if not checks.any(check => check.is_on_family()) { return Register { listed: Set() } }
  Register { listed: Set.of(host.pids() catch _ { [] }) }
}

// Call this with each sample's census.
pub fn Register.record(edit self, census: [Status]) -> List<Arrival> {
  sessions = Sessions(census)
  var seen = Map<Identity, Origin>(), arrivals = List<Arrival>()
  for status in census {
    origin: Origin = match @seen.get(status.id) {
      some(known) => known
      none if @listed.has(status.id.pid) => :before_wait
      none => :during_wait(sessions.is_orphan(status))
    }

    seen[status.id] = origin
    if origin is :during_wait(was_orphan) {
      arrivals.push(Arrival { status, was_orphan, is_new: not @seen.has(status.id) })
    }
  }

  @listed.clear()
  @seen = seen
  arrivals
}

// The session of each process that a sample has found.
pub type Sessions { by_pid: Map<Int, Int> }

pub fn Sessions.new(census: [Status]) -> Sessions {
  Sessions { by_pid: Map.of(census, status => (Int(status.id.pid), status.session)) }
}

// Takes in a process that started after the census. Its parent has to come first.
pub fn Sessions.meet(edit self, status: Status) -> Arrival {
  @by_pid[status.id.pid] = status.session
  Arrival { status, was_orphan: @is_orphan(status) }
}

// A parent that the sample lacks has exited since its child was read, or may be in any session.
fn Sessions.is_orphan(self, status: Status) -> Bool {
  status.parent == 1 or @by_pid.get(status.parent) != status.session
}
