// Follows the orphans that may be a family's, though nobody can tell. README.md gives the rule.
import ./arrivals { Arrival }
import ./census { Census }
import ./family { Family }
import ./kernel { Identity, Status }

pub type Strays {
  groups: Set<Int> = Set(),      // The process groups where one may turn up.
  found: Family = Family(none),  // With their descendants.
}

// `root` is as the lookup found it, since it may leave an orphan and exit before the first sample.
pub fn Strays.new(root: Status?) -> Strays {
  var strays = Strays {}
  if root is some(status) { strays.watch(status) }
  strays
}

// Looks for strays in the process's group from now on, and in any group that it goes on to lead.
pub fn Strays.watch(edit self, process: Status) {
  @groups.add(process.group)
  @groups.add(process.id.pid)
}

// Whether the arrival is a stray unless it's a member. That's so if it came as an orphan to a
// watched group whose ID no new process has taken.
pub spec fn Strays.suspects(self, arrival: Arrival, census: Census) -> Bool {
  group = arrival.status.group
  arrival.was_orphan
    and @groups.has(group)
    and every other in census.arrivals { not (other.is_new and other.status.id.pid == group) }
}

// Whether some arrival that isn't a member is suspected, or came as an orphan to a member's group.
spec fn Strays.expects_one(self, members: [Status], census: Census) -> Bool {
  any arrival in census.arrivals {
    (every member in members { member.id != arrival.status.id })
      and (@suspects(arrival, census)
        or (arrival.was_orphan and any member in members { member.group == arrival.status.group }))
  }
}

// The strays that the census lacks. Each has exited, or else has become hidden from this user.
pub fn Strays.absent(self, census: [Status]) -> List<Identity> { @found.absent(census) }

// Returns a living stray, if there is one. `members` are the family's, with its root, and
// `unhidden` are the strays that were absent from the census but turned out to be alive.
pub fn Strays.update(edit self, members: [Status], census: Census, unhidden: [Status]) -> Status? {
  claim if (old self).expects_one(members, census) { result is not none }

  // Each member's group is watched from now on, and none is once they and the strays have gone.
  claim every member in members { @groups.has(member.group) }
  claim if census.is_complete and members.is_empty() and result is none { @groups.is_empty() }

  admitted = @take_in(members, census)
  others = outsiders(members, census).map(arrival => arrival.status) + unhidden
  living = @found.update(none, others, census.is_complete)
  stray = admitted else living.first()

  // A family that's gone has no new strays, and an empty group can't be joined.
  if census.is_complete {
    if members.is_empty() and stray is none {
      @groups.clear()
      return none
    }

    inhabited = Set.of(census.processes.map(process => process.group))
    @groups.retain(group => inhabited.has(group))
  }

  @watch_all(living)
  @watch_all(members)
  stray
}

// Takes in the arrivals that are strays, and returns the first. It forgets no stray, so it also
// serves a sample that has failed.
pub fn Strays.take_in(edit self, members: [Status], census: Census) -> Status? {
  claim if (old self).expects_one(members, census) { result is not none }

  candidates = outsiders(members, census)
  @forget_reused(census)
  @watch_all(members)
  @admit_all(candidates)
}

fn outsiders(members: [Status], census: Census) -> List<Arrival> {
  claim every arrival in census.arrivals {
    result.has(arrival) or any member in members { member.id == arrival.status.id }
  }

  ids = Set.of(members.map(member => member.id))
  census.arrivals.filter(arrival => not ids.has(arrival.status.id))
}

// The kernel doesn't reuse an ID while a group has it, so a new process's group is another one.
fn Strays.forget_reused(edit self, census: Census) {
  claim every arrival in census.arrivals {
    if (old self).suspects(arrival, census) { @groups.has(arrival.status.group) }
  }

  for arrival in census.arrivals {
    if arrival.is_new { @groups.swap_remove(arrival.status.id.pid) }
  }
}

fn Strays.watch_all(edit self, processes: [Status]) {
  claim every process in processes { @groups.has(process.group) }
  claim every group in old @groups { @groups.has(group) }

  for process in processes { @watch(process) }
}

fn Strays.admit_all(edit self, candidates: [Arrival]) -> Status? {
  claim every arrival in candidates {
    if arrival.was_orphan and (old @groups).has(arrival.status.group) { result is not none }
  }

  var first: Status? = none
  for done, arrival in candidates {
    invariant if first is none {
      @groups == old @groups and every earlier in candidates[..done] {
        not (earlier.was_orphan and @groups.has(earlier.status.group))
      }
    }

    if @admit(arrival) and first is none { first = arrival.status }
  }

  first
}

// Takes in a process that isn't a member, if it's a stray.
pub fn Strays.admit(edit self, arrival: Arrival) -> Bool {
  process = arrival.status
  if arrival.was_orphan and @groups.has(process.group) {
    @found.adopt(process)
  } else if not @found.admit(none, process) {
    return false
  }

  @watch(process)
  true
}
