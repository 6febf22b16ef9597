// Follows the orphans that may be a family's, though nobody can tell. README.md gives the rule.
import ./arrivals { Arrival }
import ./census { Census }
import ./family { Family }
import ./kernel { Identity, Status }

pub type Strays {
  groups: Set<Int> = Set(),      // The process groups where one may turn up.
  found: Family = Family(none),  // With their descendants.
}

// `root` is as the lookup found it, since it may leave an orphan and exit before the first sample.
pub fn Strays.new(root: Status?) -> Strays {
  var strays = Strays {}
  if root is some(status) { strays.watch(status) }
  strays
}

// Looks for strays in the process's group from now on, and in any group that it goes on to lead.
pub fn Strays.watch(edit self, process: Status) {
  @groups.add(process.group)
  @groups.add(process.id.pid)
}

// The strays that the census lacks. Each has exited, or else has become hidden from this user.
pub fn Strays.absent(self, census: [Status]) -> List<Identity> { @found.absent(census) }

// Returns the living strays. `members` are the family's, with its root, and `unhidden` are the
// strays that were absent from the census but turned out to be alive.
pub fn Strays.update(
  edit self,
  members: [Status],
  census: Census,
  unhidden: [Status],
) -> List<Status> {
  outsiders = @take_in(members, census).map(arrival => arrival.status)
  living = @found.update(none, outsiders + unhidden, census.is_complete)

  // An empty group can't be joined, and a family that's gone has no new strays.
  if census.is_complete {
    inhabited = Set.of(census.processes.map(process => process.group))
    is_gone = members.is_empty() and living.is_empty()
    @groups.retain(group => inhabited.has(group) and not is_gone)
  }

  for process in members + living { @watch(process) }
  living
}

// Takes in the orphans that have become strays, and returns all the arrivals that aren't members.
// It forgets no stray, so it also serves a sample that has failed.
pub fn Strays.take_in(edit self, members: [Status], census: Census) -> List<Arrival> {
  ids = Set.of(members.map(member => member.id))
  outsiders = census.arrivals.filter(arrival => not ids.has(arrival.status.id))

  // The kernel doesn't reuse an ID while a group has it, so this would be another group.
  for arrival in outsiders {
    if arrival.is_new { @groups.swap_remove(arrival.status.id.pid) }
  }

  for member in members { @watch(member) }
  for arrival in outsiders { _ = @admit(arrival) }
  outsiders
}

// Takes in a process that isn't a member, if it's a stray.
pub fn Strays.admit(edit self, arrival: Arrival) -> Bool {
  process = arrival.status
  if arrival.was_orphan and @groups.has(process.group) {
    @found.adopt(process)
  } else if not @found.admit(none, process) {
    return false
  }

  @watch(process)
  true
}
