// Follows a process's descendants from sample to sample. The kernel gives an orphan a new parent,
// so parent links alone would lose the workers of a process that has exited.
import ./kernel { Identity, Status }

pub type Family {
  known: Set<Identity> = Set(),

  // Only descendants can be in a session that one of the family started. That finds a process that
  // was both born and orphaned between two samples.
  session_leaders: Set<Identity> = Set(),
}

pub fn Family.new() -> Family { Family {} }

// The members that the census lacks. Each has exited, or else has become hidden from this user.
pub fn Family.absent(self, census: [Status]) -> List<Identity> {
  listed = Set.of(census.map(process => process.id))
  @known.keys().filter(id => not listed.has(id))
}

// Returns the living descendants of `root`, which is none once it has exited. Only a complete
// census can show that a session is empty.
pub fn Family.update(
  edit self,
  root: Status?,
  census: [Status],
  is_complete: Bool,
) -> List<Status> {
  if root is some(leader) and leader.leads_session() { @session_leaders.add(leader.id) }
  descendants = @search(root, census)
  sessions = Set.of(descendants.map(process => process.session))
  if is_complete {
    @session_leaders.retain(leader => sessions.has(leader.pid) or leader == root?.id)
  }

  @session_leaders.extend(
    descendants.filter(process => process.leads_session()).map(process => process.id)
  )
  @known = Set.of(descendants.map(process => process.id))
  descendants
}

fn Family.search(self, root: Status?, census: [Status]) -> List<Status> {
  sessions = @sessions(census)
  var found = List<Status>(), unclaimed = Map<Int, List<Status>>()
  for process in census {
    if process.id == root?.id { continue }
    if @known.has(process.id) or sessions.has(process.session) or root?.id.pid == process.parent {
      found.push(process)
    } else {
      unclaimed.get_or_insert(process.parent, []).push(process)
    }
  }

  var next = 0
  while next < found.size {
    if unclaimed.swap_remove(found[next].id.pid) is some(children) { found.append(children) }
    next += 1
  }

  found
}

// A session's number is its leader's ID, so it's a stranger's if a stranger now has that ID.
fn Family.sessions(self, census: [Status]) -> Set<Int> {
  var sessions = Set.of(@session_leaders.map(leader => Int(leader.pid)))
  for process in census {
    if not @session_leaders.has(process.id) { _ = sessions.swap_remove(process.id.pid) }
  }

  sessions
}
