// Follows a process's descendants from sample to sample. The kernel gives an orphan a new parent,
// so parent links alone would lose the workers of a process that has exited.
import ./kernel { Identity, Status }

pub type Family {
  known: Map<Int, Identity> = Map(),  // The descendants, by their IDs.

  // Only descendants can be in a session that one of the family started. That finds a process that
  // was both born and orphaned between two samples. A session's number is its leader's ID.
  sessions: Set<Int> = Set(),
}

// The kernel doesn't reuse an ID while a session has it, so any session with the root's ID is the
// root's, even if it exited before the first sample.
pub fn Family.new(root: Int?) -> Family {
  Family { sessions: if root is some(pid) { Set.of([pid]) } else { Set() } }
}

// The members that the census lacks. Each has exited, or else has become hidden from this user.
pub fn Family.absent(self, census: [Status]) -> List<Identity> {
  listed = Set.of(census.map(process => process.id))
  @known.values().filter(id => not listed.has(id))
}

// Returns the living descendants of `root`, which is none once it has exited. Only a complete
// census can show that a session is empty.
pub fn Family.update(
  edit self,
  root: Status?,
  census: [Status],
  is_complete: Bool,
) -> List<Status> {
  for process in census { @forget_if_reused(root, process.id) }
  descendants = @search(root, census)
  if is_complete {
    inhabited = Set.of(descendants.map(process => process.session))
    @sessions.retain(session => inhabited.has(session) or root?.id.pid == session)
  }

  @known.clear()
  for process in descendants { @add(process) }
  descendants
}

// Takes in a process that started after the last update's census, if it's a descendant.
pub fn Family.admit(edit self, root: Status?, process: Status) -> Bool {
  @forget_if_reused(root, process.id)
  if not @is_related(root, process) { return false }
  @add(process)
  true
}

// What was known about an ID no longer holds once another process has it.
fn Family.forget_if_reused(edit self, root: Status?, id: Identity) {
  if id == root?.id or @known.get(id.pid) == id { return }
  _ = @known.swap_remove(id.pid)
  @sessions.swap_remove(id.pid)
}

fn Family.search(self, root: Status?, census: [Status]) -> List<Status> {
  var found = List<Status>(), unclaimed = Map<Int, List<Status>>()
  for process in census {
    if process.id == root?.id { continue }
    if @is_related(root, process) {
      found.push(process)
    } else {
      unclaimed.get_or_insert(process.parent, []).push(process)
    }
  }

  var next = 0
  while next < found.size {
    if unclaimed.swap_remove(found[next].id.pid) is some(children) { found.append(children) }
    next += 1
  }

  found
}

// A known parent counts even if the census lacks it, as it may have exited after its child was
// read.
fn Family.is_related(self, root: Status?, process: Status) -> Bool {
  @known.has(process.id.pid)
    or @known.has(process.parent)
    or root?.id.pid == process.parent
    or @sessions.has(process.session)
}

fn Family.add(edit self, process: Status) {
  @known[process.id.pid] = process.id
  if process.leads_session() { @sessions.add(process.id.pid) }
}
