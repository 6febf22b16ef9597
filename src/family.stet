// Follows a process's descendants from sample to sample. The kernel gives an orphan a new parent,
// so parent links alone would lose the workers of a process that has exited.
import ./kernel { Identity, Status }

part proofs/family

pub type Family {
  known: Map<Int, Identity> = Map(),  // The descendants, by their IDs.

  // Only descendants can be in a session that one of the family started. That finds a process that
  // was both born and orphaned between two samples. A session's number is its leader's ID.
  sessions: Set<Int> = Set(),
}
  claim every pid, id in @known { id.pid == pid }

// The kernel doesn't reuse an ID while a session has it, so any session with the root's ID is the
// root's, even if it exited before the first sample.
pub fn Family.new(root: Int?) -> Family {
  Family { sessions: if root is some(pid) { Set.of([pid]) } else { Set() } }
}

// Whether the process, or its parent or its session, is followed by an ID that no stranger in the
// census has taken.
pub spec fn Family.follows(self, process: Status, root: Status?, census: [Status]) -> Bool {
  process.id != root?.id
    and (root?.id.pid == process.parent
      or (@known.has(process.id.pid) and @still_owns(process.id.pid, root, census))
      or (@known.has(process.parent) and @still_owns(process.parent, root, census))
      or (@sessions.has(process.session) and @still_owns(process.session, root, census)))
}

spec fn Family.still_owns(self, pid: Int, root: Status?, census: [Status]) -> Bool {
  every other in census {
    if other.id.pid == pid { other.id == root?.id or @knows(other.id) }
  }
}

pub spec fn Family.knows(self, id: Identity) -> Bool { @known.get(id.pid) == id }

spec fn has_all_children(members: [Status], root: Status?, census: [Status]) -> Bool {
  every process in census {
    every member in members {
      if process.parent == member.id.pid and process.id != root?.id { members.has(process) }
    }
  }
}

// The members that the census lacks. Each has exited, or else has become hidden from this user.
pub fn Family.absent(self, census: [Status]) -> List<Identity> {
  claim every id in result { @knows(id) }

  listed = Set.of(census.map(process => process.id))
  @known.values().filter(id => not listed.has(id))
}

// Returns the living descendants of `root`, which is none once it has exited. Only a complete
// census can show that a session is empty.
pub fn Family.update(
  edit self,
  root: Status?,
  census: [Status],
  is_complete: Bool,
) -> List<Status> {
  // No member that the census found is lost, and each is followed from now on.
  claim every process in census {
    if (old self).follows(process, root, census) { result.has(process) }
  }

  claim has_all_children(result, root, census)
  claim every process in result { census.has(process) and @known.has(process.id.pid) }

  for process in census {
    invariant every pid: Int {
      if (old self).still_owns(pid, root, census) {
        @known.get(pid) == (old @known).get(pid) and @sessions.has(pid) == (old @sessions).has(pid)
      }
    }

    @forget_if_reused(root, process.id)
  }

  descendants = @search(root, census)
  if is_complete {
    inhabited = Set.of(descendants.map(process => process.session))
    @sessions.retain(session => inhabited.has(session) or root?.id.pid == session)
  }

  @known.clear()
  for process in descendants { @add(process) }
  descendants
}

// Takes in a process that the last update's census lacked, if it's a descendant.
pub fn Family.admit(edit self, root: Status?, process: Status) -> Bool {
  @forget_if_reused(root, process.id)
  if not @is_related(root, process) { return false }
  @add(process)
  true
}

// Takes in a process whoever its parent is.
pub fn Family.adopt(edit self, process: Status) {
  @forget_if_reused(none, process.id)
  @add(process)
}

// What was known about an ID no longer holds once another process has it.
fn Family.forget_if_reused(edit self, root: Status?, id: Identity) {
  if id == root?.id or @known.get(id.pid) == id { return }
  _ = @known.swap_remove(id.pid)
  @sessions.swap_remove(id.pid)
}

fn Family.search(self, root: Status?, census: [Status]) -> List<Status> {
  claim every process in census {
    if process.id != root?.id and @is_related(root, process) { result.has(process) }
  }

  claim every process in result { census.has(process) }
  claim has_all_children(result, root, census)

  var found = List<Status>(), unclaimed = Map<Int, List<Status>>()
  for done, process in census {
    invariant is_split(census[..done], root, found, unclaimed)

    if process.id == root?.id { continue }
    if @is_related(root, process) {
      found.push(process)
    } else {
      unclaimed.get_or_insert(process.parent, []).push(process)
    }
  }

  spec related = found
  var next = 0
  while next < found.size {
    invariant is_split(census, root, found, unclaimed), related.is_prefix_of(found)
    invariant 0 <= next <= found.size, every at in 0..next { not unclaimed.has(found[at].id.pid) }

    if unclaimed.swap_remove(found[next].id.pid) is some(children) { found.append(children) }
    next += 1
  }

  found
}

// A known parent counts even if the census lacks it, as it may have exited after its child was
// read.
fn Family.is_related(self, root: Status?, process: Status) -> Bool {
  @known.has(process.id.pid)
    or @known.has(process.parent)
    or root?.id.pid == process.parent
    or @sessions.has(process.session)
}

fn Family.add(edit self, process: Status) {
  @known[process.id.pid] = process.id
  if process.leads_session() { @sessions.add(process.id.pid) }
}
