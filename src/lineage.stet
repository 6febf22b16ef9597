// Finds a subject's members in each sample, and those that start while the sample is being taken.
import io
import ./arrivals { Sessions }
import ./census { Census }
import ./condition { Subject }
import ./family { Family }
import ./group { Group }
import ./kernel { Kernel, Status }
import ./strays { Strays }

// What one check knows of who descends from its root, and who may.
pub type Lineage {
  pub readonly family: Family,
  pub readonly strays: Strays,
  census: Frozen<Census>? = none,  // The one that they were last found in.
}

// `root` is as the lookup found it, and `root_pid` may be known even if it had gone by then.
pub fn Lineage.new(root_pid: Int?, root: Status?) -> Lineage {
  Lineage { family: Family(root_pid), strays: Strays(root) }
}

// There's no census if the subject is a single process.
pub fn Lineage.find_group(
  edit self,
  host: any Kernel,
  subject: Subject,
  root: Status?,
  census: Frozen<Census>?,
) -> Group {
  claim if succeeds and census is some(taken) {
    every process in taken.processes {
      if not process.is_self and (old @family).follows(process, root, taken.processes) {
        result.descendants.has(process)
      }
    }
  }

  // An orphan that may be the family's is either one of them, or leaves the group incomplete.
  claim if succeeds and census is some(taken) {
    every arrival in taken.arrivals {
      group = arrival.status.group
      is_in_family_group =
        root?.group == group or result.descendants.any(member => member.group == group)
      if (old @strays).suspects(arrival, taken) or (arrival.was_orphan and is_in_family_group) {
        arrival.status.id == root?.id
          or result.descendants.any(member => member.id == arrival.status.id)
          or result.stray is not none
      }
    }
  }

  claim if succeeds and result.stray is not none { not result.is_complete }
  claim if succeeds { result.subject == subject and result.root == root }
  claim if census is none { succeeds and result.is_complete }

  @census = census
  taken = census else return Group { subject, root, descendants: [], is_complete: true }

  // This fails for a member that's only hidden, which mustn't be taken for one that has exited.
  unhidden = @family.absent(taken.processes).filter_map(id => kernel.status_of(host, id))
  prove every process in unhidden { @family.knows(process.id) }
  unhidden_strays = @strays.absent(taken.processes).filter_map(id => kernel.status_of(host, id))

  // settle doesn't wait for itself, but it has children if a shell started them and then became it.
  followed = @family.update(root, taken.processes + unhidden, taken.is_complete)
  descendants = followed.filter(process => not process.is_self)
  parents = Set.of(followed.map(process => Int(process.id.pid)))
  zombies =
    taken.zombies.filter(zombie => root?.id.pid == zombie.parent or parents.has(zombie.parent))
  whole_family = if root is some(status) { [status] + descendants } else { descendants }
  stray = @strays.update(whole_family, taken, unhidden_strays)
  is_complete = taken.is_complete and stray is none
  Group { subject, root, descendants, is_complete, zombies, stray }
}

// A sample that fails still takes in the new members and strays that it listed, as they may be
// orphans by the time that one succeeds.
pub fn Lineage.keep_following(edit self, root: Status?, census: Census) {
  var members = List<Status>()
  for process in census.processes {
    is_member = process.id == root?.id or @family.admit(root, process)
    if is_member and not process.is_self { members.push(process) }
  }

  _ = @strays.take_in(members, census)
}

pub type Newcomer = member(Status) | stray(Status)

// Since the census, a member may have passed a file or a socket to a new child, and closed it or
// exited. So whatever reads the members' descriptors has to read those children's too. This visits
// the members and strays that the census lacks, and returns false if some may have been missed.
pub fn Lineage.visit_newcomers(
  edit self,
  host: any Kernel,
  group: Group,
  visit: fn(Newcomer) fails io.Error,
) -> Bool {
  if group.subject.scope is :process { return true }
  census = @census else panic("a family's group is found in a census")
  if not census.is_complete { return false }
  var sessions = Sessions(census.processes)
  census.catch_up(host, process => {
    arrival = sessions.meet(process)
    if @family.admit(group.root, process) {
      @strays.watch(process)
      visit(:member(process))
    } else if @strays.admit(arrival) {
      visit(:stray(process))
    }
  })
}

// A census is large, and a check that's ruled out would never replace its last one.
pub fn Lineage.drop_census(edit self) { @census = none }
