// Compares a group with how the previous sample found it, to tell whether it's quiet or busy.
import ./activity { Limits, Measurement }
import ./condition { Subject }
import ./group { Group }
import ./kernel { Identity, Kernel, Status }
import ./reading { Reading }

data Member { status: Status, measurement: Measurement }

data Snapshot { root: Status?, members: Map<Identity, Member>, zombies: Map<Identity, Status> }

pub type Meter { limits: Limits, previous: Snapshot? = none }
  claim every method { @limits == old @limits }

pub fn Meter.new(limits: Limits) -> Meter {
  claim result.limits == limits, result.is_blank()

  Meter { limits }
}

// With no sample to compare with, the next is neither quiet nor busy.
pub spec fn Meter.is_blank(self) -> Bool { @previous is none }

// Whether this is of the group's members, all of them and no others.
spec fn Snapshot.is_of(self, group: Group) -> Bool {
  @root == group.root
    and (every zombie in group.zombies { @zombies.has(zombie.id) })
    and (every status in group.members() { @members.has(status.id) })
    and every id, _ in @members {
      any status in group.members() { status.id == id }
    }
}

// Whether a member started or did some work.
spec fn has_worker(before: Snapshot, now: Snapshot, limits: Limits) -> Bool {
  any id, member in now.members {
    not (before.members.get(id) is some(earlier)
      and not activity.did_work(earlier.measurement, member.measurement, limits))
  }
}

spec fn has_reaped(before: Snapshot, now: Snapshot) -> Bool {
  before.root is some(was) and now.root is some(root) and root.reaped != was.reaped
}

// Whether a child may have come and gone unseen. It has then been reaped, or is a zombie that was
// never a member.
spec fn had_visitor(before: Snapshot, now: Snapshot) -> Bool {
  has_reaped(before, now)
    or any id, _ in now.zombies { not before.zombies.has(id) and not before.members.has(id) }
}

// Whether nobody came, went, worked or may have, or was stopped.
spec fn is_calm(before: Snapshot, now: Snapshot, limits: Limits) -> Bool {
  not has_worker(before, now, limits)
    and not has_reaped(before, now)
    and (every id, _ in before.members { now.members.has(id) })
    and (every id, _ in now.zombies { before.zombies.has(id) })
    and every id, member in now.members {
      before.members.get(id) is some(earlier)
        and not activity.is_in_doubt(earlier.measurement, member.measurement, limits)
    }
}

// Call this when a sample fails, so that usage is never averaged over the hole that it leaves.
pub fn Meter.forget(edit self) { @previous = none }

// The answer to `quiet` if the root's exit settles it, whatever its descendants do.
pub fn never_quiet(subject: Subject, root: Status?) -> Reading? {
  if subject.scope is :children or root is not none { return none }
  reading.never_again("{subject.target} has exited")
}

pub fn Meter.is_quiet(edit self, host: any Kernel, group: Group) -> Reading {
  // An exited process is never quiet, and nor is an empty group.
  claim if succeeds and result.truth is :yes {
    match group.subject.scope {
      :process | :tree => group.root is not none
      :children => not group.descendants.is_empty()
    }
  }

  // Quiet takes a calm sample that missed nobody, and nothing more.
  claim if succeeds {
    (result.truth is :yes)
      == (group.is_complete
        and (if group.subject.scope is :children {
          not group.descendants.is_empty()
        } else {
          group.root is not none
        })
        and old @previous is some(before)
        and @previous is some(now)
        and now.is_of(group)
        and is_calm(before, now, @limits))
  }

  // `not quiet` takes an exit, an empty group, or two samples that weren't calm.
  claim if succeeds { result.opposite is not :never_again }
  claim if succeeds and result.opposite is :yes {
    (group.subject.scope is not :children and group.root is none)
      or (group.is_complete and group.members().is_empty())
      or (@previous is some(now)
        and (not now.is_of(group)
          or (old @previous is some(before) and not is_calm(before, now, @limits))))
  }

  // The next sample is compared with this one, unless this one fails.
  claim if fails { @is_blank() } else { result.truth is :never_again or not @is_blank() }

  // It's only ruled out on the ground of an exit.
  claim if succeeds and result.truth is :never_again {
    if group.subject.scope is :children { group.is_gone() } else { group.root is none }
  }

  // Once the named process has exited, there's no point in waiting for it.
  claim if succeeds
      and group.root is none
      and (group.subject.scope is not :children
        or (group.is_complete and group.descendants.is_empty())) {
    result.truth is :never_again
  }

  if never_quiet(group.subject, group.root) is some(final) { return final }
  change = @sample(host, group)
  if group.members().is_empty() { return group.nobody_left() }
  match change {
    :unknown(reason) => reading.missing(reason)
    :working(reason) | :disturbed(reason) | :disturbed_or_working(reason) => reading.no(reason)
    :calm_or_working(reason) => reading.no(reason).either_way()
    :calm => if group.is_complete { reading.yes(no_activity) } else { group.unsure() }
  }
}

pub fn Meter.is_busy(edit self, host: any Kernel, group: Group) -> Reading {
  // Busy takes work since the sample before, and any member's work will do.
  claim if succeeds and result.truth is :yes {
    not group.members().is_empty()
      and old @previous is some(before)
      and @previous is some(now)
      and (has_worker(before, now, @limits) or has_reaped(before, now))
  }

  claim if succeeds and old @previous is some(before) {
    @previous is some(now) and if has_worker(before, now, @limits) { result.truth is :yes }
  }

  claim if succeeds { (result.truth is :never_again) == group.is_gone() }
  claim if group.is_gone() { succeeds }

  // `not busy` takes a sample that missed nobody, and read each member and found no work.
  claim if succeeds { result.opposite is not :never_again }
  claim if succeeds and result.opposite is :yes {
    group.is_complete
      and (group.members().is_empty()
        or (old @previous is some(before)
          and @previous is some(now)
          and now.is_of(group)
          and not has_worker(before, now, @limits)))
  }

  // Until the subject is gone, a child that came and went forbids it, even if there's no other.
  claim if succeeds
      and result.opposite is :yes
      and not group.is_gone()
      and old @previous is some(before) {
    @previous is some(now) and now.is_of(group) and not had_visitor(before, now)
  }

  is_empty = group.members().is_empty()
  may_start_one = group.is_complete and group.root is not none
  match @sample(host, group) {
    // There's none left to be busy, but one may have been since the last sample.
    :working(reason) | :disturbed_or_working(reason) if is_empty and may_start_one =>
      reading.no("{reason}; {group.nobody_left().reason}").either_way()
    _ if is_empty => group.nobody_left()
    :unknown(reason) => reading.missing(reason)
    :working(reason) => reading.yes(reason)
    _ if not group.is_complete => group.unsure()
    :disturbed(reason) => reading.no(reason)
    :disturbed_or_working(reason) | :calm_or_working(reason) => reading.no(reason).either_way()
    :calm => reading.no(no_activity)
  }
}

const no_activity = "no activity was seen"

// What happened between two samples. Each Text is the reason that the user is told.
type Change =
  | unknown(Text)
  | calm
  | working(Text)
  | disturbed(Text)             // An exit or a stop isn't work, but nor is it quiet.
  | calm_or_working(Text)       // Rounding hides which.
  | disturbed_or_working(Text)  // It wasn't quiet, and rounding or an exit may hide some work.

// What two changes come to. The first work outranks all else, and otherwise the later reason is
// told.
fn Change.along_with(self, later: Change) -> Change {
  match (self, later) {
    (:working(_), _) | (_, :calm) => self
    (:calm_or_working(_) | :disturbed_or_working(_), :disturbed(reason)) =>
      :disturbed_or_working(reason)
    (:disturbed(_) | :disturbed_or_working(_), :calm_or_working(reason)) =>
      :disturbed_or_working(reason)
    else => later
  }
}

fn Meter.sample(edit self, host: any Kernel, group: Group) -> Change {
  before = @previous.take()
  now = take_snapshot(host, group, before)
  unread = group.members().first_where(status => not now.members.has(status.id))
  change: Change = if before is some(earlier) {
    change_between(earlier, now, @limits)
  } else {
    :unknown("there was no earlier sample to compare with")
  }

  @previous = now
  status = unread else return change
  change.along_with(:disturbed_or_working("{status} exited"))
}

fn take_snapshot(host: any Kernel, group: Group, before: Snapshot?) -> Snapshot {
  claim if succeeds {
    result.root == group.root and every id, _ in result.members {
      any status in group.members() { status.id == id }
    }
  }

  claim if succeeds {
    every zombie in group.zombies { result.zombies.has(zombie.id) }
  }

  var members = Map<Identity, Member>()
  for status in group.members() {
    usage = host.usage(status.id) else continue
    var earlier: Measurement? = none
    if before is some(snapshot) { earlier = snapshot.members.get(status.id)?.measurement }
    members[status.id] = Member { status, measurement: activity.measure(usage, earlier) }
  }

  Snapshot {
    root: group.root,
    members,
    zombies: Map.of(group.zombies, zombie => (zombie.id, zombie)),
  }
}

fn change_between(before: Snapshot, now: Snapshot, limits: Limits) -> Change {
  claim (result is :calm) == is_calm(before, now, limits)
  claim if has_worker(before, now, limits) { result is :working(_) }
  claim if result is :working(_) { has_worker(before, now, limits) or has_reaped(before, now) }
  claim if had_visitor(before, now) { result is :working(_) | :disturbed_or_working(_) }

  var change = Change.calm
  for id, member in now.members {
    invariant change is not :unknown(_) | :working(_)
    invariant change is :calm or not is_calm(before, now, limits)
    invariant every key, done in now.members {
      if change is :calm and not _rest.has(key) {
        before.members.get(key) is some(was)
          and not activity.is_in_doubt(was.measurement, done.measurement, limits)
      }
    }

    earlier = before.members.get(id) else return :working("{member.status} started")
    change = change.along_with(member.change_since(earlier, limits))
    if change is :working(_) { return change }
  }

  change.along_with(exits_between(before, now))
}

fn Member.change_since(self, earlier: Member, limits: Limits) -> Change {
  seen = activity.between(earlier.measurement, @measurement, limits) else return :calm
  reason = "{@status} {seen}"
  match seen {
    :stopped => :disturbed(reason)
    :may_have_computed(_) => :calm_or_working(reason)
    else => :working(reason)
  }
}

// A child that lived only between two samples has either been reaped, or is a zombie. Linux doesn't
// say how many were reaped, so a member's exit can't account for that.
fn exits_between(before: Snapshot, now: Snapshot) -> Change {
  has_root_reaped =
    before.root is some(was) and now.root is some(root) and root.reaped != was.reaped
  leaver = before.first_member_gone_by(now)
  if has_root_reaped and leaver is none and now.root is some(root) {
    return :working("{root} had a child exit")
  }

  exited = leaver else now.first_zombie_since(before) else return :calm
  if has_root_reaped or now.zombies.any((id, zombie) => before.missed_a_life(id, zombie.reaped)) {
    :disturbed_or_working("{exited} exited")
  } else {
    :disturbed("{exited} exited")
  }
}

fn Snapshot.first_member_gone_by(self, later: Snapshot) -> Status? {
  claim (result is none) == every id, _ in @members { later.members.has(id) }

  for id, member in @members {
    if not later.members.has(id) { return member.status }
  }

  none
}

fn Snapshot.first_zombie_since(self, earlier: Snapshot) -> Status? {
  claim (result is none) == every id, _ in @zombies { earlier.zombies.has(id) }

  for id, zombie in @zombies {
    if not earlier.zombies.has(id) { return zombie }
  }

  none
}

// Whether the zombie shows that a process has come and gone since this snapshot. That's the zombie
// itself, or else a child that it reaped before it exited.
fn Snapshot.missed_a_life(self, zombie: Identity, reaped: Int) -> Bool {
  if @zombies.has(zombie) { return false }
  member = @members.get(zombie) else return true
  member.status.reaped != reaped
}
