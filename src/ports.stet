// Tells what a group is doing with a TCP port, by matching its members' descriptors with the
// kernel's table of sockets.
import io
import ./census { Census }
import ./condition { Pid, Port, Role }
import ./group { Group }
import ./kernel { Kernel, Naps, OpenSockets, Status }
import ./lineage { Lineage }
import ./reading { Reading }
import ./survey { Survey }
import ./tcp { Socket }
import ./family { Family }

// What a check remembers of earlier samples, as one may not have time to look often enough.
pub type PortWatch {
  has_churned: Bool = false,  // The members' descriptors have come and gone unidentified.
  clean: Streak = Streak {},
}

// How much has been read since the last sign that a member had the role.
data Streak { looks: Int = 0, sweeps: Int = 0 }

pub fn PortWatch.new() -> PortWatch { PortWatch {} }

// Why the members may have more sockets than a survey shows.
type Doubt =
  | incomplete
  | stray(Status)
  | parcel  // Descriptors are on their way to a member, and /proc doesn't say which.
  | traffic
  | hurried
  | passing  // A look has shown the role.

fn Doubt.answer(self, group: Group, role: Role) -> Reading {
  match self {
    :incomplete => group.unsure()
    :stray(stray) => group.unsure_of(stray)
    :parcel => {
      kind = if role is :listening { "listener" } else { "connection" }
      reading.missing("a {kind} may have been sent to a member that has yet to receive it")
    }
    :traffic => reading.missing("connections were coming and going too fast to count")
    :passing => reading.missing("a member had a socket on it for part of the sample")
    :hurried =>
      reading.missing("a member is running, and its sockets have yet to be read often enough")
  }
}

// One check's part in a sample, which takes one look after another. A look is a call of `sweep` or
// `follow`, and then one of `weigh`. The check takes back `watch` and `lineage` when it's
// over.
pub type Search {
  pub readonly group: Group,
  pub readonly role: Role,
  pub readonly port: Port,
  must_be_sure: Bool,  // Overlooking a socket could release a script, and not just hold it up.
  pub readonly watch: PortWatch,
  pub readonly lineage: Lineage,
  pub readonly failure: io.Error? = none,
  doubt: Doubt? = none,
  look: Look? = none,          // One that has yet to be weighed.
  looks: Size = 0,             // How many have been.
  survey: Survey = Survey {},  // From the latest.
  ending: Ending = :open,
  sighting: Survey? = none,  // From the latest too, if that shows the role.
  shown_in: List<Table> = [],
  sweeps: Int = 0,  // In the latest.
}
  claim if @sighting is some(seen) { seen.has(@role, @port) } else { not @survey.has(@role, @port) }
  claim every method {
    @group == old @group and @role == old @role and @port == old @port
  }

// A look's descriptors are matched with the tables that were read just before and after them.
pub type Table = previous | latest

// Whether the latest look leaves room for another to find more.
type Ending = open | nothing_to_find | slept_through

// `lineage` is the one that `group` was found in.
pub fn Search.new(
  take group: Group,
  role: Role,
  port: Port,
  is_two_sided: Bool,
  take watch: PortWatch,
  take lineage: Lineage,
) -> Search {
  Search { group, role, port, must_be_sure: role is :serving or is_two_sided, watch, lineage }
}

// Whether the socket was among the descriptors of a process that this sample read.
spec fn was_held(inode: Int) -> Bool {
  any list_open(_, _) returned found { found is some(open) and open.descriptors.has(inode) }
}

spec fn were_held(holders: Map<Int, Status>) -> Bool {
  every inode, _ in holders { was_held(inode) }
}

// Whether the member had exited, or its descriptors were read and all their sockets are in
// `holders`.
spec fn is_covered(member: Status, holders: Map<Int, Status>) -> Bool {
  any list_open(_, asked) returned found {
    asked == member
      and if found is some(open) {
        every inode, _ in open.descriptors { holders.has(inode) }
      }
  }
}

// Whether a look that missed nobody was taken, and no look found a member with the role.
spec fn Search.all_lacked(self) -> Bool {
  @group.is_complete
    and (@group.members().is_empty()
      or (@looks > 0
        and @doubt is none
        and @failure is none
        and @sighting is none
        and not @survey.has(@role, @port)))
}

spec fn Search.one_had(self) -> Bool { @sighting is some(seen) and seen.has(@role, @port) }

pub fn Search.has_role(self) -> Reading {
  // It takes a socket that a member was seen to have.
  claim if result.truth is :yes { @one_had() }
  claim (result.truth is :never_again) == @group.is_gone()

  // With `not`, it takes all that `drained` does, and is never ruled out.
  claim result.opposite is not :never_again
  claim if result.opposite is :yes { @all_lacked() }
  claim if @group.is_complete and @group.members().is_empty() { result.opposite is :yes }

  if @group.root is none and @group.members().is_empty() { return @group.nobody_left() }
  if @has_nobody() { return lacking(@group, @survey, @role) }
  if @failure is some(failure) { return reading.unreadable(failure) }
  if @sighting is some(seen) { return reading.yes(seen.example(@role, @port)) }
  doubt = @last_doubt() else return lacking(@group, @survey, @role)
  reading.missing("{@survey.lack(@role)}; {doubt.answer(@group, @role).reason}")
}

// Whether the group has the role, once it's sure that no member does.
fn lacking(group: Group, survey: Survey, role: Role) -> Reading {
  if group.root is none and group.members().is_empty() { return group.nobody_left() }
  lack = survey.lack(role)
  reading.no(if group.members().is_empty() { "{lack}; {group.nobody_left().reason}" } else { lack })
}

pub fn Search.is_drained(self) -> Reading {
  // Drained takes a sample that missed nobody, read every member, and found none of them serving.
  claim if result.truth is :yes { @all_lacked() }
  claim if @group.is_complete and @group.members().is_empty() { result.truth is :yes }
  claim result.truth is not :never_again

  // `not drained` takes all that `serving` does, and is ruled out in the same way.
  claim if result.opposite is :yes { @one_had() }
  claim (result.opposite is :never_again) == @group.is_gone()

  if @has_nobody() { return lacking(@group, @survey, @role).negated() }
  if @failure is some(failure) { return reading.unreadable(failure) }
  if @sighting is some(seen) { return reading.no(seen.load(@port)) }
  if @last_doubt() is some(doubt) { return doubt.answer(@group, @role) }
  lacking(@group, @survey, @role).negated()
}

fn Search.has_nobody(self) -> Bool { @group.is_complete and @group.members().is_empty() }

fn Search.last_doubt(self) -> Doubt? {
  if not @group.is_complete { return :incomplete }
  if @doubt is not none { return @doubt }
  if @looks == 0 or (@ending is :open and @owes_looks()) { :hurried } else { none }
}

// How often, and for how long, a group that's running is looked at.
const most_looks = 16
const patience = 100ms
const owing_patience = 250ms

// How often the members' descriptors are read within a careful look, as the table is far slower.
const most_sweeps = 32

// Descriptors and the table can only be read a piece at a time, and meanwhile a connection can move
// from where it hasn't been looked for to where it has. So one look is enough to find the role. To
// rule it out takes a table with no socket that it could be, a look that all the members slept
// through, or else many looks.
pub fn Search.has_looked_enough(self, elapsed: Duration) -> Bool {
  if @failure is not none or @sighting is not none or @ending is not :open { return true }
  limit = if @owes_looks() { owing_patience } else { patience }
  @looks >= most_looks or (@looks > 1 and elapsed > limit)
}

// Whether the next look is a careful one, which reads the descriptors many times.
pub fn Search.needs_care(self) -> Bool {
  @sighting is none and @survey.anyone_has_or_listens_for(@role, @port)
}

pub fn Search.seeks_parcels(self) -> Bool { @needs_care() and @must_be_sure }

// How a look reads the descriptors. A careful one may keep at it for `time`.
pub data Effort { is_careful: Bool, seeks_parcels: Bool, time: Duration }

// Whether the role has been seen, but this table doesn't show it.
pub fn Search.is_lost_in(self, table: Table) -> Bool {
  @failure is none and @doubt is some(:passing) and not @shown_in.has(table)
}

// Call this if no one table shows all the roles that a company's searches have seen.
pub fn Search.trust_only_latest(edit self) {
  if not @survey.shows(@role, @port) { @sighting = none }
}

// Whether the latest look is the first since a sign of the role.
pub fn Search.has_just_cleared(self) -> Bool { @watch.clean.looks == 1 }

// Call this when a member may have just moved here from another port. The sweeps so far say nothing
// about whose its socket is.
pub fn Search.sweep_afresh(edit self) { @watch.clean.sweeps = min(@watch.clean.sweeps, @sweeps) }

pub fn Search.give_up(edit self, take failure: io.Error) { @failure = failure }

// Reads the members' descriptors, and returns the processes whose tables are needed.
pub fn Search.sweep(edit self, host: any Kernel, effort: Effort) -> List<OpenSockets> {
  // Every member is read, with any that started meanwhile, and nobody else is.
  claim if succeeds {
    @look is some(look)
      and were_held(look.holders)
      and (every member in @group.members() { is_covered(member, look.holders) })
      and (look.doubt is not none
        or @group.subject.scope is :process
        or last Census.catch_up returned true)
  }

  claim before list_open(_, asked) {
    (old @group).members().has(asked) or Family.admit(_, _, asked) returned true
  }

  members = @group.members()
  var look = Look { is_careful: effort.is_careful }
  if effort.is_careful { look.naps = read_naps(host, members) }
  if effort.seeks_parcels {
    look.tcp_inodes = Set.of(@survey.sockets.map(socket => socket.inode))
  }

  look.sweep(host, members, if look.is_careful { most_sweeps } else { 1 }, effort.time)
  look.inspect_newcomers(host, @group, edit @lineage)
  look.tcp_inodes = none
  processes = replace(edit look.processes, [])
  @look = look
  processes
}

// Takes the descriptors that another search has just read of the same group, in place of a sweep.
pub fn Search.follow(edit self, leader: Search) {
  require @group == leader.group
  claim identical(@look, leader.look)

  @look = leader.look
  @lineage = leader.lineage
}

// Matches the descriptors with a table that was read after them.
pub fn Search.weigh(edit self, host: any Kernel, take sockets: Frozen<List<Socket>>) {
  // Only the sockets that were swept count, and no doubt is forgotten.
  claim old @look is some(look)
    and @survey.holders == look.holders
    and (@sighting is none or @sighting?.holders == look.holders)
    and if @doubt is none { old @doubt is none and look.doubt is none }

  look = @look.take() else panic("the descriptors are read before the table")
  survey = Survey { sockets, holders: look.holders }
  earlier = Survey { sockets: @survey.sockets, holders: look.holders }
  has_unidentified = survey.has_unidentified(@survey)
  if look.has_lost_one or (@looks > 0 and has_unidentified) { @watch.has_churned = true }
  @shown_in =
    Table.all.filter(table => (if table is :latest { survey } else { earlier }).shows(@role, @port))
  @sighting = match @shown_in.last() {
    some(:latest) => survey
    some(:previous) => earlier
    none => none
  }

  @survey = survey
  @doubt = if @sighting is none { @doubt else look.doubt } else { :passing }
  @looks += 1
  @sweeps = look.sweeps
  @ending = :open

  clean_before = replace(edit @watch.clean, Streak {})
  if @sighting is not none { return }
  @watch.clean = Streak { looks: clean_before.looks + 1, sweeps: clean_before.sweeps + look.sweeps }
  if @looks == 1 {
    // A socket that the table lacks may have been skipped, and be on this port. So may the
    // successor of one that's being closed.
    is_plain =
      not look.has_lost_one and not has_unidentified and not @survey.has_half_open_call(@port)
    if is_plain and @has_nothing_to_find() { @ending = :nothing_to_find }
    return
  }

  if look.has_parcel and @must_be_sure and @survey.anyone_has_now(@role, @port) {
    @suspect(:parcel)
  }

  if look.naps is not none
      and not look.has_newcomer
      and read_naps(host, @group.members()) == look.naps {
    @ending = :slept_through
    return
  }

  has_traffic = match @role {
    :listening => false
    :serving => @survey.has_traffic(earlier, @port)
    :connected => @must_be_sure and has_unidentified and @survey.has_new_call(earlier, @port)
  }

  if has_traffic { @suspect(:traffic) }
  if not look.is_careful and @has_nothing_to_find() { @ending = :nothing_to_find }
}

fn Search.suspect(edit self, take doubt: Doubt) {
  @doubt = @doubt else doubt
  @watch.clean = Streak {}
}

fn Search.has_nothing_to_find(self) -> Bool {
  not @survey.anyone_has_or_listens_for(@role, @port) and not @owes_looks()
}

// Whether a group that's running could have the role, and have been missed by bad luck so far. An
// unbroken run of connections, each briefer than a read of the table, escapes one look in three.
// One that keeps moving is in the table, but can escape most sweeps, and so pass for a stranger's.
fn Search.owes_looks(self) -> Bool {
  if not @must_be_sure { return false }
  (has_churned, clean) = (@watch.has_churned, @watch.clean)
  sweeps_needed = if has_churned { 2 * most_sweeps } else { most_sweeps / 2 }
  (has_churned and clean.looks < most_looks and @survey.could_have_briefly(@role, @port))
    or (clean.sweeps < sweeps_needed and @survey.anyone_has_now(@role, @port))
}

// None if any of them is running.
fn read_naps(host: any Kernel, members: [Status]) -> List<Map<Pid, Naps>>? {
  var naps = List<Map<Pid, Naps>>()
  for member in members { naps.push(try host.naps(member.id.pid)) }
  naps
}

// What one look has read of the members' descriptors.
data Look {
  is_careful: Bool,
  naps: List<Map<Pid, Naps>>? = none,  // From before a careful look.
  holders: Map<Int, Status> = Map(),
  processes: List<OpenSockets> = [],
  sweeps: Int = 0,
  has_newcomer: Bool = false,
  has_lost_one: Bool = false,
  tcp_inodes: Set<Int>? = none,  // If these are given, the other sockets are searched for parcels.
  has_parcel: Bool = false,
  doubt: Doubt? = none,
}

spec fn Look.keeps(self, earlier: Look) -> Bool {
  (every inode, _ in earlier.holders { @holders.has(inode) })
    and every inode, _ in @holders { earlier.holders.has(inode) or was_held(inode) }
}

fn Look.sweep(edit self, host: any Kernel, members: [Status], times: Int, time: Duration) {
  claim @keeps(old self)
  claim if succeeds and times > 0 {
    every member in members { is_covered(member, @holders) }
  }

  give_up = Clock.monotonic() + time
  for turn in 0..times {
    invariant if turn > 0 {
      every member in members { is_covered(member, @holders) }
    }

    for done, member in members {
      invariant @keeps(old self), every earlier in members[..done] { is_covered(earlier, @holders) }

      @inspect(host, member)
    }

    @sweeps += 1
    if Clock.monotonic() > give_up { break }
  }
}

fn Look.inspect(edit self, host: any Kernel, member: Status) {
  claim @keeps(old self)
  claim if succeeds { is_covered(member, @holders) }

  open = list_open(host, member) else return
  for inode, number in open.descriptors {
    @holders[inode] = member
    if @tcp_inodes is some(known) and not known.has(inode) and host.has_parcel(open, number) {
      @has_parcel = true
    }
  }

  if open.has_lost_one { @has_lost_one = true }
  @processes.push(open)
}

fn Look.inspect_newcomers(edit self, host: any Kernel, group: Group, edit lineage: Lineage) {
  claim @keeps(old self)
  claim if succeeds and @doubt is none {
    group.subject.scope is :process or last Census.catch_up returned true
  }

  has_caught_up = lineage.visit_newcomers(host, group, newcomer => match newcomer {
    :member(process) => {
      @has_newcomer = true
      @inspect(host, process)
    }
    :stray(process) => @doubt = :stray(process)
  })

  if not has_caught_up { @doubt = :incomplete }
}

// A claim can't name the calls of a trait's methods.
fn list_open(host: any Kernel, member: Status) -> OpenSockets? { host.open_sockets(member.id) }
