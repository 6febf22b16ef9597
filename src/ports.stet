// Tells what a group is doing with a TCP port, by matching its members' descriptors with the
// kernel's table of sockets.
import io
import ./condition { Port, Role }
import ./doubt { Doubt }
import ./group { Group }
import ./kernel { Kernel }
import ./look { Look, most_sweeps }
import ./reading { Reading }
import ./survey { Survey }
import ./tcp { Socket }

// What a check remembers of earlier samples, as one may not have time to look often enough.
pub type PortWatch {
  has_churned: Bool = false,  // The members' descriptors have come and gone unidentified.
  clean: Streak = Streak {},
}

// How much has been read since the last sign that a member had the role.
data Streak { looks: Int = 0, sweeps: Int = 0 }

pub fn PortWatch.new() -> PortWatch { PortWatch {} }

// One check's part in a sample, which weighs one look after another.
pub type Search {
  pub readonly group: Group,
  pub readonly role: Role,
  pub readonly port: Port,
  must_be_sure: Bool,  // Overlooking a socket could release a script, and not just hold it up.
  pub readonly failure: io.Error? = none,
  doubt: Doubt? = none,
  looks: Size = 0,
  survey: Survey = Survey {},  // From the latest.
  ending: Ending = :open,
  sighting: Survey? = none,  // From the latest too, if that shows the role.
  shown_in: List<Table> = [],
  sweeps: Int = 0,  // In the latest.
}
  claim if @sighting is some(seen) { seen.has(@role, @port) } else { not @survey.has(@role, @port) }
  claim every method {
    @group == old @group and @role == old @role and @port == old @port
  }

// A look's descriptors are matched with the tables that were read just before and after them.
pub type Table = previous | latest

// Whether the latest look leaves room for another to find more.
type Ending = open | nothing_to_find | slept_through

pub fn Search.new(take group: Group, role: Role, port: Port, is_two_sided: Bool) -> Search {
  Search { group, role, port, must_be_sure: role is :serving or is_two_sided }
}

// Whether a look that missed nobody was taken, and no look found a member with the role.
spec fn Search.all_lacked(self) -> Bool {
  @group.is_complete
    and (@group.members().is_empty()
      or (@looks > 0
        and @doubt is none
        and @failure is none
        and @sighting is none
        and not @survey.has(@role, @port)))
}

spec fn Search.one_had(self) -> Bool { @sighting is some(seen) and seen.has(@role, @port) }

pub fn Search.has_role(self, watch: PortWatch) -> Reading {
  // It takes a socket that a member was seen to have.
  claim if result.truth is :yes { @one_had() }
  claim (result.truth is :never_again) == @group.is_gone()

  // With `not`, it takes all that `drained` does, and is never ruled out.
  claim result.opposite is not :never_again
  claim if result.opposite is :yes { @all_lacked() }
  claim if @group.is_complete and @group.members().is_empty() { result.opposite is :yes }

  if @group.root is none and @group.members().is_empty() { return @group.nobody_left() }
  if @has_nobody() { return lacking(@group, @survey, @role) }
  if @failure is some(failure) { return reading.unreadable(failure) }
  if @sighting is some(seen) { return reading.yes(seen.example(@role, @port)) }
  doubt = @last_doubt(watch) else return lacking(@group, @survey, @role)
  reading.missing("{@survey.lack(@role)}; {doubt.answer(@group, @role).reason}")
}

// Whether the group has the role, once it's sure that no member does.
fn lacking(group: Group, survey: Survey, role: Role) -> Reading {
  if group.root is none and group.members().is_empty() { return group.nobody_left() }
  lack = survey.lack(role)
  reading.no(if group.members().is_empty() { "{lack}; {group.nobody_left().reason}" } else { lack })
}

pub fn Search.is_drained(self, watch: PortWatch) -> Reading {
  // Drained takes a sample that missed nobody, read every member, and found none of them serving.
  claim if result.truth is :yes { @all_lacked() }
  claim if @group.is_complete and @group.members().is_empty() { result.truth is :yes }
  claim result.truth is not :never_again

  // `not drained` takes all that `serving` does, and is ruled out in the same way.
  claim if result.opposite is :yes { @one_had() }
  claim (result.opposite is :never_again) == @group.is_gone()

  if @has_nobody() { return lacking(@group, @survey, @role).negated() }
  if @failure is some(failure) { return reading.unreadable(failure) }
  if @sighting is some(seen) { return reading.no(seen.load(@port)) }
  if @last_doubt(watch) is some(doubt) { return doubt.answer(@group, @role) }
  lacking(@group, @survey, @role).negated()
}

fn Search.has_nobody(self) -> Bool { @group.is_complete and @group.members().is_empty() }

fn Search.last_doubt(self, watch: PortWatch) -> Doubt? {
  if not @group.is_complete { return :incomplete }
  if @doubt is not none { return @doubt }
  if @looks == 0 or (@ending is :open and @owes_looks(watch)) { :hurried } else { none }
}

// How often, and for how long, a group that's running is looked at.
const most_looks = 16
const patience = 100ms
const owing_patience = 250ms

// Descriptors and the table can only be read a piece at a time, and meanwhile a connection can move
// from where it hasn't been looked for to where it has. So one look is enough to find the role. To
// rule it out takes a table with no socket that it could be, a look that all the members slept
// through, or else many looks.
pub fn Search.has_looked_enough(self, watch: PortWatch, elapsed: Duration) -> Bool {
  if @failure is not none or @sighting is not none or @ending is not :open { return true }
  limit = if @owes_looks(watch) { owing_patience } else { patience }
  @looks >= most_looks or (@looks > 1 and elapsed > limit)
}

// Whether the next look is a careful one, which reads the descriptors many times.
pub fn Search.needs_care(self) -> Bool {
  @sighting is none and @survey.anyone_has_or_listens_for(@role, @port)
}

pub fn Search.seeks_parcels(self) -> Bool { @needs_care() and @must_be_sure }

// Whether the role has been seen, but this table doesn't show it.
pub fn Search.is_lost_in(self, table: Table) -> Bool {
  @failure is none and @doubt is some(:passing) and not @shown_in.has(table)
}

// Call this if no one table shows all the roles that a company's searches have seen.
pub fn Search.trust_only_latest(edit self) {
  if not @survey.shows(@role, @port) { @sighting = none }
}

// Whether the latest look is the first since a sign of the role.
pub fn PortWatch.has_just_cleared(self) -> Bool { @clean.looks == 1 }

// Forgets the sweeps before the search's latest look.
pub fn PortWatch.sweep_afresh(edit self, search: Search) {
  @clean.sweeps = min(@clean.sweeps, search.sweeps)
}

pub fn Search.table(self) -> [Socket] { @survey.sockets.value }

pub fn Search.give_up(edit self, take failure: io.Error) { @failure = failure }

// Matches a look's descriptors with a table that was read after them.
pub fn Search.weigh(
  edit self,
  host: any Kernel,
  edit watch: PortWatch,
  look: Look,
  take sockets: Frozen<List<Socket>>,
) {
  proved require look.group == @group

  // Only the sockets that were swept count, and no doubt is forgotten.
  claim @survey.holders == look.holders
    and (@sighting is none or @sighting?.holders == look.holders)
    and if @doubt is none { old @doubt is none and look.doubt is none }

  survey = Survey { sockets, holders: look.holders }
  earlier = Survey { sockets: @survey.sockets, holders: look.holders }
  has_unidentified = survey.has_unidentified(@survey)
  if look.has_lost_one or (@looks > 0 and has_unidentified) { watch.has_churned = true }
  @shown_in =
    Table.all.filter(table => (if table is :latest { survey } else { earlier }).shows(@role, @port))
  @sighting = match @shown_in.last() {
    some(:latest) => survey
    some(:previous) => earlier
    none => none
  }

  @survey = survey
  @doubt = if @sighting is none { @doubt else look.doubt } else { :passing }
  @looks += 1
  @sweeps = look.sweeps
  @ending = :open

  clean_before = replace(edit watch.clean, Streak {})
  if @sighting is not none { return }
  watch.clean = Streak { looks: clean_before.looks + 1, sweeps: clean_before.sweeps + look.sweeps }
  if @looks == 1 {
    // A socket that the table lacks may have been skipped, and be on this port. So may the
    // successor of one that's being closed.
    is_plain =
      not look.has_lost_one and not has_unidentified and not @survey.has_half_open_call(@port)
    if is_plain and @has_nothing_to_find(watch) { @ending = :nothing_to_find }
    return
  }

  if look.has_parcel and @must_be_sure and @survey.anyone_has_now(@role, @port) {
    @suspect(edit watch, :parcel)
  }

  if look.was_slept_through(host) {
    @ending = :slept_through
    return
  }

  has_traffic = match @role {
    :listening => false
    :serving => @survey.has_traffic(earlier, @port)
    :connected => @must_be_sure and has_unidentified and @survey.has_new_call(earlier, @port)
  }

  if has_traffic { @suspect(edit watch, :traffic) }
  if not look.is_careful and @has_nothing_to_find(watch) { @ending = :nothing_to_find }
}

fn Search.suspect(edit self, edit watch: PortWatch, take doubt: Doubt) {
  @doubt = @doubt else doubt
  watch.clean = Streak {}
}

fn Search.has_nothing_to_find(self, watch: PortWatch) -> Bool {
  not @survey.anyone_has_or_listens_for(@role, @port) and not @owes_looks(watch)
}

// Whether a group that's running could have the role, and have been missed by bad luck so far. An
// unbroken run of connections, each briefer than a read of the table, escapes one look in three.
// One that keeps moving is in the table, but can escape most sweeps, and so pass for a stranger's.
fn Search.owes_looks(self, watch: PortWatch) -> Bool {
  if not @must_be_sure { return false }
  (has_churned, clean) = (watch.has_churned, watch.clean)
  sweeps_needed = if has_churned { 2 * most_sweeps } else { most_sweeps / 2 }
  (has_churned and clean.looks < most_looks and @survey.could_have_briefly(@role, @port))
    or (clean.sweeps < sweeps_needed and @survey.anyone_has_now(@role, @port))
}
