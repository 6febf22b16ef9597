// Tells what a group is doing with a TCP port, from the looks that one sample takes at it.
import io
import ./condition { Port, Role }
import ./doubt { Doubt }
import ./evidence { Evidence, Goal, Table }
import ./group { Group }
import ./kernel { Kernel }
import ./look { Look, were_read }
import ./port_watch { PortWatch }
import ./reading { Reading }
import ./tcp { Socket }

// One check's part in a sample. It weighs one look after another, and can be asked for its answer
// after any number of them.
pub type Search {
  pub readonly group: Group,
  pub readonly evidence: Evidence,
  pub readonly doubt: Doubt? = none,
  pub readonly failure: io.Error? = none,
  is_conclusive: Bool = false,  // The newest look leaves no room for another to find more.
}
  claim if @evidence.shows_role() { @doubt is not none }
  // No step changes what's sought, or forgets a doubt or a failure.
  claim every method { @carries_on(old self) }

pub spec fn Search.carries_on(self, earlier: Search) -> Bool {
  @group == earlier.group
    and @evidence.goal == earlier.evidence.goal
    and (earlier.doubt is none or @doubt is not none)
    and (earlier.failure is none or @failure is not none)
}

// Whether the evidence is of this look, and the look's doubt is the search's too.
pub spec fn Search.rests_on(self, look: Look) -> Bool {
  look.group == @group
    and @evidence.looks > 0
    and identical(@evidence.latest.holders, look.holders)
    and (look.doubt is none or @doubt is not none)
}

// Whether it rests on a look that this sample took, and so on what that read of the members.
pub spec fn Search.was_read(self) -> Bool {
  were_read(@group, @evidence.latest.holders) and any Look.new returned look { @rests_on(look) }
}

pub fn Search.new(take group: Group, role: Role, port: Port, is_two_sided: Bool) -> Search {
  goal = Goal { role, port, must_be_sure: role is :serving or is_two_sided }
  Search { group, evidence: Evidence(goal) }
}

// Takes in a look, and a table that was read after it.
//
// Descriptors and the table can only be read a piece at a time, and meanwhile a connection can move
// from where it hasn't been looked for to where it has. So one look is enough to find the role. To
// rule it out takes a table with no socket that it could be, a look that all the members slept
// through, or else many looks.
pub fn Search.weigh(
  edit self,
  host: any Kernel,
  edit watch: PortWatch,
  look: Look,
  take table: Frozen<List<Socket>>,
) {
  proved require look.group == @group

  claim @rests_on(look)

  @evidence = @evidence.next(look, table)
  is_found = @evidence.shows_role()
  has_slept = not is_found and look.was_slept_through(host)
  suspicion = @evidence.suspicion(look, has_slept)
  watch.count(look, @evidence, is_clean: suspicion is none)
  @doubt = if is_found { suspicion } else { @doubt else look.doubt else suspicion }
  @is_conclusive = is_found
    or has_slept
    or not (@evidence.leaves_more_to_find(look) or watch.owes_looks(@evidence))
}

pub fn Search.give_up(edit self, take failure: io.Error) { @failure = failure }

pub fn Search.is_open(self) -> Bool { @failure is none and not @is_conclusive }

// Whether the role has been seen, but this table doesn't show it.
pub fn Search.is_lost_in(self, table: Table) -> Bool {
  @failure is none and @doubt is some(:passing) and not @evidence.shows_role_in(table)
}

// Whether a look that missed nobody was taken, and no look found a member with the role.
pub spec fn Search.all_lacked(self) -> Bool {
  @group.is_complete
    and (@group.membership().is_empty()
      or (@evidence.looks > 0
        and @doubt is none
        and @failure is none
        and not @evidence.latest.has(@evidence.goal.role, @evidence.goal.port)))
}

pub spec fn Search.one_had(self) -> Bool {
  Goal { role, port, .. } = @evidence.goal
  @evidence.latest.has(role, port) or @evidence.previous.has(role, port)
}

// `trusts_previous` says whether a socket counts if only the previous table has it.
pub fn Search.has_role(self, watch: PortWatch, trusts_previous: Bool) -> Reading {
  // It takes a socket that a member was seen to have.
  claim if result.truth is :yes { @one_had() }
  claim (result.truth is :never_again) == @group.is_gone()

  // With `not`, it takes all that `drained` does, and is never ruled out.
  claim result.opposite is not :never_again
  claim if result.opposite is :yes { @all_lacked() }
  claim if @group.is_complete and @group.members().is_empty() { result.opposite is :yes }

  Goal { role, port, .. } = @evidence.goal
  if @group.root is none and @group.members().is_empty() { return @group.nobody_left() }
  if @has_nobody() { return @lacking() }
  if @failure is some(failure) { return reading.unreadable(failure) }
  if @evidence.sighting(trusts_previous) is some(seen) {
    return reading.yes(seen.example(role, port))
  }

  doubt = @last_doubt(watch) else return @lacking()
  reading.missing("{@evidence.latest.lack(role)}; {doubt.answer(@group, role).reason}")
}

pub fn Search.is_drained(self, watch: PortWatch, trusts_previous: Bool) -> Reading {
  // Drained takes a sample that missed nobody, read every member, and found none of them serving.
  claim if result.truth is :yes { @all_lacked() }
  claim if @group.is_complete and @group.members().is_empty() { result.truth is :yes }
  claim result.truth is not :never_again

  // `not drained` takes all that `serving` does, and is ruled out in the same way.
  claim if result.opposite is :yes { @one_had() }
  claim (result.opposite is :never_again) == @group.is_gone()

  Goal { role, port, .. } = @evidence.goal
  if @has_nobody() { return @lacking().negated() }
  if @failure is some(failure) { return reading.unreadable(failure) }
  if @evidence.sighting(trusts_previous) is some(seen) { return reading.no(seen.load(port)) }
  if @last_doubt(watch) is some(doubt) { return doubt.answer(@group, role) }
  @lacking().negated()
}

fn Search.has_nobody(self) -> Bool { @group.is_complete and @group.members().is_empty() }

// Whether the group has the role, once it's sure that no member does.
fn Search.lacking(self) -> Reading {
  is_empty = @group.members().is_empty()
  if is_empty and @group.root is none { return @group.nobody_left() }
  lack = @evidence.latest.lack(@evidence.goal.role)
  reading.no(if is_empty { "{lack}; {@group.nobody_left().reason}" } else { lack })
}

fn Search.last_doubt(self, watch: PortWatch) -> Doubt? {
  if not @group.is_complete { return :incomplete }
  if @doubt is not none { return @doubt }
  if @evidence.looks == 0 or (@is_open() and watch.owes_looks(@evidence)) { :hurried } else { none }
}
