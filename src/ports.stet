// Tells what a group is doing with a TCP port, by matching its members' descriptors with the
// kernel's table of sockets.
import ./census { Census }
import ./condition { Pid, Port, Role }
import ./family { Family }
import ./group { Group }
import ./kernel { Kernel, Naps, OpenSockets, Status }
import ./newcomers
import ./reading { Reading }
import ./strays { Strays }
import ./survey { Survey, counts }

// What a check remembers of earlier samples, as one may not have time to look often enough.
pub type PortWatch {
  is_two_sided: Bool,         // A check with `not` goes by its readings.
  has_churned: Bool = false,  // The members' descriptors have come and gone unidentified.
  clean: Streak = Streak {},
}

// How much has been read since the last sign that a member had the role.
data Streak { looks: Int = 0, sweeps: Int = 0 }

pub fn PortWatch.new(is_two_sided: Bool = false) -> PortWatch { PortWatch { is_two_sided } }

// Whether overlooking a socket could release a script, and not just hold it up.
fn PortWatch.must_be_sure(self, role: Role) -> Bool { role is :serving or @is_two_sided }

// Why the members may have more sockets than a survey shows.
type Doubt =
  | incomplete
  | stray(Status)
  | parcel  // Descriptors are on their way to a member, and /proc doesn't say which.
  | traffic
  | hurried

fn Doubt.answer(self, group: Group, role: Role) -> Reading {
  match self {
    :incomplete => group.unsure()
    :stray(stray) => group.unsure_of(stray)
    :parcel => {
      kind = if role is :listening { "listener" } else { "connection" }
      reading.missing("a {kind} may have been sent to a member that has yet to receive it")
    }
    :traffic => reading.missing("connections were coming and going too fast to count")
    :hurried =>
      reading.missing("a member is running, and its sockets have yet to be read often enough")
  }
}

data Finding { survey: Survey, doubt: Doubt? }

// Whether the socket was among the descriptors of a process that this sample read.
spec fn was_held(inode: Int) -> Bool {
  any list_open(_, _) returned found { found is some(open) and open.descriptors.has(inode) }
}

spec fn were_held(holders: Map<Int, Status>) -> Bool {
  every inode, _ in holders { was_held(inode) }
}

// Whether the member had exited, or its descriptors were read and all their sockets are in
// `holders`.
spec fn is_covered(member: Status, holders: Map<Int, Status>) -> Bool {
  any list_open(_, asked) returned found {
    asked == member
      and if found is some(open) {
        every inode, _ in open.descriptors { holders.has(inode) }
      }
  }
}

spec fn one_had(role: Role, port: Port) -> Bool {
  last PortWatch.search returned found and any socket in found.survey.sockets {
    was_held(socket.inode) and counts(socket, found.survey.sockets, role, port)
  }
}

// Whether every member was read, with any that started meanwhile, and none had the role.
spec fn all_lacked(group: Group, census: read Census?, role: Role, port: Port) -> Bool {
  (census is none or group.members().is_empty() or last Census.catch_up returned true)
    and last PortWatch.search returned found
    and (every member in group.members() { is_covered(member, found.survey.holders) })
    and every socket in found.survey.sockets {
      not (found.survey.holders.has(socket.inode)
        and counts(socket, found.survey.sockets, role, port))
    }
}

// `census` is the one that found `group` in `family`. A single process has none.
pub fn PortWatch.has_role(
  edit self,
  host: any Kernel,
  group: Group,
  edit family: Family,
  edit strays: Strays,
  census: read Census?,
  role: Role,
  port: Port,
) -> Reading {
  // It takes a socket that a process was seen to have, and only members are asked.
  claim if succeeds and result.truth is :yes { one_had(role, port) }
  claim before list_open(_, asked) {
    group.members().has(asked) or Family.admit(_, _, asked) returned true
  }

  claim if succeeds { (result.truth is :never_again) == group.is_gone() }

  // With `not`, it takes all that `drained` does, and is never ruled out.
  claim if succeeds { result.opposite is not :never_again }
  claim if succeeds and result.opposite is :yes {
    group.is_complete and (group.members().is_empty() or all_lacked(group, census, role, port))
  }

  claim if group.is_complete and group.members().is_empty() { succeeds and result.opposite is :yes }

  if group.root is none and group.members().is_empty() { return group.nobody_left() }
  found = @search(host, group, edit family, edit strays, census, role, port)
  if found.survey.shows(role, port) { return reading.yes(found.survey.example(role, port)) }
  doubt = found.doubt else return lacking(group, found.survey, role)
  reading.missing("{found.survey.lack(role)}; {doubt.answer(group, role).reason}")
}

// Whether the group has the role, once it's sure that no member does.
fn lacking(group: Group, survey: Survey, role: Role) -> Reading {
  if group.root is none and group.members().is_empty() { return group.nobody_left() }
  lack = survey.lack(role)
  reading.no(if group.members().is_empty() { "{lack}; {group.nobody_left().reason}" } else { lack })
}

pub fn PortWatch.is_drained(
  edit self,
  host: any Kernel,
  group: Group,
  edit family: Family,
  edit strays: Strays,
  census: read Census?,
  port: Port,
) -> Reading {
  // Drained takes a sample that missed nobody, read every member, and found none of them serving.
  claim if succeeds and result.truth is :yes { group.is_complete }
  claim if succeeds and result.truth is :yes { all_lacked(group, census, :serving, port) }

  claim if group.is_complete and group.members().is_empty() { succeeds and result.truth is :yes }
  claim if succeeds { result.truth is not :never_again }

  // `not drained` takes all that `serving` does, and is ruled out in the same way.
  claim if succeeds and result.opposite is :yes { one_had(:serving, port) }
  claim if succeeds { (result.opposite is :never_again) == group.is_gone() }

  found = @search(host, group, edit family, edit strays, census, :serving, port)
  if found.survey.shows(:serving, port) { return reading.no(found.survey.load(port)) }
  if found.doubt is some(doubt) { return doubt.answer(group, :serving) }
  lacking(group, found.survey, :serving).negated()
}

// How often, and for how long, a group that's running is looked at.
const most_looks = 16
const patience = 100ms
const owing_patience = 250ms

// The same for the members' descriptors within a careful look, as the table is far slower.
const most_sweeps = 32
const sweep_patience = 10ms

// Descriptors and the table can only be read a piece at a time, and meanwhile a connection can move
// from where it hasn't been looked for to where it has. So one look is enough to find the role. To
// rule it out takes a table with no socket that it could be, a look that all the members slept
// through, or else many looks.
fn PortWatch.search(
  edit self,
  host: any Kernel,
  group: Group,
  edit family: Family,
  edit strays: Strays,
  census: read Census?,
  role: Role,
  port: Port,
) -> Finding {
  claim if succeeds {
    were_held(result.survey.holders)
      and every member in group.members() { is_covered(member, result.survey.holders) }
  }

  claim if succeeds and result.doubt is none {
    group.is_complete
      and (census is none or group.members().is_empty() or last Census.catch_up returned true)
  }

  members = group.members()
  var doubt: Doubt? = if group.is_complete { none } else { :incomplete }
  var survey = Survey {}
  if members.is_empty() { return Finding { survey, doubt } }
  began = Clock.monotonic()
  for round in 0..most_looks {
    invariant were_held(survey.holders), group.is_complete or doubt is not none
    invariant if round > 0 {
      (every member in members { is_covered(member, survey.holders) })
        and (doubt is not none or census is none or last Census.catch_up returned true)
    }

    is_careful = survey.has_candidate(role, port)
    naps = if is_careful { read_naps(host, members) } else { none }
    var look = Look {}
    if is_careful and @must_be_sure(role) {
      look.tcp_inodes = Set.of(survey.sockets.map(socket => socket.inode))
    }

    look.sweep(host, members, if is_careful { most_sweeps } else { 1 })
    if census is some(taken) {
      look.inspect_newcomers(host, group, edit family, edit strays, taken)
    }

    sockets = host.tcp_sockets(look.processes)
    previous = replace(edit survey, Survey { sockets, holders: look.holders })
    if look.has_lost_one or (round > 0 and survey.has_unidentified(previous)) {
      @has_churned = true
    }

    earlier = Survey { ..previous, holders: look.holders }
    doubt = doubt else look.doubt
    clean_before = replace(edit @clean, Streak {})
    if survey.shows(role, port) { return Finding { survey, doubt } }
    if earlier.shows(role, port) { return Finding { survey: earlier, doubt } }
    @clean = Streak { looks: clean_before.looks + 1, sweeps: clean_before.sweeps + look.sweeps }
    if round == 0 {
      // A socket that the table lacks may have been skipped, and be on this port.
      is_plain = not look.has_lost_one and not survey.has_unidentified(previous)
      if is_plain and @has_nothing_to_find(survey, role, port) { break }
      continue
    }

    if look.has_parcel and survey.anyone_has(role, port) {
      doubt = doubt else :parcel
      @clean = Streak {}
    }

    if naps is not none and not look.has_newcomer and read_naps(host, members) == naps {
      return Finding { survey, doubt }
    }

    has_traffic = match role {
      :listening => false
      :serving => survey.has_traffic(earlier, port)
      :connected =>
        @is_two_sided and survey.has_unidentified(previous) and survey.has_new_call(earlier, port)
    }

    if has_traffic {
      doubt = doubt else :traffic
      @clean = Streak {}
    }

    if not is_careful and @has_nothing_to_find(survey, role, port) { break }
    limit = if @owes_looks(survey, role, port) { owing_patience } else { patience }
    if Clock.monotonic() - began > limit { break }
  }

  if @owes_looks(survey, role, port) { doubt = doubt else :hurried }
  Finding { survey, doubt }
}

fn PortWatch.has_nothing_to_find(self, survey: Survey, role: Role, port: Port) -> Bool {
  not survey.has_candidate(role, port) and not @owes_looks(survey, role, port)
}

// Whether a group that's running could have the role, and have been missed by bad luck so far. An
// unbroken run of connections, each briefer than a read of the table, escapes one look in three.
// One that keeps moving is in the table, but can escape most sweeps, and so pass for a stranger's.
fn PortWatch.owes_looks(self, survey: Survey, role: Role, port: Port) -> Bool {
  if not @must_be_sure(role) { return false }
  sweeps_needed = if @has_churned { 2 * most_sweeps } else { most_sweeps / 2 }
  (@has_churned and @clean.looks < most_looks and survey.could_have_briefly(role, port))
    or (@clean.sweeps < sweeps_needed and survey.anyone_has(role, port))
}

// None if any of them is running.
fn read_naps(host: any Kernel, members: [Status]) -> List<Map<Pid, Naps>>? {
  var naps = List<Map<Pid, Naps>>()
  for member in members { naps.push(try host.naps(member.id.pid)) }
  naps
}

// What one look has read of the members' descriptors.
data Look {
  holders: Map<Int, Status> = Map(),
  processes: List<OpenSockets> = [],
  sweeps: Int = 0,
  has_newcomer: Bool = false,
  has_lost_one: Bool = false,
  tcp_inodes: Set<Int>? = none,  // If these are given, the other sockets are searched for parcels.
  has_parcel: Bool = false,
  doubt: Doubt? = none,
}

spec fn Look.keeps(self, earlier: Look) -> Bool {
  (every inode, _ in earlier.holders { @holders.has(inode) })
    and every inode, _ in @holders { earlier.holders.has(inode) or was_held(inode) }
}

fn Look.sweep(edit self, host: any Kernel, members: [Status], times: Int) {
  claim @keeps(old self)
  claim if succeeds and times > 0 {
    every member in members { is_covered(member, @holders) }
  }

  give_up = Clock.monotonic() + sweep_patience
  for turn in 0..times {
    invariant if turn > 0 {
      every member in members { is_covered(member, @holders) }
    }

    for done, member in members {
      invariant @keeps(old self), every earlier in members[..done] { is_covered(earlier, @holders) }

      @inspect(host, member)
    }

    @sweeps += 1
    if Clock.monotonic() > give_up { break }
  }
}

fn Look.inspect(edit self, host: any Kernel, member: Status) {
  claim @keeps(old self)
  claim if succeeds { is_covered(member, @holders) }

  open = list_open(host, member) else return
  for inode, number in open.descriptors {
    @holders[inode] = member
    if @tcp_inodes is some(known) and not known.has(inode) and host.has_parcel(open, number) {
      @has_parcel = true
    }
  }

  if open.has_lost_one { @has_lost_one = true }
  @processes.push(open)
}

fn Look.inspect_newcomers(
  edit self,
  host: any Kernel,
  group: Group,
  edit family: Family,
  edit strays: Strays,
  census: Census,
) {
  claim @keeps(old self)
  claim if succeeds and @doubt is none { last Census.catch_up returned true }

  has_caught_up = census.is_complete
    and newcomers.follow(host, group.root, edit family, edit strays, census, newcomer => {
      match newcomer {
        :member(process) => {
          @has_newcomer = true
          @inspect(host, process)
        }
        :stray(process) => @doubt = :stray(process)
      }
    })

  if not has_caught_up { @doubt = :incomplete }
}

// A claim can't name the calls of a trait's methods.
fn list_open(host: any Kernel, member: Status) -> OpenSockets? { host.open_sockets(member.id) }
