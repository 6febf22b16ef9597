// Reads which sockets a group's members have descriptors for.
import ./census { Census }
import ./condition { Pid }
import ./doubt { Doubt }
import ./family { Family }
import ./group { Group }
import ./kernel { Kernel, Naps, OpenSockets, Status }
import ./lineage { Lineage }
import ./tcp { Socket }

// How a look reads the descriptors. A careful one sweeps them many times, for up to `time`.
pub data Effort { is_careful: Bool, seeks_parcels: Bool, time: Duration }

// How often a careful look sweeps, as the table is far slower to read than the descriptors.
pub const most_sweeps = 32

// What one look has read. It can't be changed once it's taken.
pub type Look {
  pub readonly group: Group,
  pub readonly is_careful: Bool,
  pub readonly holders: Frozen<Map<Int, Status>> = Frozen.of(Map()),  // The searches share these.
  pub readonly processes: List<OpenSockets> = [],
  pub readonly sweeps: Int = 0,
  pub readonly has_lost_one: Bool = false,
  pub readonly has_parcel: Bool = false,
  pub readonly doubt: Doubt? = none,  // It may have missed a member.
  naps: List<Map<Pid, Naps>>? = none,  // From before a careful look.
  tcp_inodes: Set<Int>? = none,  // If these are given, the other sockets are searched for parcels.
}

// Whether the socket was among the descriptors that were read of this process.
spec fn was_held(inode: Int, holder: Status) -> Bool {
  any list_open(_, asked) returned found {
    asked == holder and found is some(open) and open.descriptors.has(inode)
  }
}

// Whether it's a member, or was taken for one that started after the group was found.
spec fn belongs(process: Status, group: Group) -> Bool {
  group.membership().has(process) or Family.admit(_, _, process) returned true
}

// Whether the member had exited, or its descriptors were read and all their sockets are in
// `holders`.
spec fn is_covered(member: Status, holders: Map<Int, Status>) -> Bool {
  any list_open(_, asked) returned found {
    asked == member
      and if found is some(open) {
        every inode, _ in open.descriptors { holders.has(inode) }
      }
  }
}

// Whether `holders` has every socket that a read of each member found, and no stranger's.
pub spec fn were_read(group: Group, holders: Map<Int, Status>) -> Bool {
  (every inode, holder in holders { was_held(inode, holder) and belongs(holder, group) })
    and every member in group.membership() { is_covered(member, holders) }
}

// `lineage` is the one that found `group`, and `table` is the last that was read for it.
pub fn Look.new(
  host: any Kernel,
  group: Group,
  edit lineage: Lineage,
  table: [Socket],
  effort: Effort,
) -> Look {
  // Every member is read, with any that started meanwhile, and nobody else is.
  claim if succeeds { result.group == group and were_read(group, result.holders) }
  claim before list_open(_, asked) { belongs(asked, group) }

  // A family's look is in doubt unless the census caught up, and it keeps any doubt that arose.
  claim if succeeds and result.doubt is none {
    last Look.inspect_newcomers returned none
      and (group.subject.scope is :process or last Census.catch_up returned true)
  }

  members = group.members()
  var look = Look { group, is_careful: effort.is_careful }
  if effort.is_careful { look.naps = read_naps(host, members) }
  if effort.seeks_parcels { look.tcp_inodes = Set.of(table.map(socket => socket.inode)) }
  look.sweep(host, members, if effort.is_careful { most_sweeps } else { 1 }, effort.time)
  look.doubt = look.inspect_newcomers(host, group, edit lineage)
  look
}

// Whether no member has run since before a careful look began.
pub fn Look.was_slept_through(self, host: any Kernel) -> Bool {
  @naps is not none and read_naps(host, @group.members()) == @naps
}

// None if any of them is running.
fn read_naps(host: any Kernel, members: [Status]) -> List<Map<Pid, Naps>>? {
  var naps = List<Map<Pid, Naps>>()
  for member in members { naps.push(try host.naps(member.id.pid)) }
  naps
}

spec fn Look.keeps(self, earlier: Look) -> Bool {
  @group == earlier.group
    and (every inode, _ in earlier.holders { @holders.has(inode) })
    and every inode, holder in @holders {
      earlier.holders.get(inode) == holder or (was_held(inode, holder) and belongs(holder, @group))
    }
}

fn Look.sweep(edit self, host: any Kernel, members: [Status], times: Int, time: Duration) {
  proved require members == @group.membership()

  claim @keeps(old self)
  claim if succeeds and times > 0 {
    every member in members { is_covered(member, @holders) }
  }

  give_up = Clock.monotonic() + time
  for turn in 0..times {
    invariant if turn > 0 {
      every member in members { is_covered(member, @holders) }
    }

    for done, member in members {
      invariant @keeps(old self), every earlier in members[..done] { is_covered(earlier, @holders) }

      @inspect(host, member)
    }

    @sweeps += 1
    if Clock.monotonic() > give_up { break }
  }
}

fn Look.inspect(edit self, host: any Kernel, member: Status) {
  claim @group == old @group
  claim every inode, _ in old @holders { @holders.has(inode) }
  claim every inode, holder in @holders {
    (old @holders).get(inode) == holder or (holder == member and was_held(inode, member))
  }

  claim if succeeds { is_covered(member, @holders) }

  open = list_open(host, member) else return
  for inode, number in open.descriptors {
    @holders.edit_value(holders => holders[inode] = member)
    if @tcp_inodes is some(known) and not known.has(inode) and host.has_parcel(open, number) {
      @has_parcel = true
    }
  }

  if open.has_lost_one { @has_lost_one = true }
  @processes.push(open)
}

// Returns why a member may have been missed.
fn Look.inspect_newcomers(
  edit self,
  host: any Kernel,
  group: Group,
  edit lineage: Lineage,
) -> Doubt? {
  claim @keeps(old self)
  claim if succeeds and result is none {
    group.subject.scope is :process or last Census.catch_up returned true
  }

  var doubt: Doubt? = none
  has_caught_up = lineage.visit_newcomers(host, group, newcomer => match newcomer {
    :member(process) => {
      @naps = none  // Somebody was awake to start it.
      @inspect(host, process)
    }
    :stray(process) => doubt = :stray(process)
  })

  if has_caught_up { doubt } else { :incomplete }
}

// A claim can't name the calls of a trait's methods.
fn list_open(host: any Kernel, member: Status) -> OpenSockets? { host.open_sockets(member.id) }
