// Tells what a group is doing with a TCP port, by matching its members' descriptors with the
// kernel's table of sockets.
import ./census { Census }
import ./condition { Pid, Port, Role }
import ./family { Family }
import ./group { Group }
import ./kernel { Kernel, Naps, OpenSockets, Status }
import ./newcomers
import ./reading { Reading }
import ./strays { Strays }
import ./survey { Survey }

// What a sample found. `doubt` says why the members may have more sockets than the survey shows.
data Finding { survey: Survey, doubt: Text? }

// `census` is the one that found `group` in `family`. A single process has none.
pub fn has_role(
  host: any Kernel,
  group: Group,
  edit family: Family,
  edit strays: Strays,
  census: read Census?,
  role: Role,
  port: Port,
) -> Reading {
  if group.root is none and group.members().is_empty() { return group.nobody_left() }
  found = search(host, group, edit family, edit strays, census, role, port)
  if found.survey.shows(role, port) { return reading.yes() }
  lack = found.survey.lack(role)
  if found.doubt is some(doubt) { return reading.missing("{lack}; {doubt}") }
  reading.no(if group.members().is_empty() { "{lack}; {group.nobody_left().reason}" } else { lack })
}

pub fn is_drained(
  host: any Kernel,
  group: Group,
  edit family: Family,
  edit strays: Strays,
  census: read Census?,
  port: Port,
) -> Reading {
  found = search(host, group, edit family, edit strays, census, :serving, port)
  if found.survey.shows(:serving, port) { return reading.no(found.survey.load(port)) }
  if found.doubt is some(doubt) { reading.missing(doubt) } else { reading.yes() }
}

// How often, and for how long, a group that's running is looked at.
const most_looks = 16
const patience = 100ms

// The same for the members' descriptors in each look but the first, as the table is far slower.
const most_sweeps = 8
const sweep_patience = 5ms

// Descriptors and the table can only be read a piece at a time, and meanwhile a connection can move
// from where it hasn't been looked for to where it has. So one look is enough to find the role, but
// not to rule it out. That takes one that all the members slept through, two in a row that show no
// socket it could be, or else many.
fn search(
  host: any Kernel,
  group: Group,
  edit family: Family,
  edit strays: Strays,
  census: read Census?,
  role: Role,
  port: Port,
) -> Finding {
  members = group.members()
  var doubt: Text? = if group.is_complete { none } else { group.unsure().reason }
  var survey = Survey {}
  if members.is_empty() { return Finding { survey, doubt } }
  give_up = Clock.monotonic() + patience
  for round in 0..most_looks {
    is_careful = survey.has_candidate(role, port)
    naps = if is_careful { read_naps(host, members) } else { none }
    var look = Look {}
    if is_careful and role is :serving {
      look.tcp_inodes = Set.of(survey.sockets.map(socket => socket.inode))
    }

    look.sweep(host, members, if is_careful { most_sweeps } else { 1 })
    if census is some(taken) and taken.is_complete {
      look.inspect_newcomers(host, group, edit family, edit strays, taken)
    }

    earlier = Survey { sockets: survey.sockets, holders: look.holders }
    survey = Survey { sockets: host.tcp_sockets(look.processes), holders: look.holders }
    doubt = doubt else look.doubt
    if survey.shows(role, port) { break }
    if earlier.shows(role, port) { return Finding { survey: earlier, doubt } }
    if round == 0 { continue }

    if look.has_parcel and survey.has_connection(port) {
      doubt = doubt else "a connection may have been sent to a member that has yet to receive it"
    }

    if naps is not none and not look.has_newcomer and read_naps(host, members) == naps { break }
    if role is :serving and survey.has_traffic(earlier, port) {
      doubt = doubt else "connections were coming and going too fast to count"
    }

    if Clock.monotonic() > give_up or not (is_careful or survey.has_candidate(role, port)) { break }
  }

  Finding { survey, doubt }
}

// None if any of them is running.
fn read_naps(host: any Kernel, members: [Status]) -> List<Map<Pid, Naps>>? {
  var naps = List<Map<Pid, Naps>>()
  for member in members { naps.push(try host.naps(member.id.pid)) }
  naps
}

// What one look has read of the members' descriptors.
data Look {
  holders: Map<Int, Status> = Map(),
  processes: List<OpenSockets> = [],
  has_newcomer: Bool = false,
  tcp_inodes: Set<Int>? = none,  // If these are given, the other sockets are searched for parcels.
  has_parcel: Bool = false,
  doubt: Text? = none,
}

fn Look.sweep(edit self, host: any Kernel, members: [Status], times: Int) {
  give_up = Clock.monotonic() + sweep_patience
  for _ in 0..times {
    for member in members { @inspect(host, member) }
    if Clock.monotonic() > give_up { break }
  }
}

fn Look.inspect(edit self, host: any Kernel, member: Status) {
  open = host.open_sockets(member.id) else return
  for inode, number in open.descriptors {
    @holders[inode] = member
    if @tcp_inodes is some(known) and not known.has(inode) and host.has_parcel(open, number) {
      @has_parcel = true
    }
  }

  @processes.push(open)
}

fn Look.inspect_newcomers(
  edit self,
  host: any Kernel,
  group: Group,
  edit family: Family,
  edit strays: Strays,
  census: Census,
) {
  has_caught_up = newcomers.follow(host, group.root, edit family, edit strays, census, newcomer => {
    match newcomer {
      :member(process) => {
        @has_newcomer = true
        @inspect(host, process)
      }
      :stray(process) => @doubt = group.unsure_of(process).reason
    }
  })

  if not has_caught_up { @doubt = group.unsure().reason }
}
