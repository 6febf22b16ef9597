// Tells what a group is doing with a TCP port, by matching its members' descriptors with the
// kernel's table of sockets.
import ./census { Census }
import ./condition { Port, Role }
import ./family { Family }
import ./group { Group }
import ./kernel { Kernel, OpenSockets, Status }
import ./newcomers
import ./reading { Reading }
import ./strays { Strays }
import ./survey { Survey }

// What a sample found. `doubt` says why the members may have more sockets than the survey shows.
data Finding { survey: Survey, doubt: Text? }

// `census` is the one that found `group` in `family`. A single process has none.
pub fn has_role(
  host: any Kernel,
  group: Group,
  edit family: Family,
  edit strays: Strays,
  census: read Census?,
  role: Role,
  port: Port,
) -> Reading {
  if group.root is none and group.members().is_empty() { return group.nobody_left() }
  found = search(host, group, edit family, edit strays, census)
  if found.survey.shows(role, port) { return reading.yes() }
  lack = found.survey.lack(role)
  if found.doubt is some(doubt) { return reading.missing("{lack}; {doubt}") }
  reading.no(if group.members().is_empty() { "{lack}; {group.nobody_left().reason}" } else { lack })
}

pub fn is_drained(
  host: any Kernel,
  group: Group,
  edit family: Family,
  edit strays: Strays,
  census: read Census?,
  port: Port,
) -> Reading {
  found = search(host, group, edit family, edit strays, census)
  if found.survey.shows(:serving, port) { return reading.no(found.survey.load(port)) }
  if found.doubt is some(doubt) { reading.missing(doubt) } else { reading.yes() }
}

fn search(
  host: any Kernel,
  group: Group,
  edit family: Family,
  edit strays: Strays,
  census: read Census?,
) -> Finding {
  members = group.members()
  var look = Look { doubt: if group.is_complete { none } else { group.unsure().reason } }
  if members.is_empty() { return Finding { survey: Survey {}, doubt: look.doubt } }
  for member in members { look.inspect(host, member) }
  if census is some(taken) and taken.is_complete {
    look.inspect_newcomers(host, group, edit family, edit strays, taken)
  }

  sockets = host.tcp_sockets(look.processes)
  Finding { survey: Survey { sockets, holders: look.holders }, doubt: look.doubt }
}

// What has been read of the members' descriptors.
data Look { doubt: Text?, holders: Map<Int, Status> = Map(), processes: List<OpenSockets> = [] }

fn Look.inspect(edit self, host: any Kernel, member: Status) {
  open = host.open_sockets(member.id) else return
  for inode, _ in open.descriptors { @holders[inode] = member }
  @processes.push(open)
}

fn Look.inspect_newcomers(
  edit self,
  host: any Kernel,
  group: Group,
  edit family: Family,
  edit strays: Strays,
  census: Census,
) {
  has_caught_up = newcomers.follow(host, group.root, edit family, edit strays, census, newcomer => {
    match newcomer {
      :member(process) => @inspect(host, process)
      :stray(process) => @doubt = group.unsure_of(process).reason
    }
  })

  if not has_caught_up { @doubt = group.unsure().reason }
}
