// Takes the looks that a sample's port checks need.
import ./kernel { Kernel, OpenSockets }
import ./ports { Effort, Search, Table }
import ./tcp { Socket }

// The searches for checks on one process that `and` joins, by their positions in the plan. Most
// have just one. They take the same looks, and stop together, since the process could move from a
// port that's still to be looked at to one that has been.
pub data Company { searches: Map<Size, Search> = Map() }

// How often, and for how long, to look for a moment when all the roles that were seen are had at
// once.
const most_looks = 32
const patience = 250ms

// How long one look may keep reading descriptors, among all the companies that are being careful.
const sweep_patience = 10ms

// The tables that one look has read, by the network namespaces that they're for.
type Tables = Map<List<Int>, Frozen<List<Socket>>>

// All the companies take each look at once, and share its time and its tables, so that a sample
// takes little longer for many checks than for one.
pub fn run(host: any Kernel, edit companies: [Company]) {
  began = Clock.monotonic()
  var looks = 0
  loop {
    elapsed = Clock.monotonic() - began
    var due = List<Size>()
    for at, company in companies {
      if not company.has_looked_enough(looks, elapsed) { due.push(at) }
    }

    if due.is_empty() { break }
    careful = due.count(at => companies[at].needs_care())
    var swept = Map<Size, List<OpenSockets>>(), tables = Tables()
    for at in due {
      swept[at] = companies[at].sweep(host, sweep_patience / max(careful, 1))
    }

    for at, processes in swept { companies[at].weigh(host, processes, edit tables) }
    looks += 1
  }

  for edit company in companies { company.conclude() }
}

fn table_for(
  host: any Kernel,
  processes: [OpenSockets],
  edit tables: Tables,
) -> Frozen<List<Socket>> {
  networks = Set.of(processes.filter_map(process => process.network)).keys().sorted()
  if not tables.has(networks) { tables[networks] = Frozen.of(host.tcp_sockets(processes)) }
  tables[networks]
}

fn Company.has_looked_enough(self, looks: Int, elapsed: Duration) -> Bool {
  @searches.all((_, search) => search.has_looked_enough(elapsed))
    and (@agrees() or looks >= most_looks or elapsed > patience)
}

// Whether one table shows every role that any look has.
fn Company.agrees(self) -> Bool {
  Table.all.any(table => not @searches.any((_, search) => search.is_lost_in(table)))
}

fn Company.needs_care(self) -> Bool { @searches.any((_, search) => search.needs_care()) }

// Returns the processes whose tables are needed. Each group is read just once, or one check could
// find a socket that's newer than those which another went by.
fn Company.sweep(edit self, host: any Kernel, time: Duration) -> List<OpenSockets> {
  seeks_parcels = @searches.any((_, search) => search.seeks_parcels())
  effort = Effort { is_careful: @needs_care(), seeks_parcels, time }
  var processes = List<OpenSockets>(), leaders = List<Search>()
  for _, edit search in @searches {
    if search.failure is not none { continue }
    if leaders.first_where(other => other.group == search.group) is some(leader) {
      search.follow(leader)
      continue
    }

    processes.append(search.sweep(host, effort) catch e {
      search.give_up(e)
      continue
    })

    leaders.push(search)
  }

  processes
}

fn Company.weigh(edit self, host: any Kernel, processes: [OpenSockets], edit tables: Tables) {
  sockets = table_for(host, processes, edit tables) catch e {
    for _, edit search in @searches { search.give_up(e) }
    return
  }

  for _, edit search in @searches {
    if search.failure is none { search.weigh(host, sockets) }
  }

  if @searches.any((_, search) => search.has_just_cleared()) {
    for _, edit search in @searches { search.sweep_afresh() }
  }
}

fn Company.conclude(edit self) {
  if @agrees() { return }
  for _, edit search in @searches { search.trust_only_latest() }
}
