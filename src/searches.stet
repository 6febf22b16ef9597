// Takes the looks that a sample's port checks need.
import ./census { Census }
import ./kernel { Kernel, OpenSockets }
import ./ports { Search, Table }

// The searches for checks on one process that `and` joins, by their positions in the plan. Most
// have just one. They take the same looks, and stop together, since the process could move from a
// port that's still to be looked at to one that has been.
pub data Company { searches: Map<Size, Search> = Map() }

// How often, and for how long, to look for a moment when all the roles that were seen are had at
// once.
const most_looks = 32
const patience = 250ms

// `census` is the sample's, if it has one.
pub fn run(host: any Kernel, edit companies: [Company], census: read Census?) {
  for edit company in companies {
    began = Clock.monotonic()
    var looks = 0
    while not company.has_looked_enough(looks, Clock.monotonic() - began) {
      company.weigh(host, company.sweep(host, census))
      looks += 1
    }

    company.conclude()
  }
}

fn Company.has_looked_enough(self, looks: Int, elapsed: Duration) -> Bool {
  @searches.all((_, search) => search.has_looked_enough(elapsed))
    and (@agrees() or looks >= most_looks or elapsed > patience)
}

// Whether one table shows every role that any look has.
fn Company.agrees(self) -> Bool {
  Table.all.any(table => not @searches.any((_, search) => search.is_lost_in(table)))
}

// Returns the processes whose tables are needed.
fn Company.sweep(edit self, host: any Kernel, census: read Census?) -> List<OpenSockets> {
  var processes = List<OpenSockets>()
  for _, edit search in @searches {
    if search.failure is not none { continue }
    processes.append(search.sweep(host, census) catch e {
      search.give_up(e)
      continue
    })
  }

  processes
}

fn Company.weigh(edit self, host: any Kernel, processes: [OpenSockets]) {
  sockets = Frozen.of(host.tcp_sockets(processes)) catch e {
    for _, edit search in @searches { search.give_up(e) }
    return
  }

  for _, edit search in @searches {
    if search.failure is none { search.weigh(host, sockets) }
  }

  if @searches.any((_, search) => search.has_just_cleared()) {
    for _, edit search in @searches { search.sweep_afresh() }
  }
}

fn Company.conclude(edit self) {
  if @agrees() { return }
  for _, edit search in @searches { search.trust_only_latest() }
}
