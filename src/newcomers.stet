// Since a sample's census, a member may have passed a file or a socket to a new child, and closed
// it or exited. So whatever reads the members' descriptors has to read those children's too.
import io
import ./arrivals { Sessions }
import ./census { Census }
import ./family { Family }
import ./kernel { Kernel, Status }
import ./strays { Strays }

pub type Newcomer = member(Status) | stray(Status)

// Visits the members and strays that the census lacks. Returns false if some may have been missed.
pub fn follow(
  host: any Kernel,
  root: Status?,
  edit family: Family,
  edit strays: Strays,
  census: Census,
  visit: fn(Newcomer) fails io.Error,
) -> Bool {
  var sessions = Sessions(census.processes)
  census.catch_up(host, process => {
    arrival = sessions.meet(process)
    if family.admit(root, process) {
      strays.watch(process)
      visit(:member(process))
    } else if strays.admit(arrival) {
      visit(:stray(process))
    }
  })
}
