// Takes the looks that a sample's port checks need.
import ./census { Census }
import ./kernel { Kernel }
import ./ports { Search }

// `census` is the sample's, if it has one.
pub fn run(host: any Kernel, edit searches: [Search], census: read Census?) {
  for edit search in searches {
    began = Clock.monotonic()
    while not search.has_looked_enough(Clock.monotonic() - began) { search.take_look(host, census) }
  }
}
