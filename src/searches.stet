// Takes the looks that a sample's port checks need.
import ./evidence { Table }
import ./kernel { Kernel }
import ./look { Effort, Look, were_read }
import ./ports { Search }
import ./probe { Probe }
import ./reading { Reading }
import ./tcp { Socket }

part proofs/searches

// The sample's searches, by the positions of their probes.
type Searches = Map<Size, Search>

// The positions of the checks on one process that `and` joins. Most companies have just one. They
// take the same looks, and stop together, since the process could move from a port that's still to
// be looked at to one that has been.
data Company { positions: List<Size> }

// Why a company may want another look, and how many looks and how much time that's worth in a
// sample. A search is undecided until it has found its role or ruled it out. It's owing if it
// couldn't yet be sure that the role isn't there, and would be missing for want of looks.
table Need    | most_looks: Int | patience: Duration {
  undecided   | 16              | 100ms
  owing       | 16              | 250ms
  disagreeing | 32              | 250ms
}

// How long one look may keep reading descriptors, among all the companies that are being careful.
const sweep_patience = 10ms

// The tables that one round has read, by the network namespaces that they're for.
type Tables = Map<List<Int>, Frozen<List<Socket>>>

// Whether they're the same searches, and none has forgotten a doubt or a failure.
spec fn carry_on(searches: Searches, earlier: Searches) -> Bool {
  every at, search in searches { earlier.get(at) is some(was) and search.carries_on(was) }
}

spec fn go_by(answers: Map<Size, Reading>, probes: [Probe], searches: Searches) -> Bool {
  every at, answer in answers {
    at < probes.size and searches.get(at) is some(search) and probes[at].goes_by(search, answer)
  }
}

// Returns the answer that each of these searches' probes put off.
pub fn run(host: any Kernel, edit probes: [Probe], edit searches: Searches) -> Map<Size, Reading> {
  proved require every _, search in searches { search.evidence.looks == 0 }

  // This runs from the descriptors that were read to the answer. A role takes a member's socket.
  // Its absence takes every member read, and a look that was left in no doubt of having found them.
  claim go_by(result, probes, searches)
  claim every _, search in searches { search.evidence.looks == 0 or search.was_read() }
  claim carry_on(searches, old searches)

  companies =
    searches.keys().group_by(at => probes[at].ties).map((_, positions) => Company { positions })
  began = Clock.monotonic()
  var due = copy companies, looks = 0
  loop {
    invariant carry_on(searches, old searches)
    invariant every _, search in searches { search.evidence.looks == 0 or search.was_read() }

    elapsed = Clock.monotonic() - began
    due.retain(company => company.wants_look(probes, searches, looks, elapsed))
    if due.is_empty() { break }
    take_round(host, due, edit probes, edit searches)
    looks += 1
  }

  answers_of(companies, probes, searches)
}

fn answers_of(companies: [Company], probes: [Probe], searches: Searches) -> Map<Size, Reading> {
  claim go_by(result, probes, searches)

  var answers = Map<Size, Reading>()
  for company in companies {
    // Unless they agree, a socket that has since gone may never have been there with the others.
    trusts_previous = company.agrees(searches)
    for at in company.positions {
      answers[at] = probes[at].finish(searches[at], trusts_previous)
    }
  }

  answers
}

// The whole rule for when to stop. However slow the looks are, there's time for two.
fn Company.wants_look(
  self,
  probes: [Probe],
  searches: Searches,
  looks: Int,
  elapsed: Duration,
) -> Bool {
  need = @greatest_need(probes, searches) else return false
  looks < need.most_looks and (looks < 2 or elapsed <= need.patience)
}

fn Company.greatest_need(self, probes: [Probe], searches: Searches) -> Need? {
  if not @agrees(searches) { return :disagreeing }
  open = @positions.filter(at => searches[at].is_open())
  if open.any(at => probes[at].port_watch().owes_looks(searches[at].evidence)) { return :owing }

  if open.is_empty() { none } else { :undecided }
}

// Whether one table shows every role that any look has.
fn Company.agrees(self, searches: Searches) -> Bool {
  Table.all.any(table => not @positions.any(at => searches[at].is_lost_in(table)))
}

fn Company.needs_care(self, searches: Searches) -> Bool {
  @positions.any(at => searches[at].evidence.has_lead())
}

// All the companies take each look at once, and share its time and its tables, so that a sample
// takes little longer for many checks than for one.
fn take_round(host: any Kernel, due: [Company], edit probes: [Probe], edit searches: Searches) {
  claim carry_on(searches, old searches)
  claim every at, search in searches {
    has_same_evidence(search, (old searches).get(at)) or search.was_read()
  }

  // No look goes unweighed.
  claim Company.look.calls.size == due.size, Company.weigh.calls.size == due.size

  time = sweep_patience / max(due.count(company => company.needs_care(searches)), 1)
  var taken = List<List<Look>>(), tables = Tables()
  for company in due {
    invariant carry_on(searches, old searches)
    invariant every at, search in searches { has_same_evidence(search, (old searches).get(at)) }
    invariant every looks in taken { were_taken(looks) }

    taken.push(company.look(host, edit probes, edit searches, time))
  }

  for index, company in due {
    invariant carry_on(searches, old searches)
    invariant every at, search in searches {
      has_same_evidence(search, (old searches).get(at)) or search.was_read()
    }

    company.weigh(host, edit probes, edit searches, taken[index], edit tables)
  }
}

// Each group is read just once, or one check could find a socket that's newer than those which
// another went by.
fn Company.look(
  self,
  host: any Kernel,
  edit probes: [Probe],
  edit searches: Searches,
  time: Duration,
) -> List<Look> {
  claim were_taken(result)
  claim carry_on(searches, old searches)
  claim every at, search in searches { has_same_evidence(search, (old searches).get(at)) }

  seeks_parcels = @positions.any(
    at => searches[at].evidence.goal.must_be_sure and searches[at].evidence.has_lead()
  )
  effort = Effort { is_careful: @needs_care(searches), seeks_parcels, time }
  var looks = List<Look>(), takers = List<Size>()
  for at in @positions {
    edit search = searches[at]
    if search.failure is not none { continue }
    if looks.find_where(look => look.group == search.group) is some(shared) {
      // The look has added any newcomers to its taker's lineage.
      probes[at].lineage = probes[takers[shared]].lineage
      continue
    }

    table = search.evidence.latest.sockets
    look = Look(host, search.group, edit probes[at].lineage, table.value, effort) catch e {
      search.give_up(e)
      continue
    }

    looks.push(look)
    takers.push(at)
  }

  looks
}

fn Company.weigh(
  self,
  host: any Kernel,
  edit probes: [Probe],
  edit searches: Searches,
  looks: [Look],
  edit tables: Tables,
) {
  claim carry_on(searches, old searches)
  claim every at, search in searches {
    has_same_evidence(search, (old searches).get(at)) or any look in looks { search.rests_on(look) }
  }

  // No search passes over its look, and so over the doubt that the look may have.
  claim every at in @positions {
    searches.get(at) is some(search)
      and (search.failure is not none or any look in looks { search.rests_on(look) })
  }

  table = table_for(host, looks, edit tables) catch e {
    for at in @positions { searches[at].give_up(e) }
    return
  }

  for at in @positions {
    edit search = searches[at]
    if search.failure is not none { continue }
    look = looks.first_where(look => look.group == search.group)
      else panic("a search that hasn't failed has had a look")
    search.weigh(host, edit probes[at].port_watch(), look, table)
  }

  // A member that has just left one port may have moved to another, where the sweeps so far say
  // nothing about whose its socket is.
  if @positions.any(at => probes[at].port_watch().has_just_cleared()) {
    for at in @positions { probes[at].port_watch().sweep_afresh(searches[at].evidence) }
  }
}

fn table_for(host: any Kernel, looks: [Look], edit tables: Tables) -> Frozen<List<Socket>> {
  networks = looks.flat_map(look => look.processes.filter_map(process => process.network))
  key = Set.of(networks).keys().sorted()
  if not tables.has(key) {
    tables[key] = Frozen.of(host.tcp_sockets(looks.flat_map(look => look.processes)))
  }

  tables[key]
}
