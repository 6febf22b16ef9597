// Answers all of a plan's checks, each time that a sample is due.
import io
import ./activity { Limits }
import ./arrivals { Register }
import ./census { Census }
import ./condition { Check, Plan, Port, Role, Scope, Target }
import ./group { Group }
import ./kernel { Kernel, Status }
import ./lineage { Lineage }
import ./lookup { Found }
import ./meter { Meter }
import ./open_file { FileWatch }
import ./ports { PortWatch, Search }
import ./progress { Truth }
import ./reading { Reading }
import ./searches { Company }

// Port checks with the same ties are searched for together.
type Ties = alone(Check) | joined_on(pid: Int)

// One check, and what it remembers of earlier samples.
type Probe {
  check: Check,
  is_two_sided: Bool,  // The plan has this check with `not`, and perhaps without it too.
  ties: Ties,
  found: Found,
  meter: Meter,
  lineage: Lineage,
  file: FileWatch,
  port: PortWatch,
}
  claim if @check.is_negated { @is_two_sided }

// Where one of the plan's checks gets its answers. A check and the same check with `not` share a
// probe, as a process may change between two readings. It's made for whichever of them comes first.
type Entry {
  check: Check,
  probe: Size,
  is_reversed: Bool,  // It's the other of the two.
  last_word: Reading? = none,
}
  claim if @last_word is some(final) { final.truth is :never_again }

pub type Sampler { entries: List<Entry>, probes: List<Probe>, register: Register }
  claim every one in @entries {
    every other in @entries {
      if are_opposed(one.check, other.check) {
        one.probe == other.probe and one.is_reversed != other.is_reversed
      }
    }
  }

// Whether they're the same check, but for a `not` in just one.
pub spec fn are_opposed(one: Check, other: Check) -> Bool {
  one.subject == other.subject and one.test == other.test and one.is_negated != other.is_negated
}

pub spec fn Sampler.checks(self) -> [Check] { @entries.map(entry => entry.check) }

// For each check, whether a sample has said that it can never hold again.
pub spec fn Sampler.ruled_out(self) -> [Bool] { @entries.map(entry => entry.last_word is not none) }

pub fn Sampler.ruled_out_count(self) -> Int { @entries.count(entry => entry.last_word is not none) }

type Attempt<T> = ok(T) | failed(io.Error)

// A port check that has members to read is answered once all such checks have been searched for.
type Answer = ready(Reading) | pending(Search)

spec fn Answer.says(self, truth: Truth) -> Bool { self is :ready(answer) and answer.truth == truth }

// `register` has to be older than `targets`, or an orphan could start between the two.
pub fn Sampler.new(
  plan: Plan,
  take register: Register,
  targets: Map<Target, Found>,
  limits: Limits,
) -> Sampler {
  claim result.checks() == plan.checks

  conjuncts = plan.conjuncts()
  denied = Set.of(plan.checks.filter(check => check.is_negated).map(check => check.without_not()))
  var entries = List<Entry>(), probes = List<Probe>(), positions = Map<Check, Size>()
  for check in plan.checks {
    at = positions.get_or_insert(check.without_not(), probes.size)
    if at == probes.size {
      found = targets.get(check.subject.target) else panic("every check's target was looked up")
      is_two_sided = check.is_negated or denied.has(check)
      root = root_pid(check.subject.target, found)
      probes.push(Probe {
        check,
        is_two_sided,
        ties: ties_of(check, root, conjuncts),
        found,
        meter: Meter(limits),
        lineage: Lineage(root, if found is :running(status) { status } else { none }),
        file: FileWatch(is_two_sided),
        port: PortWatch(is_two_sided),
      })
    }

    is_reversed = check.is_negated != probes[at].check.is_negated
    entries.push(Entry { check, probe: at, is_reversed })
  }

  Sampler { entries, probes, register }
}

fn ties_of(check: Check, root: Int?, conjuncts: Set<Check>) -> Ties {
  if root is some(pid) and conjuncts.has(check.without_not()) { return :joined_on(pid) }
  :alone(check)
}

fn root_pid(target: Target, found: Found) -> Int? {
  match (target, found) {
    (:id(pid), _) => pid
    (_, :running(status)) => status.id.pid
    else => none
  }
}

pub fn Sampler.read(edit self, host: any Kernel) -> List<Reading> {
  // Every check is answered, and one that has been ruled out stays so.
  claim result.size == @ruled_out().size, result.size == (old self).ruled_out().size
  claim every index, answer in result {
    @ruled_out()[index] == (answer.truth is :never_again)
      and if (old self).ruled_out()[index] { answer.truth is :never_again }
  }

  // A check and the same check with `not` are never both true.
  claim every at, one in (old self).checks() {
    every index, other in (old self).checks() {
      if are_opposed(one, other) {
        not (result[at].truth is :yes and result[index].truth is :yes)
      }
    }
  }

  answers = @read_probes(host)
  var readings = List<Reading>()
  for edit entry in @entries { readings.push(entry.answer(answers[entry.probe])) }
  readings
}

// Goes by its probe's answer, unless an earlier one ruled the check out.
fn Entry.answer(edit self, probed: Reading) -> Reading {
  // Waits are given up on the strength of `:never_again`, so it's never taken back.
  claim (@last_word is not none) == (result.truth is :never_again)
  claim if old @last_word is not none { result.truth is :never_again }

  if @last_word is some(final) { return final }
  answer = probed.negated_if(@is_reversed)
  if answer.truth is :never_again { @last_word = answer }
  answer
}

// Has an answer for each probe's position. A probe rests once its own check is ruled out.
fn Sampler.read_probes(edit self, host: any Kernel) -> Map<Size, Reading> {
  // The roots come first, so that the census has every child that an exited root left behind.
  roots = @probes.map(probe => attempt(() => probe.root(host)))
  needs_census = @probes.any(probe => probe.check.is_on_family())
  census: Attempt<Frozen<Census>>? = if needs_census {
    attempt(() => Frozen.of(Census.for_sample(host, edit @register)))
  } else {
    none
  }

  var answers = Map<Size, Reading>(), pending = Map<Ties, Company>()
  for entry in @entries {
    if entry.is_reversed { continue }
    at = entry.probe
    edit probe = @probes[at]
    answer: Answer = if entry.last_word is some(final) {
      :ready(final)
    } else {
      probe.read(host, roots[at], census)
    }

    match take answer {
      :ready(found) => answers[at] = found
      :pending(search) => pending.get_or_insert(probe.ties, Company {}).searches[at] = search
    }
  }

  var companies = pending.values()
  searches.run(host, edit companies)
  for company in companies {
    for index, search in company.searches { answers[index] = @probes[index].finish(search) }
  }

  answers
}

fn attempt<T: Owned>(work: fn() -> T fails io.Error) -> Attempt<T> {
  value = work() catch e { return :failed(e) }
  :ok(value)
}

fn Attempt.value(self) -> read T {
  match self {
    :ok(value) => value
    :failed(failure) => fail failure
  }
}

fn Probe.root(self, host: any Kernel) -> Status? {
  if @found is :running(status) { kernel.status_of(host, status.id) } else { none }
}

// A check on a single process has no use for the census, even if another check needed one.
fn census_for(scope: Scope, census: Attempt<Frozen<Census>>?) -> Frozen<Census>? {
  if scope is :process { return none }
  some(taken) = census else panic("a census is taken if any check needs one")
  taken.value()
}

fn Probe.read(
  edit self,
  host: any Kernel,
  root: Attempt<Status?>,
  census: Attempt<Frozen<Census>>?,
) -> Answer {
  spec scope = old @check.subject.scope
  spec test = old @check.test
  spec is_known = old @found is not :unknown_name
  spec is_unread = root is :failed(_) or (scope is not :process and census is some(:failed(_)))
  spec is_negated = old @check.is_negated
  spec says_exited = if is_negated { test is :running } else { test is :exited }
  spec needs_member = (test is :exited | :closed(_) | :drained(_)) == is_negated
  spec one_is_enough = (test is :running | :busy | :opened(_) | :on_port(_, _)) != is_negated
  spec is_quiet_tree = scope is :tree and test is :quiet and not is_negated
  spec needs_root = (scope is :process and needs_member) or is_quiet_tree

  // A process that has exited is never quiet, nor is its tree, and it will do nothing more.
  claim if needs_root and root is :ok(none) { result.says(:never_again) }

  // Otherwise what can't be read is missing, and the next sample has none to be compared with.
  claim if is_known
      and is_unread
      and not (scope is :tree and test is :quiet and root is :ok(none)) {
    result.says(:missing) and @meter.is_blank()
  }

  // While the root lives, neither it nor its tree has exited, and nothing is ruled out.
  claim if is_known and root is :ok(some(_)) {
    not result.says(:never_again)
      and not (says_exited and scope is not :children and result.says(:yes))
  }

  // While a followed member lives, its family hasn't exited, and isn't ruled out as if it had.
  claim if is_known
      and scope is not :process
      and root is :ok(status)
      and census is some(:ok(taken)) {
    if any process in taken.processes {
      not process.is_self and (old @lineage).family.follows(process, status, taken.processes)
    } {
      (needs_root or not result.says(:never_again)) and not (says_exited and result.says(:yes))
    }
  }

  // If the census may have missed a member, the family isn't gone, quiet or done with a file.
  claim if is_known
      and scope is not :process
      and census is some(:ok(taken))
      and not taken.is_complete {
    (not result.says(:yes) or one_is_enough) and (not result.says(:never_again) or is_quiet_tree)
  }

  // Nor is it while a stray lives.
  claim if last Lineage.find_group returned group and group.stray is not none {
    (not result.says(:yes) or one_is_enough) and not result.says(:never_again)
  }

  // A name that may be mistyped releases no script, unless that only waits for it to be gone.
  claim if old @found is :unknown_name and not says_exited { result.says(:never_again) }

  // An answer is only put off while there's a member, and the search knows if one may be missing.
  claim if result is :pending(search) {
    not search.group.members().is_empty()
      and last Lineage.find_group returned group
      and group == search.group
      and if scope is not :process and census is some(:ok(taken)) and not taken.is_complete {
        not search.group.is_complete
      }
  }

  answer = @answer(host, root, census) catch e {
    @meter.forget()
    if census is some(:ok(taken)) { @keep_following(root, taken) }
    :ready(reading.unreadable(e))
  }

  :ready(found) = answer else return answer
  @lineage.drop_census()
  :ready(found.negated_if(@check.is_negated))
}

// Gives the answer that `read` put off.
fn Probe.finish(edit self, search: Search) -> Reading {
  spec is_drained = old @check.test is :drained(_)

  // While a member lives nothing is ruled out, and if one may be missing, only a socket can pass.
  claim if not search.group.members().is_empty() { result.truth is not :never_again }
  claim if result.truth is :yes and is_drained != @check.is_negated { search.group.is_complete }

  @port = search.watch
  @lineage = search.lineage
  @port_answer(search).negated_if(@check.is_negated)
}

fn Probe.port_answer(self, search: Search) -> Reading {
  if @check.test is :drained(_) { search.is_drained() } else { search.has_role() }
}

fn Probe.keep_following(edit self, root: Attempt<Status?>, census: Census) {
  if @check.subject.scope is :process { return }

  // A root that can't be read is still there, and its ID is all that's needed.
  status: Status? = match (root, @found) {
    (:ok(known), _) => known
    (:failed(_), :running(at_first)) => at_first
    (:failed(_), _) => none
  }

  @lineage.keep_following(status, census)
}

// Answers the check's test, apart from any `not`.
fn Probe.answer(
  edit self,
  host: any Kernel,
  root: Attempt<Status?>,
  census: Attempt<Frozen<Census>>?,
) -> Answer {
  // The name may be mistyped, so nothing more is assumed about it than that it isn't running.
  if @found is :unknown_name and not @check.says_exited() {
    unnamed = reading.never_again("no process is named {@check.subject.target}")
    return :ready(match @check.test {
      :running => unnamed
      :exited => unnamed.negated()
      else => unnamed.either_way()
    })
  }

  // This comes before the census is used, so that a failed one can't keep the wait going.
  status = root.value()
  if @check.test is :quiet and meter.never_quiet(@check.subject, status) is some(final) {
    return :ready(final)
  }

  group =
    @lineage.find_group(host, @check.subject, status, census_for(@check.subject.scope, census))
  :ready(match @check.test {
    :running => group.is_running()
    :exited => group.has_exited()
    :quiet => @meter.is_quiet(host, group)
    :busy => @meter.is_busy(host, group)
    :opened(path) => @file.is_opened(host, group, edit @lineage, path)
    // Unlike `is_closed`, this rules `not closed` out even if the path can't be read.
    :closed(path) if @is_two_sided => @file.is_opened(host, group, edit @lineage, path).negated()
    :closed(path) => @file.is_closed(host, group, edit @lineage, path)
    :on_port(role, port) => return @search(group, role, port)
    :drained(port) => return @search(group, :serving, port)
  })
}

fn Probe.search(self, group: Group, role: Role, port: Port) -> Answer {
  search = Search(group, role, port, @port, @lineage)
  if group.members().is_empty() { :ready(@port_answer(search)) } else { :pending(search) }
}
