// Puts one check to its subject in each sample.
import io
import ./activity { Limits }
import ./census { Census }
import ./condition { Check, Port, Role, Scope, Target }
import ./group { Group }
import ./kernel { Kernel, Status }
import ./lineage { Lineage }
import ./lookup { Found }
import ./meter { Meter }
import ./open_file { FileWatch }
import ./port_watch { PortWatch }
import ./ports { Search }
import ./progress { Truth }
import ./reading { Reading }

// Port checks with the same ties are searched for together.
pub type Ties = alone(Check) | joined_on(pid: Int)

// One check, and what it remembers of earlier samples.
pub type Probe {
  pub readonly check: Check,
  pub readonly ties: Ties,
  // The plan has this check with `not`, and perhaps without it too.
  pub readonly is_two_sided: Bool,
  found: Found,
  pub lineage: Lineage,
  memory: Memory,
}
  claim if @check.is_negated { @is_two_sided }
  claim every method except [port_watch] {
    @check == old @check and @is_two_sided == old @is_two_sided
  }

// What the check's test remembers.
type Memory = nothing | meter(Meter) | file(FileWatch) | port(PortWatch)

// One of the reads that a sample makes before it turns to each check.
pub type Attempt<T> = ok(T) | failed(io.Error)

// A port check that has members to read is answered once all such checks have been searched for.
pub type Answer = ready(Reading) | pending(Search)

spec fn Answer.says(self, truth: Truth) -> Bool { self is :ready(answer) and answer.truth == truth }

// `is_joined` says that the check is somewhere under an `and`.
pub fn Probe.new(
  take check: Check,
  take found: Found,
  limits: Limits,
  is_two_sided: Bool,
  is_joined: Bool,
) -> Probe {
  proved require is_two_sided or not check.is_negated

  root = root_pid(check.subject.target, found)
  ties: Ties = if is_joined and root is some(pid) { :joined_on(pid) } else { :alone(check) }
  lineage = Lineage(root, if found is :running(status) { status } else { none })
  memory: Memory = match check.test {
    :running | :exited => :nothing
    :quiet | :busy => :meter(Meter(limits))
    :opened(_) | :closed(_) => :file(FileWatch())
    :on_port(_, _) | :drained(_) => :port(PortWatch())
  }

  Probe { check, ties, is_two_sided, found, lineage, memory }
}

fn root_pid(target: Target, found: Found) -> Int? {
  match (target, found) {
    (:id(pid), _) => pid
    (_, :running(status)) => status.id.pid
    else => none
  }
}

fn Memory.as_meter(self) -> edit Meter {
  if edit self is :meter(kept) { kept } else { panic("only quiet and busy have a meter") }
}

fn Memory.as_file(self) -> edit FileWatch {
  if edit self is :file(kept) { kept } else { panic("only a file check watches a file") }
}

pub fn Probe.port_watch(self) -> edit PortWatch {
  if edit @memory is :port(kept) { kept } else { panic("only a port check watches a port") }
}

pub fn attempt<T: Owned>(work: fn() -> T fails io.Error) -> Attempt<T> {
  value = work() catch e { return :failed(e) }
  :ok(value)
}

fn Attempt.value(self) -> read T {
  match self {
    :ok(value) => value
    :failed(failure) => fail failure
  }
}

pub fn Probe.root(self, host: any Kernel) -> Status? {
  if @found is :running(status) { kernel.status_of(host, status.id) } else { none }
}

// A check on a single process has no use for the census, even if another check needed one.
fn census_for(scope: Scope, census: Attempt<Frozen<Census>>?) -> Frozen<Census>? {
  if scope is :process { return none }
  some(taken) = census else panic("a census is taken if any check needs one")
  taken.value()
}

pub fn Probe.read(
  edit self,
  host: any Kernel,
  root: Attempt<Status?>,
  census: Attempt<Frozen<Census>>?,
) -> Answer {
  spec scope = old @check.subject.scope
  spec test = old @check.test
  spec is_known = old @found is not :unknown_name
  spec is_unread = root is :failed(_) or (scope is not :process and census is some(:failed(_)))
  spec is_negated = old @check.is_negated
  spec says_exited = if is_negated { test is :running } else { test is :exited }
  spec needs_member = (test is :exited | :closed(_) | :drained(_)) == is_negated
  spec one_is_enough = (test is :running | :busy | :opened(_) | :on_port(_, _)) != is_negated
  spec is_quiet_tree = scope is :tree and test is :quiet and not is_negated
  spec needs_root = (scope is :process and needs_member) or is_quiet_tree

  // A process that has exited is never quiet, nor is its tree, and it will do nothing more.
  claim if needs_root and root is :ok(none) { result.says(:never_again) }

  // Otherwise what can't be read is missing, and the next sample has none to be compared with.
  claim if is_known
      and is_unread
      and not (scope is :tree and test is :quiet and root is :ok(none)) {
    result.says(:missing) and if @memory is :meter(kept) { kept.is_blank() }
  }

  // While the root lives, neither it nor its tree has exited, and nothing is ruled out.
  claim if is_known and root is :ok(some(_)) {
    not result.says(:never_again)
      and not (says_exited and scope is not :children and result.says(:yes))
  }

  // While a followed member lives, its family hasn't exited, and isn't ruled out as if it had.
  claim if is_known
      and scope is not :process
      and root is :ok(status)
      and census is some(:ok(taken)) {
    if any process in taken.processes {
      not process.is_self and (old @lineage).family.follows(process, status, taken.processes)
    } {
      (needs_root or not result.says(:never_again)) and not (says_exited and result.says(:yes))
    }
  }

  // If the census may have missed a member, the family isn't gone, quiet or done with a file.
  claim if is_known
      and scope is not :process
      and census is some(:ok(taken))
      and not taken.is_complete {
    (not result.says(:yes) or one_is_enough) and (not result.says(:never_again) or is_quiet_tree)
  }

  // Nor is it while a stray lives.
  claim if last Lineage.find_group returned group and group.stray is not none {
    (not result.says(:yes) or one_is_enough) and not result.says(:never_again)
  }

  // A name that may be mistyped releases no script, unless that only waits for it to be gone.
  claim if old @found is :unknown_name and not says_exited { result.says(:never_again) }

  // An answer is only put off while there's a member, and the search knows if one may be missing.
  claim if result is :pending(search) {
    not search.group.members().is_empty()
      and search.evidence.looks == 0
      and last Lineage.find_group returned group
      and group == search.group
      and if scope is not :process and census is some(:ok(taken)) and not taken.is_complete {
        not search.group.is_complete
      }
  }

  answer = @answer(host, root, census) catch e {
    if edit @memory is :meter(kept) { kept.forget() }
    if census is some(:ok(taken)) { @keep_following(root, taken) }
    :ready(reading.unreadable(e))
  }

  :ready(found) = answer else return answer
  @lineage.drop_census()
  :ready(found.negated_if(@check.is_negated))
}

// Whether the answer, with or without `not`, only says that a member has the role if the search
// found one that does, and only says that none has if it found that all lack it.
pub spec fn Probe.goes_by(self, search: Search, answer: Reading) -> Bool {
  is_absence = (@check.test is :drained(_)) != @check.is_negated
  (has, lacks) = if is_absence {
    (answer.opposite, answer.truth)
  } else {
    (answer.truth, answer.opposite)
  }

  (has is not :yes or search.one_had()) and (lacks is not :yes or search.all_lacked())
}

// Gives the answer that `read` put off.
pub fn Probe.finish(self, search: Search, trusts_previous: Bool) -> Reading {
  spec is_drained = @check.test is :drained(_)

  // While a member lives nothing is ruled out, and if one may be missing, only a socket can pass.
  claim if not search.group.members().is_empty() { result.truth is not :never_again }
  claim if result.truth is :yes and is_drained != @check.is_negated { search.group.is_complete }
  claim @goes_by(search, result)

  @port_answer(search, trusts_previous).negated_if(@check.is_negated)
}

fn Probe.port_answer(self, search: Search, trusts_previous: Bool) -> Reading {
  watch = @port_watch()
  if @check.test is :drained(_) {
    search.is_drained(watch, trusts_previous)
  } else {
    search.has_role(watch, trusts_previous)
  }
}

fn Probe.keep_following(edit self, root: Attempt<Status?>, census: Census) {
  if @check.subject.scope is :process { return }

  // A root that can't be read is still there, and its ID is all that's needed.
  status: Status? = match (root, @found) {
    (:ok(known), _) => known
    (:failed(_), :running(at_first)) => at_first
    (:failed(_), _) => none
  }

  @lineage.keep_following(status, census)
}

// Answers the check's test, apart from any `not`.
fn Probe.answer(
  edit self,
  host: any Kernel,
  root: Attempt<Status?>,
  census: Attempt<Frozen<Census>>?,
) -> Answer {
  // The name may be mistyped, so nothing more is assumed about it than that it isn't running.
  if @found is :unknown_name and not @check.says_exited() {
    unnamed = reading.never_again("no process is named {@check.subject.target}")
    return :ready(match @check.test {
      :running => unnamed
      :exited => unnamed.negated()
      else => unnamed.either_way()
    })
  }

  // This comes before the census is used, so that a failed one can't keep the wait going.
  status = root.value()
  if @check.test is :quiet and meter.never_quiet(@check.subject, status) is some(final) {
    return :ready(final)
  }

  group =
    @lineage.find_group(host, @check.subject, status, census_for(@check.subject.scope, census))
  :ready(match @check.test {
    :running => group.is_running()
    :exited => group.has_exited()
    :quiet => @memory.as_meter().is_quiet(host, group)
    :busy => @memory.as_meter().is_busy(host, group)
    :opened(path) => @memory.as_file().is_opened(host, group, edit @lineage, path, @is_two_sided)
    // Unlike `is_closed`, this rules `not closed` out even if the path can't be read.
    :closed(path) if @is_two_sided =>
      @memory.as_file().is_opened(host, group, edit @lineage, path, @is_two_sided).negated()
    :closed(path) => @memory.as_file().is_closed(host, group, edit @lineage, path)
    :on_port(role, port) => return @search(group, role, port)
    :drained(port) => return @search(group, :serving, port)
  })
}

fn Probe.search(self, group: Group, role: Role, port: Port) -> Answer {
  search = Search(group, role, port, @is_two_sided)
  if group.members().is_empty() {
    :ready(@port_answer(search, trusts_previous: true))
  } else {
    :pending(search)
  }
}
