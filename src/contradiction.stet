// Spots a condition that can't be met whatever the processes do, so that it isn't waited for.
import ./condition { Check, Condition, Plan, Scope, Subject, Test }
import ./world { Story, World }

part proofs/contradiction

pub data Contradiction { needed: Check, excluded: Check }

Contradiction is Shown {
  fn text(self) -> Text { "\"{@needed}\" rules out \"{@excluded}\"" }
}

// Trying every choice of alternatives could take exponential time. So the search splits the
// condition only as often as this allows, at a cost of one for each check in it.
const effort = 20_000

pub fn find(plan: Plan) -> Contradiction? {
  claim if result is not none { world.is_unmeetable(plan.condition, plan.checks) }

  var splits_left = effort / check_count(plan.condition)
  refute(plan.condition, plan.checks, edit splits_left)
}

fn check_count(condition: Condition) -> Int {
  match condition {
    :check(_) => 1
    :held(inner, _) => check_count(inner)
    :both(left, right) | :either(left, right) | :sequence(left, right) =>
      check_count(left) + check_count(right)
  }
}

// If each alternative has a contradiction of its own, this returns the first one's.
fn refute(condition: Condition, checks: [Check], edit splits_left: Int) -> Contradiction? {
  claim if result is not none { world.is_unmeetable(condition, checks) }

  _ = needs(condition, checks, []) catch e { return e }
  if splits_left <= 0 { return none }
  splits_left -= 1
  (one, other) = try split(condition)
  proof split_loses_nothing(condition, checks)
  reason = try refute(one, checks, edit splits_left)
  _ = try refute(other, checks, edit splits_left)
  reason
}

// The condition with just one side of an `or`, and with just the other. It's none if there's no
// `or`.
fn split(condition: Condition) -> (Condition, Condition)? {
  match condition {
    :check(_) => none
    :either(left, right) => (left, right)
    :held(inner, span) => {
      (one, other) = try split(inner)
      (:held(one, span), :held(other, span))
    }
    :both(left, right) => {
      if split(left) is some((one, other)) { return (:both(one, right), :both(other, right)) }
      (one, other) = try split(right)
      (:both(left, one), :both(left, other))
    }
    :sequence(first, second) => {
      if split(first) is some((one, other)) {
        return (:sequence(one, second), :sequence(other, second))
      }

      (one, other) = try split(second)
      (:sequence(first, one), :sequence(first, other))
    }
  }
}

// The checks that earlier steps have made true for good. Each enclosing sequence adds a set, which
// is shared, since copying them would make a long sequence quadratic.
type Settled = List<Frozen<Set<Check>>>

// Returns checks that hold whenever the condition is met. Fails if it never can be.
fn needs(condition: Condition, checks: [Check], settled: Settled) -> Set<Check>
    fails Contradiction {
  claim if succeeds { is_needed(result, condition, checks, settled) }
  claim if fails { is_never_met(condition, checks, settled) }

  match condition {
    :check(index) => {
      rule_out(checks[index], check => settled.any(earlier => earlier.has(check)))
      Set.of([checks[index]])
    }
    :held(inner, _) => needs(inner, checks, settled)
    :both(left, right) => {
      all = needs(left, checks, settled).union(needs(right, checks, settled))
      has_not = all.any(check => check.is_negated)  // If not, half of the lookups are spared.
      for needed in all {
        rule_out(needed, check => (has_not or not check.is_negated) and all.has(check))
      }

      all
    }
    :either(left, right) => {
      of_left = needs(left, checks, settled) catch _ { return needs(right, checks, settled) }
      of_right = needs(right, checks, settled) catch _ { return of_left }
      of_left.intersection(of_right)
    }
    :sequence(first, second) => {
      lasting = Frozen.of(needs(first, checks, settled).filter(check => is_lasting(check)))
      proof sequence_needs(first, second, checks, settled, lasting)
      needs(second, checks, (copy settled) + [lasting]).union(lasting)
    }
  }
}

// Children that have all exited may be followed by others, so that doesn't last.
fn is_lasting(check: Check) -> Bool { check.says_exited() and check.subject.scope is not :children }

fn rule_out(excluded: Check, holds: fn(Check) -> Bool) {
  if opposites(excluded).first_where(holds) is some(needed) {
    fail Contradiction { needed, excluded }
  }
}

// The checks that keep this one from holding. Each pair is listed on one side only.
fn opposites(check: Check) -> List<Check> {
  claim every opposite in result {
    every now: World { not (now.allows(check) and now.allows(opposite)) }
  }

  subject = check.subject
  (root, tree) = (Subject { ..subject, scope: :process }, Subject { ..subject, scope: :tree })
  test = (if check.is_negated { antonym(check.test) } else { check.test }) else return []
  if test is :exited | :closed(_) | :drained(_) { return [] }
  var found = List<Check>()
  found.reserve(8)
  add_denials(edit found, subject, :running)
  if subject.scope is not :tree { add_denials(edit found, tree, :running) }
  if test is :running { return found }

  // What's true of a part of a tree is true of the tree, except that quiet goes the other way.
  add_denials(edit found, subject, test)
  match (test, subject.scope) {
    (:quiet, :tree) => {
      add_denials(edit found, root, :running)
      add_denials(edit found, root, :quiet)
    }
    (:quiet, _) | (_, :tree) => {}
    else => add_denials(edit found, tree, test)
  }

  if test is :busy {
    found.extend([Check { subject, test: :quiet }, Check { subject: tree, test: :quiet }])
  }

  found
}

// Adds the ways to say that the test is false of the subject.
fn add_denials(edit found: List<Check>, subject: Subject, test: Test) {
  if antonym(test) is some(other) { found.push(Check { subject, test: other }) }
  found.push(Check { subject, test, is_negated: true })
}

// The test that says what this one does with `not`, if there is one.
fn antonym(test: Test) -> Test? {
  match test {
    :running => :exited
    :exited => :running
    :opened(path) => :closed(path)
    :closed(path) => :opened(path)
    :on_port(:serving, port) => :drained(port)
    :drained(port) => :on_port(:serving, port)
    :quiet | :busy | :on_port(:listening | :connected, _) => none
  }
}
