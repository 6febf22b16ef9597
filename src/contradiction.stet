// Spots a condition that can't be met whatever the processes do, so that it isn't waited for.
import ./condition { Check, Condition, Plan, Scope, Subject, Test }

pub data Contradiction { needed: Check, excluded: Check }

Contradiction is Shown {
  fn text(self) -> Text { "\"{@needed}\" rules out \"{@excluded}\"" }
}

pub fn find(plan: Plan) -> Contradiction? {
  _ = needs(plan.condition, plan.checks, Set()) catch e { return e }
  none
}

// Returns the checks that hold whenever the condition is met, given that the `settled` ones hold
// throughout. Fails if it can never be met.
fn needs(condition: Condition, checks: [Check], settled: Set<Check>) -> Set<Check>
    fails Contradiction {
  match condition {
    :check(index) => combine(settled, Set.of([checks[index]]))
    :held(inner, _) => needs(inner, checks, settled)
    :both(left, right) => combine(needs(left, checks, settled), needs(right, checks, settled))
    :either(left, right) => {
      of_left = needs(left, checks, settled) catch _ { return needs(right, checks, settled) }
      of_right = needs(right, checks, settled) catch _ { return of_left }
      of_left.intersection(of_right)
    }
    :sequence(first, second) => {
      lasting = needs(first, checks, settled).filter(check => is_lasting(check))
      needs(second, checks, lasting)
    }
  }
}

// Children that have all exited may be followed by others, so that doesn't last.
fn is_lasting(check: Check) -> Bool {
  check.test is :exited and check.subject.scope is not :children
}

fn combine(left: Set<Check>, right: Set<Check>) -> Set<Check> {
  all = left.union(right)
  for excluded in all {
    if opposites(excluded).first_where(check => all.has(check)) is some(needed) {
      fail Contradiction { needed, excluded }
    }
  }

  all
}

// The checks that keep this one from holding. Each pair is listed on one side only.
fn opposites(check: Check) -> List<Check> {
  subject = check.subject
  var found: List<Check> = [exit_of(subject, subject.scope), exit_of(subject, :tree)]
  match check.test {
    :exited | :closed(_) => return []
    :running | :busy => {}
    :opened(path) => found.push(Check { subject, test: :closed(path) })
    :quiet => {
      found.push(Check { subject, test: :busy })
      if subject.scope is :tree { found.push(exit_of(subject, :process)) }
    }
  }

  found
}

fn exit_of(subject: Subject, scope: Scope) -> Check {
  Check { subject: Subject { ..subject, scope }, test: :exited }
}
