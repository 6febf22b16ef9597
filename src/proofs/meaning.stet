part of meaning

// Whether `tracked` is what a condition's Progress should be after samples `first..next`.
pub spec fn tracks(
  tracked: Progress,
  condition: Condition,
  history: [Sample],
  first: Int,
  next: Int,
) -> Bool {
  if not (0 <= first <= next <= history.size) { return false }
  if tracked.is_met != is_met(condition, history, first, next - 1) { return false }
  match condition {
    :check(index) => tracked.state is :check(same) and same == index
    :both(left, right) => tracked.state is :both(one, other)
      and tracks(one, left, history, first, next)
      and tracks(other, right, history, first, next)
    :either(left, right) => tracked.state is :either(one, other)
      and tracks(one, left, history, first, next)
      and tracks(other, right, history, first, next)
    :held(inner, span) => {
      :held(part, same, since) = tracked.state else return false
      run = run_start(inner, history, first, next)
      same == span
        and tracks(part, inner, history, first, next)
        and if run < next { since == history[run].ended } else { since is none }
    }
    :sequence(earlier, later) => {
      :sequence(one, other, is_past_first) = tracked.state else return false
      done = first_met(earlier, history, first, next)
      is_past_first == (done < next)
        and if is_past_first {
          tracks(other, later, history, done + 1, next)
        } else {
          tracks(one, earlier, history, first, next) and tracks(other, later, history, next, next)
        }
    }
  }
}

// Where the unbroken run that ends just before `next` began, or `next` if there's none. Of all the
// runs that end there, only this longest one matters.
spec fn run_start(inner: Condition, history: [Sample], first: Int, next: Int) -> Int {
  decreases next - first
  claim result <= next
  claim if first <= next { first <= result }
  claim if result < next { 0 <= result and next <= history.size }
  claim every step in result..next { is_met(inner, history, first, step) }
  claim every step in result + 1..next { not history[step].follows_gap }
  claim not is_met(inner, history, first, result - 1)
    or (result < next and history[result].follows_gap)

  if next <= first or not is_met(inner, history, first, next - 1) { return next }
  if history[next - 1].follows_gap { next - 1 } else { run_start(inner, history, first, next - 1) }
}

proof fn start_tracks(condition: Condition, history: [Sample]) {
  claim tracks(progress.start(condition), condition, history, 0, 0)
}

// A Progress that has seen no samples can begin to count at any of them.
proof fn fresh_anywhere(
  tracked: Progress,
  condition: Condition,
  history: [Sample],
  was: Int,
  at: Int,
) {
  require tracks(tracked, condition, history, was, was), 0 <= at <= history.size
  claim tracks(tracked, condition, history, at, at)

  match (tracked.state, condition) {
    (:held(part, _, _), :held(inner, _)) => fresh_anywhere(part, inner, history, was, at)
    (:both(one, other), :both(left, right))
        | (:either(one, other), :either(left, right))
        | (:sequence(one, other, _), :sequence(left, right)) => {
      fresh_anywhere(one, left, history, was, at)
      fresh_anywhere(other, right, history, was, at)
    }
    else => {}
  }
}

proof fn step_tracks(
  tracked: Progress,
  condition: Condition,
  history: [Sample],
  first: Int,
  at: Int,
) {
  require is_in_order(history),
    0 <= at < history.size,
    tracks(tracked, condition, history, first, at)
  claim if tracked.after(history[at]) returns next {
    tracks(next, condition, history, first, at + 1)
  }

  match (tracked.state, condition) {
    (:held(part, _, _), :held(inner, _)) => step_tracks(part, inner, history, first, at)
    (:both(one, other), :both(left, right)) | (:either(one, other), :either(left, right)) => {
      step_tracks(one, left, history, first, at)
      step_tracks(other, right, history, first, at)
    }
    (:sequence(one, other, is_past_first), :sequence(earlier, later)) => {
      if is_past_first {
        step_tracks(other, later, history, first_met(earlier, history, first, at) + 1, at)
      } else {
        step_tracks(one, earlier, history, first, at)
        fresh_anywhere(other, later, history, at, at + 1)
      }
    }
    else => {}
  }
}

// No sample from `from` on meets the condition sooner than `needed` after it.
spec fn needs_time(
  condition: Condition,
  history: [Sample],
  first: Int,
  from: Int,
  needed: Duration?,
) -> Bool {
  every at in from..history.size {
    if 0 <= from and is_met(condition, history, first, at) {
      needed is some(time) and history[at].began - history[from].began >= time
    }
  }
}

// This covers a part that's under way at sample `now`, and one whose turn comes later.
proof fn time_is_needed(
  tracked: Progress,
  condition: Condition,
  history: [Sample],
  first: Int,
  now: Int,
) {
  require is_in_order(history), keeps_its_word(history), 0 <= now < history.size
  require tracks(tracked, condition, history, first, max(first, now + 1))
  claim if tracked.time_needed(history[now]) returns needed {
    needs_time(condition, history, first, max(first, now), needed)
  }

  match (tracked.state, condition) {
    (:held(part, _, _), :held(inner, _)) => time_is_needed(part, inner, history, first, now)
    (:both(one, other), :both(left, right)) | (:either(one, other), :either(left, right)) => {
      time_is_needed(one, left, history, first, now)
      time_is_needed(other, right, history, first, now)
    }
    (:sequence(one, other, is_past_first), :sequence(earlier, later)) => {
      spec next = max(first, now + 1)
      if is_past_first {
        spec done = first_met(earlier, history, first, next)
        time_is_needed(other, later, history, done + 1, now)
      } else {
        time_is_needed(one, earlier, history, first, now)
        if other.time_needed(history[now]) returns needed {
          prove every done in next..history.size {
            needs_time(later, history, done + 1, done + 1, needed)
          } by {
            fresh_anywhere(other, later, history, next, done + 1)
            time_is_needed(other, later, history, done + 1, now)
          }
        }
      }
    }
    else => {}
  }
}

// Whatever meets the condition at a sample `at` after `now` could meet what remained of it.
proof fn remaining_is_needed(
  tracked: Progress,
  condition: Condition,
  history: [Sample],
  first: Int,
  now: Int,
  at: Int,
  story: Story,
  checks: [Check],
) {
  spec next = max(first, now + 1)

  require keeps_its_word(history), story.bears_out(history, checks), 0 <= now < at < history.size
  require tracks(tracked, condition, history, first, next)

  claim if is_met(condition, history, first, at) and tracked.remaining(history[now]) returns left {
    left is some(rest) and story.could_meet(rest, checks, next, at)
  }

  match (tracked.state, condition) {
    (:held(part, _, _), :held(inner, _)) =>
      remaining_is_needed(part, inner, history, first, now, at, story, checks)
    (:both(one, other), :both(left, right)) | (:either(one, other), :either(left, right)) => {
      remaining_is_needed(one, left, history, first, now, at, story, checks)
      remaining_is_needed(other, right, history, first, now, at, story, checks)
    }
    (:sequence(one, other, is_past_first), :sequence(earlier, later)) => {
      spec done = first_met(earlier, history, first, at)
      if is_past_first {
        remaining_is_needed(
          other,
          later,
          history,
          first_met(earlier, history, first, next) + 1,
          now,
          at,
          story,
          checks,
        )
      } else if done < at {
        remaining_is_needed(one, earlier, history, first, now, done, story, checks)
        fresh_anywhere(other, later, history, next, done + 1)
        remaining_is_needed(other, later, history, done + 1, now, at, story, checks)
      }
    }
    else => {}
  }
}

proof fn verdict_is_right(
  tracked: Progress,
  plan: Plan,
  history: [Sample],
  at: Int,
  deadline: Duration,
) {
  require is_in_order(history), keeps_its_word(history)
  require 0 <= at < history.size, tracks(tracked, plan.condition, history, 0, at + 1)
  claim if tracked.verdict(history[at], plan.checks, deadline) returns verdict {
    is_right(verdict, plan, history, at, deadline)
  }

  spec condition = plan.condition
  if tracked.remaining(history[at]) returns some(rest) {
    prove every story: Story {
      every later in at + 1..history.size {
        if story.bears_out(history, plan.checks) and is_met(condition, history, 0, later) {
          story.could_meet(rest, plan.checks, at + 1, later)
        }
      }
    } by {
      remaining_is_needed(tracked, condition, history, 0, at, later, story, plan.checks)
    }
  }

  time_is_needed(tracked, condition, history, 0, at)
  no_time_is_enough(tracked, condition, history, 0, at)
  if tracked.verdict(history[at], plan.checks, deadline) returns none {
    prove every pace: Span {
      if goes_well(history, at, pace) {
        is_met_after(condition, history, 0, deadline.micros() + rounding(condition, pace))
      }
    } by {
      time_is_enough(tracked, condition, history, 0, at, pace)
    }
  }
}
