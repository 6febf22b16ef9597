// What a condition means over a whole history of samples, in the spec's own terms. It's never run:
// src/progress.stet, which keeps no history, is proved to agree with it.
import ./condition { Check, Condition, Plan, Span }
import ./progress { Progress, Sample, Verdict }
import ./world { Story }

part proofs/meaning, proofs/prospects

// Whether a condition that began to count at sample `first` is met at sample `at`.
pub spec fn is_met(condition: Condition, history: [Sample], first: Int, at: Int) -> Bool {
  if not (0 <= first <= at < history.size) { return false }
  match condition {
    :check(index) => history[at].truths.get(index) is some(:yes)
    :both(left, right) => is_met(left, history, first, at) and is_met(right, history, first, at)
    :either(left, right) => is_met(left, history, first, at) or is_met(right, history, first, at)
    :held(inner, span) => any since in first..at + 1 {
      history[at].began - history[since].ended >= span
        and (every step in since..at + 1 { is_met(inner, history, first, step) })
        and (every step in since + 1..at + 1 { not history[step].follows_gap })
    }
    :sequence(earlier, later) => any done in first..at {
      is_met(earlier, history, first, done)
        and (every step in first..done { not is_met(earlier, history, first, step) })
        and is_met(later, history, done + 1, at)
    }
  }
}

// The first sample before `next` that meets the condition, or `next` if there's none.
pub spec fn first_met(condition: Condition, history: [Sample], first: Int, next: Int) -> Int {
  decreases next - first
  claim result <= next
  claim if first <= next { first <= result }
  claim if result < next { is_met(condition, history, first, result) }
  claim every step in first..result { not is_met(condition, history, first, step) }

  if next <= first { return next }
  before = first_met(condition, history, first, next - 1)
  if before < next - 1 or is_met(condition, history, first, next - 1) { before } else { next }
}

// Whether every sample that begins after `micros` meets the condition.
pub spec fn is_met_after(condition: Condition, history: [Sample], first: Int, micros: Int) -> Bool {
  every at in 0..history.size {
    if history[at].began.micros() > micros { is_met(condition, history, first, at) }
  }
}

// Whether, at sample `at`, every way that's left to meet the condition needs a check that can never
// hold again. A finished step needs nothing.
pub spec fn is_ruled_out(condition: Condition, history: [Sample], first: Int, at: Int) -> Bool {
  if not (0 <= at < history.size) { return false }
  match condition {
    :check(index) => history[at].truths.get(index) is some(:never_again)
    :both(left, right) =>
      is_ruled_out(left, history, first, at) or is_ruled_out(right, history, first, at)
    :either(left, right) =>
      is_ruled_out(left, history, first, at) and is_ruled_out(right, history, first, at)
    :held(inner, _) => is_ruled_out(inner, history, first, at)
    :sequence(earlier, later) => {
      done = first_met(earlier, history, first, at + 1)
      if done <= at { return is_ruled_out(later, history, done + 1, at) }
      is_ruled_out(earlier, history, first, at) or is_ruled_out(later, history, at + 1, at)
    }
  }
}

// Why a condition isn't met.
pub spec type Cause =
  | unmet(Size)       // A check whose turn has come.
  | ruled_out(Size)   // A check that can never hold, whether its turn has come or not.
  | unfinished(Span)  // A clock that's running.

pub spec fn is_held_up_by(
  cause: Cause,
  condition: Condition,
  history: [Sample],
  first: Int,
  at: Int,
) -> Bool {
  if not (0 <= at < history.size) or is_met(condition, history, first, at) { return false }
  match condition {
    :check(index) => cause == :unmet(index)
      or (cause == :ruled_out(index) and history[at].truths.get(index) is some(:never_again))
    :both(left, right) | :either(left, right) => is_held_up_by(cause, left, history, first, at)
      or is_held_up_by(cause, right, history, first, at)
    :held(inner, span) => is_held_up_by(cause, inner, history, first, at)
      or (cause == :unfinished(span) and is_met(inner, history, first, at))
    :sequence(earlier, later) => {
      done = first_met(earlier, history, first, at + 1)
      if done <= at { return is_held_up_by(cause, later, history, done + 1, at) }
      is_held_up_by(cause, earlier, history, first, at)
        or (cause is :ruled_out(_) and is_held_up_by(cause, later, history, at + 1, at))
    }
  }
}

// So a report that names every cause never names nothing.
pub proof fn unmet_has_a_cause(condition: Condition, history: [Sample], first: Int, at: Int) {
  require 0 <= at < history.size, 0 <= first
  claim is_met(condition, history, first, at)
    or any cause: Cause { is_held_up_by(cause, condition, history, first, at) }

  match condition {
    :check(index) => {
      prove is_met(condition, history, first, at)
        or is_held_up_by(:unmet(index), condition, history, first, at)
    }
    :held(inner, span) => {
      unmet_has_a_cause(inner, history, first, at)
      if is_met(inner, history, first, at) and not is_met(condition, history, first, at) {
        prove is_held_up_by(:unfinished(span), condition, history, first, at)
      }
    }
    :both(left, right) | :either(left, right) => {
      unmet_has_a_cause(left, history, first, at)
      unmet_has_a_cause(right, history, first, at)
    }
    :sequence(earlier, later) => {
      unmet_has_a_cause(earlier, history, first, at)
      unmet_has_a_cause(later, history, first_met(earlier, history, first, at + 1) + 1, at)
    }
  }
}

// Samples are taken one after another.
pub spec fn is_in_order(history: [Sample]) -> Bool {
  (every sample in history { 0s <= sample.began <= sample.ended })
    and every later in 0..history.size {
      every earlier in 0..later { history[earlier].ended <= history[later].began }
    }
}

// A check that has been said never to hold again doesn't.
pub spec fn keeps_its_word(history: [Sample]) -> Bool {
  every later in 0..history.size {
    every earlier in 0..later {
      every index, truth in history[earlier].truths {
        if truth is :never_again { history[later].truths.get(index) is not some(:yes) }
      }
    }
  }
}

// After sample `now`, every check holds unless it was ruled out by then, and no sample is missed.
// Any two samples in a row, with the pause between them, take at most `pace`.
pub spec fn goes_well(history: [Sample], now: Int, pace: Span) -> Bool {
  0 <= now < history.size and every later in now + 1..history.size {
    not history[later].follows_gap
      and history[later].ended.micros() - history[later - 1].began.micros() <= pace.micros()
      and history[later].truths.size == history[now].truths.size
      and every index, truth in history[later].truths {
        (truth is :yes) == (history[now].truths[index] is not :never_again)
      }
  }
}

// The microseconds that can be lost in waiting for a sample: one `pace` for each `for` and `then`.
pub spec fn rounding(condition: Condition, pace: Span) -> Int {
  claim result >= 0

  match condition {
    :check(_) => 0
    :held(inner, _) => rounding(inner, pace) + pace.micros()
    :both(left, right) | :either(left, right) => max(rounding(left, pace), rounding(right, pace))
    :sequence(earlier, later) => rounding(earlier, pace) + pace.micros() + rounding(later, pace)
  }
}

// A wait's samples, and then whatever might have come next.
pub spec data Course { samples: List<Sample> }

pub spec fn Course.continues(self, history: [Sample]) -> Bool {
  history.is_prefix_of(@samples) and is_in_order(@samples) and keeps_its_word(@samples)
}

// Whether this is how the wait should end at sample `at`, or if it's none, that it should go on.
pub spec fn is_right(
  verdict: Verdict?,
  plan: Plan,
  history: [Sample],
  at: Int,
  deadline: Duration,
) -> Bool {
  if not (0 <= at < history.size) { return false }
  condition = plan.condition
  if is_met(condition, history, 0, at) { return verdict is some(:met) }
  is_hopeless = is_ruled_out(condition, history, 0, at)
  match verdict {
    some(:met) => false
    some(:impossible) => is_hopeless
      and every later in at..history.size { not is_met(condition, history, 0, later) }
    some(:contradictory(_)) => not is_hopeless and every story: Story {
      if story.bears_out(history, plan.checks) {
        every later in at..history.size { not is_met(condition, history, 0, later) }
      }
    }
    some(:timed_out) => not is_hopeless and history[at].began >= deadline
    some(:too_late(_)) => not is_hopeless and every later in at..history.size {
      if is_met(condition, history, 0, later) { history[later].began > deadline }
    }

    // Nobody is kept waiting in vain. If all goes well from here, the condition is met by the
    // deadline, but for the rounding to whole samples.
    none => not is_hopeless and history[at].began < deadline and every pace: Span {
      if goes_well(history, at, pace) {
        is_met_after(condition, history, 0, deadline.micros() + rounding(condition, pace))
      }
    }
  }
}

// Whether `verdict` is right at the last sample, and it was right to go on at each one before.
pub spec fn ends_rightly(
  verdict: Verdict?,
  plan: Plan,
  history: [Sample],
  deadline: Duration,
) -> Bool {
  opaque

  every course: Course {
    if course.continues(history) {
      every at in 0..history.size {
        is_right(
          if at == history.size - 1 { verdict } else { none },
          plan,
          course.samples,
          at,
          deadline,
        )
      }
    }
  }
}

// Whether `tracked` has been given just these samples.
pub spec fn has_seen(tracked: Progress, condition: Condition, history: [Sample]) -> Bool {
  opaque

  every course: Course {
    if course.continues(history) { tracks(tracked, condition, course.samples, 0, history.size) }
  }
}

// This lemma and the next are the induction that `waiting.wait` rests on.
pub proof fn starts_rightly(tracked: Progress, plan: Plan, deadline: Duration) {
  require tracked == progress.start(plan.condition)
  claim has_seen(tracked, plan.condition, []), ends_rightly(none, plan, [], deadline)

  prove every course: Course { tracks(tracked, plan.condition, course.samples, 0, 0) } by {
    start_tracks(plan.condition, course.samples)
  }
}

pub proof fn steps_rightly(
  was: Progress,
  plan: Plan,
  history: [Sample],
  sample: Sample,
  deadline: Duration,
) {
  require has_seen(was, plan.condition, history), ends_rightly(none, plan, history, deadline)
  claim if was.after(sample) returns next
      and next.verdict(sample, plan.checks, deadline) returns verdict {
    has_seen(next, plan.condition, history + [sample])
      and ends_rightly(verdict, plan, history + [sample], deadline)
  }

  if was.after(sample) returns next
      and next.verdict(sample, plan.checks, deadline) returns verdict {
    prove every course: Course {
      if course.continues(history + [sample]) {
        course.continues(history)
          and tracks(next, plan.condition, course.samples, 0, history.size + 1)
          and is_right(verdict, plan, course.samples, history.size, deadline)
      }
    } by {
      step_tracks(was, plan.condition, course.samples, 0, history.size)
      verdict_is_right(next, plan, course.samples, history.size, deadline)
    }
  }
}
