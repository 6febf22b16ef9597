// What a condition means over a whole history of samples, in the spec's own terms. It's never run:
// src/progress.stet, which keeps no history, is proved to agree with it.
import ./condition { Condition, Span }
import ./progress { Progress, Sample }

part proofs/meaning, proofs/prospects

// Whether a condition that began to count at sample `first` is met at sample `at`.
pub spec fn is_met(condition: Condition, history: [Sample], first: Int, at: Int) -> Bool {
  if not (0 <= first <= at < history.size) { return false }
  match condition {
    :check(index) => history[at].truths.get(index) is some(:yes)
    :both(left, right) => is_met(left, history, first, at) and is_met(right, history, first, at)
    :either(left, right) => is_met(left, history, first, at) or is_met(right, history, first, at)
    :held(inner, span) => any since in first..at + 1 {
      history[at].began - history[since].ended >= span
        and (every step in since..at + 1 { is_met(inner, history, first, step) })
        and (every step in since + 1..at + 1 { not history[step].follows_gap })
    }
    :sequence(earlier, later) => any done in first..at {
      is_met(earlier, history, first, done)
        and (every step in first..done { not is_met(earlier, history, first, step) })
        and is_met(later, history, done + 1, at)
    }
  }
}

// Whether every sample that begins after `micros` meets the condition.
pub spec fn is_met_after(condition: Condition, history: [Sample], first: Int, micros: Int) -> Bool {
  every at in 0..history.size {
    if history[at].began.micros() > micros { is_met(condition, history, first, at) }
  }
}

// Whether, at sample `at`, every way that's left to meet the condition needs a check that can never
// hold again. A finished step needs nothing.
pub spec fn is_ruled_out(condition: Condition, history: [Sample], first: Int, at: Int) -> Bool {
  if not (0 <= at < history.size) { return false }
  match condition {
    :check(index) => history[at].truths.get(index) is some(:never_again)
    :both(left, right) =>
      is_ruled_out(left, history, first, at) or is_ruled_out(right, history, first, at)
    :either(left, right) =>
      is_ruled_out(left, history, first, at) and is_ruled_out(right, history, first, at)
    :held(inner, _) => is_ruled_out(inner, history, first, at)
    :sequence(earlier, later) => {
      done = first_met(earlier, history, first, at + 1)
      if done <= at { return is_ruled_out(later, history, done + 1, at) }
      is_ruled_out(earlier, history, first, at) or is_ruled_out(later, history, at + 1, at)
    }
  }
}

// Samples are taken one after another.
pub spec fn is_in_order(history: [Sample]) -> Bool {
  (every sample in history { 0s <= sample.began <= sample.ended })
    and every later in 0..history.size {
      every earlier in 0..later { history[earlier].ended <= history[later].began }
    }
}

// A check that has been said never to hold again doesn't.
pub spec fn keeps_its_word(history: [Sample]) -> Bool {
  every later in 0..history.size {
    every earlier in 0..later {
      every index, truth in history[earlier].truths {
        if truth is :never_again { history[later].truths.get(index) is not some(:yes) }
      }
    }
  }
}

// After sample `now`, every check holds unless it was ruled out by then, and no sample is missed.
// Any two samples in a row, with the pause between them, take at most `pace`.
pub spec fn goes_well(history: [Sample], now: Int, pace: Span) -> Bool {
  0 <= now < history.size and every later in now + 1..history.size {
    not history[later].follows_gap
      and history[later].ended.micros() - history[later - 1].began.micros() <= pace.micros()
      and history[later].truths.size == history[now].truths.size
      and every index, truth in history[later].truths {
        (truth is :yes) == (history[now].truths[index] is not :never_again)
      }
  }
}

// The microseconds that can be lost in waiting for a sample: one `pace` for each `for` and `then`.
pub spec fn rounding(condition: Condition, pace: Span) -> Int {
  claim result >= 0

  match condition {
    :check(_) => 0
    :held(inner, _) => rounding(inner, pace) + pace.micros()
    :both(left, right) | :either(left, right) => max(rounding(left, pace), rounding(right, pace))
    :sequence(earlier, later) => rounding(earlier, pace) + pace.micros() + rounding(later, pace)
  }
}

// The claims below are an induction. A new Progress tracks its condition, each sample keeps
// that true, and a Progress that tracks its condition gives the right verdict.
pub proof fn start_tracks(condition: Condition, history: [Sample]) {
  claim tracks(progress.start(condition), condition, history, 0, 0)
}

pub proof fn after_tracks(tracked: Progress, condition: Condition, history: [Sample], at: Size) {
  require is_in_order(history), at < history.size, tracks(tracked, condition, history, 0, at)
  claim if tracked.after(history[at]) returns next { tracks(next, condition, history, 0, at + 1) }

  step_tracks(tracked, condition, history, 0, at)
}

pub proof fn met_exactly_when_meant(
  tracked: Progress,
  condition: Condition,
  history: [Sample],
  at: Size,
  deadline: Duration,
) {
  require at < history.size, tracks(tracked, condition, history, 0, at + 1)
  claim if tracked.verdict(history[at], deadline) returns verdict {
    (verdict == :met) == is_met(condition, history, 0, at)
  }
}

// The history goes on past sample `at`, and so stands for whatever might have happened next.
pub proof fn never_gives_up_too_soon(
  tracked: Progress,
  condition: Condition,
  history: [Sample],
  at: Size,
  deadline: Duration,
) {
  require is_in_order(history), keeps_its_word(history)
  require at < history.size, tracks(tracked, condition, history, 0, at + 1)
  claim if tracked.verdict(history[at], deadline) returns verdict {
    every later in at..history.size {
      if is_met(condition, history, 0, later) {
        match verdict {
          some(:impossible) => false
          some(:too_late(_)) => history[later].began > deadline
          some(:timed_out) => history[at].began >= deadline
          some(:met) | none => true
        }
      }
    }
  }

  time_is_needed(tracked, condition, history, 0, at)
}

pub proof fn impossible_exactly_when_ruled_out(
  tracked: Progress,
  condition: Condition,
  history: [Sample],
  at: Size,
  deadline: Duration,
) {
  require at < history.size, tracks(tracked, condition, history, 0, at + 1)
  claim if tracked.verdict(history[at], deadline) returns verdict {
    (verdict == :impossible)
      == (not is_met(condition, history, 0, at) and is_ruled_out(condition, history, 0, at))
  }

  no_time_is_enough(tracked, condition, history, 0, at)
}

// Nobody is kept waiting in vain. If the wait goes on at sample `at`, and all goes well from there,
// the condition is met by the deadline, but for the rounding to whole samples.
pub proof fn never_waits_in_vain(
  tracked: Progress,
  condition: Condition,
  history: [Sample],
  at: Size,
  deadline: Duration,
  pace: Span,
) {
  require is_in_order(history), goes_well(history, at, pace)
  require at < history.size, tracks(tracked, condition, history, 0, at + 1)
  claim if tracked.verdict(history[at], deadline) returns none {
    is_met_after(condition, history, 0, deadline.micros() + rounding(condition, pace))
  }

  time_is_enough(tracked, condition, history, 0, at, pace)
}
