// Why a wait that goes on can still be met.
part of meaning

proof fn no_time_is_enough(
  tracked: Progress,
  condition: Condition,
  history: [Sample],
  first: Int,
  now: Int,
) {
  require 0 <= now < history.size, tracks(tracked, condition, history, first, now + 1)
  claim if tracked.time_needed(history[now]) returns needed {
    (needed is none) == is_ruled_out(condition, history, first, now)
  }

  match (tracked.state, condition) {
    (:held(part, _, _), :held(inner, _)) => no_time_is_enough(part, inner, history, first, now)
    (:both(one, other), :both(left, right)) | (:either(one, other), :either(left, right)) => {
      no_time_is_enough(one, left, history, first, now)
      no_time_is_enough(other, right, history, first, now)
    }
    (:sequence(one, other, is_past_first), :sequence(earlier, later)) => {
      if is_past_first {
        no_time_is_enough(
          other,
          later,
          history,
          first_met(earlier, history, first, now + 1) + 1,
          now,
        )
      } else {
        no_time_is_enough(one, earlier, history, first, now)
        no_time_is_enough(other, later, history, now + 1, now)
      }
    }
    else => {}
  }
}

// While all goes well, what's met at sample `now` is met at any later sample `at`.
proof fn stays_met(
  condition: Condition,
  history: [Sample],
  first: Int,
  now: Int,
  at: Int,
  pace: Span,
) {
  require is_in_order(history), goes_well(history, now, pace), now <= at < history.size
  claim if is_met(condition, history, first, now) { is_met(condition, history, first, at) }

  match condition {
    :check(_) => {}
    :held(inner, _) => {
      prove every step in now..at + 1 {
        if is_met(inner, history, first, now) { is_met(inner, history, first, step) }
      } by {
        stays_met(inner, history, first, now, step, pace)
      }
    }
    :both(left, right) | :either(left, right) => {
      stays_met(left, history, first, now, at, pace)
      stays_met(right, history, first, now, at, pace)
    }
    :sequence(earlier, later) =>
      stays_met(later, history, first_met(earlier, history, first, now) + 1, now, at, pace)
  }
}

// The first sample after `from` that begins after `micros`, given that sample `at` does.
spec fn first_after(history: [Sample], from: Int, at: Int, micros: Int) -> Int {
  decreases at - from
  claim if 0 <= from < at < history.size
      and history[from].began.micros() <= micros < history[at].began.micros() {
    from < result <= at
      and history[result - 1].began.micros() <= micros < history[result].began.micros()
  }

  if not (0 <= from < at - 1 < history.size) or history[at - 1].began.micros() <= micros {
    return at
  }

  first_after(history, from, at - 1, micros)
}

// A clock starts within one `pace` of when its condition begins to hold.
proof fn held_in_time(
  inner: Condition,
  span: Span,
  history: [Sample],
  first: Int,
  now: Int,
  pace: Span,
  micros: Int,
) {
  require is_in_order(history), goes_well(history, now, pace), history[now].began.micros() <= micros
  require is_met_after(inner, history, first, micros)
  claim is_met_after(:held(inner, span), history, first, micros + pace.micros() + span.micros())

  prove every at in 0..history.size {
    if history[at].began.micros() > micros + pace.micros() + span.micros() {
      is_met(:held(inner, span), history, first, at)
    }
  } by {
    spec since = first_after(history, now, at, micros)
    prove now < since <= at
    prove is_met(inner, history, first, since)
    prove history[at].began - history[since].ended >= span
    prove every step in since..at + 1 { is_met(inner, history, first, step) }
  }
}

// This covers a part that's under way at sample `now`, and one whose turn comes later.
proof fn time_is_enough(
  tracked: Progress,
  condition: Condition,
  history: [Sample],
  first: Int,
  now: Int,
  pace: Span,
) {
  require is_in_order(history), goes_well(history, now, pace)
  require tracks(tracked, condition, history, first, max(first, now + 1))
  claim if tracked.time_needed(history[now]) returns some(needed) {
    needed >= 0s
      and is_met_after(
        condition,
        history,
        first,
        history[max(first - 1, now)].began.micros() + needed.micros() + rounding(condition, pace),
      )
  }

  spec next = max(first, now + 1)
  spec start = history[next - 1].began.micros()
  match (tracked.state, condition) {
    (:held(part, _, since), :held(inner, span)) => {
      time_is_enough(part, inner, history, first, now, pace)
      if since is not none {
        prove every at in now..history.size { is_met(inner, history, first, at) } by {
          stays_met(inner, history, first, now, at, pace)
        }
      } else if part.time_needed(history[now]) returns some(to_start) {
        held_in_time(
          inner,
          span,
          history,
          first,
          now,
          pace,
          start + to_start.micros() + rounding(inner, pace),
        )
      }
    }
    (:both(one, other), :both(left, right)) | (:either(one, other), :either(left, right)) => {
      time_is_enough(one, left, history, first, now, pace)
      time_is_enough(other, right, history, first, now, pace)
    }
    (:sequence(one, other, is_past_first), :sequence(earlier, later)) => {
      if is_past_first {
        time_is_enough(
          other,
          later,
          history,
          first_met(earlier, history, first, next) + 1,
          now,
          pace,
        )
      } else if one.time_needed(history[now]) returns some(to_first) {
        time_is_enough(one, earlier, history, first, now, pace)
        time_is_enough(other, later, history, next, now, pace)
        spec due = start + to_first.micros() + rounding(earlier, pace)
        spec done = first_met(earlier, history, first, history.size)
        if done < history.size {
          prove history[done - 1].began.micros() <= due
          fresh_anywhere(other, later, history, next, done + 1)
          time_is_enough(other, later, history, done + 1, now, pace)
        }
      }
    }
    else => {}
  }
}
