part of report

// What `meaning.is_held_up_by` says of a history, said of the Progress that tracks it.
pub spec fn waits_on(part: Progress, cause: Cause, latest: Sample) -> Bool {
  if part.is_met { return false }
  match part.state {
    :check(index) => cause == :unmet(index)
      or (cause == :ruled_out(index) and latest.truths.get(index) is some(:never_again))
    :both(left, right) | :either(left, right) =>
      waits_on(left, cause, latest) or waits_on(right, cause, latest)
    :held(inner, span, since) => if since is none {
      waits_on(inner, cause, latest)
    } else {
      cause == :unfinished(span)
    }
    :sequence(first, second, false) =>
      waits_on(first, cause, latest) or (cause is :ruled_out(_) and waits_on(second, cause, latest))
    :sequence(_, second, true) => waits_on(second, cause, latest)
  }
}

pub proof fn waits_on_each_cause(
  tracked: Progress,
  cause: Cause,
  condition: Condition,
  history: [Sample],
  first: Int,
  at: Int,
) {
  require 0 <= at < history.size, meaning.tracks(tracked, condition, history, first, at + 1)
  claim waits_on(tracked, cause, history[at])
    == meaning.is_held_up_by(cause, condition, history, first, at)

  match (tracked.state, condition) {
    (:held(part, _, _), :held(inner, _)) =>
      waits_on_each_cause(part, cause, inner, history, first, at)
    (:both(one, other), :both(left, right)) | (:either(one, other), :either(left, right)) => {
      waits_on_each_cause(one, cause, left, history, first, at)
      waits_on_each_cause(other, cause, right, history, first, at)
    }
    (:sequence(one, other, is_past_first), :sequence(earlier, later)) => {
      if is_past_first {
        spec done = meaning.first_met(earlier, history, first, at + 1)
        waits_on_each_cause(other, cause, later, history, done + 1, at)
      } else {
        waits_on_each_cause(one, cause, earlier, history, first, at)
        waits_on_each_cause(other, cause, later, history, at + 1, at)
      }
    }
    else => {}
  }
}

pub spec fn Journal.is_as_of(self, latest: Sample) -> Bool {
  @checks.size == @readings.size and latest.truths == @readings.map(reading => reading.truth)
}

pub spec fn Journal.is_told(self, cause: Cause, lines: [Line]) -> Bool {
  any line in lines { line.tells(cause, @checks, @readings) }
}

spec fn Writer.has_described(self, part: Progress, turn: Turn, before: Writer) -> Bool {
  identical(@journal, before.journal)
    and @latest == before.latest
    and before.lines.is_prefix_of(@lines)
    and every cause: Cause {
      is_due = turn is :current or (turn is :later and cause is :ruled_out(_))
      if is_due and @journal.is_as_of(@latest) and waits_on(part, cause, @latest) {
        @journal.is_told(cause, @lines)
      }
    }
}
