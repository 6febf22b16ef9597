part of waiting

// Whether `ruled_out` marks each check that some sample has ruled out.
spec fn remembers(ruled_out: [Bool], history: [Sample]) -> Bool {
  every sample in history {
    every index, truth in sample.truths {
      if truth is :never_again { index < ruled_out.size and ruled_out[index] }
    }
  }
}

// `was` and `now` are what the sampler had ruled out before the sample and after it.
proof fn one_more(history: [Sample], sample: Sample, was: [Bool], now: [Bool]) {
  require meaning.is_in_order(history), meaning.keeps_its_word(history), remembers(was, history)
  require (history.last()?.ended else 0s) <= sample.began <= sample.ended
  require was.size == sample.truths.size, now.size == sample.truths.size
  require every index, truth in sample.truths {
    now[index] == (truth is :never_again) and if was[index] { now[index] }
  }

  claim meaning.is_in_order(history + [sample]), meaning.keeps_its_word(history + [sample])
  claim remembers(now, history + [sample])
}

proof fn causes_agree(tracked: progress.Progress, plan: Plan, history: [Sample]) {
  spec at = history.size - 1

  require at >= 0, meaning.is_in_order(history), meaning.keeps_its_word(history)
  require meaning.has_seen(tracked, plan.condition, history)

  claim every cause: Cause {
    report.waits_on(tracked, cause, history[at])
      == meaning.is_held_up_by(cause, plan.condition, history, 0, at)
  } by {
    report.waits_on_each_cause(tracked, cause, plan.condition, history, 0, at)
  }
}
