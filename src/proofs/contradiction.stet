part of contradiction

// Whether the story could meet the condition, with all that's settled true from sample `first` on.
spec fn is_met_given(
  story: Story,
  condition: Condition,
  checks: [Check],
  settled: [Frozen<Set<Check>>],
  first: Int,
  at: Int,
) -> Bool {
  story.is_possible()
    and is_settled(story, settled, first)
    and story.could_meet(condition, checks, first, at)
}

spec fn is_settled(story: Story, settled: [Frozen<Set<Check>>], first: Int) -> Bool {
  every step, now in story.worlds {
    every earlier in settled { step < first or allows_all(now, earlier) }
  }
}

spec fn allows_all(now: World, checks: Set<Check>) -> Bool {
  every check: Check {
    if checks.has(check) { now.allows(check) }
  }
}

spec fn is_needed(
  needed: Set<Check>,
  condition: Condition,
  checks: [Check],
  settled: [Frozen<Set<Check>>],
) -> Bool {
  every story: Story {
    every at, now in story.worlds {
      every first in 0..at + 1 {
        if is_met_given(story, condition, checks, settled, first, at) { allows_all(now, needed) }
      }
    }
  }
}

spec fn is_never_met(condition: Condition, checks: [Check], settled: [Frozen<Set<Check>>]) -> Bool {
  every story: Story {
    every at in 0..story.worlds.size {
      every first in 0..at + 1 {
        not is_met_given(story, condition, checks, settled, first, at)
      }
    }
  }
}

// What the earlier step needs, and that lasts, is settled throughout the later one.
proof fn sequence_needs(
  earlier: Condition,
  later: Condition,
  checks: [Check],
  settled: [Frozen<Set<Check>>],
  lasting: Frozen<Set<Check>>,
) {
  require is_needed(lasting, earlier, checks, settled)
  require every check: Check {
    if lasting.has(check) { is_lasting(check) }
  }

  claim every story: Story {
    every at, now in story.worlds {
      every first in 0..at + 1 {
        every done in first..at {
          if is_met_given(story, earlier, checks, settled, first, done)
              and story.could_meet(later, checks, done + 1, at) {
            allows_all(now, lasting)
              and is_met_given(story, later, checks, settled + [lasting], done + 1, at)
          }
        }
      }
    }
  }
}

// Whatever could meet a condition could meet one of its two halves.
proof fn split_loses_nothing(condition: Condition, checks: [Check]) {
  claim if split(condition) is some((one, other)) {
    every story: Story {
      every at in 0..story.worlds.size {
        every first in 0..at + 1 {
          if story.could_meet(condition, checks, first, at) {
            story.could_meet(one, checks, first, at) or story.could_meet(other, checks, first, at)
          }
        }
      }
    }
  }

  match condition {
    :check(_) | :either(_, _) => {}
    :held(inner, _) => split_loses_nothing(inner, checks)
    :both(left, right) | :sequence(left, right) => {
      split_loses_nothing(left, checks)
      split_loses_nothing(right, checks)
    }
  }
}
