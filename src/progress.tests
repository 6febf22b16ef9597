import random
import ./parser

const a: Condition = :check(0)
const b: Condition = :check(1)

table truth_of(letter: u8) -> Truth {
  'y'  => :yes
  '?'  => :missing
  'x'  => :never_again
  else => :no
}

// Makes a sample a second from words such as "yn", which has a letter for each check. A word that
// starts with ! follows a gap.
fn samples_of(script: Str) -> List<Sample> {
  var samples = List<Sample>()
  for word in script.words() {
    time = samples.size * 1s
    truths = word.trim_prefix("!").bytes.map(letter => truth_of(letter))
    samples.push(Sample { began: time, ended: time, follows_gap: word.starts_with("!"), truths })
  }

  samples
}

fn first_met(condition: Condition, script: Str) -> Int? {
  var progress = start(condition)
  for at, sample in samples_of(script) {
    progress = progress.after(sample)
    if progress.is_met { return at }
  }

  none
}

test "a condition has to hold for its whole span" {
  expect first_met(:held(a, 2s), "n y y") is none
  expect first_met(:held(a, 2s), "n y y y") == 3
}

test "a contrary or missing sample restarts the clock" {
  expect first_met(:held(a, 2s), "y y {each("n", "?")} y y y") == 5
  expect first_met(:held(a, 2s), "y y !y y y") == 4
}

test "the time spent taking a sample doesn't count" {
  slow = Sample { began: 0s, ended: 1s, follows_gap: false, truths: [:yes] }
  progress = start(:held(a, 2s)).after(slow)
  expect not progress.after(Sample { ..slow, began: 2.5s, ended: 3.5s }).is_met
  expect progress.after(Sample { ..slow, began: 3s, ended: 4s }).is_met
}

test "steps count only in order" {
  expect first_met(:sequence(a, b), "ny yn nn") is none
  expect first_met(:sequence(a, b), "yy nn") is none
  expect first_met(:sequence(a, b), "ny yn nn ny") == 3
}

test "a step's clock starts only after the step before it" {
  expect first_met(:sequence(a, :held(b, 2s)), "ny ny ny yy ny ny ny") == 6
}

test "and needs both at once" {
  expect first_met(:both(:held(a, 1s), b), "yn yn ny yy yy") == 4
}

test "alternatives share a clock only inside parentheses" {
  expect first_met(:held(:either(a, b), 2s), "yn ny yn") == 2
  expect first_met(:either(:held(a, 2s), :held(b, 2s)), "yn ny yn") is none
}

// A slow model, which keeps no state and searches the whole history. It says whether a condition
// that began to count at sample `first` is met at sample `at`.
fn model_is_met(condition: Condition, samples: [Sample], first: Int, at: Int) -> Bool {
  match condition {
    :check(index) => samples[at].truths[index] == :yes
    :both(left, right) =>
      model_is_met(left, samples, first, at) and model_is_met(right, samples, first, at)
    :either(left, right) =>
      model_is_met(left, samples, first, at) or model_is_met(right, samples, first, at)
    :held(inner, span) => {
      for since in reverse first..at + 1 {
        if not model_is_met(inner, samples, first, since) { return false }
        if samples[at].began - samples[since].ended >= span { return true }
        if samples[since].follows_gap { return false }
      }

      false
    }
    :sequence(earlier, later) => {
      for done in first..at {
        if model_is_met(earlier, samples, first, done) {
          return model_is_met(later, samples, done + 1, at)
        }
      }

      false
    }
  }
}

// Every condition on two checks, with at most two levels of operators.
fn small_conditions() -> List<Condition> {
  var made: List<Condition> = [a, b]
  for _ in 0..2 {
    parts = copy made
    for left in parts {
      made.extend([:held(left, 1s), :held(left, 2s)])
      for right in parts {
        made.extend([:both(left, right), :either(left, right), :sequence(left, right)])
      }
    }
  }

  made
}

const conditions = small_conditions()

// Draws ten samples in which checks mostly hold, so that clocks get to run.
fn drawn_samples(seed: u64) -> List<Sample> {
  var rng = random.new(seed), samples = List<Sample>(), truths: List<Truth> = [:no, :no]
  for at in 0..10 {
    for edit truth in truths {
      if truth is not :never_again { truth = truth_of("yyyyyyyyyyyynnn?x"[rng.below(17)]) }
    }

    began = at * 1s
    ended = began + rng.below(2) * 300ms
    samples.push(Sample { began, ended, follows_gap: rng.below(8) == 0, truths })
  }

  samples
}

test "tracking agrees with a search of the whole history" (seed: u64) {
  samples = drawn_samples(seed)
  for condition in conditions {
    var progress = start(condition)
    for at, sample in samples {
      progress = progress.after(sample)
      expect progress.is_met == model_is_met(condition, samples, 0, at)
    }
  }
}

const unrelated: List<Check> = parser.parse(["7", "quiet", "or", "8", "quiet"]).checks

// Returns the sample at which the wait ends, and how.
fn ending(condition: Condition, script: Str, deadline: Duration = 1h) -> (Int, Verdict)? {
  var progress = start(condition)
  for at, sample in samples_of(script) {
    progress = progress.after(sample)
    if progress.verdict(sample, unrelated, deadline) is some(verdict) { return (at, verdict) }
  }

  none
}

test "a wait is impossible once something that it needs can never be true" {
  expect ending(:held(a, 5s), "y y x x") == (2, :impossible)
  expect ending(:both(a, b), "nn nx") == (1, :impossible)
  expect ending(:either(a, b), "nn xn xn xx") == (3, :impossible)
}

test "a later step makes a wait impossible before its turn, and a finished step doesn't" {
  expect ending(:sequence(a, b), "nn nx") == (1, :impossible)
  expect ending(:sequence(a, b), "yn xn xy") == (2, :met)
}

test "the sample at the deadline still counts" {
  expect ending(a, "n n y", deadline: 2s) == (2, :met)
  expect ending(a, "n n n y", deadline: 2s) == (2, :timed_out)
  expect ending(:held(a, 2s), "y y y", deadline: 2s) == (2, :met)
}

test "a wait ends once its spans no longer fit before the deadline" {
  expect ending(:held(a, 3s), "y y n y", deadline: 4s) == (2, :too_late(3s))
  expect ending(:sequence(:held(a, 3s), :held(b, 2s)), "yy", deadline: 4s) == (0, :too_late(5s))
  expect ending(:either(:held(a, 9s), :held(b, 2s)), "yn yx", deadline: 4s) == (1, :too_late(8s))
}

test "the longest spans don't overflow" {
  ages: Condition = :held(a, forever)
  expect ending(:sequence(ages, ages), "y") is some((0, :too_late(_)))
}

test "a condition is never met sooner than was thought possible" (seed: u64) {
  samples = drawn_samples(seed)
  for condition in conditions {
    var progress = start(condition), earliest: Duration? = 0s
    for sample in samples {
      progress = progress.after(sample)
      if progress.is_met { expect earliest is some(time) and time <= sample.began }
      earliest = match (earliest, progress.time_needed(sample)) {
        (some(time), some(needed)) => max(time, sample.began + needed)
        else => none
      }
    }
  }
}
