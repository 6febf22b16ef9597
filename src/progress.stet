// Tracks a condition through time, one sample after another.
import ./condition { Check, Condition, Plan, Span }
import ./contradiction { Contradiction }

// What a sample says about one check. After `:never_again`, no later sample says `:yes`.
pub type Truth = yes | no | missing | never_again

// Times are counted from the start of the wait. Taking a sample isn't instant, so a clock runs from
// the end of one sample to the beginning of another, and never overstates how long something held.
pub data Sample {
  began: Duration,
  ended: Duration,
  follows_gap: Bool,             // A sample that was due before this one wasn't taken.
  truths: List<Truth>,           // One for each of the plan's checks.
  rules_out_more: Bool = false,  // Some check is `:never_again` for the first time.
}

// `is_met` is as of the latest sample that this part of the condition was given.
pub type Progress { pub readonly is_met: Bool, pub readonly state: State }

// A Condition, along with what has to be remembered about it.
pub type State =
  | check(Size)
  | held(inner: Progress, span: Span, since: Duration?)
  | both(Progress, Progress)
  | either(Progress, Progress)
  | sequence(first: Progress, second: Progress, is_past_first: Bool)

pub fn start(condition: Condition) -> Progress {
  state: State = match condition {
    :check(index) => :check(index)
    :held(inner, span) => :held(start(inner), span, none)
    :both(left, right) => :both(start(left), start(right))
    :either(left, right) => :either(start(left), start(right))
    :sequence(first, second) => :sequence(start(first), start(second), false)
  }

  Progress { is_met: false, state }
}

pub fn Progress.after(take self, sample: Sample) -> Progress {
  match take @state {
    :check(index) => Progress { is_met: sample.truths[index] is :yes, state: :check(index) }
    :held(inner, span, since) => held(inner.after(sample), span, since, sample)
    :both(left, right) => both(left.after(sample), right.after(sample))
    :either(left, right) => either(left.after(sample), right.after(sample))
    :sequence(first, second, false) => on_first_step(first.after(sample), second)
    :sequence(first, second, true) => on_second_step(first, second.after(sample))
  }
}

fn held(take inner: Progress, span: Span, was_since: Duration?, sample: Sample) -> Progress {
  since = clock_start(was_since, inner.is_met, sample)
  is_met = since is some(time) and sample.began - time >= span
  Progress { is_met, state: :held(inner, span, since) }
}

// A contrary or missing sample stops the clock, and a gap between samples starts it afresh.
fn clock_start(since: Duration?, holds: Bool, sample: Sample) -> Duration? {
  if not holds { return none }
  if sample.follows_gap { sample.ended } else { since else sample.ended }
}

fn both(take left: Progress, take right: Progress) -> Progress {
  Progress { is_met: left.is_met and right.is_met, state: :both(left, right) }
}

fn either(take left: Progress, take right: Progress) -> Progress {
  Progress { is_met: left.is_met or right.is_met, state: :either(left, right) }
}

// The second step doesn't see the sample that meets the first, which can't show which came earlier.
fn on_first_step(take first: Progress, take second: Progress) -> Progress {
  is_past_first = first.is_met
  Progress { is_met: false, state: :sequence(first, second, is_past_first) }
}

fn on_second_step(take first: Progress, take second: Progress) -> Progress {
  Progress { is_met: second.is_met, state: :sequence(first, second, true) }
}

// The least time from the latest sample to one that meets the condition, if everything goes well
// from now on. It's none if no sample can ever meet it.
pub fn Progress.time_needed(self, latest: Sample) -> Duration? {
  match @state {
    :check(index) => if latest.truths[index] is :never_again { none } else { 0s }
    :held(inner, span, since) => {
      to_start = try inner.time_needed(latest)
      if since is some(time) { max(span - (latest.began - time), 0s) } else { to_start + span }
    }
    :both(left, right) => max(try left.time_needed(latest), try right.time_needed(latest))
    :either(left, right) => sooner(left.time_needed(latest), right.time_needed(latest))
    :sequence(first, second, false) => {
      to_first = try first.time_needed(latest)
      to_first + try second.time_needed(latest)
    }
    :sequence(_, second, true) => second.time_needed(latest)
  }
}

fn sooner(left: Duration?, right: Duration?) -> Duration? {
  if left is some(one) and right is some(other) { min(one, other) } else { left else right }
}

// What later samples still have to meet, without the steps that are finished or the alternatives
// that are ruled out. It's none if there's no way left.
pub fn Progress.remaining(self, latest: Sample) -> Condition? {
  match @state {
    :check(index) => if latest.truths[index] is :never_again { none } else { :check(index) }
    :held(inner, span, _) => :held(try inner.remaining(latest), span)
    :both(left, right) => :both(try left.remaining(latest), try right.remaining(latest))
    :either(left, right) => {
      one = left.remaining(latest) else return right.remaining(latest)
      other = right.remaining(latest) else return one
      :either(one, other)
    }
    :sequence(first, second, false) =>
      :sequence(try first.remaining(latest), try second.remaining(latest))
    :sequence(_, second, true) => second.remaining(latest)
  }
}

// Ruling out one alternative may leave only those that contradict themselves. No other sample can
// bring a new contradiction to light, so the rest are spared the search.
fn Progress.contradiction(self, latest: Sample, checks: [Check]) -> Contradiction? {
  if not latest.rules_out_more { return none }
  contradiction.find(Plan { checks, condition: try @remaining(latest) })
}

pub type Verdict =
  | met
  | impossible
  // It's impossible too, though each check that it needs could hold.
  | contradictory(Contradiction)
  | timed_out
  | too_late(needed: Duration)  // The deadline hasn't come, but there's no meeting it.

// How the wait ends at the latest sample, or none if it goes on.
pub fn Progress.verdict(self, latest: Sample, checks: [Check], deadline: Duration) -> Verdict? {
  claim if latest.began >= deadline { result is not none }

  if @is_met { return :met }
  needed = @time_needed(latest) else return :impossible
  if @contradiction(latest, checks) is some(reason) { return :contradictory(reason) }
  if latest.began >= deadline { return :timed_out }
  if latest.began + needed > deadline { :too_late(needed) } else { none }
}
