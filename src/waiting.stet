// Takes samples on a schedule until there's a verdict.
import tasks
import ./condition { Plan, Span }
import ./kernel { Kernel }
import ./meaning { Cause, Course }
import ./progress { Sample, Verdict }
import ./reading { Reading }
import ./report { Journal, Line, Label }
import ./sampler { Sampler }

part proofs/waiting

pub data Schedule { interval: Span, deadline: Duration }

// A sample may be this late before it counts as missed, so that a short interval works on a busy
// machine.
const least_slack = 500ms

// `time` runs from the end of one sample to the end of the next, so a stall during one counts too.
fn Schedule.is_gap(self, time: Duration) -> Bool { time > @interval + max(@interval, least_slack) }

// The last sample is taken at the deadline. The pause before it is stretched a little in preference
// to leaving a sliver, in which a busy process could look quiet.
fn Schedule.pause_at(self, now: Duration) -> Duration {
  // No pause runs past the deadline, or is long enough to count as a missing sample.
  claim if now >= 0s { 0s <= result and now + result <= max(now, @deadline) }
  claim not @is_gap(result)

  left = max(@deadline - now, 0s)
  if left < @interval + @interval / 2 { left } else { @interval }
}

// Returns false if the task is canceled.
fn Schedule.pause(self, now: Duration) -> Bool { tasks.sleep(@pause_at(now)) is :woke }

// How things stood at the last sample of `history`. There's no verdict while the wait is undecided.
pub data Outcome {
  verdict: Verdict?,
  headline: Text,
  lines: List<Line>,
  history: ProofOnly<List<Sample>>,
}

// `earliest` is the reading before this one.
fn time_since(origin: MonotonicTime, earliest: Duration) -> Duration {
  time = Clock.monotonic() - origin
  if time < earliest { panic("the monotonic clock never goes back") }
  time
}

fn take_sample(
  host: any Kernel,
  edit sampler: Sampler,
  schedule: Schedule,
  origin: MonotonicTime,
  previous_ended: Duration?,
) -> (Sample, List<Reading>) {
  claim (previous_ended else 0s) <= result.0.began <= result.0.ended

  // The sample says just what the sampler did.
  claim last Sampler.read returned readings and readings == result.1
  claim result.0.truths == result.1.map(reading => reading.truth)

  // One was missed if this one is late by more than both the interval and half a second.
  claim result.0.follows_gap
    == (previous_ended is some(time)
      and result.0.ended - time - schedule.interval > max(schedule.interval, 500ms))

  ruled_out_before = sampler.ruled_out_count()
  began = time_since(origin, previous_ended else 0s)
  readings = tasks.uncanceled(forever, () => sampler.read(host))
  ended = time_since(origin, began)
  follows_gap = previous_ended is some(time) and schedule.is_gap(ended - time)
  truths = readings.map(reading => reading.truth)
  rules_out_more = sampler.ruled_out_count() > ruled_out_before
  (Sample { began, ended, follows_gap, truths, rules_out_more }, readings)
}

// Returns at a verdict, or when the task is canceled. Until then, `on_change` is called whenever
// some part of the condition becomes met or unmet.
pub fn wait(
  host: any Kernel,
  plan: Plan,
  take sampler: Sampler,
  schedule: Schedule,
  on_change: fn(Outcome),
) -> Outcome {
  proved require sampler.checks() == plan.checks

  // The history is of every sample that was taken, and has what the proofs about one suppose.
  claim result.history.size == take_sample.calls.size, not result.history.is_empty()
  claim meaning.is_in_order(result.history), meaning.keeps_its_word(result.history)

  claim meaning.ends_rightly(result.verdict, plan, result.history, schedule.deadline)
  claim if result.verdict is none { last Schedule.pause returned false }

  // All that holds the condition up is named, with the last sample's reason.
  claim last take_sample returned taken and every cause: Cause {
    if meaning.is_held_up_by(cause, plan.condition, result.history, 0, result.history.size - 1) {
      any line in result.lines { line.tells(cause, plan.checks, taken.1) }
    }
  }

  origin = Clock.monotonic()
  var tracked = progress.start(plan.condition), journal = Journal(plan.checks)
  var previous_ended: Duration? = none, previous_labels = List<Label>()
  spec var history: [Sample] = []
  proof meaning.starts_rightly(tracked, plan, schedule.deadline)
  loop {
    invariant history.size == take_sample.calls.size
    invariant meaning.is_in_order(history), meaning.keeps_its_word(history)
    invariant previous_ended == history.last()?.ended
    invariant journal.checks == plan.checks, sampler.ruled_out().size == plan.checks.size
    invariant remembers(sampler.ruled_out(), history)
    invariant meaning.has_seen(tracked, plan.condition, history)
    invariant meaning.ends_rightly(none, plan, history, schedule.deadline)

    spec ruled_out = sampler.ruled_out()
    (sample, readings) = take_sample(host, edit sampler, schedule, origin, previous_ended)
    proof one_more(history, sample, ruled_out, sampler.ruled_out())
    proof meaning.steps_rightly(tracked, plan, history, sample, schedule.deadline)
    spec history += [sample]
    previous_ended = sample.ended

    tracked = tracked.after(sample)
    journal.record(sample, readings)
    verdict = tracked.verdict(sample, plan.checks, schedule.deadline)
    outcome = Outcome {
      verdict,
      headline: report.headline(verdict, sample, schedule.deadline),
      lines: report.explain(tracked, sample, journal),
      history: proof_only(history),
    }

    proof causes_agree(tracked, plan, history)
    if verdict is not none { return outcome }
    labels = outcome.lines.map(line => line.label)
    if labels != previous_labels { on_change(outcome) }
    previous_labels = labels
    if not schedule.pause(sample.ended) { return outcome }
  }
}
