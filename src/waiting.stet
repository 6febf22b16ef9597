// Takes samples on a schedule until there's a verdict.
import tasks
import ./condition { Plan, Span }
import ./kernel { Kernel }
import ./progress { Sample, Verdict }
import ./report { Journal, Line, Mark }
import ./sampler { Sampler }

pub data Schedule { interval: Span, deadline: Duration }

// A sample may be this late before it counts as missed, so that a short interval works on a busy
// machine.
const least_slack = 500ms

// `time` runs from the end of one sample to the end of the next, so a stall during one counts too.
fn Schedule.is_gap(self, time: Duration) -> Bool { time > @interval + max(@interval, least_slack) }

// The last sample is taken at the deadline. The pause before it is stretched a little in preference
// to leaving a sliver, in which a busy process could look quiet.
fn Schedule.pause_at(self, now: Duration) -> Duration {
  left = max(@deadline - now, 0s)
  if left < @interval + @interval / 2 { left } else { @interval }
}

// How things stood at one sample. There's no verdict while the wait is undecided.
pub data Outcome { verdict: Verdict?, headline: Text, lines: List<Line> }

// Returns at a verdict, or when the task is canceled. Until then, `on_change` is called whenever
// some part of the condition becomes met or unmet.
pub fn wait(
  host: any Kernel,
  plan: Plan,
  take sampler: Sampler,
  schedule: Schedule,
  on_change: fn(Outcome),
) -> Outcome {
  origin = Clock.monotonic()
  var tracked = progress.start(plan.condition), journal = Journal(plan.checks)
  var previous_ended: Duration? = none, previous_marks = List<Mark>()
  loop {
    began = Clock.monotonic() - origin
    readings = tasks.uncanceled(forever, () => sampler.read(host))
    ended = Clock.monotonic() - origin
    follows_gap = previous_ended is some(time) and schedule.is_gap(ended - time)
    sample = Sample { began, ended, follows_gap, truths: readings.map(reading => reading.truth) }
    previous_ended = ended

    tracked = tracked.after(sample)
    journal.record(sample, readings)
    verdict = tracked.verdict(sample, schedule.deadline)
    outcome = Outcome {
      verdict,
      headline: report.headline(verdict, sample, schedule.deadline),
      lines: report.explain(tracked, sample, journal),
    }

    if verdict is not none { return outcome }
    marks = outcome.lines.map(line => line.mark)
    if marks != previous_marks { on_change(outcome) }
    previous_marks = marks
    if tasks.sleep(schedule.pause_at(ended)) is not :woke { return outcome }
  }
}
