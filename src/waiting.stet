// Takes samples on a schedule until there's a verdict.
import tasks
import ./condition { Plan, Span }
import ./kernel { Kernel }
import ./progress { Sample, Verdict }
import ./report { Journal, Line }
import ./sampler { Sampler }

pub data Schedule { interval: Span, deadline: Duration }

// A sample may be this late before it counts as missed, so that a short interval works on a busy
// machine.
const least_slack = 500ms

// Whether two samples that spanned `time` between them left the processes unwatched for too long.
fn Schedule.is_gap(self, time: Duration) -> Bool { time > @interval + max(@interval, least_slack) }

// The last sample is taken at the deadline. The pause before it is stretched a little in preference
// to leaving a sliver, in which a busy process could look quiet.
fn Schedule.pause_at(self, now: Duration) -> Duration {
  left = max(@deadline - now, 0s)
  if left < @interval + @interval / 2 { left } else { @interval }
}

pub data Outcome { verdict: Verdict, headline: Text, lines: List<Line> }

pub fn wait(host: any Kernel, plan: Plan, take sampler: Sampler, schedule: Schedule) -> Outcome {
  origin = Clock.monotonic()
  var tracked = progress.start(plan.condition), journal = Journal.new(plan.checks)
  var previous_began: Duration? = none
  loop {
    began = Clock.monotonic() - origin
    readings = sampler.read(host)
    ended = Clock.monotonic() - origin
    follows_gap = previous_began is some(time) and schedule.is_gap(ended - time)
    sample = Sample { began, ended, follows_gap, truths: readings.map(reading => reading.truth) }

    tracked = tracked.after(sample)
    journal.record(sample, readings)
    if tracked.verdict(sample, schedule.deadline) is some(verdict) {
      headline = report.headline(verdict, sample, schedule.deadline)
      return Outcome { verdict, headline, lines: report.explain(tracked, sample, journal) }
    }

    previous_began = began
    _ = tasks.sleep(schedule.pause_at(ended))
  }
}
