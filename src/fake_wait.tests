// Runs a whole wait on a fake kernel, set up as main does it.
import ./activity { Limits }
import ./arrivals { Register }
import ./condition { Plan }
import ./fake_kernel { FakeKernel, FakeProcess, during }
import ./lookup
import ./parser
import ./progress { Verdict }
import ./sampler { Sampler }
import ./waiting { Outcome, Schedule }

pub const every_second = Schedule { interval: 1s, deadline: 60s }

pub fn plan_of(line: Str) -> Plan { parser.parse(line.words().map(word => "{word}")) }

pub fn sampler_for(plan: Plan, host: FakeKernel) -> Sampler {
  Sampler(plan, Register(host, plan.checks), lookup.find_targets(host, plan.checks), Limits {})
}

fn outcome_on(line: Str, host: FakeKernel, schedule: Schedule) -> Outcome {
  plan = plan_of(line)
  waiting.wait(host, plan, sampler_for(plan, host), schedule, _ => {})
}

pub fn outcome_of(line: Str, processes: [FakeProcess]) -> Outcome {
  outcome_on(line, FakeKernel.new(processes), every_second)
}

// How a wait ends if no census can be completed after its first.
pub fn in_a_storm(line: Str, processes: [FakeProcess]) -> Outcome {
  outcome_on(line, FakeKernel.new(processes, storms: [during(500ms)]), every_second)
}

pub fn explanation(line: Str, processes: [FakeProcess], deadline: Duration = 60s) -> Text {
  outcome = outcome_on(line, FakeKernel.new(processes), Schedule { ..every_second, deadline })
  ([outcome.headline] + outcome.lines.map(each_line => "{each_line}")).join("\n")
}

// Returns how the wait ends, and when.
pub fn run_on(line: Str, host: FakeKernel, schedule: Schedule) -> (Verdict, Duration) {
  origin = Clock.monotonic()
  verdict = outcome_on(line, host, schedule).verdict else panic("nothing cancels the wait")
  (verdict, Clock.monotonic() - origin)
}

pub fn run(
  line: Str,
  processes: [FakeProcess],
  schedule: Schedule = every_second,
) -> (Verdict, Duration) {
  run_on(line, FakeKernel.new(processes), schedule)
}
