// settle [OPTION...] CONDITION...
import cli
import io
import printf
import system
import ./activity { Limits }
import ./condition { Span }
import ./lookup
import ./parser
import ./procfs { Procfs }
import ./progress { Verdict }
import ./report { Line }
import ./sampler { Sampler }
import ./waiting { Schedule }

// Waits until conditions on running processes have held for a stated time.
data Options {
  timeout: Timeout = 5m,   // give up after this long
  interval: Span = 200ms,  // pause between samples
  cpu: u32 = 1,            // how much of one CPU a quiet process may use
  io: u64 = 0,             // how much a quiet process may read and write each second
  condition: List<Text>,
}

Options is cli.Cli {
  timeout as "-t --timeout DURATION",
  interval as "-i --interval DURATION",
  cpu as "--cpu PERCENT",
  io as "--io BYTES",
  condition as "CONDITION"
}

type Timeout = Duration where it >= 0s, "can't be negative"

table exit_code(verdict: Verdict) -> u8 {
  :met                       => 0
  :timed_out or :too_late(_) => 1
  :impossible                => 3
}

fn refuse(message: Str) -> u8 { io.report(2, "settle: {system.unquoted_line(message)}") }

// Processes choose their own names, which mustn't be able to forge a line or drive the terminal.
fn print_report(headline: Str, lines: [Line]) {
  io.print_error("settle: {headline}")
  for line in lines { io.print_error(printf.replace_control_chars("{line}")) }
}

fn main() -> u8 {
  options = cli.read<Options>("settle") catch e { return cli.report(e) }
  plan = parser.parse(options.condition) catch e { return refuse("{e}") }
  schedule = Schedule { interval: options.interval, deadline: options.timeout }
  host = Procfs {}
  targets = lookup.find_targets(host, plan.checks) catch e { return refuse("{e}") }
  for target, found in targets {
    if found is :unknown_name {
      Log.line("settle: no process is named {target}, so it counts as exited")
    }
  }

  limits = Limits { cpu_percent: options.cpu, bytes_per_second: options.io }
  outcome = waiting.wait(host, plan, Sampler(plan.checks, targets, limits), schedule)
  if outcome.verdict is not :met { print_report(outcome.headline, outcome.lines) }
  exit_code(outcome.verdict)
}
