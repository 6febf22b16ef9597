// settle [OPTION...] CONDITION...
import cli
import io
import printf
import system
import ./condition { Span }
import ./lookup
import ./parser
import ./procfs { Procfs }
import ./progress { Verdict }
import ./report { Line }
import ./sampler { Sampler }
import ./waiting { Schedule }

// Waits until conditions on running processes have held for a stated time.
data Options {
  timeout: Timeout = 5m,   // give up after this long
  interval: Span = 200ms,  // pause between samples
  condition: List<Text>,
}

Options is cli.Cli {
  timeout as "-t --timeout DURATION", interval as "-i --interval DURATION", condition as "CONDITION"
}

type Timeout = Duration where it >= 0s, "can't be negative"

table exit_code(verdict: Verdict) -> u8 {
  :met                       => 0
  :timed_out or :too_late(_) => 1
  :impossible                => 3
}

fn refuse(message: Str) -> u8 { io.report(2, "settle: {system.unquoted_line(message)}") }

// Processes choose their own names, which mustn't be able to forge a line or drive the terminal.
fn print_report(headline: Str, lines: [Line]) {
  io.print_error("settle: {headline}")
  for line in lines { io.print_error(printf.replace_control_chars("{line}")) }
}

fn main() -> u8 {
  options = cli.read<Options>("settle") catch e { return cli.report(e) }
  plan = parser.parse(options.condition) catch e { return refuse("{e}") }
  schedule = Schedule { interval: options.interval, deadline: options.timeout }
  host = Procfs {}
  targets = lookup.find_targets(host, plan.checks) catch e { return refuse("{e}") }
  for target, found in targets {
    if found is :unknown_name {
      Log.line("settle: no process is named {target}, so it counts as exited")
    }
  }

  outcome = waiting.wait(host, plan, Sampler(plan.checks, targets), schedule)
  if outcome.verdict is not :met { print_report(outcome.headline, outcome.lines) }
  exit_code(outcome.verdict)
}
