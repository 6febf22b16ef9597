// settle [OPTION...] CONDITION...
import cli
import io
import printf
import sockets { Signals }
import system { Disk }
import ./activity { Limits }
import ./arrivals { Register }
import ./condition { Plan, Span }
import ./contradiction
import ./lookup
import ./parser
import ./procfs { Procfs }
import ./progress { Verdict }
import ./sampler { Sampler }
import ./waiting { Outcome, Schedule }

// Watching does no harm. No process is signaled, and since opening a file would break a lease on
// it, files are only opened by the two functions that read /proc's own.
claim never uses programs
claim never uses Disk.open except [io.read, procfs.open_tcp]

// Waits until conditions on running processes have held for a stated time.
//
// Example: settle importer closed in.csv then children of importer quiet for 10s
//
// A check is a subject and a test:
// - subjects: NAME, PID, children of NAME|PID, tree of NAME|PID
// - tests:    quiet, busy, running, exited, opened FILE, closed FILE
// - of TCP:   listening PORT, serving PORT, drained PORT, connected PORT
//
// Put not before a test to wait until it's false, as in: tree of worker not connected 5432
//
// Combine checks with these, from the tightest to the loosest, or group them with ( and ):
// - A for 10s   A has held without a break
// - A and B     both at once
// - A or B      either one
// - A then B    A, and after that B
//
// Exits with 0 when met, 1 when out of time, 2 for a mistake, and 3 when impossible.
data Options {
  timeout: Timeout = 5m,   // give up after this long
  interval: Span = 200ms,  // pause between samples
  cpu: u32 = 1,            // how much of one CPU a quiet process may use
  io: u64 = 0,             // how much a quiet process may read and write each second
  verbose: Bool,           // report progress and success too
  condition: List<Text>,
}

Options is cli.Cli {
  timeout as "-t --timeout DURATION",
  interval as "-i --interval DURATION",
  cpu as "--cpu PERCENT",
  io as "--io BYTES",
  verbose as "-v --verbose",
  condition as "CONDITION"
}

type Timeout = Duration where it >= 0s, "can't be negative"

table exit_code(verdict: Verdict) -> u8 {
  :met                             => 0
  :timed_out or :too_late(_)       => 1
  :impossible or :contradictory(_) => 3
}

fn refuse(message: Str) -> u8 { io.report(2, "settle: {system.unquoted_line(message)}") }

// Processes choose their own names, which mustn't be able to forge a line or drive the terminal.
fn print_report(outcome: Outcome) {
  lines = outcome.lines.map(line => printf.replace_control_chars("{line}"))
  io.print_error("settle: {outcome.headline}\n{lines.join("\n")}")
}

// Returns none if a signal interrupts the wait.
fn run(plan: Plan, options: Options) -> Verdict? {
  // The wait is the one that was asked for.
  claim before waiting.wait(_, awaited, _, schedule) {
    awaited == plan
      and schedule.deadline == options.timeout
      and schedule.interval == options.interval
  }

  claim before Sampler.new(limits: limits) {
    limits.cpu_percent == options.cpu and limits.bytes_per_second == options.io
  }

  // Its verdict is passed on, and unless that's met, it's explained.
  claim if succeeds {
    last waiting.wait returned outcome
      and result == outcome.verdict
      and (result is some(:met) or any print_report(shown) returned _ { identical(shown, outcome) })
  }

  host = Procfs(plan.checks)
  register = Register(host, plan.checks)
  targets = lookup.find_targets(host, plan.checks)
  for target, found in targets {
    if found is :unknown_name {
      Log.line("settle: no process is named {target}, so it counts as exited")
    }
  }

  for pid in lookup.find_untraceable(host, plan.checks, targets) {
    Log.line("settle: {pid} had exited before the wait began, so its orphans can't be followed")
  }

  limits = Limits { cpu_percent: options.cpu, bytes_per_second: options.io }
  schedule = Schedule { interval: options.interval, deadline: options.timeout }
  sampler = Sampler(plan, register, targets, limits)
  outcome = waiting.wait(host, plan, sampler, schedule, so_far => {
    if options.verbose { print_report(so_far) }
  })

  if options.verbose or outcome.verdict != :met { print_report(outcome) }
  outcome.verdict
}

fn main() -> u8 {
  // Apart from --help, only a wait that was met releases a script.
  claim if result == 0 { cli.report called or run returned some(:met) }

  // Nothing is called impossible on any other ground than these.
  claim if result == 3 {
    cli.report called
      or (last contradiction.find returned some(_) and run never called)
      or run returned some(:impossible | :contradictory(_))
  }

  options = cli.read<Options>("settle") catch e { return cli.report(e) }
  plan = parser.parse(options.condition) catch e { return refuse("{e}") }
  if contradiction.find(plan) is some(reason) {
    return io.report(
      exit_code(:impossible),
      "settle: impossible: {system.unquoted_line("{reason}")}",
    )
  }

  (verdict, signal) = sockets.until_signal(
    [:int, :term, :hup],
    2s,
    () => run(plan, options),
  ) catch e {
    return refuse("{e}")
  }

  // Shells expect a program to end by the signal that it received.
  if signal is some(received) {
    Signals.exit_with_signal(received)
    return received.exit_code()
  }

  exit_code(verdict else panic("only a signal interrupts the wait"))
}
