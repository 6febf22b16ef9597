// settle CONDITION...
import cli
import io
import system
import ./parser

// Waits until conditions on running processes have held for a stated time.
data Options { condition: List<Text> }

Options is cli.Cli { condition as "CONDITION" }

const usage_exit_code: u8 = 2

fn main() -> u8 {
  options = cli.read<Options>("settle") catch e { return cli.report(e) }
  _ = parser.parse(options.condition) catch e {
    return io.report(usage_exit_code, "settle: {system.unquoted_line("{e}")}")
  }

  0
}
