// These tests run the real main on a simulated machine.
import server/scenarios { CommandResult, run_command }

fn with_tool(scene: fn()) { scenarios.run(main, autostart: false, scene) }

test "a mistake in the condition exits with 2" with scenarios {
  with_tool(() => {
    expect run_command("1 exited or") == CommandResult {
      exit_code: 2,
      stderr: "settle: expected a process name or ID, but found the end of the condition\n",
    }
  })
}
