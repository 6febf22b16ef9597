// These tests run the real main on a simulated machine.
import server/scenarios { CommandResult, run_command }

fn with_tool(scene: fn()) { scenarios.run(main, autostart: false, scene) }

test "a mistake in the condition exits with 2" with scenarios {
  with_tool(() => {
    expect run_command("1 exited or") == CommandResult {
      exit_code: 2,
      stderr: "settle: expected a process name or ID, but found the end of the condition\n",
    }
  })
}

test "an option that's out of range exits with 2" with scenarios {
  with_tool(() => {
    for option in ["--interval=0s", "--timeout=-1s", "--cpu=-1", "--io=1k"] {
      expect run_command("{option} 1 exited").exit_code == 2
    }
  })
}

test "the help describes conditions" with scenarios {
  with_tool(() => {
    help = run_command("--help").stdout
    expect help.contains("A then B") and help.contains("not before a test")
  })
}

test "a condition that contradicts itself exits with 3 at once" with scenarios {
  with_tool(() => {
    expect run_command("7 exited then 7 quiet") == CommandResult {
      exit_code: 3,
      stderr: "settle: impossible: \"7 exited\" rules out \"7 quiet\"\n",
    }
  })
}

test "a port check may be mistaken, or contradict another check" with scenarios {
  with_tool(() => {
    for line in ["7 serving 80 and tree of 7 drained 80", "7 exited then 7 listening 80"] {
      expect run_command(line).exit_code == 3
    }

    for line in ["7 listening 0", "7 listening 65536", "7 drained http", "7 connected"] {
      expect run_command(line).stderr.starts_with("settle: expected a port from 1 to 65535")
      expect run_command(line).exit_code == 2
    }
  })
}

test "a not that's out of place exits with 2" with scenarios {
  with_tool(() => {
    for line in [
      "7 not", "7 not not running", "7 not listening", "not 7 running", "not running",
      "not ( 7 running )", "7 not ( running )", "7 not for 1s", "7 running not",
    ] {
      expect run_command(line).exit_code == 2
    }
  })
}

test "a contradiction shows its checks as they were typed" with scenarios {
  with_tool(() => {
    expect run_command("7 not running then 7 not drained 80") == CommandResult {
      exit_code: 3,
      stderr: "settle: impossible: \"7 not running\" rules out \"7 not drained 80\"\n",
    }
  })
}
