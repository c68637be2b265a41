// These tests run the real main on a simulated machine.
import server/scenarios { CommandResult, run_command, write_file }

fn with_tool(scene: fn()) { scenarios.run(main, autostart: false, scene) }

test "a recording comes from a file or from standard input" with scenarios {
  with_tool(() => {
    write_file("in", "01 1\n")
    expect run_command("in") == CommandResult { stdout: "Read 3 bits.\n" }
    expect run_command("- -f packed", input: "ab") == CommandResult { stdout: "Read 16 bits.\n" }
  })
}

test "input that can't be read is refused with exit code 2" with scenarios {
  with_tool(() => {
    expect run_command("x")
      == CommandResult { exit_code: 2, stderr: "beacon: \"x\": no such file or folder\n" }
    expect run_command("-", input: "01x") == CommandResult {
      exit_code: 2,
      stderr: "beacon: the byte at offset 2 isn't 0, 1 or white space. "
        + "For raw bytes, use --format packed\n",
    }
  })
}
