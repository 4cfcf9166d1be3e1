// These tests run the real main on a simulated machine.
import server/scenarios { CommandResult, becomes_true, run_command, start_command }

fn with_tool(scene: fn()) { scenarios.run(main, autostart: false, scene) }

test "the simulator answers each request before the next one comes" with scenarios {
  with_tool(() => {
    process = start_command("disk --half b --blocks-per-cylinder 10")
    process.type_text("1 0 read 5\n")
    expect becomes_true(1s, () => process.stdout() == "1 600 0\n")
    process.close_input()
    expect process.wait_for_exit(1s) == 0
  })
}

test "the simulator stops at a bad request" with scenarios {
  with_tool(() => {
    expect run_command("disk --cylinders 1", input: "1 0 read 0\n2 0 read 1000\n")
      == CommandResult {
        exit_code: 2,
        stdout: "1 6 0\n",
        stderr: "mirror disk: line 2: the block is past the end of the disk\n",
      }
  })
}
