// Tests `mirror disk`, the built-in simulator.
import server/scenarios { CommandResult, becomes_true, run_command, start_command }
import /src/main { with_tool }

test "the simulator answers each request before the next one comes" with scenarios {
  with_tool(() => {
    process = start_command("disk --half b --blocks-per-cylinder 10")
    process.type_text("1 0 read 5\n")
    expect becomes_true(1s, () => process.stdout() == "1 600 0\n")
    process.close_input()
    expect process.wait_for_exit(1s) == 0
  })
}

test "the simulator stops at a bad request" with scenarios {
  with_tool(() => {
    expect run_command("disk --cylinders 1", input: "1 0 read 0\n2 0 read 1000\n")
      == CommandResult {
        exit_code: 2,
        stdout: "1 6 0\n",
        stderr: "mirror disk: line 2: the block is past the end of the disk\n",
      }
  })
}

test "the simulator serves requests of several blocks, up to the end of the disk" with scenarios {
  with_tool(() => {
    input = "1 0 read 2500000 8\n2 0 write 2500998 4\n3 0 read 2501002\n4 100000 read 0 1000000\n"
    expect run_command("disk", input)
      == CommandResult { stdout: "1 6048 2500\n2 11964 2501\n3 6 2501\n4 12002000 999\n" }
    expect run_command("disk --cylinders 1", input: "1 0 read 992 8\n2 0 read 993 8\n")
      == CommandResult {
        exit_code: 2,
        stdout: "1 6000 0\n",
        stderr: "mirror disk: line 2: the request runs past the end of the disk\n",
      }
  })
}

test "the simulator knows which block has just passed, and refuses a block past its end"
    with scenarios {
  with_tool(() => {
    input = "1 0 write 6\n2 0 read 6\n3 20000 read 16064 2\n4 40000 read 32130\n"
    expect run_command("disk --half b --cylinders 2 --blocks-per-cylinder 16065", input)
      == CommandResult {
        exit_code: 2,
        stdout: "1 3002 0\n2 6000 0\n3 13000 1\n",
        stderr: "mirror disk: line 4: the block is past the end of the disk\n",
      }
  })
}

test "the simulator answers with whatever id it was given" with scenarios {
  id = each(0, 7, Int.max_value())
  with_tool(() => {
    expect run_command("disk", input: "{id} 0 read 0\n") == CommandResult { stdout: "{id} 6 0\n" }
  })
}
