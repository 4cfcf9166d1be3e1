// These tests run the real main on a simulated machine.
import exec { Script, ScriptStep, Scripts }
import json
import tasks
import server/scenarios { CommandResult, becomes_true, main_host, run_command, start_command }

const sample = "0 write 5000\n100 read 5000\n20000 read 9000000\n40000 read 9000500\n"

// The simulators that main starts are copies of main.
fn with_tool(scene: fn()) {
  scenarios.run(
    main,
    autostart: false,
    files: [("sample", sample)],
    other_programs: _ => main(),
    scene,
  )
}

test "the simulator answers each request before the next one comes" with scenarios {
  with_tool(() => {
    process = start_command("disk --half b --blocks-per-cylinder 10")
    process.type_text("1 0 read 5\n")
    expect becomes_true(1s, () => process.stdout() == "1 600 0\n")
    process.close_input()
    expect process.wait_for_exit(1s) == 0
  })
}

test "the simulator stops at a bad request" with scenarios {
  with_tool(() => {
    expect run_command("disk --cylinders 1", input: "1 0 read 0\n2 0 read 1000\n")
      == CommandResult {
        exit_code: 2,
        stdout: "1 6 0\n",
        stderr: "mirror disk: line 2: the block is past the end of the disk\n",
      }
  })
}

test "the simulator serves requests of several blocks, up to the end of the disk" with scenarios {
  with_tool(() => {
    input = "1 0 read 2500000 8\n2 0 write 2500998 4\n3 0 read 2501002\n4 100000 read 0 1000000\n"
    expect run_command("disk", input)
      == CommandResult { stdout: "1 6048 2500\n2 11964 2501\n3 6 2501\n4 12002000 999\n" }
    expect run_command("disk --cylinders 1", input: "1 0 read 992 8\n2 0 read 993 8\n")
      == CommandResult {
        exit_code: 2,
        stdout: "1 6000 0\n",
        stderr: "mirror disk: line 2: the request runs past the end of the disk\n",
      }
  })
}

// The latencies were worked out by hand.
test "a replay reports each request, and then the summary" with scenarios {
  with_tool(() => {
    result = run_command("replay sample")
    expect result.exit_code == 0 and result.stderr == ""
    expect result.stdout.starts_with("""
      request  arrival_us  operation    block  half  latency_us  alt_half  alt_latency_us
            1           0      write     5000  both        6006      both            6006
            2         100       read     5000     b        8906         b            8906
            3       20000       read  9000000     a       10006         a           10006
            4       40000       read  9000500     a        5006         b           14006

      3 reads, 1 write
      """)

    summary = run_command("replay - --summary", input: sample)
    expect summary.stdout.starts_with("3 reads") and result.stdout.ends_with(summary.stdout)
  })
}

// The seek of a quarter of the disk takes 5,500, and the block has then passed by 9,600.
test "the built-in simulators get the disks' shape" with scenarios {
  with_tool(() => {
    result = run_command("replay - --cylinders 4 --blocks-per-cylinder 10", input: "0 read 15\n")
    expect result.stdout.lines()[1].words().list().join(" ") == "1 0 read 15 a 9600 a 9600"
  })
}

test "a bad trace or command line is refused before anything is started" with scenarios {
  with_tool(() => {
    expect run_command("replay sample --cylinders 10") == CommandResult {
      exit_code: 2,
      stderr: "mirror: line 3: the block is past the end of the disk (see --cylinders)\n",
    }

    expect run_command("replay x")
      == CommandResult { exit_code: 2, stderr: "mirror: \"x\": no such file or folder\n" }
    expect run_command("replay sample --timeout 0s").exit_code == 2
    expect Exec.calls.is_empty()
  })
}

test "a bad count, or a request that runs off the disk, is refused" with scenarios {
  with_tool(() => {
    expect run_command("replay -", input: "0 read 9999992 8\n5 read 9999993 8\n") == CommandResult {
      exit_code: 2,
      stderr: "mirror: line 2: the request runs past the end of the disk (see --cylinders)\n",
    }

    expect run_command("replay -", input: "0 read 5 0\n") == CommandResult {
      exit_code: 2,
      stderr: "mirror: line 1: the count has to be a whole number, from 1 to 1,000,000\n",
    }
  })
}

test "a simulator is told the count only of a request of several blocks" with scenarios {
  with_tool(() => {
    lines = "1 0 write 5\n2 0 write 6 8\n"
    steps: List<ScriptStep> = [
      :stdout("1 10 0\n"),
      :read_until(lines),
      :stdout("2 10 0\n"),
      :read_to_end,
    ]
    Exec.register("mine", Script { steps })
    result = run_command("replay - --simulator mine", input: "0 write 5 1\n0 write 6 8\n")
    expect result.exit_code == 0 and Exec.stdin_of(0) == lines and Exec.stdin_of(1) == lines
  })
}

test "each policy gets a new pair of the user's simulators" with scenarios {
  with_tool(() => {
    Exec.register("mine", Script { steps: [:read_to_end] })
    expect run_command("replay - --simulator mine --cylinders 7").exit_code == 0
    expect Exec.calls.map(words => words.join(" ")) == ["a", "b", "a", "b"].map(
      half => "mine --half {half} --cylinders 7 --blocks-per-cylinder 1000"
    )
  })
}

test "there's no report if a simulator fails" with scenarios {
  with_tool(() => {
    Exec.register("mine", Script { code: 3 })
    expect run_command("replay sample --simulator mine")
      == CommandResult { exit_code: 1, stderr: "mirror: half a exited with code 3\n" }
  })
}

type Tenths = Int where 0 <= it <= 300
data Suspension { after: Tenths, lasts: Tenths }
type Suspensions = List<Suspension> where it.size <= 3

// The simulators take 6 s of the 10 s that they may, to answer and again to exit.
test "a simulator is blamed if it hangs, and never for time that the balancer was suspended" (
  suspensions: Suspensions,
) with scenarios {
  hangs = each(false, true)
  with_tool(() => {
    steps: List<ScriptStep> = [
      :read_until("write 5\n"),
      :sleep(if hangs { 1h } else { 6s }),
      :stdout("1 100 0\n"),
      :read_to_end,
      :sleep(6s),
    ]

    Exec.register("mine", Script { steps })
    process =
      start_command("replay - --summary --simulator mine --timeout 10s", piped_input: "0 write 5\n")
    for suspension in suspensions {
      expect tasks.sleep(100ms * suspension.after) == :woke
      main_host().pause(100ms * suspension.lasts)
      expect tasks.sleep(100ms * suspension.lasts) == :woke
    }

    if hangs {
      expect process.wait_for_exit(11s) == 1 and process.stdout() == ""
      expect process.stderr() == "mirror: half a kept us waiting for 10s (see --timeout)\n"
    } else {
      exit_code = process.wait_for_exit(25s)
      expect process.stderr() == ""
      expect exit_code == 0 and process.stdout().starts_with("0 reads, 1 write")
    }
  })
}

test "--log records each routing decision and its predicted cost" with scenarios {
  with_tool(() => {
    result = run_command("replay sample --log")
    expect result.stdout == run_command("replay sample").stdout

    records = result.stderr.lines().map(line => json.parse(line))
    expect records.map(record => {
      half = record.at("half").opt_text() else "none"
      "{record.at("policy").text()} {record.at("request").int()} {half}"
    })
      == [
        "predictive 2 none", "predictive 2 b", "predictive 3 a", "predictive 4 a",
        "alternating 2 none", "alternating 2 b", "alternating 3 a", "alternating 4 b",
      ]
    expect records[0].at("msg").text() == "read held"
    expect records[1].at("a_state").text() == "behind" and records[1].at("at_us").int() == 3_006
    expect records[1].at("a_queue").int() == 1 and records[1].at("a_cost_us").int() == 9_195
    expect records[3].at("cost_us").int() == 0 and records[3].at("a_head").int() == 9_000
    expect records[7].at("cost_us").int() == 9_535
    expect records[1].at("b_state").text() == "ready" and records[1].at("b_queue").int() == 0
    expect records[3].at("b_head").int() == 5 and records[3].at("b_cost_us").int() == 9_535
    expect records[3].at("block").int() == 9_000_500 and records[3].at("cylinder").int() == 9_000
  })
}

test "--log has the count of each read of several blocks, and what a long queue costs"
    with scenarios {
  with_tool(() => {
    result = run_command("replay - --log", input: "0 write 998 4\n1 read 1001 8\n2 read 1002\n")
    records = result.stderr.lines().map(line => json.parse(line))
    expect records[..3].map(record => record.at("blocks").opt_int()) == [8, none, 8]
    expect records[0].at("msg").text() == "read held" and records[0].at("a_head").int() == 1
    expect records[0].at("a_cost_us").int() == 9_195 + 3 * 6
  })
}
