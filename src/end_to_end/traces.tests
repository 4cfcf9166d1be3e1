// Tests which traces are accepted, and what's said of those that aren't.
import server/scenarios { CommandResult, run_command, write_file }
import /src/main { expect_report, row, saved_report, with_tool }

test "a trace of only comments and blank lines has a report with no latencies" with scenarios {
  with_tool(() => {
    write_file("empty.trace", "# nothing yet\n\n \t\n")
    result = run_command("replay empty.trace")
    expect result == CommandResult { stdout: saved_report("no_requests") }
    expect result.stdout.contains("0 reads, 0 writes") and not result.stdout.contains("latency,")
  })
}

test "times may tie, but a request that's earlier than the last is refused" with scenarios {
  with_tool(() => {
    input = "10 read 5\n# ties are fine\n10\twrite\t6\n9 read 7\n"
    expect run_command("replay -", input) == CommandResult {
      exit_code: 2,
      stderr: "mirror: line 4: the time is earlier than the previous request's\n",
    }
  })
}

test "a bad trace or command line is refused before anything is started" with scenarios {
  with_tool(() => {
    expect run_command("replay sample --cylinders 10") == CommandResult {
      exit_code: 2,
      stderr: "mirror: line 3: the block is past the end of the disk (see --cylinders)\n",
    }

    expect run_command("replay x")
      == CommandResult { exit_code: 2, stderr: "mirror: \"x\": no such file or folder\n" }
    expect run_command("replay sample --timeout 0s").exit_code == 2
    expect Exec.calls.is_empty()
  })
}

test "a bad count, or a request that runs off the disk, is refused" with scenarios {
  with_tool(() => {
    expect run_command("replay -", input: "0 read 9999992 8\n5 read 9999993 8\n") == CommandResult {
      exit_code: 2,
      stderr: "mirror: line 2: the request runs past the end of the disk (see --cylinders)\n",
    }

    expect run_command("replay -", input: "0 read 5 0\n") == CommandResult {
      exit_code: 2,
      stderr: "mirror: line 1: the count has to be a whole number, from 1 to 1,000,000\n",
    }
  })
}

test "a carriage return within a line is refused, in a comment or not" with scenarios {
  (input, line_number) = each(
    ("# x\r0 read 5\r", 1),
    ("0 read 5 # a\r10 read 6\r20 write 7\r", 1),
    ("# two sources\r\n\n0 read 5000\n10 read 6000 # b\r20 write 7\n30 seek 8\n", 4),
    ("0 read 5\r10 read 6\r", 1),
    ("0 read 5\n10 read\r6\n", 2),
    ("0 read 5\n\r10 read 6\n", 2),
    ("0 read 5\r \n", 1),
    ("0 seek 5 # a\rb\n", 1),
  )

  with_tool(() => {
    write_file("old.trace", input)
    refusal = CommandResult {
      exit_code: 2,
      stderr: "mirror: line {line_number}: a carriage return may only come at the end of a line\n",
    }

    expect run_command("replay -", input) == refusal and run_command("replay old.trace") == refusal
  })
}

table Content      | text: Str        | reads: Int {
  blank            | ""               | 0
  space            | " "              | 0
  comment          | "# note"         | 0
  request          | "0 read 5"       | 1
  request_and_note | "0 read 5 # one" | 1
}

table Ending | text: Str {
  lf         | "\n"
  cr_lf      | "\r\n"
  cr_cr_lf   | "\r\r\n"
  cr         | "\r"
}

type EditorLines = List<(Content, Ending)> where it.size <= 6

test "each request that an editor shows is in the report, or the trace is refused" (
  lines: EditorLines,
) with scenarios {
  input = lines.map(((content, ending)) => "{content.text}{ending.text}").join("")
  bad_line = input.split('\n').list().find_where(line => line.trim_end_chars("\r").has('\r'))
  with_tool(() => {
    result = run_command("replay - --summary", input)
    if bad_line is some(index) {
      expect result.exit_code == 2 and result.stdout == ""
      expect result.stderr.starts_with("mirror: line {index + 1}: a carriage return")
    } else {
      expect result.exit_code == 0
      expect result.stdout.starts_with("{lines.sum(((content, _)) => content.reads)} read")
    }
  })
}

test "a bad line is named before a later one with a carriage return" with scenarios {
  with_tool(() => {
    expect run_command("replay -", input: "0 seek 5\r\r\n# x\r0 read 5\n") == CommandResult {
      exit_code: 2,
      stderr: "mirror: line 1: the operation has to be read or write\n",
    }
  })
}

test "a line may end with carriage returns, even a last one that has no LF" with scenarios {
  input = "# saved twice\r\r\n0 write 5000 # first\r\n\r\n100 read 5000\r\r\n"
    + "20000 read 9000000 # last\r"
  report = expect_report("carriage_returns", input)
  expect report.contains("2 reads, 1 write")
}

test "a trace's last line needs no ending" with scenarios {
  input = "0 read 1\n10 write 50"
  report = expect_report("no_last_ending", input)
  expect row(report, "2 10 write") == "50 both 3296 both 3296"
}
