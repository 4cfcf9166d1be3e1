// Tests the user's own simulators: what they're told, how they fail, the time limit and their
// messages.
import exec { Script, ScriptStep, Scripts }
import tasks
import server/scenarios { CommandResult, main_host, run_command, start_command }
import /src/main { with_tool }

test "a simulator is told the count only of a request of several blocks" with scenarios {
  with_tool(() => {
    lines = "1 0 write 5\n2 0 write 6 8\n"
    steps: List<ScriptStep> = [
      :stdout("1 10 0\n"),
      :read_until(lines),
      :stdout("2 10 0\n"),
      :read_to_end,
    ]
    Exec.register("mine", Script { steps })
    result = run_command("replay - --simulator mine", input: "0 write 5 1\n0 write 6 8\n")
    expect result.exit_code == 0 and Exec.stdin_of(0) == lines and Exec.stdin_of(1) == lines
  })
}

test "each policy gets a new pair of the user's simulators" with scenarios {
  with_tool(() => {
    Exec.register("mine", Script { steps: [:read_to_end] })
    expect run_command("replay - --simulator mine --cylinders 7").exit_code == 0
    expect Exec.calls.map(words => words.join(" ")) == ["a", "b", "a", "b"].map(
      half => "mine --half {half} --cylinders 7 --blocks-per-cylinder 1000"
    )
  })
}

test "there's no report if a simulator fails" with scenarios {
  with_tool(() => {
    Exec.register("mine", Script { code: 3 })
    expect run_command("replay sample --simulator mine")
      == CommandResult { exit_code: 1, stderr: "mirror: half a exited with code 3\n" }
  })
}

test "there's no report if a simulator can't be started" with scenarios {
  with_tool(() => {
    Exec.only_scripts = true
    expect run_command("replay - --simulator ./missing", input: "0 read 5\n") == CommandResult {
      exit_code: 1,
      stderr: "mirror: half a couldn't start: no such file or folder\n",
    }
  })
}

test "a completion with the wrong id is named as the simulator wrote it" with scenarios {
  id = each(0, 2, Int.max_value())
  with_tool(() => {
    Exec.register("mine", Script { steps: [:stdout("{id} 100 0\n"), :read_to_end] }, ["a"])
    Exec.register("mine", Script { steps: [:read_to_end] }, ["b"])
    expect run_command("replay - --simulator mine", input: "0 read 5\n") == CommandResult {
      exit_code: 1,
      stderr: "mirror: half a completed request {id} when 1 was next\n",
    }
  })
}

test "a time limit of nothing is refused" with scenarios {
  with_tool(() => {
    expect run_command("replay - --timeout 0s", input: "0 read 5\n") == CommandResult {
      exit_code: 2,
      stderr: "mirror: --timeout: has to be more than 0s (see --help)\n",
    }
  })
}

type Tenths = Int where 0 <= it <= 300
data Suspension { after: Tenths, lasts: Tenths }
type Suspensions = List<Suspension> where it.size <= 3

// The simulators take 6 s of the 10 s that they may, to answer and again to exit.
test "a simulator is blamed if it hangs, and never for time that the balancer was suspended" (
  suspensions: Suspensions,
) with scenarios {
  hangs = each(false, true)
  with_tool(() => {
    steps: List<ScriptStep> = [
      :read_until("write 5\n"),
      :sleep(if hangs { 1h } else { 6s }),
      :stdout("1 100 0\n"),
      :read_to_end,
      :sleep(6s),
    ]

    Exec.register("mine", Script { steps })
    process =
      start_command("replay - --summary --simulator mine --timeout 10s", piped_input: "0 write 5\n")
    for suspension in suspensions {
      expect tasks.sleep(100ms * suspension.after) == :woke
      main_host().pause(100ms * suspension.lasts)
      expect tasks.sleep(100ms * suspension.lasts) == :woke
    }

    if hangs {
      expect process.wait_for_exit(11s) == 1 and process.stdout() == ""
      expect process.stderr() == "mirror: half a kept us waiting for 10s (see --timeout)\n"
    } else {
      exit_code = process.wait_for_exit(25s)
      expect process.stderr() == ""
      expect exit_code == 0 and process.stdout().starts_with("0 reads, 1 write")
    }
  })
}

test "a simulator that keeps talking, and never answers, is stopped on time" with scenarios {
  with_tool(() => {
    var steps = List<ScriptStep>()
    for _ in 0..100 { steps.extend([:stderr("thinking\n"), :sleep(300ms)]) }
    Exec.register("mine", Script { steps })
    process = start_command("replay - --simulator mine --timeout 10s", piped_input: "0 read 5\n")
    expect process.wait_for_exit(9_900ms) is none and process.wait_for_exit(400ms) == 1
    expect process.stderr().ends_with("mirror: half a kept us waiting for 10s (see --timeout)\n")
  })
}

// How a simulator ends, once it has read its one request and said all that it has to say.
table Farewell | answer: Str | stays: Bool | code: Int | reason: Str {
  clean        | "1 100 0\n" | false       | 0         | ""
  error_code   | "1 100 0\n" | false       | 3         | "exited with code 3"
  no_answer    | ""          | false       | 0         | "exited with requests unanswered"
  nonsense     | "oops\n"    | true        | 0         | "wrote a line that isn't ID TOOK CYLINDER: oops"
  wrong_id     | "2 100 0\n" | true        | 0         | "completed request 2 when 1 was next"
  hang         | ""          | true        | 0         | "kept us waiting for 60s (see --timeout)"
}

type Repeats = Int where 0 <= it <= 100_000
type Messages = List<Repeats> where it.size <= 3

test "all that a simulator says comes out, before any reason for its failure" (
  messages: Messages,
  farewell: Farewell,
) with scenarios {
  texts = List.filled_by(messages.size, index => "{index}".repeat(messages[index]))
  var steps: List<ScriptStep> = [:read_until("read 5\n")]
  for text in texts { steps.push(:stderr(text)) }
  steps.push(:stdout(farewell.answer))
  if farewell.stays { steps.push(:sleep(1h)) }

  with_tool(() => {
    Exec.register("mine", Script { steps, code: farewell.code }, ["a"])
    Exec.register("mine", Script { steps: [:read_to_end] }, ["b"])
    result = run_command("replay - --simulator mine", input: "0 read 5\n")
    said = texts.join("")
    if farewell is :clean {
      expect result.exit_code == 0 and result.stderr == said.repeat(2)
    } else {
      expect result
        == CommandResult { exit_code: 1, stderr: "{said}mirror: half a {farewell.reason}\n" }
    }
  })
}

test "a simulator has a moment to explain a bad answer, and is then killed" with scenarios {
  with_tool(() => {
    steps: List<ScriptStep> = [
      :stdout(each("oops\n", "2 100 0\n")),
      :sleep(50ms),
      :stderr("sorry\n"),
      :sleep(1s),
      :stderr("still here\n"),
    ]

    Exec.register("mine", Script { steps, ignores_signals: true }, ["a"])
    Exec.register("mine", Script { steps: [:read_to_end] }, ["b"])
    result = run_command("replay - --simulator mine", input: "0 read 5\n")
    expect result.exit_code == 1 and result.stderr.starts_with("sorry\nmirror: half a ")
  })
}
