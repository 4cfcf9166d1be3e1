import exec { FakeExec, FakeStreams, Script, ScriptStep, Scripts }

with Exec, Scripts = FakeExec.new(), Net = FakeStreams.new()

fn start_halves() -> Processes {
  Processes.start(10s, half => if half is :a { "half-a" } else { "half-b" })
}

// This half is sent two requests and follows the script, while the other stays idle. Returns what
// it completed, or else what went wrong.
fn talk_to(half: Half, script: Script) -> Text {
  Exec.register("half-{half.name}", script)
  Exec.register("half-{half.other().name}", Script { steps: [:read_to_end] })
  var halves = start_halves()
  var heard = ""
  with Halves = edit halves {
    for index in 0..2 {
      Halves.send(half, Request { index, sent: 0, operation: :read, block: 5, count: 1 })
    }

    for _ in 1..=2 {
      match Halves.receive(half) {
        :completed(completion) => heard.add(completion.line())
        :failed(reason) => return reason
        :timed_out | :canceled | :malformed => panic("nothing interrupts this test")
      }
    }
  }

  halves.finish() catch e {
    expect e.half == half
    return e.reason
  }

  heard
}

fn says(output: Str, then: ScriptStep = :read_to_end, code: Int = 0) -> Script {
  Script { steps: [:read_until("2 0 read 5\n"), :stdout(output), then], code }
}

const answers = "1 100 0\n2 50 7\n"

test "completions may come in pieces, and each has its own time limit" {
  steps: List<ScriptStep> = [
    :sleep(9s),
    :stdout("1 10"),
    :stdout("0 0\r\n2 "),
    :sleep(9s),
    :stdout("50 7\n"),
    :read_to_end,
  ]

  half = each(Half.all)
  expect talk_to(half, Script { steps }) == answers
  expect Exec.stdin_of(Int(half)) == "1 0 read 5\n2 0 read 5\n"
}

test "a half that ends badly is reported" {
  (script, reason) = each(
    (says("1 100 0\n", then: :sleep(0s)), "exited with requests unanswered"),
    (says("1 100 0\n", then: :sleep(0s), code: 3), "exited with code 3"),
    (says(answers, code: 4), "exited with code 4"),
    (says("1 100 0\n2 50 7", then: :sleep(0s)), "exited in the middle of a line"),
    (says("1 100 0\n"), "kept us waiting for 10s (see --timeout)"),
    (says(answers, then: :sleep(1h)), "kept us waiting for 10s (see --timeout)"),
    (Script { runnable: false }, "couldn't start: it isn't a program"),
  )

  expect talk_to(each(Half.all), script) == reason
}

test "a half that talks nonsense is reported" {
  (output, reason) = each(
    ("hello\n", "wrote a line that isn't ID TOOK CYLINDER: hello"),
    ("{answers}2 50 7\n", "completed more requests than it was sent"),
    ("1".repeat(5_000), "wrote a line of over 4096 bytes"),
  )

  expect talk_to(each(Half.all), says(output)) == reason
}

test "the first thing that went wrong is reported, however the half then ends" {
  code = each(0, 3)
  Exec.register("half-a", Script { steps: [:read_to_end, :sleep(1s)] })
  Exec.register("half-b", Script { steps: [:stdout("hello\n")], code })
  var halves = start_halves()
  expected = HalfFailed { half: :b, reason: "wrote a line that isn't ID TOOK CYLINDER: hello" }
  expect halves.finish() fails expected
}

test "a half that has answered may then be idle for longer than the time limit" {
  Exec.register("half-a", Script { steps: [:stdout("1 5 0\n"), :read_to_end] })
  steps: List<ScriptStep> = [
    :sleep(9s),
    :stdout("2 5 0\n"),
    :sleep(9s),
    :stdout("3 5 0\n"),
    :read_to_end,
  ]
  Exec.register("half-b", Script { steps })
  var halves = start_halves()
  with Halves = edit halves {
    for (half, index) in [(Half.a, 0), (Half.b, 1), (Half.b, 2)] {
      Halves.send(half, Request { index, sent: 0, operation: :read, block: 5, count: 1 })
      expect Halves.receive(half) == :completed(Completion { index, took: 5, head: 0 })
    }
  }

  expect halves.finish() succeeds
}
