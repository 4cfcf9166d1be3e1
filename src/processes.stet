// Runs the two halves as child processes, and talks to them over pipes.
import children { Children }
import exec
import streams
import system
import tasks
import ./protocol { Completion, Half, HalfFailed, Halves, Request }

// A completion is three numbers, so a line of this length isn't one.
const max_line_bytes = 4_096

// The time limit is waited out in this many parts. The clock keeps going while the balancer is
// suspended, as by Ctrl-Z, but however long that lasts, it then uses up only one of them.
const timeout_parts = 10

type Link {
  lines: streams.LineReader = streams.LineReader.new_fail_fast(max_line_bytes),
  // Requests that have been sent and whose completions haven't been read.
  unanswered: Int = 0,
  // Completions that have been read and that the replay hasn't asked for.
  completions: Deque<Completion> = Deque(),
  // The first thing that went wrong. It's reported after the completions that came before it.
  fault: Text? = none,
  has_exited: Bool = false,
}

pub type Processes {
  running: Children<Half>,
  timeout: Duration,
  a: Link = Link {},
  b: Link = Link {},
}

// `timeout` is how long a half may keep us waiting, in real time. Dropping the result kills both.
pub fn Processes.start(timeout: Duration, command_for: fn(Half) -> Command) -> Processes {
  options = exec.Start {
    input: :pipe,
    output: :pipe,
    error: :inherit,
    group: :tree(0s),  // A simulator may be a script that starts other processes.
    input_permit: exec.any_input(),
  }

  var running = Children<Half>.new(system.no_limit)
  for half in Half.all {
    if not running.add(half, exec.start(command_for(half), options)) {
      panic("each half is started once")
    }
  }

  Processes { running, timeout }
}

pub Processes is Halves {
  fn send(edit self, half: Half, request: Request) {
    @link(half).unanswered += 1
    match @running.send(half, request.line()) {
      // If the half has gone, `receive` says why.
      :queued | :closed => {}
      :full => panic("the queue has no limit")
    }
  }

  fn receive(edit self, half: Half) -> Halves.receive {
    if @link(half).completions.is_empty() {
      @wait_until(half, link => not link.completions.is_empty() or link.has_exited)
    }

    edit link = @link(half)
    if link.completions.pop_front() is some(completion) { return :completed(completion) }
    if link.fault is some(reason) { return :failed(reason) }
    if link.has_exited { :failed("exited with requests unanswered") } else { :canceled }
  }
}

// Ends both halves' input, and fails unless they exit cleanly with nothing more to say.
pub fn Processes.finish(edit self) {
  for half in Half.all { @running.close(half) }
  for half in Half.all {
    @wait_until(half, link => link.has_exited)
    if @link(half).fault is some(reason) { fail HalfFailed { half, reason } }
    if not @link(half).has_exited { fail HalfFailed { half, reason: "didn't exit" } }
  }
}

fn Processes.link(self, half: Half) -> edit Link {
  if half is :a { @a } else { @b }
}

// Feeds and reads both halves until this one is ready or at fault. Only this one's time is limited,
// since the other may rightly be idle.
fn Processes.wait_until(edit self, half: Half, is_ready: fn(Link) -> Bool) {
  for _ in 0..timeout_parts {
    tasks.limit_waits(@timeout / timeout_parts, () => {
      while not is_ready(@link(half)) and @link(half).fault is none and not tasks.is_canceled() {
        @running.wait()
        while @running.next() is some(event) { @handle(event) }
      }
    })

    if is_ready(@link(half)) or @link(half).fault is not none or tasks.is_canceled() { return }
  }

  @link(half).fault = "kept us waiting for {@timeout} (see --timeout)"
}

fn Processes.handle(edit self, take event: children.Event<Half>) {
  match take event {
    :output(half, bytes) => @link(half).read(bytes)
    :exited(half, result) => {
      edit link = @link(half)
      link.has_exited = true
      if link.fault is none { link.fault = exit_fault(result.status) }
      if link.fault is none { link.check_nothing_is_left() }
    }
    :error(_, _) | :writable(_) => {}
  }
}

fn Link.read(edit self, take bytes: List<u8>) {
  while @fault is none and @next_line(edit bytes, ended: false) {
    match protocol.parse_completion(@lines.line()) {
      none => @fault = "wrote a line that isn't ID TOOK CYLINDER: {@lines.line().utf8_lossy()}"
      some(_) if @unanswered == 0 => @fault = "completed more requests than it was sent"
      some(completion) => {
        @unanswered -= 1
        @completions.push_back(completion)
      }
    }
  }
}

// A line with no ending may have lost digits, so it isn't taken for a completion.
fn Link.check_nothing_is_left(edit self) {
  var nothing = List<u8>()
  if @next_line(edit nothing, ended: true) { @fault = "exited in the middle of a line" }
}

fn Link.next_line(edit self, edit bytes: List<u8>, ended: Bool) -> Bool {
  @lines.next_from_buffer(edit bytes, ended) catch _ {
    @fault = "wrote a line of over {max_line_bytes} bytes"
    false
  }
}

fn exit_fault(status: exec.ExitStatus) -> Text? {
  match status {
    :exited(0) => none
    :exited(code) => "exited with code {code}"
    :killed(signal) => "was killed by signal {signal}"
    :not_runnable => "couldn't start: it isn't a program"
    :failed(cause) => "couldn't start: {cause}"
    :needs_terminal => "needed the terminal"
    :timed_out | :too_large | :canceled => "was stopped"
  }
}
