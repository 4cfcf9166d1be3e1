// Runs the two halves as child processes, and talks to them over pipes.
import children { Children }
import exec
import streams
import system
import tasks
import unix { Stderr }
import ./protocol { Completion, Half, HalfFailed, Halves, Request }

// A completion is three numbers, so a line of this length isn't one.
const max_line_bytes = 4_096

// A wait counts for at most one of this many parts of the time limit. The clock keeps going while
// the balancer is suspended, as by Ctrl-Z, but however long that lasts, it uses up only one part.
const timeout_parts = 10

// Passing on a batch of messages counts for at most this much of the time limit. If none of it
// counted, a half could put off the limit by talking.
const max_relay_time = 1ms

// A half may explain a bad answer just after giving it, so it isn't killed at once.
const time_for_last_words = 100ms

type Link {
  lines: streams.LineReader = streams.LineReader.new_fail_fast(max_line_bytes),
  // Requests that have been sent and whose completions haven't been read.
  unanswered: Int = 0,
  // Completions that have been read and that the replay hasn't asked for.
  completions: Deque<Completion> = Deque(),
  // The first thing that went wrong. It's reported after the completions that came before it.
  fault: Text? = none,
  has_exited: Bool = false,
}

pub type Processes {
  running: Children<Half>,
  timeout: Duration,
  a: Link = Link {},
  b: Link = Link {},
}

// `timeout` is how long a half may keep us waiting, in real time. Dropping the result kills both,
// but may lose their last words, so end with `finish` or `kill`.
pub fn Processes.start(timeout: Duration, command_for: fn(Half) -> Command) -> Processes {
  options = exec.Start {
    input: :pipe,
    output: :pipe,
    // We pass its messages on. If it wrote them itself, a terminal could stop it for being in the
    // background, and a full disk or a closed pipe could make it fail.
    error: :pipe,
    group: :tree(0s),  // A simulator may be a script that starts other processes.
    input_permit: exec.any_input(),
  }

  stop = exec.StopOptions { signal: :kill }
  var running = Children<Half>.new(system.no_limit)
  for half in Half.all {
    if not running.add(half, exec.start(command_for(half), options), stop: stop) {
      panic("each half is started once")
    }
  }

  Processes { running, timeout }
}

pub Processes is Halves {
  fn send(edit self, half: Half, request: Request) {
    @link(half).unanswered += 1
    match @running.send(half, request.line()) {
      // If the half has gone, `receive` says why.
      :queued | :closed => {}
      :full => panic("the queue has no limit")
    }
  }

  fn receive(edit self, half: Half) -> Halves.receive {
    if @link(half).completions.is_empty() {
      @wait_until(half, link => not link.completions.is_empty() or link.has_exited)
    }

    edit link = @link(half)
    if link.completions.pop_front() is some(completion) { return :completed(completion) }
    if link.fault is some(reason) { return :failed(reason) }
    if link.has_exited { :failed("exited with requests unanswered") } else { :canceled }
  }
}

// Ends both halves' input, and fails unless they exit cleanly with nothing more to say.
pub fn Processes.finish(edit self) {
  for half in Half.all { @running.close(half) }
  for half in Half.all {
    @wait_until(half, link => link.has_exited)
    if @link(half).fault is some(reason) { fail HalfFailed { half, reason } }
    if not @link(half).has_exited { fail HalfFailed { half, reason: "didn't exit" } }
  }
}

// Kills whichever halves are still running, and passes on the last of their messages.
pub fn Processes.kill(edit self) {
  for half in Half.all { @running.set_time_limit(half, time_for_last_words) }
  while not @running.is_empty() and not tasks.is_canceled() {
    @running.wait()
    @handle_events()
  }
}

fn Processes.link(self, half: Half) -> edit Link {
  if half is :a { @a } else { @b }
}

// Feeds and reads both halves until this one is ready or at fault. Only this one's time is limited,
// since the other may rightly be idle.
fn Processes.wait_until(edit self, half: Half, is_ready: fn(Link) -> Bool) {
  longest_wait = max(@timeout / timeout_parts, 1us)
  var time_left: Duration = @timeout
  while not is_ready(@link(half)) and @link(half).fault is none and not tasks.is_canceled() {
    if time_left <= 0s {
      @link(half).fault = "kept us waiting for {@timeout} (see --timeout)"
      return
    }

    limit = min(longest_wait, time_left)
    began = Clock.monotonic()
    tasks.limit_waits(limit, () => @running.wait())
    woke = Clock.monotonic()
    @handle_events()
    time_left -= charge_for_waiting(woke - began, limit)
    time_left -= charge_for_relaying(Clock.monotonic() - woke)
  }
}

// How much of the time limit a wait uses up. If it lasted longer than its own `limit`, the balancer
// was suspended, which isn't the half's fault.
fn charge_for_waiting(elapsed: Duration, limit: Duration) -> Duration { min(elapsed, limit) }

// How much of the time limit is used up by passing on a batch of messages. Any more than
// `max_relay_time` is down to a slow reader, which isn't the half's fault either.
fn charge_for_relaying(elapsed: Duration) -> Duration { min(elapsed, max_relay_time) }

fn Processes.handle_events(edit self) {
  while @running.next() is some(event) { @handle(event) }
}

fn Processes.handle(edit self, take event: children.Event<Half>) {
  match take event {
    :output(half, bytes) => @link(half).read(bytes)
    :exited(half, result) => {
      edit link = @link(half)
      link.has_exited = true
      if link.fault is none { link.fault = exit_fault(result.status) }
      if link.fault is none { link.check_nothing_is_left() }
    }
    // A message that can't be written is lost, which is no fault of the half's.
    :error(_, bytes) => _ = Stderr.write(bytes)
    :writable(_) => {}
  }
}

fn Link.read(edit self, take bytes: List<u8>) {
  while @fault is none and @next_line(edit bytes, ended: false) {
    match protocol.parse_completion(@lines.line()) {
      none => @fault = "wrote a line that isn't ID TOOK CYLINDER: {@lines.line().utf8_lossy()}"
      some(_) if @unanswered == 0 => @fault = "completed more requests than it was sent"
      some(completion) => {
        @unanswered -= 1
        @completions.push_back(completion)
      }
    }
  }
}

// A line with no ending may have lost digits, so it isn't taken for a completion.
fn Link.check_nothing_is_left(edit self) {
  var nothing = List<u8>()
  if @next_line(edit nothing, ended: true) { @fault = "exited in the middle of a line" }
}

fn Link.next_line(edit self, edit bytes: List<u8>, ended: Bool) -> Bool {
  @lines.next_from_buffer(edit bytes, ended) catch _ {
    @fault = "wrote a line of over {max_line_bytes} bytes"
    false
  }
}

fn exit_fault(status: exec.ExitStatus) -> Text? {
  match status {
    :exited(0) => none
    :exited(code) => "exited with code {code}"
    :killed(signal) => "was killed by signal {signal}"
    :not_runnable => "couldn't start: it isn't a program"
    :failed(cause) => "couldn't start: {cause}"
    :needs_terminal => "needed the terminal"
    :timed_out | :too_large | :canceled => "was stopped"
  }
}
