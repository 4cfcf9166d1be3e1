// One half of the mirror in simulated time: what it has been sent, and when it completes each.
//
// A simulator answers as fast as it can, which is usually before the simulated clock reaches the
// moment that it reports. Such an answer is held back until then, so no policy can see the future.
import ./disk { Cylinder, Geometry, Micros }
import ./protocol { Completion, Half, HalfFailed, Halves, Request }
import ./queue { Job, Queue }

// When a half will complete the job that it's serving, and where its head will be.
pub data Finish { at: Micros, head: Cylinder }

pub type Side {
  pub readonly queue: Queue = Queue.new(),
  pub readonly free_since: Micros = 0,
  pub readonly next_finish: Finish? = none,
}

pub fn Side.new() -> Side { Side {} }

// Every request reaches a half through here, and no read reaches one that owes a write of its
// block.
pub fn Side.send(edit self, half: Half, job: Job) {
  proved require job.request.operation == :write or not @queue.owes_write(job.request.block)
  claim before Halves.send(to, request) { to == half and request == job.request }
  claim @queue.jobs.items() == old @queue.jobs.items() + [job]

  @queue.add(job)
  Halves.send(half, job.request)
}

// Waits for the simulator's answer about the job that it's serving, unless that's known already.
pub fn Side.learn_finish(edit self, half: Half, geometry: Geometry) {
  if @next_finish is not none { return }
  request = @queue.jobs.first()?.request else return

  Completion { id, took, head } = match Halves.receive(half) {
    :completed(completion) => completion
    :failed(reason) => fail HalfFailed { half, reason }
    :timed_out | :canceled | :malformed => fail HalfFailed { half, reason: "didn't answer" }
  }

  if id != request.id {
    fail HalfFailed { half, reason: "completed request {id} when {request.id} was next" }
  }

  if head >= geometry.cylinders {
    fail HalfFailed { half, reason: "left its head on cylinder {head}, which doesn't exist" }
  }

  at = max(request.sent, @free_since).checked_add(took)
    else fail HalfFailed { half, reason: "completed request {id} after the clock's last moment" }
  @next_finish = Finish { at, head }
}

// Returns the request that the half completes at this moment, if there is one.
pub fn Side.complete_if_due(edit self, now: Micros) -> Request? {
  finish = try @next_finish
  if finish.at != now { return none }

  request = @queue.complete_first(finish.head).request
  @free_since = now
  @next_finish = none
  request
}
