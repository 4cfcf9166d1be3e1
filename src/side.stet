// One half of the mirror in simulated time: what it has been sent, and when it completes each.
//
// A simulator answers as fast as it can, which is usually before the simulated clock reaches the
// moment that it reports. Such an answer is held back until then, so no policy can see the future.
import ./disk { Cylinder, Geometry, Micros }
import ./history { History, recorded, the_past_is_fixed }
import ./protocol { Completion, Half, HalfFailed, Halves, Request, id_of }
import ./queue { Job, Queue }

// When a half will complete the job that it's serving, and where its head will be.
pub data Finish { at: Micros, head: Cylinder }

pub type Side {
  pub readonly queue: Queue,
  pub readonly free_since: Micros = 0,
  pub readonly next_finish: Finish? = none,
  pub readonly history: ProofOnly<History> = proof_only(History { requests: [], completions: [] }),
}
  // The queue holds the requests that were sent, in order, apart from the first few.
  claim 0 <= @served() <= @history.completions.size <= @history.requests.size
  claim every ahead in 0..@queue.jobs.size {
    @queue.jobs.items()[ahead].request == @history.requests[@served() + ahead]
  }

  // Each of those few has had its own completion, and so may the one that's being served.
  claim @history.completions.size == @served() + if @next_finish is none { 0 } else { 1 }
  claim every position, completion in @history.completions {
    completion.index == @history.requests[position].index
  }

  // The times and the heads are the ones that the half reported.
  claim @free_since == @history.finish_time(@served() - 1)
  claim every position in 0..@served() { @history.finish_time(position) <= @free_since }
  claim @queue.reported_head
    == if @served() == 0 { 0 } else { @history.completions[@served() - 1].head }
  claim if @next_finish is some(finish) {
    finish.at == @history.finish_time(@served())
      and finish.head == @history.completions[@served()].head
  }

  claim @history.has_no_repeats() and @history.has_no_stale_read()

// How many requests have left the queue.
pub spec fn Side.served(self) -> Int { @history.requests.size - @queue.jobs.size }

// Whether a clock that shows `now` has reached every completion that was handled, and passed none
// that wasn't.
pub spec fn Side.is_in_step(self, now: Int) -> Bool {
  if now < @free_since { return false }
  if @next_finish is some(finish) { return now <= finish.at }
  @queue.jobs.size == 0 or now <= max(@history.requests[@served()].sent, @free_since)
}

// Whether all that's left in the queue is known to complete after this moment.
pub spec fn Side.is_done_until(self, moment: Int) -> Bool {
  if @next_finish is some(finish) { moment < finish.at } else { @queue.jobs.size == 0 }
}

// Whether this completes the job that's being served, on the disk and within the clock's range.
spec fn Side.can_be_next(self, completion: Completion, geometry: Geometry) -> Bool {
  request = @history.requests.get(@served()) else return false
  completion.index == request.index
    and completion.head < geometry.cylinders
    and max(request.sent, @free_since) + completion.took <= Int.max_value()
}

pub fn Side.new(slots: Size, shares_reads: Bool) -> Side {
  Side { queue: Queue.new(slots, shares_reads) }
}

// Every request reaches a half through here, and no read reaches one that owes a write of any of
// its blocks.
pub fn Side.send(edit self, half: Half, job: Job) {
  proved require job.request.operation == :write or not @queue.owes_write(job.request.span())
  proved require job.request.operation == :read or @history.all_precede(job.request)
  proved require job.request.sent >= @free_since and @history.times_sent(job.request.index) == 0
  proved require not @queue.would_repeat(job.request)
  claim before Halves.send(to, request) { to == half and request == job.request }
  claim @queue.jobs.items() == old @queue.jobs.items() + [job]
  claim Halves.send(half, job.request) called and Halves.send.calls.size == 1
  claim @history == (old @history).then(recorded(half)) and recorded(half.other()).is_empty()
  claim @history.requests == old @history.requests + [job.request]
  claim @history.completions == old @history.completions
  claim every position in 0..@served() {
    @history.finish_time(position) == (old @history).finish_time(position)
  }

  @queue.add(job)
  @history = proof_only(History { ..@history, requests: @history.requests + [job.request] })
  proof the_past_is_fixed(old @history, @history, @history.completions.size)
  Halves.send(half, job.request)
}

// Waits for the simulator's answer about the job that it's serving, unless that's known already.
pub fn Side.learn_finish(edit self, half: Half, geometry: Geometry) {
  // It fails if the answer can't be right, and for no other reason.
  claim if Halves.receive never called { succeeds }
  claim every Halves.receive(_) returned answer {
    succeeds == (answer is :completed(completion) and (old self).can_be_next(completion, geometry))
  }

  claim if succeeds {
    @history == (old @history).then(recorded(half)) and recorded(half.other()).is_empty()
  }

  claim @history.requests == old @history.requests
  claim (old @history.completions).is_prefix_of(@history.completions)
  claim every position in 0..@served() {
    @history.finish_time(position) == (old @history).finish_time(position)
  }

  claim every now: Int {
    if (old self).is_in_step(now) { @is_in_step(now) }
  }

  claim if succeeds { (@next_finish is none) == (@queue.jobs.size == 0) }
  claim identical(@queue, old @queue)

  if @next_finish is not none { return }
  request = @queue.jobs.first()?.request else return

  completion = match Halves.receive(half) {
    :completed(completion) => completion
    :failed(reason) => fail HalfFailed { half, reason }
    :timed_out | :canceled | :malformed => fail HalfFailed { half, reason: "didn't answer" }
  }

  Completion { index, took, head } = completion
  id = id_of(index)
  if index != request.index {
    fail HalfFailed { half, reason: "completed request {id} when {id_of(request.index)} was next" }
  }

  if head >= geometry.cylinders {
    fail HalfFailed { half, reason: "left its head on cylinder {head}, which doesn't exist" }
  }

  at = max(request.sent, @free_since).checked_add(took)
    else fail HalfFailed { half, reason: "completed request {id} after the clock's last moment" }
  @next_finish = Finish { at, head }
  @history = proof_only(History { ..@history, completions: @history.completions + [completion] })
  proof the_past_is_fixed(old @history, @history, old @history.completions.size)
}

// Returns the request that the half completes at this moment, if there is one.
pub fn Side.complete_if_due(edit self, now: Micros) -> Request? {
  // A request leaves the queue exactly when the clock shows the time that its half reported.
  claim (result is not none)
    == (old @served() < @history.completions.size and @history.finish_time(old @served()) == now)
  claim if result is some(request) {
    request == @history.requests[old @served()] and @served() == old @served() + 1
  } else {
    identical(self, old self)
  }

  claim @history == old @history

  finish = try @next_finish
  if finish.at != now { return none }

  request = @queue.complete_first(finish.head).request
  @free_since = now
  @next_finish = none
  request
}
