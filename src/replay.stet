// Replays a trace under one policy, in simulated time.
part replay_state

import ./disk { Geometry, Micros, Span }
import ./history {
  fits_trace, has_fresh_sources, is_from, recorded, reports_reads, reports_shares, reports_writes,
}
import ./layout { Layout }
import ./ledger { Outcome, Progress, Share }
import ./policy { Forecast, Policy, predicted_cost }
import ./protocol { Half, Halves, Request }
import ./queue { Job, Queue }
import ./read_log
import ./side { Side }
import ./trace { Access }
import ./waiting { Waiting }

// `outcomes` is in the trace's order. `held_reads` counts the reads that had to wait for a write.
// `shares` has the reads for which nothing was sent, by their positions in the trace.
pub data Run { outcomes: List<Outcome>, held_reads: Int, shares: Map<Size, Share> = Map() }

type Replay {
  accesses: [Access],
  geometry: Geometry,
  policy: Policy,
  shares_reads: Bool,
  a: Side,
  b: Side,
  now: Micros = 0,
  turn: Half = :a,
  // One entry for each access that has arrived.
  ledger: List<Progress> = [],
  waiting: Waiting,
  held_reads: Int = 0,
  shares: Map<Size, Share> = Map(),
}
  // The clock never passes a completion that hasn't been handled.
  claim @a.is_in_step(@now) and @b.is_in_step(@now)

  // The ledger says what the halves said.
  claim @ledger.size <= @accesses.size
  claim every index, progress in @ledger { progress.operation == @accesses[index].operation }
  claim has_completions(@ledger, :a, @a) and has_nothing_unsent(@ledger, :a, @a)
  claim has_completions(@ledger, :b, @b) and has_nothing_unsent(@ledger, :b, @b)

  // Only what has arrived is sent or held.
  claim every request in @a.history.requests {
    request.id <= @ledger.size and request.sent <= @now and is_from(@accesses, request)
  }
  claim every request in @b.history.requests {
    request.id <= @ledger.size and request.sent <= @now and is_from(@accesses, request)
  }
  claim every index: Int {
    if @waiting.has(index) {
      0 <= index < @ledger.size
        and @accesses[index].operation == :read
        and @accesses[index].arrival <= @now
    }
  }

  // A read shares only if that was asked for, and only an answer that's fresh and still to come.
  claim @a.queue.shares_reads == @shares_reads and @b.queue.shares_reads == @shares_reads
  claim every index, share in @shares {
    @shares_reads
      and index < @ledger.size
      and @accesses[index].operation == :read
      and @accesses[index].arrival <= share.at <= @now
      and share.source < @ledger.size
  }
  claim has_fresh_sources(@shares, @accesses, :a, @a.history)
  claim has_fresh_sources(@shares, @accesses, :b, @b.history)
  claim every _, share in @shares {
    if @ledger.get(share.source)?.on(share.half) is some(done) { share.at <= done }
  }

  // The queues compare places, which overlap exactly when their requests share a block.
  claim @waiting.layout.fits(@accesses)
  claim has_right_places(@a.queue, @waiting.layout) and has_right_places(@b.queue, @waiting.layout)

pub fn run(
  accesses: [Access],
  geometry: Geometry,
  policy: Policy,
  shares_reads: Bool = false,
) -> Run {
  proved require trace.is_valid(accesses, geometry)
  claim never uses Halves.send except [Side.send]
  claim never uses Side.send except [Replay.route_read, Replay.mirror_write]

  // The rest are about the calls that the simulators really got, and their answers.
  claim if succeeds {
    recorded(:a).has_no_stale_read() and recorded(:b).has_no_stale_read()
  }

  // Each write goes once to each half, each read goes once to one half unless it shares, and
  // nothing else is sent.
  claim if succeeds {
    every index, access in accesses {
      to_a = recorded(:a).times_sent(index + 1)
      to_b = recorded(:b).times_sent(index + 1)
      if access.operation == :write {
        to_a == 1 and to_b == 1
      } else {
        to_a + to_b == if result.shares.has(index) { 0 } else { 1 }
      }
    }
  }

  claim if succeeds {
    every half: Half {
      every request in recorded(half).requests { is_from(accesses, request) }
    }
  }

  // Each of those has one completion, and the outcomes have the halves and times of those.
  claim if succeeds { recorded(:a).is_answered() and recorded(:b).is_answered() }
  claim if succeeds { result.outcomes.size == accesses.size }
  claim if succeeds {
    reports_reads(result.outcomes, :a, recorded(:a))
      and reports_reads(result.outcomes, :b, recorded(:b))
  }

  claim if succeeds { reports_writes(result.outcomes, recorded(:a), recorded(:b)) }

  // Only reads share, and only if that was asked for. Each has the outcome of a read that was sent
  // after the writes that it has to see, and so, as above, once they were complete.
  claim if succeeds {
    every index, share in result.shares {
      shares_reads
        and accesses.get(index) is some(access)
        and access.operation == :read
        and access.arrival <= share.at
    }
  }

  claim if succeeds {
    has_fresh_sources(result.shares, accesses, :a, recorded(:a))
      and has_fresh_sources(result.shares, accesses, :b, recorded(:b))
  }

  claim if succeeds { reports_shares(result.outcomes, result.shares) }

  // Nothing is done before it arrives, and only a write is served by both halves.
  claim if succeeds { fits_trace(result.outcomes, accesses) }

  var replay = Replay {
    accesses,
    geometry,
    policy,
    shares_reads,
    a: Side.new(accesses.size, shares_reads),
    b: Side.new(accesses.size, shares_reads),
    waiting: Waiting.new(Layout.of(accesses)),
  }

  for index, access in accesses {
    invariant replay.a.history == recorded(:a) and replay.b.history == recorded(:b)
    invariant replay.now == if index == 0 { 0 } else { accesses[index - 1].arrival }
    invariant replay.ledger.size == index and replay.is_settled()

    // No proof needs this. It ties route_read's claims to the policy and disks that were asked for.
    invariant replay.policy == policy
      and replay.geometry == geometry
      and replay.accesses == accesses
    invariant replay.shares_reads == shares_reads

    replay.advance(until: access.arrival)
    replay.admit_next()
  }

  replay.advance(until: Int.max_value())
  prove replay.a.history == recorded(:a) and replay.b.history == recorded(:b)
  replay.results()
}

// Call this once every access has arrived and both halves are idle.
fn Replay.results(self) -> Run {
  proved require @is_settled() and @ledger.size == @accesses.size
  proved require @a.queue.jobs.size == 0 and @b.queue.jobs.size == 0
  claim every index: Int { not @waiting.has(index) }
  claim result.outcomes.size == @accesses.size
  claim reports_reads(result.outcomes, :a, @a.history)
    and reports_reads(result.outcomes, :b, @b.history)
  claim reports_writes(result.outcomes, @a.history, @b.history)
  claim identical(result.shares, @shares) and reports_shares(result.outcomes, @shares)
  claim fits_trace(result.outcomes, @accesses)

  // No half owes a write now, so every held read has been released.
  prove every index: Int { not @waiting.has(index) }

  // Both queues are empty, so the ledger has a completion of everything that was sent.
  prove every position, request in @a.history.requests {
    @ledger[request.id - 1].operation == request.operation
      and @ledger[request.id - 1].on_a is some(time)
      and time == @a.history.finish_time(position)
  }

  prove every position, request in @b.history.requests {
    @ledger[request.id - 1].operation == request.operation
      and @ledger[request.id - 1].on_b is some(time)
      and time == @b.history.finish_time(position)
  }

  Run { outcomes: ledger.outcomes(@ledger, @shares), held_reads: @held_reads, shares: @shares }
}

fn Replay.side(self, half: Half) -> edit Side {
  if half is :a { @a } else { @b }
}

// Handles every completion up to and including `until`, and moves the clock there.
fn Replay.advance(edit self, until: Micros) {
  proved require @now <= until and @is_settled()
  claim if succeeds { @is_settled() }
  claim @ledger.size == old @ledger.size
  claim if succeeds { @has_recorded_calls(old self) and @now == until }

  // Whatever is still queued completes later.
  claim if succeeds { @is_done_until(until) }

  while @next_completion_time() is some(time) and time <= until {
    invariant @has_recorded_calls(old self) and @now <= until
    invariant @is_settled() and @ledger.size == old @ledger.size
    decreases @completions_left()

    proof completions_run_out(self)
    prove @has_recorded_calls(old self)
    @now = time
    @settle()
  }

  @now = until
}

// Handles this moment's completions, and routes the reads that they release in the trace's order. A
// request may take no time, so a completion can fall due after any step, and it always goes first.
fn Replay.settle(edit self) {
  proved require @is_settled() and @is_completion_due()
  claim @ledger.size == old @ledger.size and @now == old @now
  claim if succeeds { @is_settled() and @has_recorded_calls(old self) }
  claim if succeeds { @completions_left() < (old self).completions_left() }

  var released = Heap<Size>()
  loop {
    invariant @has_recorded_calls(old self) and @ledger.size == old @ledger.size
    invariant @is_settled_but_for(released.items())
    invariant @completions_left() <= (old self).completions_left()
    invariant @completions_left() < (old self).completions_left() or @is_completion_due()
    decreases (@completions_left(), released.size)

    proof completions_run_out(self)
    next = @next_completion_time()
    prove @is_settled_but_for(released.items())
    if next == @now {
      @complete_if_due(:a, edit released)
      @complete_if_due(:b, edit released)
    } else if not released.is_empty() {
      @route_earliest(edit released)
    } else {
      return
    }
  }
}

fn Replay.route_earliest(edit self, edit released: Heap<Size>) {
  proved require released.size > 0
    and @is_done_until(@now)
    and @is_settled_but_for(released.items())
  claim @is_settled_but_for(released.items()) and released.size == old released.size - 1
  claim @has_recorded_calls(old self) and @completions_left() == (old self).completions_left()

  index = released.pop(is_earlier) else panic("a read has been released")

  // This read is in hand, so it hasn't been sent.
  prove @copies_of_read(index) == 0
  @share_or_route(@job(index))
}

fn is_earlier(index: Size, other: Size) -> Bool { index < other }

// Returns none if both halves are idle.
fn Replay.next_completion_time(edit self) -> Micros? {
  claim @a.history.requests == old @a.history.requests
    and @b.history.requests == old @b.history.requests
  claim identical(@a.queue, old @a.queue) and identical(@b.queue, old @b.queue)
  claim if (old self).is_completion_due() { @is_completion_due() }
  claim if succeeds { @has_recorded_calls(old self) }
  claim if succeeds {
    if result is some(time) {
      (@a.next_finish?.at == time or @b.next_finish?.at == time)
        and @now <= time
        and @is_done_until(time - 1)
    } else {
      @a.queue.jobs.size == 0 and @b.queue.jobs.size == 0
    }
  }

  for half in Half.all { @side(half).learn_finish(half, @geometry) }
  Half.all.filter_map(half => @side(half).next_finish?.at).min()
}

// Records the request that the half completes at this moment, if there is one. The reads that were
// waiting for that move to `released`.
fn Replay.complete_if_due(edit self, half: Half, edit released: Heap<Size>) {
  proved require @is_settled_but_for(released.items())
  claim @is_settled_but_for(released.items())
  claim @a.history == old @a.history
    and @b.history == old @b.history
    and @ledger.size == old @ledger.size

  claim @completions_left()
    == (old self).completions_left()
      - if (old self).side(half).next_finish?.at == @now { 1 } else { 0 }
  claim identical(@side(half.other()), (old self).side(half.other()))

  request = @side(half).complete_if_due(@now) else return
  @ledger[request.id - 1].complete(half, @now)
  if request.operation is :read { return }

  @release_reads(half, request.id - 1, edit released)
}

// Moves the reads that this half may serve to `released`, now that it has completed the write at
// this position in the trace.
fn Replay.release_reads(edit self, half: Half, write_index: Size, edit released: Heap<Size>) {
  proved require write_index < @accesses.size
  proved require @are_arrived_reads(released.items()) and @has_placed_all(released.items())
  proved require every index, access in @accesses {
    if @waiting.has(index) {
      @side(half.other()).queue.owes_write(access.span())
        and (@side(half).queue.owes_write(access.span())
          or access.span().overlaps(@accesses[write_index].span()))
    }
  }

  claim @is_settled_but_for(released.items())

  proof places_tell_overlaps(self, half)
  reads = @waiting.release(write_index, if half is :a { @a.queue } else { @b.queue })
  for done, index in reads {
    invariant every wanted: Int {
      released.items().count(held => held == wanted)
        == (old released).items().count(held => held == wanted)
          + reads[..done].count(held => held == wanted)
    }

    invariant @are_arrived_reads(released.items())

    released.push(index, is_earlier)
  }
}

// Takes in the next access of the trace, which arrives at this moment.
fn Replay.admit_next(edit self) {
  proved require @ledger.size < @accesses.size and @accesses[@ledger.size].arrival == @now
  proved require @is_settled() and @is_done_until(@now)
  claim @is_settled()
  claim @has_recorded_calls(old self) and @ledger.size == old @ledger.size + 1

  job = @job(@ledger.size)
  @ledger.push(Progress.new(job.request.operation))
  match job.request.operation {
    :read => @share_or_route(job)
    :write => @mirror_write(job)
  }
}

fn Replay.job(self, index: Size) -> Job {
  Access { operation, block, count, cylinder, last_cylinder, .. } = @accesses[index]
  Job {
    request: Request { id: index + 1, sent: @now, operation, block, count },
    cylinder,
    last_cylinder,
    place: @waiting.layout.places[index],
  }
}

fn Replay.mirror_write(edit self, job: Job) {
  proved require job.request.operation == :write and @is_new(job) and job.request.id == @ledger.size
  claim @a.history.requests == old @a.history.requests + [job.request]
  claim @b.history.requests == old @b.history.requests + [job.request]
  claim every span: Span {
    if (old self).must_wait(span) { @must_wait(span) }
  }

  claim @has_recorded_calls(old self)
  claim Halves.send(:a, job.request) called and Halves.send(:b, job.request) called

  @a.send(:a, job)
  @b.send(:b, job)
}

fn Replay.share_or_route(edit self, job: Job) {
  proved require job.request.operation == :read and @is_new(job)

  // Whatever it may share isn't complete by now.
  proved require @is_done_until(@now)

  claim @has_dealt_with_only(job.request, old self)
  claim if (old self).holds_only_what_it_must() { @holds_only_what_it_must() }
  claim @has_recorded_calls(old self)
  claim @completions_left() == (old self).completions_left()

  // It shares whenever it can, and then nothing is sent and nothing else changes.
  claim @shares.has(job.request.id - 1) == (old self).can_share(job.request.span())
  claim if (old self).can_share(job.request.span()) {
    Halves.send never called and identical(self, Replay { ..old self, shares: @shares })
  }

  if @find_share(job) is some(share) {
    if read_log.is_on() { read_log.record_share(@policy, job.request, share) }
    @shares[job.request.id - 1] = share
  } else {
    @route_read(job)
  }
}

// Looks for a queued read whose answer this one may share. If its half owes a write of any of
// these blocks, that write came after it, and its answer will be stale.
fn Replay.find_share(self, job: Job) -> Share? {
  proved require @is_new(job)
  claim (result is not none) == @can_share(job.request.span())
  claim if result is some(share) {
    share.at == @now
      and share.source < @ledger.size
      and @ledger[share.source].on(share.half) is none
      and @side(share.half).history.has_fresh_source(job.request.id - 1, job.request.span(), share)
  }

  proof places_tell_overlaps(self, :a)
  proof places_tell_overlaps(self, :b)
  if not @shares_reads { return none }
  for half in Half.all {
    backlog = @side(half).queue
    if backlog.find_read(job.request.span()) is some(id) and backlog.is_up_to_date(job.place) {
      return Share { source: id - 1, half, at: @now }
    }
  }

  none
}

fn Replay.route_read(edit self, job: Job) {
  proved require job.request.operation == :read and @is_new(job)
  proved require not @can_share(job.request.span())

  // The queues that it's routed by hold nothing that's complete by now.
  proved require @is_done_until(@now)

  claim @has_dealt_with_only(job.request, old self)
  claim every span: Span { @must_wait(span) == (old self).must_wait(span) }
  claim if (old self).holds_only_what_it_must() { @holds_only_what_it_must() }
  claim @has_recorded_calls(old self)
  claim Halves.send.calls.size <= 1
  claim @completions_left() == (old self).completions_left()

  // It waits only if both halves owe a write that overlaps it.
  claim (Halves.send never called) == (old self).must_wait(job.request.span())
  claim before Halves.send(half, request) {
    request == job.request and (old self).is_best_half(half, job)
  }

  claim every half: Half {
    if (old self).is_best_half(half, job) { @turn == half.other() }
  }

  claim if Halves.send never called { @turn == old @turn }
  claim identical(@shares, old @shares)

  on_a = @forecast(:a, job)
  on_b = @forecast(:b, job)
  choice = @policy.choose(@turn, on_a, on_b)
  if read_log.is_on() { read_log.record_decision(@policy, job, choice, on_a, on_b) }

  if choice is some(half) {
    @side(half).send(half, job)
    @turn = half.other()
  } else {
    @waiting.hold(job.request.id - 1)
    @held_reads += 1
  }
}

fn Replay.forecast(self, half: Half, job: Job) -> Forecast {
  proved require @is_new(job)
  claim result.is_up_to_date == not @side(half).queue.owes_write(job.request.span())
  claim result.queue_length == @side(half).queue.jobs.size
  claim result.head == @side(half).queue.predicted_head()
  claim result.cost == @cost_on(half, job)

  proof places_tell_overlaps(self, half)
  backlog = @side(half).queue
  head = backlog.predicted_head()
  Forecast {
    is_up_to_date: backlog.is_up_to_date(job.place),
    queue_length: backlog.jobs.size,
    head,
    cost: predicted_cost(@geometry, backlog.jobs.size, backlog.extra_blocks, head, job.cylinder),
  }
}
