// The terms in which a Replay's claims describe it. None of this is built.
part of replay

// Whether the histories have grown by just the calls that were really made.
spec fn Replay.has_recorded_calls(self, start: Replay) -> Bool {
  @a.history == start.a.history.then(recorded(:a))
    and @b.history == start.b.history.then(recorded(:b))
}

// Whether this is a job for an access that has arrived and isn't sent, waiting or sharing, made at
// this moment.
spec fn Replay.is_new(self, job: Job) -> Bool {
  job.request.sent == @now
    and job.request.index < @ledger.size
    and is_from(@accesses, job.request)
    and job.cylinder == @accesses[job.request.index].cylinder
    and job.last_cylinder == @accesses[job.request.index].last_cylinder
    and @waiting.layout.places.get(job.request.index) == job.place
    and @a.history.times_sent(job.request.index) == 0
    and @b.history.times_sent(job.request.index) == 0
    and not @waiting.has(job.request.index)
    and not @shares.has(job.request.index)
}

// Whether all that's left in both queues is known to complete after this moment.
spec fn Replay.is_done_until(self, moment: Int) -> Bool {
  @a.is_done_until(moment) and @b.is_done_until(moment)
}

spec fn Replay.is_completion_due(self) -> Bool {
  @a.next_finish?.at == @now or @b.next_finish?.at == @now
}

// How many times the read with this index has been sent, is waiting or has shared.
spec fn Replay.copies_of_read(self, index: Int) -> Int {
  @a.history.times_sent(index)
    + @b.history.times_sent(index)
    + (if @waiting.has(index) { 1 } else { 0 })
    + (if Size.of(index) is some(key) and @shares.has(key) { 1 } else { 0 })
}

// Whether, since `start`, this read has been sent, held or has shared, once, and no other request
// has.
spec fn Replay.has_dealt_with_only(self, read: Request, start: Replay) -> Bool {
  (every index in 0..@accesses.size {
    @copies_of_read(index) == start.copies_of_read(index) + if index == read.index { 1 } else { 0 }
  })
    and (every other: Int {
      if other != read.index {
        @a.history.times_sent(other) == start.a.history.times_sent(other)
          and @b.history.times_sent(other) == start.b.history.times_sent(other)
      }
    })
}

// Whether each write so far has gone once to each half, and each read has gone to one, is
// waiting or has shared. `in_hand` has the reads that are about to be routed.
spec fn Replay.accounts_for_all(self, in_hand: [Size]) -> Bool {
  every index, access in @accesses {
    if index < @ledger.size {
      match access.operation {
        :write => @a.history.times_sent(index) == 1 and @b.history.times_sent(index) == 1
        :read => @copies_of_read(index) + in_hand.count(held => held == index) == 1
      }
    }
  }
}

// Whether each of these indexes is that of a read that has arrived.
spec fn Replay.are_arrived_reads(self, indexes: [Size]) -> Bool {
  every index in indexes {
    index < @ledger.size
      and @accesses[index].operation == :read
      and @accesses[index].arrival <= @now
  }
}

// Whether a half has a read of just these blocks in its queue, and no write of any of them.
spec fn Replay.can_share(self, span: Span) -> Bool {
  @shares_reads
    and ((@a.queue.has_read(span) and not @a.queue.owes_write(span))
      or (@b.queue.has_read(span) and not @b.queue.owes_write(span)))
}

// Whether both halves have yet to complete a write of one of these blocks.
spec fn Replay.must_wait(self, span: Span) -> Bool {
  @a.queue.owes_write(span) and @b.queue.owes_write(span)
}

// Whether the policy should give this read to this half, going by the queues and not the forecasts.
spec fn Replay.is_best_half(self, half: Half, job: Job) -> Bool {
  if @side(half).queue.owes_write(job.request.span()) { return false }
  if @side(half.other()).queue.owes_write(job.request.span()) { return true }
  here = @cost_on(half, job)
  there = @cost_on(half.other(), job)
  if @policy == :alternating or here == there { half == @turn } else { here < there }
}

// README.md's formula for a read's cost. It's kept apart from `predicted_cost`, which it checks.
spec fn Replay.cost_on(self, half: Half, job: Job) -> Int {
  backlog = @side(half).queue
  backlog.jobs.size * @geometry.typical_request_micros()
    + backlog.jobs.items().sum(queued => queued.request.count - 1) * 6_000
      / @geometry.blocks_per_cylinder
    + @geometry.seek_micros(backlog.predicted_head(), job.cylinder)
}

// Whether reads wait only while both halves owe a write that overlaps them.
spec fn Replay.holds_only_what_it_must(self) -> Bool {
  every index, access in @accesses {
    if @waiting.has(index) { @must_wait(access.span()) }
  }
}

// This holds between the steps of one moment's work.
spec fn Replay.is_settled_but_for(self, released: [Size]) -> Bool {
  @are_arrived_reads(released) and @accounts_for_all(released) and @holds_only_what_it_must()
}

// This holds between one moment's work and the next.
spec fn Replay.is_settled(self) -> Bool { @accounts_for_all([]) and @holds_only_what_it_must() }

// Whether the ledger has just the completions that this half has reached, at the times it reported.
spec fn has_completions(entries: [Progress], half: Half, side: Side) -> Bool {
  every position, request in side.history.requests {
    entered = entries.get(request.index)?.on(half)
    if position < side.served() {
      entered is some(time) and time == side.history.finish_time(position)
    } else {
      entered is none
    }
  }
}

// Whether the ledger has no completion from this half of a request that it wasn't sent.
spec fn has_nothing_unsent(entries: [Progress], half: Half, side: Side) -> Bool {
  every index, progress in entries {
    side.history.times_sent(index) > 0 or progress.on(half) is none
  }
}

// Whether each queued job has its own request's place.
spec fn has_right_places(backlog: Queue, layout: Layout) -> Bool {
  every job in backlog.jobs.items() { layout.places.get(job.request.index) == job.place }
}

proof fn places_tell_overlaps(replay: Replay, half: Half) {
  claim replay.waiting.layout.places.size == replay.accesses.size
  claim every index, place in replay.waiting.layout.places {
    replay.side(half).queue.has_write_over(place)
      == replay.side(half).queue.owes_write(replay.accesses[index].span())
  }

  prove every job in replay.side(half).queue.jobs.items() { is_from(replay.accesses, job.request) }
}

// Each half completes each request at most once, so this is the most that can still come.
spec fn Replay.completions_left(self) -> Int { 2 * @ledger.size - @a.served() - @b.served() }

proof fn completions_run_out(replay: Replay) {
  claim replay.completions_left() >= 0

  pigeonhole_in_range(replay.a.history.requests, request => request.index, 0, replay.ledger.size)
  pigeonhole_in_range(replay.b.history.requests, request => request.index, 0, replay.ledger.size)
}
