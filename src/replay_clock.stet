// Moves simulated time from one completion to the next, and releases the reads that waited for
// each.
part of replay

// Handles every completion up to and including `until`, and moves the clock there.
fn Replay.advance(edit self, until: Micros) {
  proved require @now <= until and @is_settled()
  claim if succeeds { @is_settled() }
  claim @ledger.size == old @ledger.size
  claim if succeeds { @has_recorded_calls(old self) and @now == until }

  // Whatever is still queued completes later.
  claim if succeeds { @is_done_until(until) }

  while @next_completion_time() is some(time) and time <= until {
    invariant @has_recorded_calls(old self) and @now <= until
    invariant @is_settled() and @ledger.size == old @ledger.size
    decreases @completions_left()

    proof completions_run_out(self)
    prove @has_recorded_calls(old self)
    @now = time
    @settle()
  }

  @now = until
}

// Handles this moment's completions, and routes the reads that they release in the trace's order. A
// request may take no time, so a completion can fall due after any step, and it always goes first.
fn Replay.settle(edit self) {
  proved require @is_settled() and @is_completion_due()
  claim @ledger.size == old @ledger.size and @now == old @now
  claim if succeeds { @is_settled() and @has_recorded_calls(old self) }
  claim if succeeds { @completions_left() < (old self).completions_left() }

  var released = Heap<Size>()
  loop {
    invariant @has_recorded_calls(old self) and @ledger.size == old @ledger.size
    invariant @is_settled_but_for(released.items())
    invariant @completions_left() <= (old self).completions_left()
    invariant @completions_left() < (old self).completions_left() or @is_completion_due()
    decreases (@completions_left(), released.size)

    proof completions_run_out(self)
    next = @next_completion_time()
    prove @is_settled_but_for(released.items())
    if next == @now {
      @complete_if_due(:a, edit released)
      @complete_if_due(:b, edit released)
    } else if not released.is_empty() {
      @route_earliest(edit released)
    } else {
      return
    }
  }
}

fn Replay.route_earliest(edit self, edit released: Heap<Size>) {
  proved require released.size > 0
    and @is_done_until(@now)
    and @is_settled_but_for(released.items())
  claim @is_settled_but_for(released.items()) and released.size == old released.size - 1
  claim @has_recorded_calls(old self) and @completions_left() == (old self).completions_left()

  index = released.pop(is_earlier) else panic("a read has been released")

  // This read is in hand, so it hasn't been sent.
  prove @copies_of_read(index) == 0
  @share_or_route(@job(index))
}

fn is_earlier(index: Size, other: Size) -> Bool { index < other }

// Returns none if both halves are idle.
fn Replay.next_completion_time(edit self) -> Micros? {
  claim @a.history.requests == old @a.history.requests
    and @b.history.requests == old @b.history.requests
  claim identical(@a.queue, old @a.queue) and identical(@b.queue, old @b.queue)
  claim if (old self).is_completion_due() { @is_completion_due() }
  claim if succeeds { @has_recorded_calls(old self) }
  claim if succeeds {
    if result is some(time) {
      (@a.next_finish?.at == time or @b.next_finish?.at == time)
        and @now <= time
        and @is_done_until(time - 1)
    } else {
      @a.queue.jobs.size == 0 and @b.queue.jobs.size == 0
    }
  }

  for half in Half.all { @side(half).learn_finish(half, @geometry) }
  Half.all.filter_map(half => @side(half).next_finish?.at).min()
}

// Records the request that the half completes at this moment, if there is one. The reads that were
// waiting for that move to `released`.
fn Replay.complete_if_due(edit self, half: Half, edit released: Heap<Size>) {
  proved require @is_settled_but_for(released.items())
  claim @is_settled_but_for(released.items())
  claim @a.history == old @a.history
    and @b.history == old @b.history
    and @ledger.size == old @ledger.size

  claim @completions_left()
    == (old self).completions_left()
      - if (old self).side(half).next_finish?.at == @now { 1 } else { 0 }
  claim identical(@side(half.other()), (old self).side(half.other()))

  request = @side(half).complete_if_due(@now) else return
  @ledger[request.index].complete(half, @now)
  if request.operation is :read { return }

  @release_reads(half, request.index, edit released)
}

// Moves the reads that this half may serve to `released`, now that it has completed the write
// with this index.
fn Replay.release_reads(edit self, half: Half, write_index: Size, edit released: Heap<Size>) {
  proved require write_index < @accesses.size
  proved require @are_arrived_reads(released.items()) and @accounts_for_all(released.items())
  proved require every index, access in @accesses {
    if @waiting.has(index) {
      @side(half.other()).queue.owes_write(access.span())
        and (@side(half).queue.owes_write(access.span())
          or access.span().overlaps(@accesses[write_index].span()))
    }
  }

  claim @is_settled_but_for(released.items())

  proof places_tell_overlaps(self, half)
  reads = @waiting.release(write_index, if half is :a { @a.queue } else { @b.queue })
  for done, index in reads {
    invariant every wanted: Int {
      released.items().count(held => held == wanted)
        == (old released).items().count(held => held == wanted)
          + reads[..done].count(held => held == wanted)
    }

    invariant @are_arrived_reads(released.items())

    released.push(index, is_earlier)
  }
}
