// Replays a trace under one policy, in simulated time.
//
// This file has the state, what's claimed of a whole replay, and how each request arrives.
// - replay_clock moves time on, handles completions and releases the reads that were held.
// - replay_sharing lets a read share the answer of another.
// - replay_routing forecasts each half's cost for any other read, and sends or holds it.
// - replay_state defines the terms that the claims use.
part replay_clock, replay_sharing, replay_routing, replay_state

import ./disk { Geometry, Micros, Span }
import ./history {
  fits_trace, has_fresh_sources, is_from, recorded, reports_reads, reports_shares, reports_writes,
}
import ./layout { Layout }
import ./ledger { Outcome, Progress, Share }
import ./policy { Forecast, Policy, predicted_cost }
import ./protocol { Half, Halves, Request }
import ./queue { Job, Queue }
import ./read_log
import ./side { Side }
import ./trace { Access }
import ./waiting { Waiting }

// `outcomes` is in the trace's order. `held_reads` counts the reads that had to wait for a write.
// `shares` has the reads for which nothing was sent, by index.
pub data Run { outcomes: List<Outcome>, held_reads: Int, shares: Map<Size, Share> }

type Replay {
  accesses: [Access],
  geometry: Geometry,
  policy: Policy,
  shares_reads: Bool,
  a: Side,
  b: Side,
  now: Micros = 0,
  turn: Half = :a,
  // One entry for each access that has arrived.
  ledger: List<Progress> = [],
  waiting: Waiting,
  held_reads: Int = 0,
  shares: Map<Size, Share> = Map(),
}
  // The clock never passes a completion that hasn't been handled.
  claim @a.is_in_step(@now) and @b.is_in_step(@now)

  // The ledger says what the halves said.
  claim @ledger.size <= @accesses.size
  claim every index, progress in @ledger { progress.operation == @accesses[index].operation }
  claim has_completions(@ledger, :a, @a) and has_nothing_unsent(@ledger, :a, @a)
  claim has_completions(@ledger, :b, @b) and has_nothing_unsent(@ledger, :b, @b)

  // Only what has arrived is sent or held.
  claim every request in @a.history.requests {
    request.index < @ledger.size and request.sent <= @now and is_from(@accesses, request)
  }
  claim every request in @b.history.requests {
    request.index < @ledger.size and request.sent <= @now and is_from(@accesses, request)
  }
  claim every index: Int {
    if @waiting.has(index) {
      0 <= index < @ledger.size
        and @accesses[index].operation == :read
        and @accesses[index].arrival <= @now
    }
  }

  // A read shares only if that was asked for, and only an answer that's fresh and still to come.
  claim @a.queue.shares_reads == @shares_reads and @b.queue.shares_reads == @shares_reads
  claim every index, share in @shares {
    @shares_reads
      and index < @ledger.size
      and @accesses[index].operation == :read
      and @accesses[index].arrival <= share.at <= @now
      and share.source < @ledger.size
  }
  claim has_fresh_sources(@shares, @accesses, :a, @a.history)
  claim has_fresh_sources(@shares, @accesses, :b, @b.history)
  claim every _, share in @shares {
    if @ledger.get(share.source)?.on(share.half) is some(done) { share.at <= done }
  }

  // The queues compare places, which overlap exactly when their requests share a block.
  claim @waiting.layout.fits(@accesses)
  claim has_right_places(@a.queue, @waiting.layout) and has_right_places(@b.queue, @waiting.layout)

pub fn run(accesses: [Access], geometry: Geometry, policy: Policy, shares_reads: Bool) -> Run {
  proved require trace.is_valid(accesses, geometry)
  claim never uses Halves.send except [Side.send]
  claim never uses Side.send except [Replay.route_read, Replay.mirror_write]

  // The rest are about the calls that the simulators really got, and their answers.
  claim if succeeds {
    recorded(:a).has_no_stale_read() and recorded(:b).has_no_stale_read()
  }

  // Each write goes once to each half, each read goes once to one half unless it shares, and
  // nothing else is sent.
  claim if succeeds {
    every index, access in accesses {
      to_a = recorded(:a).times_sent(index)
      to_b = recorded(:b).times_sent(index)
      if access.operation == :write {
        to_a == 1 and to_b == 1
      } else {
        to_a + to_b == if result.shares.has(index) { 0 } else { 1 }
      }
    }
  }

  claim if succeeds {
    every half: Half {
      every request in recorded(half).requests { is_from(accesses, request) }
    }
  }

  // Each of those has one completion, and the outcomes have the halves and times of those.
  claim if succeeds { recorded(:a).is_answered() and recorded(:b).is_answered() }
  claim if succeeds { result.outcomes.size == accesses.size }
  claim if succeeds {
    reports_reads(result.outcomes, :a, recorded(:a))
      and reports_reads(result.outcomes, :b, recorded(:b))
  }

  claim if succeeds { reports_writes(result.outcomes, recorded(:a), recorded(:b)) }

  // Only reads share, and only if that was asked for. Each has the outcome of a read that was sent
  // after the writes that it has to see, and so, as above, once they were complete.
  claim if succeeds {
    every index, share in result.shares {
      shares_reads
        and accesses.get(index) is some(access)
        and access.operation == :read
        and access.arrival <= share.at
    }
  }

  claim if succeeds {
    has_fresh_sources(result.shares, accesses, :a, recorded(:a))
      and has_fresh_sources(result.shares, accesses, :b, recorded(:b))
  }

  claim if succeeds { reports_shares(result.outcomes, result.shares) }

  // Nothing is done before it arrives, and only a write is served by both halves.
  claim if succeeds { fits_trace(result.outcomes, accesses) }

  var replay = Replay {
    accesses,
    geometry,
    policy,
    shares_reads,
    a: Side.new(accesses.size, shares_reads),
    b: Side.new(accesses.size, shares_reads),
    waiting: Waiting.new(Layout.of(accesses)),
  }

  for index, access in accesses {
    invariant replay.a.history == recorded(:a) and replay.b.history == recorded(:b)
    invariant replay.now == if index == 0 { 0 } else { accesses[index - 1].arrival }
    invariant replay.ledger.size == index and replay.is_settled()

    // No proof needs this. It ties route_read's claims to the policy and disks that were asked for.
    invariant replay.policy == policy
      and replay.geometry == geometry
      and replay.accesses == accesses
    invariant replay.shares_reads == shares_reads

    replay.advance(until: access.arrival)
    replay.admit_next()
  }

  replay.advance(until: Int.max_value())
  prove replay.a.history == recorded(:a) and replay.b.history == recorded(:b)
  replay.results()
}

// Call this once every access has arrived and both halves are idle.
fn Replay.results(self) -> Run {
  proved require @is_settled() and @ledger.size == @accesses.size
  proved require @a.queue.jobs.size == 0 and @b.queue.jobs.size == 0
  claim every index: Int { not @waiting.has(index) }
  claim result.outcomes.size == @accesses.size
  claim reports_reads(result.outcomes, :a, @a.history)
    and reports_reads(result.outcomes, :b, @b.history)
  claim reports_writes(result.outcomes, @a.history, @b.history)
  claim identical(result.shares, @shares) and reports_shares(result.outcomes, @shares)
  claim fits_trace(result.outcomes, @accesses)

  // No half owes a write now, so every held read has been released.
  prove every index: Int { not @waiting.has(index) }

  // Both queues are empty, so the ledger has a completion of everything that was sent.
  prove every position, request in @a.history.requests {
    @ledger[request.index].operation == request.operation
      and @ledger[request.index].on_a is some(time)
      and time == @a.history.finish_time(position)
  }

  prove every position, request in @b.history.requests {
    @ledger[request.index].operation == request.operation
      and @ledger[request.index].on_b is some(time)
      and time == @b.history.finish_time(position)
  }

  Run { outcomes: ledger.outcomes(@ledger, @shares), held_reads: @held_reads, shares: @shares }
}

fn Replay.side(self, half: Half) -> edit Side {
  if half is :a { @a } else { @b }
}

// Takes in the next access of the trace, which arrives at this moment.
fn Replay.admit_next(edit self) {
  proved require @ledger.size < @accesses.size and @accesses[@ledger.size].arrival == @now
  proved require @is_settled() and @is_done_until(@now)
  claim @is_settled()
  claim @has_recorded_calls(old self) and @ledger.size == old @ledger.size + 1

  job = @job(@ledger.size)
  @ledger.push(Progress.new(job.request.operation))
  match job.request.operation {
    :read => @share_or_route(job)
    :write => @mirror_write(job)
  }
}

fn Replay.job(self, index: Size) -> Job {
  Access { operation, block, count, cylinder, last_cylinder, .. } = @accesses[index]
  Job {
    request: Request { index, sent: @now, operation, block, count },
    cylinder,
    last_cylinder,
    place: @waiting.layout.places[index],
  }
}

fn Replay.mirror_write(edit self, job: Job) {
  proved require job.request.operation == :write
    and @is_new(job)
    and job.request.index == @ledger.size - 1
  claim @a.history.requests == old @a.history.requests + [job.request]
  claim @b.history.requests == old @b.history.requests + [job.request]
  claim every span: Span {
    if (old self).must_wait(span) { @must_wait(span) }
  }

  claim @has_recorded_calls(old self)
  claim Halves.send(:a, job.request) called and Halves.send(:b, job.request) called

  @a.send(:a, job)
  @b.send(:b, job)
}
