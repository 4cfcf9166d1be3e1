// What passed between the balancer and each half, and the rules that it has to keep. Only claims
// use this, and it's never built.
import ./disk { Span }
import ./ledger { Outcome, Share }
import ./protocol { Completion, Half, Halves, Request }
import ./trace { Access }

// Both lists are in order, so a request and its completion have the same position in them.
pub spec data History { requests: List<Request>, completions: List<Completion> }

// What the function that's making the claim has sent to this half, and heard from it.
pub spec fn recorded(half: Half) -> History {
  History {
    requests: Halves.send.calls
      .filter(call => call.args.half == half)
      .map(call => call.args.request),
    completions: Halves.receive.calls.filter(call => call.args.half == half).flat_map(call => {
      if call.result is some(:completed(completion)) { [completion] } else { [] }
    }),
  }
}

pub spec fn History.is_empty(self) -> Bool { @requests.size == 0 and @completions.size == 0 }

pub spec fn History.then(self, later: History) -> History {
  History { requests: @requests + later.requests, completions: @completions + later.completions }
}

pub spec fn History.times_sent(self, index: Int) -> Int {
  @requests.count(request => request.index == index)
}

pub spec fn History.has_no_repeats(self) -> Bool {
  every later, request in @requests {
    every earlier in 0..later { @requests[earlier].index != request.index }
  }
}

// Whether each request has had one completion, which names it.
pub spec fn History.is_answered(self) -> Bool {
  @completions.size == @requests.size
    and every position, request in @requests { @completions[position].index == request.index }
}

// Whether this is the trace's request with that index. A write is sent as it arrives, and a read no
// sooner.
pub spec fn is_from(accesses: [Access], request: Request) -> Bool {
  access = accesses.get(request.index) else return false
  request.operation == access.operation
    and request.span() == access.span()
    and if access.operation == :write {
      request.sent == access.arrival
    } else {
      request.sent >= access.arrival
    }
}

// When the half completed the request at this position, by its own account. It starts on a request
// once that has been sent and the previous one is complete.
pub spec fn History.finish_time(self, position: Int) -> Int {
  decreases max(position + 1, 0)

  if not (0 <= position < min(@requests.size, @completions.size)) { return 0 }
  max(@requests[position].sent, @finish_time(position - 1)) + @completions[position].took
}

// Whether each read was sent only once the half had completed every write that overlaps it and
// came first. A write comes first if it does in the trace, on the clock or on the half's input.
pub spec fn History.has_no_stale_read(self) -> Bool {
  every read_at, read in @requests {
    every write_at, write in @requests {
      came_first = write.index < read.index or write.sent < read.sent or write_at < read_at
      if read.operation == :read
          and write.operation == :write
          and write.span().overlaps(read.span())
          and came_first {
        write_at < @completions.size and @finish_time(write_at) <= read.sent
      }
    }
  }
}

// Whether the share's source is a read of just these blocks, which this half got after every write
// that overlaps them and came before the sharing read, in the trace or on the clock. `index` is
// that read's.
pub spec fn History.has_fresh_source(self, index: Int, span: Span, share: Share) -> Bool {
  @times_sent(share.source) > 0 and every read_at, read in @requests {
    if read.index == share.source {
      read.operation == :read
        and read.span() == span
        and read.sent <= share.at
        and every write_at, write in @requests {
          came_first = write.index < index or write.sent < share.at
          if write.operation == :write and write.span().overlaps(span) and came_first {
            write_at < read_at
          }
        }
    }
  }
}

// Whether that holds of each read that shares an answer from this half.
pub spec fn has_fresh_sources(
  shares: Map<Size, Share>,
  accesses: [Access],
  half: Half,
  history: History,
) -> Bool {
  every index, share in shares {
    if share.half == half {
      accesses.get(index) is some(access) and history.has_fresh_source(index, access.span(), share)
    }
  }
}

// Whether this request is later in the trace than any so far, and no earlier on the clock.
pub spec fn History.all_precede(self, request: Request) -> Bool {
  every earlier in @requests {
    earlier.index < request.index and earlier.sent <= request.sent
  }
}

// Whether each read that went to this half has an outcome with that half and its time.
pub spec fn reports_reads(outcomes: [Outcome], half: Half, history: History) -> Bool {
  every position, request in history.requests {
    if request.operation == :read {
      outcomes.get(request.index) is some(outcome)
        and outcome.served_by == :one(half)
        and outcome.done == history.finish_time(position)
    }
  }
}

// Whether each read that shares has the outcome of the read that was sent.
pub spec fn reports_shares(outcomes: [Outcome], shares: Map<Size, Share>) -> Bool {
  every index, share in shares {
    outcomes.get(index) is some(outcome)
      and outcomes.get(share.source) == outcome
      and outcome.served_by == :one(share.half)
      and outcome.done >= share.at
  }
}

// Whether each write has an outcome with the later of the two halves' times for it.
pub spec fn reports_writes(outcomes: [Outcome], a: History, b: History) -> Bool {
  every on_a, request in a.requests {
    every on_b, twin in b.requests {
      if request.operation == :write and twin.index == request.index {
        outcomes.get(request.index) is some(outcome)
          and outcome.served_by == :both
          and outcome.done == max(a.finish_time(on_a), b.finish_time(on_b))
      }
    }
  }
}

// Whether no request is done before it arrives, and the writes alone are served by both halves.
pub spec fn fits_trace(outcomes: [Outcome], accesses: [Access]) -> Bool {
  every index, access in accesses {
    outcomes.get(index) is some(outcome)
      and outcome.done >= access.arrival
      and (outcome.served_by == :both) == (access.operation == :write)
  }
}

// What's sent or heard later doesn't move an earlier completion.
pub proof fn the_past_is_fixed(before: History, after: History, count: Int) {
  require before.requests.is_prefix_of(after.requests)
  require before.completions.is_prefix_of(after.completions)
  require 0 <= count <= min(before.requests.size, before.completions.size)
  claim every position in 0..count { after.finish_time(position) == before.finish_time(position) }

  if count > 0 { the_past_is_fixed(before, after, count - 1) }
}
