// The reads that neither half may serve yet.
import ./disk { Span }
import ./queue { Queue }
import ./span_set { SpanSet }

pub type Waiting {
  // The positions in the trace of the reads of each span.
  pub readonly reads: Map<Span, List<Size>> = Map(),
  // The keys of `reads`.
  spans: SpanSet = SpanSet.new(),
}

pub fn Waiting.new() -> Waiting { Waiting {} }

// How many times the read at this position in the trace is waiting.
pub spec fn Waiting.copies(self, index: Int) -> Int {
  @reads.values().sum(indexes => indexes.count(held => held == index))
}

pub fn Waiting.hold(edit self, span: Span, index: Size) {
  edit indexes = @reads.get_or_insert(span, [])
  if indexes.is_empty() { @spans.add(span) }
  indexes.push(index)
}

// Removes and returns the reads that a half may serve, now that it has completed a write of
// `written`. `queue` is what that half has left.
//
// Very many reads may overlap that write and still have to wait, so this doesn't visit them. It
// sweeps from left to right, and skips all the reads that one other write holds up in one step.
pub fn Waiting.release(edit self, written: Span, queue: Queue) -> List<Size> {
  var released = List<Size>()
  if @reads.is_empty() { return released }

  // A read that starts before `from` and reaches `written` would overlap this other write too.
  var from = queue.last_write_to_end(written.block + 1)?.end() else 0
  while from < written.end() and @spans.first_to_end(from) is some(span) {
    if queue.blocking_write(span) is some(write) {
      // The other reads end no sooner, so it also holds up all that start before its end.
      from = write.end()
    } else {
      @spans.remove(span)
      released.append(@reads.swap_remove(span) else panic("each span has its reads"))
    }
  }

  released
}
