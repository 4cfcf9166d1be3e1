// What the balancer knows of one half: the requests that it has yet to complete, and its head.
import ./disk { Cylinder, Span }
import ./protocol { Request }
import ./span_set { SpanSet }

// The cylinders are those of the request's first and last blocks.
pub data Job { request: Request, cylinder: Cylinder, last_cylinder: Cylinder }

fn Job.writes(self, span: Span) -> Bool { @request.operation is :write and @request.span() == span }

pub type Queue {
  // In the order that the half serves them. The first is being served.
  pub readonly jobs: Deque<Job> = Deque(),
  // These two save searching the jobs, of which an overloaded half has very many.
  write_counts: Map<Span, Int> = Map(),
  write_spans: SpanSet = SpanSet.new(),
  // How many blocks the jobs have in all, not counting the first of each.
  pub readonly extra_blocks: Size = 0,
  // Where the half last said that its head was.
  pub readonly reported_head: Cylinder = 0,
}
  claim every span: Span {
    (@write_counts.get(span) else 0) == @jobs.items().count(job => job.writes(span))
  }

  claim @extra_blocks == @jobs.items().sum(job => job.request.count - 1)

pub fn Queue.new() -> Queue {
  claim result.jobs.size == 0 and result.reported_head == 0

  Queue {}
}

pub spec fn Queue.owes_write(self, span: Span) -> Bool {
  @jobs.items().any(job => job.request.operation == :write and job.request.span().overlaps(span))
}

// Whether this half has completed every write that it was sent of any of these blocks.
pub fn Queue.is_up_to_date(self, span: Span) -> Bool {
  claim result == not @owes_write(span)

  @blocking_write(span) is none
}

// Of the queued writes that overlap the span, returns the blocks of one that ends last.
pub fn Queue.blocking_write(self, span: Span) -> Span? {
  write = try @last_write_to_end(span.end())
  if write.end() > span.block { write } else { none }
}

// Of the queued writes that start before block `limit`, returns the blocks of one that ends last.
pub fn Queue.last_write_to_end(self, limit: Int) -> Span? { @write_spans.last_to_end(limit) }

// Where the head will be when the half gets to a request that's sent now.
pub fn Queue.predicted_head(self) -> Cylinder {
  claim result
    == if @jobs.size == 0 { @reported_head } else { @jobs.items()[@jobs.size - 1].last_cylinder }

  @jobs.last()?.last_cylinder else @reported_head
}

pub fn Queue.add(edit self, job: Job) {
  claim @jobs.items() == old @jobs.items() + [job]
  claim @reported_head == old @reported_head

  if job.request.operation is :write {
    span = job.request.span()
    edit copies = @write_counts.get_or_insert(span, 0)
    if copies == 0 { @write_spans.add(span) }
    copies += 1
  }

  @extra_blocks += job.request.count - 1
  @jobs.push_back(job)
}

// Removes the job that was being served, which left the head at `head`.
pub fn Queue.complete_first(edit self, head: Cylinder) -> Job {
  require not @jobs.is_empty()
  claim [result] + @jobs.items() == old @jobs.items()
  claim @reported_head == head

  job = @jobs.pop_front() else panic("the queue has a job")
  @reported_head = head
  @extra_blocks -= job.request.count - 1
  if job.request.operation is :write {
    span = job.request.span()
    left = @write_counts[span] - 1
    if left == 0 {
      @write_counts.swap_remove(span)
      @write_spans.remove(span)
    } else {
      @write_counts[span] = left
    }
  }

  job
}
