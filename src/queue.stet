// What the balancer knows of one half: the requests that it has yet to complete, and its head.
import ./disk { Cylinder, Span }
import ./layout { Place }
import ./peaks { Peaks }
import ./protocol { Request }

// The cylinders are those of the request's first and last blocks.
pub data Job { request: Request, cylinder: Cylinder, last_cylinder: Cylinder, place: Place }

spec fn Job.writes(self, slot: Int) -> Bool {
  @request.operation == :write and @place.start == slot
}

pub spec fn Job.reads(self, span: Span) -> Bool {
  @request.operation == :read and @request.span() == span
}

pub type Queue {
  // In the order that the half serves them. The first is being served.
  pub readonly jobs: Deque<Job> = Deque(),
  // Where each queued write's place ends, in its slot. Every other slot is at 0. This saves
  // searching the jobs, of which an overloaded half has very many.
  write_ends: Peaks,
  // How many blocks the jobs have in all, not counting the first of each.
  pub readonly further_blocks: Size = 0,
  // Where the half last said that its head was.
  pub readonly reported_head: Cylinder = 0,
  // If reads are shared, no two that are queued have the same blocks, and `read_indexes` finds each
  // by its blocks. Otherwise that stays empty.
  pub readonly shares_reads: Bool,
  read_indexes: Map<Span, Int> = Map(),
}
  claim every job in @jobs.items() {
    if job.request.operation == :write {
      job.place.start < @write_ends.size and @write_ends.height(job.place.start) == job.place.end
    }
  }

  claim every slot in 0..@write_ends.size {
    @jobs.items().count(job => job.writes(slot))
      == if @write_ends.height(slot) == 0 { 0 } else { 1 }
  }

  claim @further_blocks == @jobs.items().sum(job => job.request.count - 1)

  claim every span: Span {
    if @shares_reads {
      @jobs.items().count(job => job.reads(span)) == if @read_indexes.has(span) { 1 } else { 0 }
    }
  }

  claim every job in @jobs.items() {
    if @shares_reads and job.request.operation == :read {
      @read_indexes.get(job.request.span()) == job.request.index
    }
  }

pub fn Queue.new(slots: Size, shares_reads: Bool) -> Queue {
  claim result.jobs.size == 0 and result.reported_head == 0 and result.shares_reads == shares_reads

  Queue { write_ends: Peaks.new(slots), shares_reads }
}

pub spec fn Queue.has_read(self, span: Span) -> Bool { @jobs.items().any(job => job.reads(span)) }

// The index of the queued read that has just these blocks.
pub fn Queue.find_read(self, span: Span) -> Int? {
  require @shares_reads
  claim (result is not none) == @has_read(span)
  claim if result is some(index) {
    any job in @jobs.items() { job.reads(span) and job.request.index == index }
  }

  @read_indexes.get(span)
}

pub spec fn Queue.owes_write(self, span: Span) -> Bool {
  @jobs.items().any(job => job.request.operation == :write and job.request.span().overlaps(span))
}

pub spec fn Queue.has_write_over(self, place: Place) -> Bool {
  @jobs.items().any(job => job.request.operation == :write and job.place.overlaps(place))
}

// Whether this half has completed every write that it was sent and that overlaps this place.
pub fn Queue.is_up_to_date(self, place: Place) -> Bool {
  claim result == not @has_write_over(place)

  @reach_of_writes(before: place.end) <= place.start
}

// The furthest end of the queued writes that start before this slot, or 0 if there are none.
pub fn Queue.reach_of_writes(self, before: Size) -> Size {
  claim every job in @jobs.items() {
    if job.request.operation == :write and job.place.start < before { job.place.end <= result }
  }

  claim result == 0 or any job in @jobs.items() {
    job.request.operation == :write and job.place.start < before and job.place.end == result
  }

  @write_ends.max_height(0, before)
}

// Where the head will be when the half gets to a request that's sent now.
pub fn Queue.predicted_head(self) -> Cylinder {
  claim result
    == if @jobs.size == 0 { @reported_head } else { @jobs.items()[@jobs.size - 1].last_cylinder }

  @jobs.last()?.last_cylinder else @reported_head
}

// Whether this is a read that should share the answer of a queued one, and not join the queue.
pub spec fn Queue.would_repeat(self, request: Request) -> Bool {
  @shares_reads and request.operation == :read and @has_read(request.span())
}

pub fn Queue.add(edit self, job: Job) {
  require job.place.end <= @write_ends.size
  require job.request.operation is :read or @write_ends.height(job.place.start) == 0
  proved require not @would_repeat(job.request)
  claim @jobs.items() == old @jobs.items() + [job]
  claim @reported_head == old @reported_head

  if job.request.operation is :write {
    @write_ends.set(job.place.start, job.place.end)
  } else if @shares_reads {
    @read_indexes[job.request.span()] = job.request.index
  }

  @further_blocks += job.request.count - 1
  @jobs.push_back(job)
}

// Removes the job that was being served, which left the head at `head`.
pub fn Queue.complete_first(edit self, head: Cylinder) -> Job {
  require not @jobs.is_empty()
  claim [result] + @jobs.items() == old @jobs.items()
  claim @reported_head == head

  job = @jobs.pop_front() else panic("the queue has a job")
  @reported_head = head
  @further_blocks -= job.request.count - 1
  if job.request.operation is :write {
    @write_ends.set(job.place.start, 0)
  } else if @shares_reads {
    _ = @read_indexes.swap_remove(job.request.span())
  }

  job
}
