// What the balancer knows of one half: the requests that it has yet to complete, and its head.
import ./disk { Block, Cylinder }
import ./protocol { Request }

pub data Job { request: Request, cylinder: Cylinder }

fn Job.writes(self, block: Block) -> Bool {
  @request.operation is :write and @request.block == block
}

pub type Queue {
  // In the order that the half serves them. The first is being served.
  pub readonly jobs: Deque<Job> = Deque(),
  // Saves searching the jobs, of which an overloaded half has very many.
  write_counts: Map<Block, Int> = Map(),
  // Where the half last said that its head was.
  pub readonly reported_head: Cylinder = 0,
}
  claim every block: Block {
    (@write_counts.get(block) else 0) == @jobs.items().count(job => job.writes(block))
  }

pub fn Queue.new() -> Queue {
  claim result.jobs.size == 0 and result.reported_head == 0

  Queue {}
}

pub spec fn Queue.owes_write(self, block: Block) -> Bool {
  @jobs.items().any(job => job.request.operation == :write and job.request.block == block)
}

// Whether this half has completed every write of the block that it was sent.
pub fn Queue.is_up_to_date(self, block: Block) -> Bool {
  claim result == not @owes_write(block)

  (@write_counts.get(block) else 0) == 0
}

// Where the head will be when the half gets to a request that's sent now.
pub fn Queue.predicted_head(self) -> Cylinder {
  claim result
    == if @jobs.size == 0 { @reported_head } else { @jobs.items()[@jobs.size - 1].cylinder }

  @jobs.last()?.cylinder else @reported_head
}

pub fn Queue.add(edit self, job: Job) {
  claim @jobs.items() == old @jobs.items() + [job]
  claim @reported_head == old @reported_head

  if job.request.operation is :write { @write_counts.get_or_insert(job.request.block, 0) += 1 }
  @jobs.push_back(job)
}

// Removes the job that was being served, which left the head at `head`.
pub fn Queue.complete_first(edit self, head: Cylinder) -> Job {
  require not @jobs.is_empty()
  claim [result] + @jobs.items() == old @jobs.items()
  claim @reported_head == head

  job = @jobs.pop_front() else panic("the queue has a job")
  @reported_head = head
  if job.request.operation is :write {
    block = job.request.block
    left = @write_counts[block] - 1
    if left == 0 { @write_counts.swap_remove(block) } else { @write_counts[block] = left }
  }

  job
}
