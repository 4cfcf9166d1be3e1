// A slow, plain replay for the tests to compare with. It ticks through every microsecond, searches
// lists where the real one keeps counts, and calls none of the real one's code.
import ./ledger { Outcome }
import ./policy { Policy }
import ./trace { Access }

// A half takes each of the `times` in turn, over and over. It leaves its head on each of the
// `heads` in the same way, where none means the cylinder of the request's last block.
pub data Habits { times: List<Int>, heads: List<Int?> = [none] }

// `sources` has, for each read that shares, the position of the read that was sent.
pub data Expected { outcomes: List<Outcome?>, held_reads: Int, sources: List<Int?> }

// `queue` holds positions in the trace, and `worked` is the time spent on the first of them.
type Disk { habits: Habits, queue: List<Int> = [], served: Int = 0, worked: Int = 0, head: Int = 0 }

type Model {
  trace: [Access],
  policy: Policy,
  shares_reads: Bool,
  disks: List<Disk>,
  outcomes: List<Outcome?>,
  sources: List<Int?>,
  // The reads that were already sent when a write of one of their blocks arrived.
  overwritten: List<Int> = [],
  last_reader: Int = 1,
  waiting: List<Int> = [],
  held_reads: Int = 0,
}

// The disks have 100 cylinders of 10 blocks.
pub fn run(trace: [Access], policy: Policy, shares_reads: Bool, a: Habits, b: Habits) -> Expected {
  disks: List<Disk> = [Disk { habits: a }, Disk { habits: b }]
  var model = Model {
    trace,
    policy,
    shares_reads,
    disks,
    outcomes: trace.map(_ => none),
    sources: trace.map(_ => none),
  }

  var now = 0
  while model.outcomes.has(none) {
    model.settle(now)
    for index, access in trace {
      if access.arrival != now { continue }
      if access.operation is :write { model.write(index) } else { model.route(index) }

      model.settle(now)
    }

    for edit disk in model.disks {
      if not disk.queue.is_empty() { disk.worked += 1 }
    }

    now += 1
  }

  Expected { outcomes: model.outcomes, held_reads: model.held_reads, sources: model.sources }
}

fn Disk.is_finishing(self) -> Bool {
  not @queue.is_empty() and @worked == @habits.times[@served % @habits.times.size]
}

// Does all that can be done at this moment. A completion always goes first, and then the earliest
// read that can.
fn Model.settle(edit self, now: Int) {
  loop {
    if @disks.find_where(disk => disk.is_finishing()) is some(side) {
      @finish(side, now)
    } else if @waiting.find_where(index => not @allowed_sides(index).is_empty()) is some(at) {
      @route(@waiting.remove(at))
    } else {
      return
    }
  }
}

fn Model.finish(edit self, side: Int, now: Int) {
  edit disk = @disks[side]
  index = disk.queue.remove(0)
  disk.head =
    disk.habits.heads[disk.served % disk.habits.heads.size] else end_cylinder(@trace[index])
  disk.served += 1
  disk.worked = 0
  if @trace[index].operation is :read {
    @outcomes[index] = Outcome { served_by: :one(if side == 0 { :a } else { :b }), done: now }
    for other, source in @sources {
      if source == index { @outcomes[other] = @outcomes[index] }
    }
  } else if not @disks[1 - side].queue.has(index) {
    @outcomes[index] = Outcome { served_by: :both, done: now }
  }
}

// The half whose turn it is comes first.
fn Model.allowed_sides(self, index: Int) -> List<Int> {
  [1 - @last_reader, @last_reader].filter(side => {
    @disks[side].queue.all(
      queued => @trace[queued].operation is :read
        or not share_a_block(@trace[queued], @trace[index])
    )
  })
}

fn share_a_block(one: Access, other: Access) -> Bool {
  for block in one.block..one.block + one.count {
    if other.block <= block < other.block + other.count { return true }
  }

  false
}

fn Model.reads_in_flight(self) -> List<Int> {
  (@disks[0].queue + @disks[1].queue).filter(queued => @trace[queued].operation is :read)
}

fn Model.write(edit self, index: Int) {
  @overwritten += @reads_in_flight().filter(sent => share_a_block(@trace[sent], @trace[index]))
  for edit disk in @disks { disk.queue.push(index) }
}

fn Model.route(edit self, index: Int) {
  allowed = @allowed_sides(index)
  if @shares_reads and not allowed.is_empty() {
    for sent in @reads_in_flight() {
      is_same =
        @trace[sent].block == @trace[index].block and @trace[sent].count == @trace[index].count
      if is_same and not @overwritten.has(sent) {
        @sources[index] = sent
        return
      }
    }
  }

  side = allowed.min_by(side => if @policy is :predictive { @cost(side, index) } else { 0 }) else {
    @waiting.push(index)
    @held_reads += 1
    return
  }

  @last_reader = side
  @disks[@last_reader].queue.push(index)
}

fn Model.cost(self, side: Int, index: Int) -> Int {
  disk = @disks[side]
  head = if disk.queue.last() is some(last) { end_cylinder(@trace[last]) } else { disk.head }
  transfer = disk.queue.sum(queued => @trace[queued].count - 1) * 6_000 / 10
  disk.queue.size * (seek(33) + 3_000) + transfer + seek((head - @trace[index].cylinder).abs())
}

fn end_cylinder(access: Access) -> Int { (access.block + access.count - 1) / 10 }

fn seek(distance: Int) -> Int {
  if distance == 0 { 0 } else { 1_000 + (810_000 * distance).isqrt() }
}
