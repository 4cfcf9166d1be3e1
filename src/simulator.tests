const geometry = Geometry { cylinders: 10_000, blocks_per_cylinder: 1_000 }

test "a request takes a seek, a wait for its block and a transfer" {
  var simulator = Simulator.new(geometry, :a)

  // The seek takes 5,500, and block 0 comes round at 6,000.
  expect simulator.answer("1 0 read 2500000") == "1 6006 2500\n"
}

test "the next block follows at once if it's queued, and otherwise takes a turn" {
  var simulator = Simulator.new(geometry, :a)
  expect simulator.answer("1 0 write 0") == "1 6 0\n"
  expect simulator.answer("2 0 read 1") == "2 6 0\n"
  expect simulator.answer("3 13 read 2") == "3 6005 0\n"
}

test "a cylinder that's read in order takes one turn, even if its blocks don't divide that" {
  sectors = each(1, 7, 7_001)
  var simulator = Simulator.new(Geometry { cylinders: 1, blocks_per_cylinder: sectors }, :a)
  var total = 0
  for block in 0..sectors {
    request = Request { index: block, sent: 0, operation: :read, block, count: 1 }
    total += simulator.serve(request).took
  }

  expect total == turn_micros
}

test "a block that has just passed takes a turn, even if it passes in under a microsecond" {
  var simulator = Simulator.new(Geometry { cylinders: 1, blocks_per_cylinder: 16_065 }, :a)
  expect simulator.answer("1 0 write 6") == "1 2 0\n"
  expect simulator.answer("2 0 read 6") == "2 6000 0\n"
}

test "half b is half a turn ahead" {
  var simulator = Simulator.new(geometry, :b)
  expect simulator.answer("1 0 read 0") == "1 3006 0\n"
}

test "a request that can't be served is refused" {
  var simulator = Simulator.new(geometry, :a)
  expect simulator.answer("hello") fails :malformed
  expect simulator.answer("1 0 read 10000000") fails :no_such_block
  expect simulator.answer("1 9223372036854775807 read 0") fails :clock_overflow
  expect simulator.answer("1 0 read 5 0") fails :malformed
  expect simulator.answer("1 0 read 5 1000001") fails :malformed
  expect simulator.answer("1 0 read 9999993 8") fails :runs_past_end
  expect simulator.answer("1 0 read 9223372036854775807 8") fails :no_such_block
  expect simulator.answer("1 9223372036854000000 read 0 1000000") fails :clock_overflow
}

test "a request takes its seek and under two turns" (
  shape: Geometry,
  half: Half,
  sent: Size,
  n: Size,
) {
  var simulator = Simulator.new(shape, half)
  block = n % shape.blocks()
  completion = simulator.serve(Request { index: 0, sent, operation: :read, block, count: 1 })
  seek = shape.seek_micros(0, completion.head)
  expect completion.head == block / shape.blocks_per_cylinder
  expect seek <= completion.took < seek + 2 * turn_micros
}

// Generated requests crowd onto a few neighboring blocks, and most find the disk still busy.
type Few = Int where 0 <= it <= 3
data Visit { gap: Few, gap_unit: GapUnit, cylinder: Few, past_first: Few }

table GapUnit | micros: Int {
  queued      | 0
  microsecond | 1
  half_turn   | 3_000
}

// This numbers every block that ever passes under a head, from the first turn on. A request is
// served by the first pass of its block that's later than the previous request's and that the arm
// is in time for.
test "each request is served the next time that its block comes round" (
  sectors: disk.BlocksPerCylinder,
  first_sector: Size,
  half: Half,
  visits: List<Visit>,
) {
  shape = Geometry { cylinders: 4, blocks_per_cylinder: each(sectors, 1_000, 6_001, 16_065) }
  per_turn = shape.blocks_per_cylinder
  lead = if half is :a { 0 } else { 3_000 }
  var simulator = Simulator.new(shape, half)
  var sent = 0, done = 0, last_pass = -1, head: Cylinder = 0
  for index, visit in visits {
    sent += visit.gap * visit.gap_unit.micros
    started = max(sent, done)
    arm_ready = started + shape.seek_micros(head, visit.cylinder)
    sector = (first_sector + visit.past_first) % per_turn
    var pass = sector
    while pass <= last_pass or pass * 6_000 / per_turn - lead < arm_ready { pass += per_turn }

    done = (pass + 1) * 6_000 / per_turn - lead
    last_pass = pass
    head = visit.cylinder
    block = head * per_turn + sector
    request = Request { index, sent, operation: :read, block, count: 1 }
    expect simulator.serve(request) == Completion { index, took: done - started, head }
  }
}

// On the smallest disks, a seek to the next cylinder takes more than a turn.
type Tiny = Int where 1 <= it <= 5
type Short = Int where 1 <= it <= 40
data Sweep { gap: Few, gap_unit: GapUnit, cylinder: Few, before_edge: Few, count: Short }

// Sends the blocks at one moment, as a request each, and adds up their times.
fn Simulator.serve_one_by_one(edit self, request: Request) -> Completion {
  var took = 0
  for block in request.block..request.block + request.count {
    took += @serve(Request { ..request, block, count: 1 }).took
  }

  Completion { index: request.index, took, head: @head }
}

test "a request takes as long as its blocks one by one, and leaves the disk in the same state" (
  any_shape: Geometry,
  tiny: Tiny,
  half: Half,
  sweeps: List<Sweep>,
) {
  shape = Geometry {
    cylinders: each(any_shape.cylinders, tiny),
    blocks_per_cylinder: each(any_shape.blocks_per_cylinder, tiny, 7, 16_065),
  }

  var whole = Simulator.new(shape, half), in_pieces = Simulator.new(shape, half), sent = 0
  for sweep in sweeps {
    sent += sweep.gap * sweep.gap_unit.micros
    block =
      (sweep.cylinder * shape.blocks_per_cylinder - sweep.before_edge).floor_mod(shape.blocks())
    count = min(sweep.count, shape.blocks() - block)
    request = Request { index: 0, sent, operation: :read, block, count }
    expect whole.serve(request) == in_pieces.serve_one_by_one(request)
    expect whole == in_pieces
  }
}

test "so does the longest request" {
  shape = Geometry { cylinders: 2_000_000, blocks_per_cylinder: each(1, 1_000, 16_065) }
  var whole = Simulator.new(shape, :b), in_pieces = Simulator.new(shape, :b)
  request = Request { index: 0, sent: 17, operation: :write, block: 123, count: 1_000_000 }
  expect whole.serve(request) == in_pieces.serve_one_by_one(request)
  expect whole == in_pieces
}
