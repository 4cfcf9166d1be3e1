import ./disk { BlockCount }
import ./protocol { Operation }

// Each block has a cylinder and a slot to itself.
fn job(operation: Operation, block: Cylinder, count: BlockCount = 1, index: Int = 0) -> Job {
  Job {
    request: Request { index, sent: 0, operation, block, count },
    cylinder: block,
    last_cylinder: block + count - 1,
    place: Place { start: block, end: block + count },
  }
}

test "a block is out of date until the last of its writes is complete" {
  var queue = Queue.new(30, shares_reads: false)
  for each_job in [job(:write, 5), job(:read, 6), job(:write, 4, count: 2)] { queue.add(each_job) }
  expect queue.is_up_to_date(Place { start: 6, end: 7 })

  for _ in 0..3 {
    expect not queue.is_up_to_date(Place { start: 5, end: 6 })
    _ = queue.complete_first(5)
  }

  expect queue.is_up_to_date(Place { start: 5, end: 6 }) and queue.reach_of_writes(before: 30) == 0
}

test "a read is out of date if it shares any block with a write, and not if it's adjacent" {
  var queue = Queue.new(30, shares_reads: false)
  queue.add(job(:write, 5, count: 3))
  start = each(0..10)
  place = Place { start, end: start + each(1..10) }
  shares_a_block = [5, 6, 7].any(block => place.start <= block < place.end)
  expect queue.is_up_to_date(place) == not shares_a_block
}

test "the head is predicted at the last job, or where an idle half reported it" {
  var queue = Queue.new(30, shares_reads: false)
  expect queue.predicted_head() == 0

  queue.add(job(:read, 5))
  queue.add(job(:write, 9))
  expect queue.predicted_head() == 9
  expect queue.complete_first(5).request.block == 5
  expect queue.predicted_head() == 9

  _ = queue.complete_first(70)
  expect queue.predicted_head() == 70
}

test "a long job leaves the head on its last block, and counts until it's complete" {
  var queue = Queue.new(30, shares_reads: false)
  queue.add(job(:read, 5, count: 8))
  queue.add(job(:write, 20, count: 3))
  expect queue.predicted_head() == 22 and queue.further_blocks == 7 + 2

  _ = queue.complete_first(12)
  expect queue.further_blocks == 2
}

test "a read is found by exactly its blocks, until it's complete" {
  var queue = Queue.new(30, shares_reads: true)
  queue.add(job(:read, 5, count: 3, index: 1))
  queue.add(job(:read, 5, count: 2, index: 2))
  queue.add(job(:write, 9, index: 3))
  expect queue.find_read(Span { block: 5, count: 3 }) == 1
  expect queue.find_read(Span { block: 6, count: 2 }) is none
  expect queue.find_read(Span { block: 9, count: 1 }) is none

  _ = queue.complete_first(7)
  expect queue.find_read(Span { block: 5, count: 3 }) is none
  expect queue.find_read(Span { block: 5, count: 2 }) == 2
}
