import random
import ./disk { Block }
import ./ledger { ServedBy }
import ./model { Habits }
import ./protocol { Completion, HalfFailed, Operation }
import ./trace { access }

// Ten blocks to a cylinder.
const geometry = Geometry { cylinders: 100, blocks_per_cylinder: 10 }

type FakeHalf { habits: Habits, served: Int = 0, inbox: Deque<Request> = Deque() }
type FakeHalves { a: FakeHalf, b: FakeHalf }

fn halves(a: Habits, b: Habits) -> FakeHalves {
  FakeHalves { a: FakeHalf { habits: a }, b: FakeHalf { habits: b } }
}

fn steady(took: Int) -> Habits { Habits { times: [took] } }

FakeHalves is Halves {
  fn send(edit self, half: Half, request: Request) {
    edit fake = if half is :a { @a } else { @b }
    fake.inbox.push_back(request)
  }

  fn receive(edit self, half: Half) -> Halves.receive {
    edit fake = if half is :a { @a } else { @b }
    request = fake.inbox.pop_front() else panic("a real half would never answer")
    Habits { times, heads } = fake.habits
    took = times[fake.served % times.size]
    head = heads[fake.served % heads.size] else ((request.block + request.count - 1) / 10)
    fake.served += 1
    :completed(Completion { index: request.index, took, head })
  }
}

with Halves = halves(steady(100), steady(300))

fn run_unshared(accesses: [Access], policy: Policy) -> Run {
  run(accesses, geometry, policy, shares_reads: false)
}

fn outcome(served_by: ServedBy, done: Micros) -> Outcome { Outcome { served_by, done } }

test "an empty trace sends nothing" {
  expect run_unshared([], each(Policy.all)) == Run { outcomes: [], held_reads: 0, shares: Map() }
  expect Halves.send never called
}

test "a read waits for a write, and goes to the half that completes it first" {
  accesses = [access(0, :write, 5), access(10, :read, 5), access(20, :read, 5)]
  expect run_unshared(accesses, each(Policy.all)) == Run {
    outcomes: [outcome(:both, 300), outcome(:one(:a), 200), outcome(:one(:a), 300)],
    held_reads: 2,
    shares: Map(),
  }
}

test "a read that arrives as one half completes the write doesn't wait"
    with Halves = halves(steady(300), steady(100)) {
  expect run_unshared([access(0, :write, 5), access(100, :read, 5)], each(Policy.all))
    == Run { outcomes: [outcome(:both, 300), outcome(:one(:b), 200)], held_reads: 0, shares: Map() }
}

test "a waiting read also waits for a later write of its block" {
  accesses = [access(0, :write, 5), access(10, :read, 5), access(20, :write, 5)]
  expect run_unshared(accesses, each(Policy.all)).outcomes[1] == outcome(:one(:a), 300)
}

test "reads that are released in the same microsecond keep the trace's order"
    with Halves = halves(Habits { times: [100, 0, 10, 10] }, steady(300)) {
  accesses = [access(0, :write, 5), access(0, :write, 6), access(1, :read, 6), access(2, :read, 5)]
  expect run_unshared(accesses, each(Policy.all)).outcomes[2..]
    == [outcome(:one(:a), 110), outcome(:one(:a), 120)]
}

test "a released read may go to any half that completes the write in that microsecond"
    with Halves = halves(Habits { times: [100, 0, 10] }, steady(100)) {
  // Both halves complete the write at 100, and by then it's a's turn again.
  accesses = [access(0, :read, 7), access(0, :write, 5), access(1, :read, 5), access(2, :read, 8)]
  expect run_unshared(accesses, :alternating).outcomes[2] == outcome(:one(:a), 110)
}

test "a waiting read doesn't hold up a read of another block" {
  accesses = [access(0, :write, 5), access(10, :read, 5), access(20, :read, 6)]
  expect run_unshared(accesses, :predictive).outcomes[2] == outcome(:one(:a), 200)
}

test "a read waits for every write that overlaps it, even a later one, and is held once" {
  accesses = [
    access(0, :write, 3, count: 3),
    access(0, :write, 9, count: 4),
    access(10, :read, 5, count: 5),
    access(150, :write, 7),
  ]

  found = run_unshared(accesses, each(Policy.all))
  expect found.outcomes[2] == outcome(:one(:a), 400) and found.held_reads == 1
}

test "a read that's merely adjacent to two writes doesn't wait" {
  accesses = [
    access(0, :write, 3, count: 2),
    access(0, :write, 9, count: 4),
    access(10, :read, 5, count: 4),
  ]

  expect run_unshared(accesses, each(Policy.all)).held_reads == 0
}

test "one write releases reads of different blocks in the trace's order, past one that waits on" {
  accesses = [
    access(0, :write, 10, count: 30),
    access(0, :write, 20),
    access(1, :read, 39, count: 5),
    access(2, :read, 15, count: 6),
    access(3, :read, 0, count: 11),
  ]

  expect run_unshared(accesses, each(Policy.all)).outcomes[2..]
    == [outcome(:one(:a), 300), outcome(:one(:a), 500), outcome(:one(:a), 400)]
}

test "only the predictive policy keeps each head in its own region" {
  var spaced = List<Access>()
  for index, block in [0, 990, 991, 1] { spaced.push(access(index * 1_000, :read, block)) }
  (policy, expected) = each((Policy.predictive, "abba"), (Policy.alternating, "abab"))
  _ = run_unshared(spaced, policy)
  expect Halves.send.calls.map(call => call.args.half.name).join("") == expected
}

test "a busy half is judged by its last block, and a read by its first" {
  // Both queues are as dear. Half a's ends on cylinder 51, and half b's on 52.
  (block, expected) = each((519, Half.a), (520, Half.b))
  accesses = [
    access(0, :read, 509, count: 2),
    access(0, :read, 519, count: 2),
    access(1, :read, block, count: 2),
  ]

  expect run_unshared(accesses, :predictive).outcomes[2].served_by == :one(expected)
}

test "an idle half is judged by where it said that its head was"
    with Halves = halves(Habits { times: [100], heads: [99] }, steady(100)) {
  // Half a serves cylinder 0 and then parks on 99, so it's the nearer to 99 and the farther from 0.
  (block, expected) = each((990, Half.a), (0, Half.b))
  accesses = [access(0, :write, 1), access(1_000, :read, 0), access(2_000, :read, block)]
  expect run_unshared(accesses, :predictive).outcomes[1..]
    == [outcome(:one(:b), 1_100), outcome(:one(expected), 2_100)]
}

fn run_sharing(accesses: [Access]) -> Run {
  run(accesses, geometry, each(Policy.all), shares_reads: true)
}

fn indexes_sent() -> List<Int> { Halves.send.calls.map(call => call.args.request.index) }

test "a read shares the answer of the same read until that's complete, and takes no turn" {
  found = run_sharing([access(0, :read, 5), access(99, :read, 5), access(100, :read, 5)])
  expect found.outcomes == [outcome(:one(:a), 100), outcome(:one(:a), 100), outcome(:one(:b), 400)]
  expect found.shares == Map.of_pairs([(Size(1), Share { source: 0, half: :a, at: 99 })])
  expect indexes_sent() == [0, 2]
}

test "a read doesn't share an answer that a write has made stale"
    with Halves = halves(steady(300), steady(100)) {
  // Half b completes the write at 110, while half a is still on the first read.
  arrival = each(20, 110)
  found = run_sharing([
    access(0, :read, 5, count: 3),
    access(10, :write, each(5, 7)),
    access(arrival, :read, 5, count: 3),
    access(120, :read, 5, count: 3),
  ])

  expect found.outcomes[2..] == [outcome(:one(:b), 210), outcome(:one(:b), 210)]
  expect indexes_sent() == [0, 1, 1, 2]
}

test "a write of other blocks doesn't stop a read from sharing" {
  found = run_sharing([access(0, :read, 5), access(10, :write, each(4, 6)), access(20, :read, 5)])
  expect found.outcomes[2] == outcome(:one(:a), 100) and found.held_reads == 0
}

test "a read that has shared doesn't wait for a later write" {
  found = run_sharing([access(0, :read, 5), access(10, :read, 5), access(10, :write, 5)])
  expect found.outcomes[1] == outcome(:one(:a), 100) and found.held_reads == 0
}

test "a read that takes no time is complete before the next could share it"
    with Halves = halves(Habits { times: [100, 0, 10] }, steady(300)) {
  found = run_sharing([
    access(0, :write, 5),
    access(1, :read, 5),
    access(2, :read, 5),
    access(3, :read, 5),
  ])

  expect found.outcomes[1..]
    == [outcome(:one(:a), 100), outcome(:one(:a), 110), outcome(:one(:a), 110)]
  expect found.held_reads == 3 and indexes_sent() == [0, 0, 1, 2]
}

table Nonsense | completion: Completion                                  | reason: Str {
  wrong_id     | Completion { index: 1, took: 1, head: 0 }               | "completed request 2 when 1 was next"
  off_disk     | Completion { index: 0, took: 1, head: 100 }             | "left its head on cylinder 100, which doesn't exist"
  endless      | Completion { index: 0, took: Int.max_value(), head: 0 } | "completed request 1 after the clock's last moment"
}

// Replays a first request that reaches this half, which gives this answer. Half b is only reached
// by a write, which half a completes properly.
fn run_with_answer(half: Half, answer: Halves.receive) -> Run {
  if half is :b {
    Halves.receive.answer_next(:completed(Completion { index: 0, took: 1, head: 0 }))
  }

  Halves.receive.answer_next(answer)
  run_unshared([access(1, if half is :a { :read } else { :write }, 0)], :predictive)
}

test "a completion that can't be right fails the run" {
  nonsense = each(Nonsense.all)
  half = each(Half.all)
  expected = HalfFailed { half, reason: nonsense.reason }
  expect run_with_answer(half, :completed(nonsense.completion)) fails expected
}

test "a half that doesn't answer fails the run" {
  half = each(Half.all)
  answer: Halves.receive = each(:failed("died"), :timed_out, :canceled, :malformed)
  expected = HalfFailed {
    half,
    reason: if answer is :failed(_) { "died" } else { "didn't answer" },
  }

  expect run_with_answer(half, answer) fails expected
}

// Generated traces use few blocks and short times, so that requests overlap and tie.
table Spot     | block: Block {
  first        | 0
  beside_first | 1
  near_first   | 4
  before_edge  | 8
  middle       | 400
  last         | 999
}

type Tick = Int where 0 <= it <= 6
type Length = Int where 1 <= it <= 12
data Step { gap: Tick, operation: Operation, spot: Spot, count: Length? }

// Searching the recorded calls is slow, so the tests that do it take short traces.
type FewSteps = List<Step> where it.size <= 24

// How a half serves one request. It may leave its head anywhere, and not only where it was sent.
data Service { took: Tick, strays_to: Head? }
type Head = Int where 0 <= it < 100
type Pace = List<Service> where it.size > 0

fn habits(pace: Pace) -> Habits {
  Habits {
    times: pace.map(service => Int(service.took)),
    heads: pace.map(service => service.strays_to.map(head => Int(head))),
  }
}

fn trace_of(steps: [Step]) -> List<Access> {
  var accesses = List<Access>(), now = 0
  for step in steps {
    now += step.gap / 2
    count = min(step.count else 1, geometry.blocks() - step.spot.block)
    accesses.push(access(now, step.operation, step.spot.block, count))
  }

  accesses
}

// Works out, from the recorded calls alone, when a half completed a request.
fn completion_time(half: Half, index: Int) -> Int? {
  sends = Halves.send.calls.filter(call => call.args.half == half)
  var time = 0
  for position, answer in Halves.receive.calls.filter(call => call.args.half == half) {
    some(:completed(completion)) = answer.result else return none
    time = max(time, sends[position].args.request.sent) + completion.took
    if completion.index == index { return time }
  }

  none
}

test "a half has completed a block's writes before a read of it reaches that half" (
  steps: FewSteps,
  policy: Policy,
  pace_a: Pace,
  pace_b: Pace,
) {
  with Halves = halves(habits(pace_a), habits(pace_b)) {
    _ = run_unshared(trace_of(steps), policy)
    expect before Halves.send(half, request) {
      request.operation is :write or Halves.send.calls.all(call => {
        earlier = call.args.request
        earlier.operation is :read
          or earlier.block + earlier.count <= request.block
          or request.block + request.count <= earlier.block
          or (completion_time(half, earlier.index) is some(time) and time <= request.sent)
      })
    }
  }
}

test "a read is served whole and once, and a write ends with the slower half" (
  steps: FewSteps,
  policy: Policy,
  pace_a: Pace,
  pace_b: Pace,
) {
  with Halves = halves(habits(pace_a), habits(pace_b)) {
    accesses = trace_of(steps)
    outcomes = run_unshared(accesses, policy).outcomes
    expect outcomes.size == steps.size
    for index, step in steps {
      sent_to = Halves.send.calls
        .filter(call => call.args.request.index == index)
        .map(call => call.args.half)
      done = sent_to.filter_map(half => completion_time(half, index)).max()
      expect outcomes[index].done == done
      expect Halves.send.calls.all(
        call => call.args.request.index != index
          or call.args.request.span() == accesses[index].span()
      )
      match outcomes[index].served_by {
        :one(half) => expect step.operation is :read and sent_to == [half]
        :both => expect step.operation is :write and sent_to == [:a, :b]
      }
    }
  }
}

test "a read that shares gets an answer that was asked for after its writes were complete" (
  steps: FewSteps,
  policy: Policy,
  pace_a: Pace,
  pace_b: Pace,
) {
  with Halves = halves(habits(pace_a), habits(pace_b)) {
    // Every other step is repeated, so that many reads come twice, some with a write in between.
    accesses = trace_of(steps.chunks(2).list().flat_map(pair => pair + [pair[0]]))
    found = run(accesses, geometry, policy, shares_reads: true)
    for index, share in found.shares {
      expect not indexes_sent().has(index)
      [call] = Halves.send.calls.filter(call => call.args.request.index == share.source)
        else panic("the source is sent once")
      (half, sent) = (call.args.half, call.args.request)
      expect sent.operation is :read and sent.span() == accesses[index].span()
      expect found.outcomes[index].served_by == :one(half)
      expect found.outcomes[index].done == completion_time(half, sent.index)
      for earlier_index, earlier in accesses[..index] {
        expect earlier.operation is :read
          or earlier.block + earlier.count <= sent.block
          or sent.block + sent.count <= earlier.block
          or (completion_time(half, earlier_index) is some(time) and time <= sent.sent)
      }
    }
  }
}

test "a replay matches the slow model" (
  steps: List<Step>,
  policy: Policy,
  pace_a: Pace,
  pace_b: Pace,
) {
  expect_as_model(trace_of(steps), policy, habits(pace_a), habits(pace_b))
}

// Many different writes are queued at once, and many different reads are waiting.
test "an overloaded replay matches the slow model" (seed: Size, policy: Policy) {
  var rng = random.new(seed), accesses = List<Access>()
  for index in 0..160 {
    operation: Operation = if rng.below(2) == 0 { :read } else { :write }
    accesses.push(access(index / 8, operation, rng.below(100), count: 1 + rng.below(12)))
  }

  expect_as_model(accesses, policy, steady(1 + rng.below(2)), steady(1 + rng.below(2)))
}

// The same few reads come again and again, between rare writes, and one half falls far behind.
test "a replay of repeated reads matches the slow model" (seed: Size, policy: Policy) {
  var rng = random.new(seed), accesses = List<Access>()
  for index in 0..80 {
    operation: Operation = if rng.below(6) == 0 { :write } else { :read }
    accesses.push(access(index, operation, 8 + rng.below(3), count: 1 + rng.below(2)))
  }

  expect_as_model(accesses, policy, steady(rng.below(8)), steady(rng.below(8)))
}

fn expect_as_model(accesses: [Access], policy: Policy, a: Habits, b: Habits) {
  shares_reads = each(false, true)
  with Halves = halves(a, b) {
    found = run(accesses, geometry, policy, shares_reads)
    expected = model.run(accesses, policy, shares_reads, a, b)
    expect found.outcomes.map(outcome => some(outcome)) == expected.outcomes
    expect found.held_reads == expected.held_reads
    for index, source in expected.sources { expect found.shares.get(index)?.source == source }
  }
}
