import ./ledger { ServedBy }
import ./protocol { Operation }

// Ten blocks to a cylinder.
const geometry = Geometry { cylinders: 100, blocks_per_cylinder: 10 }

// A half takes the times in `pace` for its requests, over and over.
type FakeHalf { pace: List<Micros>, served: Int = 0, inbox: Deque<Request> = Deque() }
type FakeHalves { a: FakeHalf, b: FakeHalf }

fn halves(pace_a: [Micros], pace_b: [Micros]) -> FakeHalves {
  FakeHalves { a: FakeHalf { pace: pace_a }, b: FakeHalf { pace: pace_b } }
}

FakeHalves is Halves {
  fn send(edit self, half: Half, request: Request) {
    edit fake = if half is :a { @a } else { @b }
    fake.inbox.push_back(request)
  }

  fn receive(edit self, half: Half) -> Halves.receive {
    edit fake = if half is :a { @a } else { @b }
    request = fake.inbox.pop_front() else panic("a real half would never answer")
    took = fake.pace[fake.served % fake.pace.size]
    fake.served += 1
    :completed(Completion { id: request.id, took, head: request.block / 10 })
  }
}

with Halves = halves([100], [300])

fn access(arrival: Micros, operation: Operation, block: Block) -> Access {
  Access { arrival, operation, block, cylinder: block / 10 }
}

fn outcome(served_by: ServedBy, done: Micros) -> Outcome { Outcome { served_by, done } }

test "an empty trace sends nothing" {
  expect run([], geometry, each(Policy.all)) == Run { outcomes: [], held_reads: 0 }
  expect Halves.send never called
}

test "a read waits for a write, and goes to the half that completes it first" {
  accesses = [access(0, :write, 5), access(10, :read, 5), access(20, :read, 5)]
  expect run(accesses, geometry, each(Policy.all)) == Run {
    outcomes: [outcome(:both, 300), outcome(:one(:a), 200), outcome(:one(:a), 300)],
    held_reads: 2,
  }
}

test "a read that arrives as one half completes the write doesn't wait"
    with Halves = halves([300], [100]) {
  expect run([access(0, :write, 5), access(100, :read, 5)], geometry, each(Policy.all))
    == Run { outcomes: [outcome(:both, 300), outcome(:one(:b), 200)], held_reads: 0 }
}

test "a waiting read also waits for a later write of its block" {
  accesses = [access(0, :write, 5), access(10, :read, 5), access(20, :write, 5)]
  expect run(accesses, geometry, each(Policy.all)).outcomes[1] == outcome(:one(:a), 300)
}

test "a waiting read doesn't hold up a read of another block" {
  accesses = [access(0, :write, 5), access(10, :read, 5), access(20, :read, 6)]
  expect run(accesses, geometry, :predictive).outcomes[2] == outcome(:one(:a), 200)
}

test "only the predictive policy keeps each head in its own region" {
  var spaced = List<Access>()
  for index, block in [0, 990, 991, 1] { spaced.push(access(index * 1_000, :read, block)) }
  (policy, expected) = each((Policy.predictive, "abba"), (Policy.alternating, "abab"))
  _ = run(spaced, geometry, policy)
  expect Halves.send.calls.map(call => call.args.half.name).join("") == expected
}

table Nonsense | completion: Completion                               | reason: Str {
  wrong_id     | Completion { id: 2, took: 1, head: 0 }               | "completed request 2 when 1 was next"
  off_disk     | Completion { id: 1, took: 1, head: 100 }             | "left its head on cylinder 100, which doesn't exist"
  endless      | Completion { id: 1, took: Int.max_value(), head: 0 } | "completed request 1 after the clock's last moment"
}

test "a completion that can't be right fails the run" {
  nonsense = each(Nonsense.all)
  Halves.receive.answer_next(:completed(nonsense.completion))
  expected = HalfFailed { half: :a, reason: nonsense.reason }
  expect run([access(1, :read, 0)], geometry, :predictive) fails expected
}

test "a half that doesn't answer fails the run" {
  Halves.receive.answer_next(each(:failed("died"), :timed_out, :canceled, :malformed))
  expect run([access(1, :read, 0)], geometry, :predictive) fails HalfFailed { half: :a, .. }
}
