import random
import ./disk { BlockCount }

fn Node.depth(self) -> Int {
  match self {
    :leaf(_) => 0
    :fork(fork) => 1 + max(fork.left.node.depth(), fork.right.node.depth())
  }
}

fn expect_same_answers(set: SpanSet, plain: [Span], edge: Int) {
  last = set.last_to_end(edge)
  starting_before = plain.filter(span => span.block < edge)
  expect last?.end() == starting_before.map(span => span.end()).max()
  if last is some(found) { expect starting_before.has(found) }

  first = set.first_to_end(edge)
  starting_after = plain.filter(span => span.block >= edge)
  expect first?.end() == starting_after.map(span => span.end()).min()
  if first is some(found) { expect starting_after.has(found) }
}

type Spread = Int where 1 <= it <= 300

// The set grows to many leaves, and then shrinks to nothing.
test "a set answers as a plain list does" (seed: Size, blocks: Spread, longest: Spread) {
  var rng = random.new(seed), set = SpanSet.new(), plain = List<Span>()
  for _ in 0..300 {
    span = Span { block: rng.below(blocks), count: 1 + rng.below(longest) }
    if rng.below(5) == 0 {
      set.remove(span)
      plain.retain(other => other != span)
    } else {
      set.add(span)
      plain.push_unique(span)
    }

    expect_same_answers(set, plain, rng.below(blocks + 1))
  }

  while not plain.is_empty() {
    set.remove(plain.swap_remove(rng.below(plain.size)))
    expect_same_answers(set, plain, rng.below(blocks + 1))
  }

  expect set.node is :leaf([])
}

table Pattern | first_block: Int | block_step: Int | count_step: Int {
  rising      | 0                | 8               | 0
  falling     | 1_000_000        | -8              | 0
  same_start  | 5                | 0               | 1
  nested      | 1_000_000        | -1              | 2
}

fn Pattern.span(self, index: Int) -> Span {
  Span { block: @first_block + index * @block_step, count: 1 + index * @count_step }
}

// Without balancing, it would be some 3,000 deep.
test "the tree stays shallow when spans come and go in order" {
  pattern = each(Pattern.all)
  var set = SpanSet.new()
  for index in 0..100_000 {
    set.add(pattern.span(index))
    if index % 2 == 0 { set.remove(pattern.span(index / 2)) }
  }

  expect set.node.depth() < 40
}
