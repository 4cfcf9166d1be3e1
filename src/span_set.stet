// A set of spans that can be searched by where they start and end. Its costs grow with the
// logarithm of its size, and not with the spans' lengths.
//
// It's a search tree in order of first block, where each subtree knows which of its spans end first
// and last. It's kept balanced as a treap, with a hash of each pivot for its priority.
import splitmix
import ./disk { Span }

// Scanning a short list is quicker than following pointers.
const max_leaf_size = 32

pub type SpanSet { node: Node, extremes: Extremes? }

type Node = leaf(List<Span>) | fork(Box<Fork>)

// The spans that precede `pivot` are on the left, and the rest are on the right.
type Fork { left: SpanSet, pivot: Span, right: SpanSet }

data Extremes { first_to_end: Span, last_to_end: Span }

pub fn SpanSet.new() -> SpanSet { set_of(:leaf([])) }

pub fn SpanSet.add(edit self, span: Span) {
  @node.add(span)
  @extremes = merged(@extremes, Extremes { first_to_end: span, last_to_end: span })
}

pub fn SpanSet.remove(edit self, span: Span) {
  @node.remove(span)
  @extremes = @node.extremes()
}

// Of the spans that start before block `limit`, returns one that ends last.
pub fn SpanSet.last_to_end(self, limit: Int) -> Span? {
  overall = try @extremes?.last_to_end
  if overall.block < limit { return overall }

  match @node {
    :leaf(spans) => {
      var best: Span? = none
      for span in spans {
        if span.block < limit { best = later(best, span) }
      }

      best
    }
    :fork(fork) if limit <= fork.pivot.block => fork.left.last_to_end(limit)
    :fork(fork) => later(fork.left.extremes?.last_to_end, fork.right.last_to_end(limit))
  }
}

// Of the spans that start at block `from` or later, returns one that ends first.
pub fn SpanSet.first_to_end(self, from: Int) -> Span? {
  overall = try @extremes?.first_to_end
  if overall.block >= from { return overall }

  match @node {
    :leaf(spans) => {
      var best: Span? = none
      for span in spans {
        if span.block >= from { best = earlier(best, span) }
      }

      best
    }
    :fork(fork) if from > fork.pivot.block => fork.right.first_to_end(from)
    :fork(fork) => earlier(fork.left.first_to_end(from), fork.right.extremes?.first_to_end)
  }
}

fn set_of(take node: Node) -> SpanSet {
  extremes = node.extremes()
  SpanSet { node, extremes }
}

fn Node.add(edit self, span: Span) {
  match edit self {
    :leaf(spans) => {
      spans.push_unique(span)
      if spans.size > max_leaf_size { self = split(spans) }
    }
    :fork(fork) => {
      fork.side_for(span).add(span)
      if fork.left.outranks(fork.pivot) {
        fork.rotate_right()
      } else if fork.right.outranks(fork.pivot) {
        fork.rotate_left()
      }
    }
  }
}

fn Node.remove(edit self, span: Span) {
  match edit self {
    :leaf(spans) => spans.retain(other => other != span)
    :fork(fork) => {
      fork.side_for(span).remove(span)
      if fork.left.extremes is none {
        self = take_node(edit fork.right)
      } else if fork.right.extremes is none {
        self = take_node(edit fork.left)
      }
    }
  }
}

fn Node.extremes(self) -> Extremes? {
  match self {
    :leaf(spans) => {
      var found: Extremes? = none
      for span in spans {
        found = merged(found, Extremes { first_to_end: span, last_to_end: span })
      }

      found
    }
    :fork(fork) => merged(fork.left.extremes, fork.right.extremes)
  }
}

fn split(spans: [Span]) -> Node {
  pivot = spans.sorted_by(span => (span.block, span.count))[spans.size / 2]
  left = set_of(:leaf(spans.filter(span => precedes(span, pivot))))
  right = set_of(:leaf(spans.filter(span => not precedes(span, pivot))))
  :fork(Box.of(Fork { left, pivot, right }))
}

fn Fork.side_for(self, span: Span) -> edit SpanSet {
  if precedes(span, @pivot) { @left } else { @right }
}

// Lifts the left side's pivot above this one.
fn Fork.rotate_right(edit self) {
  :fork(child) = take_node(edit @left) else panic("only a fork is lifted")
  Fork { left, pivot, right } = take child.value
  lowered = Fork { left: right, pivot: @pivot, right: replace(edit @right, SpanSet.new()) }
  self = Fork { left, pivot, right: set_of(:fork(Box.of(lowered))) }
}

// Lifts the right side's pivot above this one.
fn Fork.rotate_left(edit self) {
  :fork(child) = take_node(edit @right) else panic("only a fork is lifted")
  Fork { left, pivot, right } = take child.value
  lowered = Fork { left: replace(edit @left, SpanSet.new()), pivot: @pivot, right: left }
  self = Fork { left: set_of(:fork(Box.of(lowered))), pivot, right }
}

// Leaves the set empty.
fn take_node(edit set: SpanSet) -> Node { replace(edit set, SpanSet.new()).node }

fn SpanSet.outranks(self, pivot: Span) -> Bool {
  @node is :fork(fork) and priority(fork.pivot) > priority(pivot)
}

fn priority(pivot: Span) -> u64 {
  splitmix.mix(splitmix.mix(u64(pivot.block)) ^ u64(pivot.count))
}

fn precedes(span: Span, other: Span) -> Bool {
  span.block < other.block or (span.block == other.block and span.count < other.count)
}

fn merged(one: Extremes?, other: Extremes?) -> Extremes? {
  a = one else return other
  b = other else return one
  Extremes {
    first_to_end: try earlier(a.first_to_end, b.first_to_end),
    last_to_end: try later(a.last_to_end, b.last_to_end),
  }
}

// Whichever ends first.
fn earlier(one: Span?, other: Span?) -> Span? {
  a = one else return other
  b = other else return one
  if a.end() <= b.end() { a } else { b }
}

// Whichever ends last.
fn later(one: Span?, other: Span?) -> Span? {
  a = one else return other
  b = other else return one
  if a.end() >= b.end() { a } else { b }
}
