// A row of heights, in which the highest of any stretch is found in logarithmic time.

// A segment tree. The row is the second half of `nodes`, and a node in the first half has the
// greater height of the two at twice its position. Node 0 isn't used.
pub type Peaks { pub readonly size: Size, nodes: List<Size> }
  claim @nodes.size == 2 * @size
  claim every node in 1..@size { @nodes[node] == max(@nodes[2 * node], @nodes[2 * node + 1]) }

// Every height starts at 0.
pub fn Peaks.new(size: Size) -> Peaks {
  claim result.size == size and every slot in 0..size { result.height(slot) == 0 }

  Peaks { size, nodes: List.filled(2 * size, Size(0)) }
}

pub fn Peaks.height(self, slot: Size) -> Size {
  require slot < @size

  @nodes[@size + slot]
}

pub fn Peaks.set(edit self, slot: Size, height: Size) {
  require slot < @size
  claim @size == old @size and @height(slot) == height
  claim every other in 0..@size { other == slot or @height(other) == (old self).height(other) }

  var node = @size + slot
  @nodes[node] = height
  while node > 1 {
    invariant every other in 1..@size {
      other == node / 2 or @nodes[other] == max(@nodes[2 * other], @nodes[2 * other + 1])
    }

    node /= 2
    greater = max(@nodes[2 * node], @nodes[2 * node + 1])
    if @nodes[node] == greater { return }
    @nodes[node] = greater
  }
}

// The greatest height in `from..to`, or 0 if that's empty. It's much quicker than `highest`.
pub fn Peaks.max_height(self, from: Size, to: Size) -> Size {
  require to <= @size
  claim every slot in from..to { @height(slot) <= result }
  claim result == 0 or any slot in from..to { @height(slot) == result }

  @max_of_nodes(@size + from, @size + to)
}

fn Peaks.max_of_nodes(self, from: Int, to: Int) -> Size {
  proved require to <= @nodes.size and (1 <= from or to <= from)
  claim every node in from..to { @nodes[node] <= result }
  claim result == 0 or any node in from..to { @nodes[node] == result }

  if from >= to { return 0 }
  max(max(@nodes[from], @nodes[to - 1]), @max_of_nodes((from + 1) / 2, to / 2))
}

// Returns a slot in `from..to` that's at least as high as all the others there.
pub fn Peaks.highest(self, from: Size, to: Size) -> Size {
  require from < to <= @size
  claim from <= result < to
  claim every slot in from..to { @height(slot) <= @height(result) }

  @highest_node(@size + from, @size + to) - @size
}

fn Peaks.highest_node(self, from: Int, to: Int) -> Int {
  proved require 1 <= from < to <= @nodes.size
  claim from <= result < to
  claim every node in from..to { @nodes[node] <= @nodes[result] }

  edge = @higher(from, to - 1)
  if to - from <= 2 { return edge }

  // Every node between the two edges has its parent in this range.
  parent = @highest_node((from + 1) / 2, to / 2)
  @higher(edge, @higher(2 * parent, 2 * parent + 1))
}

fn Peaks.higher(self, one: Int, other: Int) -> Int {
  if @nodes[one] >= @nodes[other] { one } else { other }
}
