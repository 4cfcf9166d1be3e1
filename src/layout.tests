type Near = Int where 0 <= it <= 20
data Extent { block: Near, extra_blocks: Near }

fn access(extent: Extent) -> Access {
  Access {
    arrival: 0,
    operation: :read,
    block: extent.block,
    count: 1 + extent.extra_blocks,
    cylinder: 0,
    last_cylinder: 0,
  }
}

fn Extent.has(self, block: Int) -> Bool { @block <= block <= @block + @extra_blocks }

test "each request has its own slot, and places overlap when requests share a block" (
  extents: List<Extent>,
) {
  layout = Layout.of(extents.map(extent => access(extent)))
  for index, one in layout.places {
    expect layout.indexes[one.start] == index
    for other_index, other in layout.places {
      share_a_block = extents[index].has(extents[other_index].block)
        or extents[other_index].has(extents[index].block)
      expect (one.start < other.end and other.start < one.end) == share_a_block
    }
  }
}
