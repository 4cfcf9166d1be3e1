import ./trace { access }

type Near = Int where 0 <= it <= 20
data Extent { block: Near, further_blocks: Near }

fn Extent.has(self, block: Int) -> Bool { @block <= block <= @block + @further_blocks }

test "each request has its own slot, and places overlap when requests share a block" (
  extents: List<Extent>,
) {
  layout =
    Layout.of(extents.map(extent => access(0, :read, extent.block, 1 + extent.further_blocks)))
  for index, one in layout.places {
    expect layout.indexes[one.start] == index
    for other_index, other in layout.places {
      share_a_block = extents[index].has(extents[other_index].block)
        or extents[other_index].has(extents[index].block)
      expect (one.start < other.end and other.start < one.end) == share_a_block
    }
  }
}
