// The shape and speed of one disk. The balancer's predictions and the built-in simulator share it.

// A length of simulated time, or a moment counted from the start of a replay.
pub type Micros = Int where 0 <= it

pub type Block = Int where 0 <= it

// How many blocks a request may cover.
pub type BlockCount = Int where 1 <= it <= 1_000_000

// `count` consecutive blocks, from `block` on.
pub data Span { block: Block, count: BlockCount }

// The block just after the span.
pub fn Span.end(self) -> Int { @block + @count }

spec fn Span.has(self, block: Int) -> Bool { @block <= block < @block + @count }

// Whether they share a block. Spans that are merely adjacent don't.
pub spec fn Span.overlaps(self, other: Span) -> Bool {
  @block < other.block + other.count and other.block < @block + @count
}

// These two limits keep every block's number within 64 bits.
pub type CylinderCount = Int where 1 <= it <= 1_000_000_000
pub type BlocksPerCylinder = Int where 1 <= it <= 1_000_000_000

pub type Cylinder = Int where 0 <= it < 1_000_000_000

pub proof fn overlapping_is_sharing_a_block(one: Span, other: Span) {
  claim every block: Block {
    if one.has(block) and other.has(block) { one.overlaps(other) }
  }

  claim if one.overlaps(other) {
    one.has(max(one.block, other.block)) and other.has(max(one.block, other.block))
  }
}

pub data Geometry { cylinders: CylinderCount, blocks_per_cylinder: BlocksPerCylinder }

pub const default_cylinders = 10_000
pub const default_blocks_per_cylinder = 1_000

// One turn of the platter, at 10,000 rpm.
pub const turn_micros = 6_000

// Any seek takes the time to settle, and crossing the whole disk adds the time to sweep.
const settle_micros = 1_000
const sweep_micros = 9_000

pub fn Geometry.blocks(self) -> Int { @cylinders * @blocks_per_cylinder }

// Returns none for a block past the end of the disk.
pub fn Geometry.cylinder_of(self, block: Block) -> Cylinder? {
  claim (result is none) == (block >= @cylinders * @blocks_per_cylinder)
  claim if result is some(found) {
    found * @blocks_per_cylinder <= block < (found + 1) * @blocks_per_cylinder
  }

  cylinder = block / @blocks_per_cylinder
  if cylinder < @cylinders { cylinder } else { none }
}

// The cylinder of the span's last block. Returns none if the span runs past the end of the disk.
pub fn Geometry.last_cylinder_of(self, span: Span) -> Cylinder? {
  claim (result is none) == (span.block + span.count > @cylinders * @blocks_per_cylinder)
  claim if result is some(found) {
    found * @blocks_per_cylinder < span.block + span.count <= (found + 1) * @blocks_per_cylinder
  }

  @cylinder_of(try span.block.checked_add(span.count - 1))
}

// An arm accelerates for much of a seek, so the time grows with the square root of the distance.
pub fn Geometry.seek_micros(self, from: Cylinder, to: Cylinder) -> Micros {
  claim (result == 0) == (from == to)

  if from == to { return 0 }
  distance = (from - to).abs()
  settle_micros + (sweep_micros * sweep_micros * distance / @cylinders).isqrt()
}

pub proof fn seeks_are_symmetric(geometry: Geometry, from: Cylinder, to: Cylinder) {
  claim geometry.seek_micros(from, to) == geometry.seek_micros(to, from)
}

pub proof fn farther_is_never_cheaper(
  geometry: Geometry,
  near: Cylinder,
  far: Cylinder,
  to: Cylinder,
) {
  require (near - to).abs() <= (far - to).abs()

  claim geometry.seek_micros(near, to) <= geometry.seek_micros(far, to)
}

// Two random cylinders are a third of the disk apart on average, and a block is half a turn away.
pub fn Geometry.typical_request_micros(self) -> Micros {
  claim result > 0

  @seek_micros(0, @cylinders / 3) + turn_micros / 2
}
