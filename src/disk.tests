const geometry = Geometry { cylinders: 10_000, blocks_per_cylinder: 1_000 }

test "blocks fill one cylinder after another" {
  expect geometry.cylinder_of(999) == 0
  expect geometry.cylinder_of(1_000) == 1
  expect geometry.cylinder_of(9_999_999) == 9_999
  expect geometry.cylinder_of(10_000_000) is none
}

test "a span may end on the disk's last block, and no later" {
  expect geometry.last_cylinder_of(Span { block: 992, count: 8 }) == 0
  expect geometry.last_cylinder_of(Span { block: 993, count: 8 }) == 1
  expect geometry.last_cylinder_of(Span { block: 9_999_992, count: 8 }) == 9_999
  expect geometry.last_cylinder_of(Span { block: 9_999_993, count: 8 }) is none
  expect geometry.last_cylinder_of(Span { block: Int.max_value(), count: 8 }) is none
}

test "seek times follow a square root" {
  expect geometry.seek_micros(7, 7) == 0
  expect geometry.seek_micros(7, 8) == 1_090
  expect geometry.seek_micros(2_500, 0) == 5_500
  expect geometry.seek_micros(0, 9_999) == 9_999
  expect geometry.typical_request_micros() == 9_195
}

test "the smallest and largest disks work" {
  expect Geometry { cylinders: 1, blocks_per_cylinder: 1 }.typical_request_micros() == 3_000

  largest = Geometry { cylinders: 1_000_000_000, blocks_per_cylinder: 1_000_000_000 }
  expect largest.cylinder_of(largest.blocks() - 1) == 999_999_999
  expect largest.seek_micros(0, 1) == 1_000
  expect largest.seek_micros(0, 999_999_999) == 9_999
}
