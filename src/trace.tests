// Builds a request for other modules' tests, without parsing a line.
pub fn access(
  arrival: Micros,
  operation: Operation,
  block: Block,
  count: BlockCount = 1,
  blocks_per_cylinder: Int = 10,
) -> Access {
  Access {
    arrival,
    operation,
    block,
    count,
    cylinder: block / blocks_per_cylinder,
    last_cylinder: (block + count - 1) / blocks_per_cylinder,
  }
}

fn parse(text: Str) -> List<Access> {
  var trace = Trace.new(Geometry { cylinders: 10, blocks_per_cylinder: 10 })
  for line in text.lines() { trace.add_line(line) }
  trace.accesses
}

test "comments and blank lines are skipped, and times may tie" {
  expect parse("# a trace\n\n5 write 0\n  5\tread  99 # the last block\n") == [
    Access { arrival: 5, operation: :write, block: 0, count: 1, cylinder: 0, last_cylinder: 0 },
    Access { arrival: 5, operation: :read, block: 99, count: 1, cylinder: 9, last_cylinder: 9 },
  ]
}

test "a request may cover several blocks, up to the disk's last" {
  expect parse("5 read 85 15 # to the end") == [
    Access { arrival: 5, operation: :read, block: 85, count: 15, cylinder: 8, last_cylinder: 9 },
  ]
  expect parse("5 read 85 1") == parse("5 read 85")
}

test "a trace may be empty" { expect parse("").is_empty() }

table Mistake  | line: Str                      | problem: Problem {
  too_short    | "5 read"                       | :wrong_shape
  too_long     | "5 read 1 2 3"                 | :wrong_shape
  fraction     | "5.5 read 1"                   | :bad_time
  huge_time    | "9223372036854775808 read 1"   | :bad_time
  earlier      | "4 read 1"                     | :out_of_order
  unknown      | "5 trim 1"                     | :bad_operation
  negative     | "5 read -1"                    | :bad_block
  past_end     | "5 read 100"                   | :no_such_block
  no_blocks    | "5 read 1 0"                   | :bad_count
  backwards    | "5 read 1 -2"                  | :bad_count
  part_block   | "5 read 1 2.5"                 | :bad_count
  too_many     | "5 read 1 1000001"             | :bad_count
  huge_count   | "5 read 1 9223372036854775808" | :bad_count
  overhangs    | "5 read 93 8"                  | :runs_past_end
  far_too_long | "5 read 0 1000000"             | :runs_past_end
  huge_block   | "5 read 9223372036854775807 8" | :no_such_block
}

test "a mistake is reported with its line" {
  mistake = each(Mistake.all)
  expected = BadLine { line_number: 3, problem: mistake.problem }
  expect parse("5 read 0\n# note\n{mistake.line}") fails expected
}

test "a damaged line is refused or lies on the disk" (position: u8, new_byte: u8) {
  var line = copy each("15 write 42 # note", "15 write 42 50 # note").bytes
  line[Int(position) % line.size] = new_byte
  var trace = Trace.new(Geometry { cylinders: 10, blocks_per_cylinder: 10 })
  trace.add_line(line) catch _ { return }
  expect trace.accesses.all(found => found.block + found.count <= 100)
}
