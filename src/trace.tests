fn parse(text: Str) -> List<Access> {
  var trace = Trace.new(Geometry { cylinders: 10, blocks_per_cylinder: 10 })
  for line in text.lines() { trace.add_line(line) }
  trace.accesses
}

test "comments and blank lines are skipped, and times may tie" {
  expect parse("# a trace\n\n5 write 0\n  5\tread  99 # the last block\n") == [
    Access { arrival: 5, operation: :write, block: 0, count: 1, cylinder: 0, last_cylinder: 0 },
    Access { arrival: 5, operation: :read, block: 99, count: 1, cylinder: 9, last_cylinder: 9 },
  ]
}

test "a trace may be empty" { expect parse("").is_empty() }

table Mistake | line: Str                    | problem: Problem {
  too_short   | "5 read"                     | :wrong_shape
  too_long    | "5 read 1 2"                 | :wrong_shape
  fraction    | "5.5 read 1"                 | :bad_time
  huge_time   | "9223372036854775808 read 1" | :bad_time
  earlier     | "4 read 1"                   | :out_of_order
  unknown     | "5 trim 1"                   | :bad_operation
  negative    | "5 read -1"                  | :bad_block
  past_end    | "5 read 100"                 | :no_such_block
}

test "a mistake is reported with its line" {
  mistake = each(Mistake.all)
  expected = BadLine { line_number: 3, problem: mistake.problem }
  expect parse("5 read 0\n# note\n{mistake.line}") fails expected
}

test "a damaged line is refused or lies on the disk" (position: u8, new_byte: u8) {
  var line = copy "15 write 42 # note".bytes
  line[Int(position) % line.size] = new_byte
  var trace = Trace.new(Geometry { cylinders: 10, blocks_per_cylinder: 10 })
  trace.add_line(line) catch _ { return }
  expect trace.accesses.all(access => access.block < 100)
}
