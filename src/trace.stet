// Reads a trace, which has a line such as "1500 read 42" or "1500 read 42 8" for each request.
import ./disk { Block, BlockCount, Cylinder, Geometry, Micros, Span }
import ./protocol { Operation }

// One request of a trace.
pub data Access {
  arrival: Micros,
  operation: Operation,
  block: Block,
  count: BlockCount,
  // Where its first and last blocks are.
  cylinder: Cylinder,
  last_cylinder: Cylinder,
}

pub fn Access.span(self) -> Span { Span { block: @block, count: @count } }

pub table Problem | message: LogLine {
  carriage_return | "a carriage return may only come at the end of a line"
  wrong_shape     | "expected TIME read|write BLOCK [COUNT]"
  bad_time        | "the time has to be a whole number of microseconds, from 0 and below 2^63"
  out_of_order    | "the time is earlier than the previous request's"
  bad_operation   | "the operation has to be read or write"
  bad_block       | "the block has to be a whole number, from 0 and below 2^63"
  no_such_block   | "the block is past the end of the disk (see --cylinders)"
  bad_count       | "the count has to be a whole number, from 1 to 1,000,000"
  runs_past_end   | "the request runs past the end of the disk (see --cylinders)"
}

pub data BadLine { line_number: Int, problem: Problem }

// Whether the accesses are in order of arrival, and each names the cylinders of its first and
// last blocks.
pub spec fn is_valid(accesses: [Access], geometry: Geometry) -> Bool {
  (every later in 1..accesses.size { accesses[later - 1].arrival <= accesses[later].arrival })
    and (every access in accesses { geometry.cylinder_of(access.block) == access.cylinder })
    and (every access in accesses {
      geometry.last_cylinder_of(access.span()) == access.last_cylinder
    })
}

// A trace as far as it has been read.
pub type Trace {
  pub readonly geometry: Geometry,
  pub readonly accesses: List<Access> = [],
  lines_read: Int = 0,
}
  claim is_valid(@accesses, @geometry)

pub fn Trace.new(geometry: Geometry) -> Trace { Trace { geometry } }

pub fn Trace.add_line(edit self, line: [u8]) {
  // A line adds at most one request, and leaves the earlier ones alone.
  claim (old @accesses).is_prefix_of(@accesses) and @accesses.size <= old @accesses.size + 1

  // An editor shows what follows a CR as another line, so in a line that's accepted, only CRs do.
  claim if succeeds {
    every at in 1..line.size { line[at - 1] != '\r' or line[at] == '\r' }
  }

  @lines_read += 1
  if line.trim_end_chars("\r").has('\r') {
    fail BadLine { line_number: @lines_read, problem: :carriage_return }
  }

  (content, _comment) = line.cut('#')
  if content.trim().is_empty() { return }

  earliest = @accesses.last()?.arrival else 0
  access = parse_access(content, @geometry, earliest) catch problem {
    fail BadLine { line_number: @lines_read, problem }
  }

  @accesses.push(access)
}

fn parse_access(content: [u8], geometry: Geometry, earliest: Micros) -> Access {
  text = content.utf8() else fail Problem.wrong_shape
  words = text.words().list()
  if words.size > 4 { fail Problem.wrong_shape }
  [time, name, number, ..] = words else fail Problem.wrong_shape
  arrival = time.parse_digits(10) else fail Problem.bad_time
  if arrival < earliest { fail Problem.out_of_order }
  operation = Operation.from_name(name) else fail Problem.bad_operation
  block = number.parse_digits(10) else fail Problem.bad_block
  cylinder = geometry.cylinder_of(block) else fail Problem.no_such_block
  count = protocol.parse_count(words.get(3)) else fail Problem.bad_count
  last_cylinder = geometry.last_cylinder_of(Span { block, count }) else fail Problem.runs_past_end
  Access { arrival, operation, block, count, cylinder, last_cylinder }
}
