// What the balancer and a simulator say to each other, and the lines that carry it.
import ./disk { Block, BlockCount, Cylinder, Micros, Span }

pub type Half = a | b
pub type Operation = read | write

pub fn Half.other(self) -> Half {
  claim result != self

  if self is :a { :b } else { :a }
}

// The code knows a request only by its index, which is its position in the trace, counting from 0.
// Text has its id instead, which counts from 1, so convert only to write or to parse.
pub fn id_of(index: Int) -> Int {
  claim index_of(result) == index

  index + 1
}

// A line may have the id 0, whose index of -1 is that of no request in a trace.
fn index_of(id: Int) -> Int { id - 1 }

pub data Request { index: Int, sent: Micros, operation: Operation, block: Block, count: BlockCount }

pub fn Request.span(self) -> Span { Span { block: @block, count: @count } }

// `index` is the request's. `took` leaves out the time that the request spent in the queue.
pub data Completion { index: Int, took: Micros, head: Cylinder }

// The two simulators. Each answers its requests in the order that they were sent.
pub port Halves {
  send(half: Half, request: Request)
  receive(half: Half) within forever -> completed(Completion) | failed(Text)
}

// `reason` continues a sentence that begins with the half's name.
pub data HalfFailed { half: Half, reason: Text }

// A count of 1 is left out, for the simulators that know only requests of one block.
pub fn Request.line(self) -> Text {
  if @count == 1 {
    "{id_of(@index)} {@sent} {@operation.name} {@block}\n"
  } else {
    "{id_of(@index)} {@sent} {@operation.name} {@block} {@count}\n"
  }
}

pub fn Completion.line(self) -> Text { "{id_of(@index)} {@took} {@head}\n" }

pub fn parse_request(line: [u8]) -> Request? {
  words = (try line.utf8()).words().list()
  if words.size > 5 { return none }
  [id, sent, operation, block, ..] = words else return none
  Request {
    index: index_of(try id.parse_digits(10)),
    sent: try sent.parse_digits(10),
    operation: try Operation.from_name(operation),
    block: try block.parse_digits(10),
    count: try parse_count(words.get(4)),
  }
}

// Reads the last field of a request's line, which is 1 if it's left out.
pub fn parse_count(field: Str?) -> BlockCount? {
  digits = field else return 1
  BlockCount.of(try digits.parse_digits(10))
}

pub fn parse_completion(line: [u8]) -> Completion? {
  [id, took, head] = line.words().list() else return none
  Completion {
    index: index_of(try id.parse_digits(10)),
    took: try took.parse_digits(10),
    head: try Cylinder.of(try head.parse_digits(10)),
  }
}
