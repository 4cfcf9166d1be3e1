// What the balancer and a simulator say to each other, and the lines that carry it.
import ./disk { Block, Cylinder, Micros }

pub type Half = a | b
pub type Operation = read | write

pub fn Half.other(self) -> Half {
  claim result != self

  if self is :a { :b } else { :a }
}

// `id` is the request's position in the trace, counting from 1.
pub data Request { id: Int, sent: Micros, operation: Operation, block: Block }

// `took` leaves out the time that the request spent in the queue.
pub data Completion { id: Int, took: Micros, head: Cylinder }

// The two simulators. Each answers its requests in the order that they were sent.
pub port Halves {
  send(half: Half, request: Request)
  receive(half: Half) within forever -> completed(Completion) | failed(Text)
}

// `reason` continues a sentence that begins with the half's name.
pub data HalfFailed { half: Half, reason: Text }

pub fn Request.line(self) -> Text { "{@id} {@sent} {@operation.name} {@block}\n" }

pub fn Completion.line(self) -> Text { "{@id} {@took} {@head}\n" }

pub fn parse_request(line: [u8]) -> Request? {
  [id, sent, operation, block] = (try line.utf8()).words().list() else return none
  Request {
    id: try id.parse_digits(10),
    sent: try sent.parse_digits(10),
    operation: try Operation.from_name(operation),
    block: try block.parse_digits(10),
  }
}

pub fn parse_completion(line: [u8]) -> Completion? {
  [id, took, head] = line.words().list() else return none
  Completion {
    id: try id.parse_digits(10),
    took: try took.parse_digits(10),
    head: try Cylinder.of(try head.parse_digits(10)),
  }
}
