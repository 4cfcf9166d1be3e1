test "a request reads back" (id: Size, sent: Micros, operation: Operation, span: Span) {
  request = Request {
    index: id - 1,
    sent,
    operation,
    block: span.block,
    count: each(1, span.count),
  }

  expect parse_request(request.line()) == request
}

test "only a request of several blocks is sent with its count" {
  request = Request { index: 0, sent: 0, operation: :read, block: 5, count: 1 }
  expect request.line() == "1 0 read 5\n"
  expect Request { ..request, count: 2 }.line() == "1 0 read 5 2\n"
  expect parse_request("1 0 read 5 1") == request
}

test "a completion reads back" (id: Size, took: Micros, head: Cylinder) {
  completion = Completion { index: id - 1, took, head }
  expect parse_completion(completion.line()) == completion
}

test "a malformed request is refused" {
  line = each("", "1 0 read", "1 0 read 5 6 7", "1 -1 read 5", "1 0 erase 5", "x 0 read 5")
  expect parse_request(line) is none
}

test "a request with a bad count is refused" {
  expect parse_request("1 0 read 5 {each("0", "-1", "+2", "1.5", "x", "1000001")}") is none
}

test "a malformed completion is refused" {
  line =
    each("", "1 5", "1 5 0 0", "1 -5 0", "1 5.5 0", "1 5 1000000000", "1 9223372036854775808 0")
  expect parse_completion(line) is none
}
