test "a request reads back" (id: Size, sent: Micros, operation: Operation, block: Block) {
  request = Request { id, sent, operation, block }
  expect parse_request(request.line()) == request
}

test "a completion reads back" (id: Size, took: Micros, head: Cylinder) {
  completion = Completion { id, took, head }
  expect parse_completion(completion.line()) == completion
}

test "a malformed request is refused" {
  line = each("", "1 0 read", "1 0 read 5 6", "1 -1 read 5", "1 0 erase 5", "x 0 read 5")
  expect parse_request(line) is none
}

test "a malformed completion is refused" {
  line =
    each("", "1 5", "1 5 0 0", "1 -5 0", "1 5.5 0", "1 5 1000000000", "1 9223372036854775808 0")
  expect parse_completion(line) is none
}
