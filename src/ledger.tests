test "a write is done when the slower half completes it" {
  first = each(Half.all)
  var write = Progress.new(:write)
  write.complete(first, 10)
  expect write.outcome() is none and not write.awaits(first)

  write.complete(first.other(), 25)
  expect outcomes([write], Map()) == [Outcome { served_by: :both, done: 25 }]
}

test "a read has one completion, and accepts no other" {
  half = each(Half.all)
  var progress = Progress.new(:read)
  expect progress.outcome() is none

  progress.complete(half, 10)
  expect progress.outcome() == Outcome { served_by: :one(half), done: 10 }
  expect not progress.awaits(:a) and not progress.awaits(:b)
}
