type RowSize = Int where 1 <= it <= 40
data Change { slot: Size, height: u8, from: Size, length: Size }

test "a row answers as a plain list does" (size: RowSize, changes: List<Change>) {
  var peaks = Peaks.new(size), plain = List.filled(size, 0)
  for change in changes {
    peaks.set(change.slot % size, change.height)
    plain[change.slot % size] = change.height
    expect List.filled_by(size, slot => peaks.height(slot)) == plain

    from = change.from % size
    to = from + 1 + change.length % (size - from)
    found = peaks.highest(from, to)
    expect from <= found < to and plain[found] == plain[from..to].max()
    expect peaks.max_height(from, to) == plain[found] and peaks.max_height(from, from) == 0
  }
}
