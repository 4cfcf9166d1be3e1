// The reads that neither half may serve yet.
import ./layout { Place }
import ./peaks { Peaks }
import ./queue { Queue }

// The sooner a waiting read's place ends, the higher its slot is. Every other slot is at 0.
pub type Waiting { heights: Peaks }

pub fn Waiting.new(slots: Size) -> Waiting {
  claim every place: Place { not result.has(place) }

  Waiting { heights: Peaks.new(slots) }
}

pub spec fn Waiting.has(self, place: Place) -> Bool {
  place.end <= @heights.size and @heights.height(place.start) == @heights.size + 1 - place.end
}

pub fn Waiting.hold(edit self, place: Place) {
  require place.end <= @heights.size and @heights.height(place.start) == 0
  claim not (old self).has(place)
  claim every other: Place { @has(other) == (other == place or (old self).has(other)) }

  @heights.set(place.start, @heights.size + 1 - place.end)
}

// Removes and returns the reads that a half may serve, now that it has completed the write at
// `written`. `queue` is what that half has left.
//
// Very many reads may overlap that write and still have to wait, so this doesn't visit them. It
// sweeps from left to right, and skips all the reads that one other write holds up in one step.
pub fn Waiting.release(edit self, written: Place, queue: Queue) -> List<Place> {
  proved require every place: Place {
    if @has(place) { queue.has_write_over(place) or place.overlaps(written) }
  }

  claim every place: Place {
    @has(place) == ((old self).has(place) and queue.has_write_over(place))
  }

  claim every place: Place {
    result.count(other => other == place)
      == if (old self).has(place) and not @has(place) { 1 } else { 0 }
  }

  var released = List<Place>()

  // A read that starts before `from` and reaches `written` overlaps another write too.
  var from = queue.reach_of_writes(before: written.start)
  while @first_to_end(from, written.end) is some(place) {
    invariant every other: Place {
      if @has(other) and other.start < from { queue.has_write_over(other) }
    }

    invariant every other: Place {
      if @has(other) {
        (old self).has(other)
      } else {
        not (old self).has(other) or not queue.has_write_over(other)
      }
    }

    invariant every other: Place {
      released.count(freed => freed == other)
        == if (old self).has(other) and not @has(other) { 1 } else { 0 }
    }

    reach = queue.reach_of_writes(before: place.end)
    if reach > place.start {
      // The other reads end no sooner, so this write holds up all that start within its reach.
      from = reach
    } else {
      @heights.set(place.start, 0)
      released.push(place)
    }
  }

  released
}

// Of the reads whose slots are in `from..to`, returns one that ends first.
fn Waiting.first_to_end(self, from: Size, to: Size) -> Place? {
  claim if result is some(found) { @has(found) and from <= found.start < to }
  claim every place: Place {
    if @has(place) and from <= place.start < to { result is some(found) and found.end <= place.end }
  }

  if @heights.max_height(from, to) == 0 { return none }

  start = @heights.highest(from, to)
  Place { start, end: @heights.size + 1 - @heights.height(start) }
}
