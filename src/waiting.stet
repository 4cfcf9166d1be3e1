// The reads that neither half may serve yet. Each is known by its index in the trace.
import ./layout { Layout, Place }
import ./peaks { Peaks }
import ./queue { Queue }

pub type Waiting {
  pub readonly layout: Layout,
  // The sooner a waiting read's place ends, the higher its slot is. Every other slot is at 0.
  heights: Peaks,
}
  claim @heights.size == @layout.places.size
  claim every place in @layout.places {
    @heights.height(place.start) == 0
      or @heights.height(place.start) == @heights.size + 1 - place.end
  }

pub fn Waiting.new(take layout: Layout) -> Waiting {
  claim identical(result.layout, layout)
  claim every index: Int { not result.has(index) }

  heights = Peaks.new(layout.places.size)
  Waiting { layout, heights }
}

pub spec fn Waiting.has(self, index: Int) -> Bool {
  @layout.places.get(index) is some(place)
    and place.start < @heights.size
    and @heights.height(place.start) > 0
}

pub fn Waiting.hold(edit self, index: Size) {
  claim every other: Int { @has(other) == (other == index or (old self).has(other)) }

  place = @layout.places[index]
  @heights.set(place.start, @heights.size + 1 - place.end)
}

// Removes and returns the reads that a half may serve, now that it has completed the write at
// `write_index`. `queue` is what that half has left.
//
// Very many reads may overlap that write and still have to wait, so this doesn't visit them. It
// sweeps from left to right, and skips all the reads that one other write holds up in one step.
pub fn Waiting.release(edit self, write_index: Size, queue: Queue) -> List<Size> {
  require write_index < @layout.places.size
  proved require every index, place in @layout.places {
    if @has(index) {
      queue.has_write_over(place) or place.overlaps(@layout.places[write_index])
    }
  }

  claim every index, place in @layout.places {
    @has(index) == ((old self).has(index) and queue.has_write_over(place))
  }

  claim every index: Int {
    result.count(freed => freed == index)
      == if (old self).has(index) and not @has(index) { 1 } else { 0 }
  }

  written = @layout.places[write_index]
  var released = List<Size>()

  // A read that starts before `from` and reaches `written` overlaps another write too.
  var from = queue.reach_of_writes(before: written.start)
  while @first_to_end(from, written.end) is some(next) {
    invariant every index, place in @layout.places {
      if @has(index) and place.start < from { queue.has_write_over(place) }
    }

    invariant every index, place in @layout.places {
      if @has(index) {
        (old self).has(index)
      } else {
        not ((old self).has(index) and queue.has_write_over(place))
      }
    }

    invariant every index: Int {
      released.count(freed => freed == index)
        == if (old self).has(index) and not @has(index) { 1 } else { 0 }
    }

    Place { start, end } = @layout.places[next]
    reach = queue.reach_of_writes(before: end)
    if reach > start {
      // The other reads end no sooner, so this write holds up all that start within its reach.
      from = reach
    } else {
      @heights.set(start, 0)
      released.push(next)
    }
  }

  released
}

// Of the reads whose slots are in `from..to`, returns one that ends first.
fn Waiting.first_to_end(self, from: Size, to: Size) -> Size? {
  claim if result is some(found) { @has(found) and from <= @layout.places[found].start < to }
  claim every index, place in @layout.places {
    if @has(index) and from <= place.start < to {
      result is some(found) and @layout.places[found].end <= place.end
    }
  }

  if @heights.max_height(from, to) == 0 { return none }
  @layout.indexes[@heights.highest(from, to)]
}
