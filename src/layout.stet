// Renumbers the disk so that overlaps can be looked up in arrays, however long the requests are.
//
// The trace's requests are lined up by first block, and each gets a slot of its own. A request
// reaches from its slot over those of all the requests that start before it ends.
import ./disk { Span }
import ./trace { Access }

// The slots `start..end`.
pub data Place { start: Size, end: Size } where start < end

pub spec fn Place.overlaps(self, other: Place) -> Bool { @start < other.end and other.start < @end }

pub type Layout {
  // Each request's place, in the trace's order.
  pub readonly places: List<Place>,
  // The index in the trace of each slot's request.
  pub readonly indexes: List<Size>,
}
  claim @indexes.size == @places.size
  claim every index, place in @places {
    place.start < place.end <= @indexes.size and @indexes[place.start] == index
  }
  claim every slot, index in @indexes { index < @places.size and @places[index].start == slot }

// Whether any two of the requests share a block exactly when their places overlap.
pub spec fn Layout.fits(self, accesses: [Access]) -> Bool {
  opaque

  @places.size == accesses.size and every one, place in @places {
    every other in 0..@places.size {
      place.overlaps(@places[other]) == accesses[one].span().overlaps(accesses[other].span())
    }
  }
}

pub fn Layout.of(accesses: [Access]) -> Layout {
  claim result.fits(accesses)

  var lined_up = List.filled_by(accesses.size, index => (accesses[index].span(), Size(index)))
  lined_up.sort_by_int(((span, _)) => span.block)

  var places = List.filled(accesses.size, Place { start: 0, end: 1 })
  for start, (span, index) in lined_up {
    end = lined_up.partition_point(((other, _)) => other.block < span.end())
    places[index] = Place { start, end }
  }

  Layout { places, indexes: lined_up.map(((_, index)) => index) }
}
