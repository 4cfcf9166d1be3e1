// The policies that choose which half serves a read.
import ./disk { Cylinder, Geometry, Micros, turn_micros }
import ./protocol { Half }

pub type Policy = predictive | alternating

// How one half would do with a read that's sent now.
pub data Forecast { is_up_to_date: Bool, queue_length: Size, head: Cylinder, cost: Micros }

// Predicts how long it would take a half to get its head to the `target` cylinder. `further_blocks`
// counts the blocks of its queued requests, apart from the first of each.
pub fn predicted_cost(
  geometry: Geometry,
  queue_length: Size,
  further_blocks: Size,
  head: Cylinder,
  target: Cylinder,
) -> Micros {
  // A half that has anything to do first never looks free.
  claim if queue_length > 0 or further_blocks == 0 {
    (result == 0) == (queue_length == 0 and head == target)
  }

  transfer = further_blocks * turn_micros / geometry.blocks_per_cylinder
  queue_length * geometry.typical_request_micros() + transfer + geometry.seek_micros(head, target)
}

pub proof fn shorter_and_nearer_costs_less(
  geometry: Geometry,
  short: Size,
  fewer_blocks: Size,
  near: Cylinder,
  long: Size,
  more_blocks: Size,
  far: Cylinder,
  target: Cylinder,
) {
  require short < long
    and fewer_blocks <= more_blocks
    and (near - target).abs() <= (far - target).abs()

  claim predicted_cost(geometry, short, fewer_blocks, near, target)
    < predicted_cost(geometry, long, more_blocks, far, target)
}

// Returns none if the read has to wait. `turn` is the half that didn't get the previous read. It
// also settles ties, which are common, since a write leaves both heads on the same cylinder.
pub fn Policy.choose(self, turn: Half, a: Forecast, b: Forecast) -> Half? {
  claim (result is none) == (not a.is_up_to_date and not b.is_up_to_date)
  claim if result == :a { a.is_up_to_date }
  claim if result == :b { b.is_up_to_date }
  claim if a.is_up_to_date and b.is_up_to_date {
    match self {
      :predictive => (result == :a and a.cost <= b.cost) or (result == :b and b.cost <= a.cost)
      :alternating => result == turn
    }
  }

  claim if a.is_up_to_date and b.is_up_to_date and a.cost == b.cost { result == turn }

  match (a.is_up_to_date, b.is_up_to_date) {
    (false, false) => none
    (true, false) => :a
    (false, true) => :b
    (true, true) => match self {
      :predictive => if a.cost < b.cost { :a } else if b.cost < a.cost { :b } else { turn }
      :alternating => turn
    }
  }
}
