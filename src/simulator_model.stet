// The disk as if it could only serve one block at a time, for the claims. None of this is built.
part of simulator

spec data State { head: Int, busy_until: Int, next_sector: Int }

spec fn Simulator.state(self) -> State {
  State { head: @head, busy_until: @busy_until, next_sector: @next_sector }
}

// The angle at which this sector begins.
spec fn Simulator.angle_of(self, sector: Int) -> Int {
  sector * turn_micros / @geometry.blocks_per_cylinder
}

spec fn Simulator.seek_between(self, from: Int, to: Int) -> Int {
  if 0 <= from < @geometry.cylinders and 0 <= to < @geometry.cylinders {
    @geometry.seek_micros(from, to)
  } else {
    0
  }
}

// Serves a request for one block, on a disk of this shape that's in the state `before`.
spec fn Simulator.after_block(self, before: State, sent: Int, block: Int) -> State {
  sectors = @geometry.blocks_per_cylinder
  sector = block % sectors
  seek = @seek_between(before.head, block / sectors)
  arm_ready = max(sent, before.busy_until) + seek
  wait = (@angle_of(sector) - arm_ready - @phase).floor_mod(turn_micros)
  has_just_passed = wait == 0 and arm_ready == before.busy_until and sector < before.next_sector
  reached = arm_ready + if has_just_passed { turn_micros } else { wait }
  State {
    head: block / sectors,
    busy_until: reached + @angle_of(sector + 1) - @angle_of(sector),
    next_sector: (sector + 1) % sectors,
  }
}

// Serves the blocks from `first` to `last` as a request each, all sent at one moment.
spec fn Simulator.after_blocks(self, sent: Int, first: Int, last: Int) -> State {
  decreases max(last - first + 1, 0)

  if last < first { return @state() }
  @after_block(@after_blocks(sent, first, last - 1), sent, last)
}

// Whether the head is just leaving this block.
spec fn Simulator.is_leaving(self, state: State, block: Int) -> Bool {
  sectors = @geometry.blocks_per_cylinder
  state.head == block / sectors
    and state.next_sector == (block % sectors + 1) % sectors
    and (state.busy_until + @phase - @angle_of(block % sectors + 1)).floor_mod(turn_micros) == 0
}

// When a sweep over the whole disk leaves this block, counted from the start of block 0.
spec fn Simulator.sweep_time(self, block: Int) -> Int {
  sectors = @geometry.blocks_per_cylinder
  block / sectors * micros_per_cylinder(@geometry) + @angle_of(block % sectors + 1)
}

proof fn the_next_block_follows(simulator: Simulator, before: State, sent: Int, block: Int) {
  require 0 < block < simulator.geometry.blocks()
  require simulator.is_leaving(before, block - 1) and sent <= before.busy_until

  claim simulator.after_block(before, sent, block).busy_until
    == before.busy_until + simulator.sweep_time(block) - simulator.sweep_time(block - 1)

  sectors = simulator.geometry.blocks_per_cylinder

  // This is the case where the arm moves on to the next cylinder.
  if block % sectors == 0 {
    prove (block - 1) / sectors == block / sectors - 1 and (block - 1) % sectors == sectors - 1
    prove simulator.angle_of(sectors) == turn_micros and simulator.angle_of(0) == 0
    prove block / sectors < simulator.geometry.cylinders
  }
}

proof fn blocks_follow_in_one_sweep(simulator: Simulator, sent: Int, first: Int, last: Int) {
  require 0 <= first <= last < simulator.geometry.blocks()
  decreases last - first

  claim simulator.is_leaving(simulator.after_blocks(sent, first, last), last)
  claim sent <= simulator.after_blocks(sent, first, last).busy_until
  claim simulator.after_blocks(sent, first, last).busy_until
    == simulator.after_block(simulator.state(), sent, first).busy_until
      + simulator.sweep_time(last)
      - simulator.sweep_time(first)

  before = simulator.after_blocks(sent, first, last - 1)
  if first < last {
    blocks_follow_in_one_sweep(simulator, sent, first, last - 1)
    the_next_block_follows(simulator, before, sent, last)
  }
}
