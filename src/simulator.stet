// The built-in simulator of one half: a spinning disk that serves requests in the order they came.
// A sector is a block's position on its cylinder.
part simulator_model

import ./disk { Cylinder, Geometry, Micros, turn_micros }
import ./protocol { Completion, Half, Request }

pub type Simulator {
  geometry: Geometry,
  // How far the platter has turned at time 0.
  phase: Micros,
  head: Cylinder = 0,
  busy_until: Micros = 0,
  // The sector that comes under the head at `busy_until`.
  next_sector: Int = 0,
}
  claim @head < @geometry.cylinders

pub table Refusal | message: LogLine {
  malformed       | "expected ID TIME read|write BLOCK [COUNT], with a count from 1 to 1,000,000"
  no_such_block   | "the block is past the end of the disk"
  runs_past_end   | "the request runs past the end of the disk"
  clock_overflow  | "the time is too large"
}

// A real mirror's spindles aren't in step, so half b is half a turn ahead.
pub fn Simulator.new(geometry: Geometry, half: Half) -> Simulator {
  Simulator { geometry, phase: if half is :a { 0 } else { turn_micros / 2 } }
}

// Seeks, waits for the first block to come round, and passes over all of them.
pub fn Simulator.serve(edit self, request: Request) -> Completion {
  // It ends as its blocks would one by one, and so takes as long as they would in all.
  claim if succeeds {
    @state()
      == (old self).after_blocks(request.sent, request.block, request.block + request.count - 1)
  }

  claim if succeeds {
    result.took == @busy_until - max(request.sent, old @busy_until) and result.head == @head
  }

  claim @geometry == old @geometry and @phase == old @phase

  cylinder = @geometry.cylinder_of(request.block) else fail Refusal.no_such_block
  last_cylinder = @geometry.last_cylinder_of(request.span()) else fail Refusal.runs_past_end
  started = max(request.sent, @busy_until)
  seek = @geometry.seek_micros(@head, cylinder)

  // Angles are measured in the time that the platter takes to turn through them.
  sectors = @geometry.blocks_per_cylinder
  sector = request.block % sectors
  last_sector = (request.block + request.count - 1) % sectors
  block_start = sector * turn_micros / sectors
  last_block_end = (last_sector + 1) * turn_micros / sectors
  angle_after_seek = started % turn_micros + seek + @phase
  angle_to_go = (block_start - angle_after_seek).floor_mod(turn_micros)

  // On a dense disk several blocks share an angle, and the head may be past this one already.
  has_just_passed =
    angle_to_go == 0 and started == @busy_until and seek == 0 and sector < @next_sector
  rotation = if has_just_passed { turn_micros } else { angle_to_go }

  crossings = (last_cylinder - cylinder) * micros_per_cylinder(@geometry)
  took = seek + rotation + crossings + last_block_end - block_start
  proof blocks_follow_in_one_sweep(
    self,
    request.sent,
    request.block,
    request.block + request.count - 1,
  )
  @busy_until = started.checked_add(took) else fail Refusal.clock_overflow
  @head = last_cylinder
  @next_sector = (last_sector + 1) % sectors
  Completion { index: request.index, took, head: last_cylinder }
}

// From the start of one cylinder to the start of the next: a turn to pass over it, and then a seek
// that takes whole turns, since every cylinder begins at the same angle.
fn micros_per_cylinder(geometry: Geometry) -> Micros {
  turn_micros + geometry.seek_micros(0, 1).round_up(turn_micros)
}

// Returns the line that answers a request's line.
pub fn Simulator.answer(edit self, line: [u8]) -> Text {
  request = protocol.parse_request(line) else fail Refusal.malformed
  @serve(request).line()
}
