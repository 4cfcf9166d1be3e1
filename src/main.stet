// The command line. `mirror disk` is the simulator of one half.
import cli
import io
import ./disk { Geometry }
import ./protocol { Half }
import ./simulator { Simulator }

// Compares read policies for a two-disk mirror.
data Options {
  cylinders: disk.Count = disk.default_cylinders,  // the cylinders on each half
  // the blocks on each cylinder
  blocks_per_cylinder: disk.Count = disk.default_blocks_per_cylinder,
  command: Subcommand,
}

type Subcommand =
  | disk(DiskOptions)  // simulate one half, answering the requests on standard input

data DiskOptions {
  half: Half = :a,  // which half this is
}

Options is cli.Cli { command as "COMMAND" }
DiskOptions is cli.Cli { half as "--half" }

// The exit code when the command line or the input is at fault.
const bad_input: u8 = 2

fn simulate_half(geometry: Geometry, half: Half) -> u8 {
  var half_disk = Simulator.new(geometry, half), line_number = 0

  // This output is flushed before each read, so the balancer never waits on a buffered answer.
  io.with_stdout(add => io.each_stdin_line(line => {
    line_number += 1
    add(half_disk.answer(line))
  })) catch e {
    return match e {
      simulator.Refusal(refusal) =>
        io.report(bad_input, "mirror disk: line {line_number}: {refusal.message}")
      io.Error(reason) => io.report(1, "mirror disk: {reason}")
    }
  }

  0
}

fn main() -> u8 {
  options = cli.read<Options>("mirror") catch e { return cli.report(e) }
  geometry = Geometry {
    cylinders: options.cylinders,
    blocks_per_cylinder: options.blocks_per_cylinder,
  }

  match options.command {
    :disk(disk_options) => simulate_half(geometry, disk_options.half)
  }
}
