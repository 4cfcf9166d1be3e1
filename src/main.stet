// The command line. `mirror replay` is the balancer, which starts a `mirror disk` for each half.
import cli
import exec
import io
import system
import ./disk { Geometry }
import ./policy { Policy }
import ./processes { Processes }
import ./protocol { Half, HalfFailed, Halves }
import ./read_log { JsonLines }
import ./replay { Run }
import ./report { Comparison }
import ./simulator { Simulator }
import ./trace { Access, Trace }

// Compares read policies for a two-disk mirror.
data Options {
  cylinders: disk.CylinderCount = disk.default_cylinders,  // the cylinders on each half
  // the blocks on each cylinder
  blocks_per_cylinder: disk.BlocksPerCylinder = disk.default_blocks_per_cylinder,
  command: Subcommand,
}

type Subcommand =
  | replay(trace: cli.FileOrDash, ReplayOptions)  // replay a trace under both policies, and report
  | disk(DiskOptions)  // simulate one half, answering the requests on standard input

data ReplayOptions {
  summary: Bool,            // leave out the line for each request
  log: Bool,                // write each routing decision to standard error, as JSON
  share_reads: Bool,        // let a read share the answer of the same read in flight
  simulator: cli.Setting?,  // run this program for each half, in place of the built-in one
  timeout: Timeout = 1m,    // how long a simulator may take to answer, in real time
}

type Timeout = Duration where it > 0s, "has to be more than 0s"

data DiskOptions {
  half: Half = :a,  // which half this is
}

Options is cli.Cli { command as "COMMAND" }
ReplayOptions is cli.Cli { simulator as "--simulator PROGRAM" }
DiskOptions is cli.Cli { half as "--half" }

// The exit codes.
const run_failed: u8 = 1
const bad_input: u8 = 2

fn read_trace(file: cli.FileOrDash, geometry: Geometry) -> List<Access> {
  claim if succeeds { trace.is_valid(result, geometry) }

  var so_far = Trace.new(geometry)
  io.reader_or_stdin(file.path()).each_line(line => so_far.add_line(line))
  so_far.accesses
}

fn simulator_command(program: cli.Setting?, geometry: Geometry, half: Half) -> Command {
  Geometry { cylinders, blocks_per_cylinder: blocks } = geometry
  name = exec.any_argument(half.name)
  if program is some(chosen) {
    "{chosen.setting()} --half {name} --cylinders {cylinders} --blocks-per-cylinder {blocks}"
  } else {
    "/proc/self/exe disk --half {name} --cylinders {cylinders} --blocks-per-cylinder {blocks}"
  }
}

// Each run gets new simulators, so that neither policy starts with heads that the other placed.
fn run_policy(
  accesses: [Access],
  geometry: Geometry,
  policy: Policy,
  options: ReplayOptions,
  edit logger: JsonLines,
) -> Run {
  proved require trace.is_valid(accesses, geometry)
  claim before replay.run(replayed, shape, chosen, shares_reads) {
    replayed == accesses
      and shape == geometry
      and chosen == policy
      and shares_reads == options.share_reads
      and Processes.start returned _
      and replay.run never called
  }

  // The result is that replay's, and stands only if the simulators then ended cleanly.
  claim if succeeds {
    any replay.run returned run { run == result }
  }

  claim if succeeds {
    after replay.run returned _ { Processes.finish returned _ }
  }

  // However it fails, the simulators' last words are fetched.
  claim if fails { Processes.kill called }

  var halves =
    Processes.start(options.timeout, half => simulator_command(options.simulator, geometry, half))
  {
    run = with Halves = edit halves, Log = edit logger {
      replay.run(accesses, geometry, policy, options.share_reads)
    }

    halves.finish()
    run
  } catch e {
    halves.kill()
    fail e
  }
}

spec fn has_run(policy: Policy) -> Bool { run_policy(policy: policy) returned _ }

spec fn is_what_ran(shown: Comparison) -> Bool {
  every run_policy(accesses, _, policy, _) returned run {
    shown.accesses == accesses
      and run == if policy == :predictive { shown.predictive } else { shown.alternating }
  }
}

fn compare_policies(file: cli.FileOrDash, geometry: Geometry, options: ReplayOptions) -> u8 {
  // Both policies get the trace that was read, on disks of the same shape.
  claim before run_policy(accesses, shape, _, given) {
    shape == geometry and given == options and any read_trace returned read { read == accesses }
  }

  // Nothing is reported until both have run without a fault, and each is reported as itself.
  claim before io.with_stdout(_) { has_run(:predictive) and has_run(:alternating) }
  claim before Comparison.summary(shown) { is_what_ran(shown) }
  claim before Comparison.write_requests(shown, _) { is_what_ran(shown) }
  claim if run_policy failed _ { result == run_failed }
  claim never uses Stdout except [io.with_stdout]

  accesses = read_trace(file, geometry) catch e {
    return match e {
      trace.BadLine(bad) =>
        io.report(bad_input, "mirror: line {bad.line_number}: {bad.problem.message}")
      io.Error(reason) => io.report(bad_input, "mirror: {reason}")
    }
  }

  var logger = JsonLines.new(writes_records: options.log)
  comparison = Comparison {
    accesses,
    predictive: run_policy(accesses, geometry, :predictive, options, edit logger),
    alternating: run_policy(accesses, geometry, :alternating, options, edit logger),
    shares_reads: options.share_reads,
  } catch HalfFailed(e) {
    return io.report(run_failed, "mirror: half {e.half} {system.unquoted_line(e.reason)}")
  }

  io.with_stdout(add => {
    if not options.summary {
      comparison.write_requests(add)
      add("\n")
    }

    add(comparison.summary())
  }) catch e {
    return io.report(run_failed, "mirror: the report is incomplete: {e}")
  }

  if logger.failure is some(cause) {
    return io.report(run_failed, "mirror: the log is incomplete: {cause}")
  }

  0
}

fn simulate_half(geometry: Geometry, half: Half) -> u8 {
  var half_disk = Simulator.new(geometry, half), line_number = 0

  // This output is flushed before each read, so the balancer never waits on a buffered answer.
  io.with_stdout(add => io.each_stdin_line(line => {
    line_number += 1
    add(half_disk.answer(line))
  })) catch e {
    return match e {
      simulator.Refusal(refusal) =>
        io.report(bad_input, "mirror disk: line {line_number}: {refusal.message}")
      io.Error(reason) => io.report(run_failed, "mirror disk: {reason}")
    }
  }

  0
}

fn main() -> u8 {
  options = cli.read<Options>("mirror") catch e { return cli.report(e) }
  geometry = Geometry {
    cylinders: options.cylinders,
    blocks_per_cylinder: options.blocks_per_cylinder,
  }

  match options.command {
    :replay(file, replay_options) => compare_policies(file, geometry, replay_options)
    :disk(disk_options) => simulate_half(geometry, disk_options.half)
  }
}
