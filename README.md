# mirror

Replays a trace of reads and writes against a two-disk mirror, whose halves are simulator processes.
Each write goes to both halves, and each read to the one predicted to serve it soonest. It then
replays the trace on fresh disks with a naive alternating policy, and compares the two.

## Running it

On Linux, `stet build` writes the program to tmp/main.

    $ tmp/main replay sample.trace
    request  arrival_us  operation    block  half  latency_us  alt_half  alt_latency_us
          1           0      write     5000  both        6006      both            6006
          2         100       read     5000     b        8906         b            8906
          3       20000       read  9000000     a       10006         a           10006
          4       40000       read  9000500     a        5006         b           14006

    3 reads, 1 write
                                predictive  alternating  change
    reads on half a              2 (66.7%)    1 (33.3%)
    reads on half b              1 (33.3%)    2 (66.7%)
    reads held for a write               1            1
    read latency, mean (us)           7973        10973  -27.3%
    ...

A trace has a line `TIME read|write BLOCK` for each request, in order of time, and `#` begins a
comment. Name it `-` to read standard input. Times are simulated microseconds, so results repeat
exactly. The `alt_` columns are the alternating policy's.

| Option | What it does |
|-|-|
| `--summary` | Leaves out the line for each request |
| `--log` | Writes each routing decision, with both halves' predicted costs, to standard error as JSON |
| `--cylinders N`, `--blocks-per-cylinder N` | Sets the disks' shape (10,000 and 1,000 by default) |
| `--simulator PROGRAM` | Runs your program for each half, in place of the built-in `tmp/main disk` |
| `--timeout TIME` | Sets how long a simulator may take to answer, in real time (1m by default) |

It exits with 2 for a bad trace or option, and with 1 and no report if a simulator fails.

## The prediction

A half's cost for a read is its queue length times a typical request (a seek over a third of the
disk and half a turn), plus the seek from its predicted head position. That's the cylinder of its
last queued request or, if it's idle, where it last reported its head. A seek to another cylinder
costs 1 ms + 9 ms × √(distance / cylinders). The built-in simulator seeks at that speed and spins
at 10,000 rpm.

## Your own simulator

It's started as `PROGRAM --half a|b --cylinders N --blocks-per-cylinder N`, with its head on
cylinder 0. For each input line `ID TIME read|write BLOCK`, in order, it has to write and flush a
line `ID TOOK CYLINDER`, and it has to exit with 0 when its input ends. TIME is when the request was
sent, TOOK is the microseconds spent serving it (not queued), and CYLINDER is where the head ended up.

    $ echo '1 0 read 2500000' | tmp/main disk
    1 6006 2500

## How sure it is

**Proved**
- A predicted seek costs the same in both directions, is zero exactly when the cylinders are equal,
  and never falls with distance.
- No read is sent to a half that has a write of that block in the balancer's queue for it. That a
  write leaves the queue at the right simulated moment is only tested.
- Given the two halves' forecasts, a read waits only if neither may serve it. If both may, the
  predictive policy takes one with the lowest cost. Building the forecasts is only tested.
- Mirroring a write sends it to both halves. Its outcome needs a completion from each, and has the
  later one's time.

**Checked on every run**
- Each read has exactly one completion, and each write one from each half. Otherwise the program
  stops with no report.
- A simulator answers each request once, in order, with a cylinder that exists.

**Only tested**
- The latencies and the routing as a whole, against a slow model on generated traces.
- Reading traces, the report, the log, the built-in simulator, starting fresh disks for each policy
  and handling simulators that fail.
- Traces of a million requests. They take from 2 to 30 seconds and under 250 MB. A light load is
  the slowest, since each request is then a round trip to a simulator.
