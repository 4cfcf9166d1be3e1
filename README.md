# mirror

Replays a trace of reads and writes against a two-disk mirror, whose halves are simulator processes.
Each write goes to both halves, and each read to the one predicted to serve it soonest. It then
replays the trace on fresh disks with a naive alternating policy, and compares the two.

## Running it

On Linux, `stet build` writes the program to tmp/main.

    $ tmp/main replay sample.trace
    request  arrival_us  operation    block  half  latency_us  alt_half  alt_latency_us
          1           0      write     5000  both        6006      both            6006
          2         100       read     5000     b        8906         b            8906
          3       20000       read  9000000     a       10006         a           10006
          4       40000       read  9000500     a        5006         b           14006

    3 reads, 1 write
                                predictive  alternating  change
    reads on half a              2 (66.7%)    1 (33.3%)
    reads on half b              1 (33.3%)    2 (66.7%)
    reads held for a write               1            1
    read latency, mean (us)           7973        10973  -27.3%
    ...

A trace has a line `TIME read|write BLOCK [COUNT]` for each request, in order of time, and `#` begins
a comment. Name it `-` to read standard input. Times are simulated microseconds, so results repeat
exactly. The `alt_` columns are the alternating policy's.

Lines end with LF, which any number of carriage returns (CRs) may come before. The last line needs
no LF, and may end with CRs too. Any other CR, even in a comment, is refused, since an editor would
show what follows it as a line of its own. The message names the first bad line, counting by LFs.
Since the last line needs no ending, a trace that's cut off inside its last number can't be told
from a whole one: `10 write 5000`, cut to `10 write 50`, writes block 50.

A request covers COUNT consecutive blocks from BLOCK, which all have to be on the disk. COUNT is from
1 to 1,000,000, and 1 if it's left out. A request is never split, and a read goes only to a half that
has completed every write so far that shares a block with it. If any request covers several blocks,
the report gains a `blocks` column and each half's share of the blocks read. The log's records of a
read of several blocks have its `blocks` too.

| Option | What it does |
|-|-|
| `--summary` | Leaves out the line for each request |
| `--log` | Writes each routing decision, with both halves' predicted costs, to standard error as JSON |
| `--share-reads` | Lets repeated reads share one answer, under both policies (see below) |
| `--cylinders N`, `--blocks-per-cylinder N` | Sets the disks' shape (10,000 and 1,000 by default) |
| `--simulator PROGRAM` | Runs your program for each half, in place of the built-in `tmp/main disk` |
| `--timeout TIME` | Sets how long a simulator may take to answer, in real time (1m by default) |

It exits with 2 for a bad trace or option, and with 1 and no report if a simulator fails. If any
record of the log can't be written whole, as on a full disk or when its reader has gone, the run
carries on, prints its whole report and then exits with 1. A slow reader is waited for.

## Sharing reads

With `--share-reads`, a read that would be routed shares the answer of another read instead, if that
has the same first block and count, has been sent to a half and isn't complete yet. The policy isn't
asked. Any number of reads may share one answer, but reads that merely overlap don't.

**An answer is never shared across a write.** If a write of any of its blocks has arrived since the
other read was sent, that answer is stale, so the later read waits or is routed as usual.

Nothing is sent for a read that shares, and it changes no queue, cost, predicted head or turn. It's
done when the other read is. The report gives it that read's half and a latency from its own arrival,
and counts it like any other read. The summary gains a row, `reads shared`, of the reads for which
nothing was sent.

With `--log`, such a read has a record `read shared` in place of `read routed`. That has `policy`,
`half`, `request`, `at_us`, `block`, `blocks` if there are several, and `with`, the number of the
request that was sent.

## The prediction

A half's cost for a read is its queue length times a typical request (a seek over a third of the
disk and half a turn), plus the time to pass over its queue's further blocks, plus the seek from its
predicted head position to the read's first block.
- The further blocks are the total of COUNT − 1 over the queue, including the request being served.
  They cost that total × 6,000 us / the blocks per cylinder, rounded down.
- The predicted head is on the cylinder of the last block of the half's last queued request or, if
  it's idle, where it last reported its head.
- A seek to another cylinder costs 1 ms + 9 ms × √(distance / cylinders).

The built-in simulator seeks at that speed and spins at 10,000 rpm. The prediction uses those speeds
even with `--simulator`, and doesn't learn your simulator's. So if half a takes 0.1 ms and half b
9 ms, a light load is still split evenly, and does no better than alternating.

## Your own simulator

It's started as `PROGRAM --half a|b --cylinders N --blocks-per-cylinder N`, with its head on
cylinder 0. For each input line `ID TIME read|write BLOCK [COUNT]`, in order, it has to write and
flush one line `ID TOOK CYLINDER`, and it has to exit with 0 when its input ends. TIME is when the
request was sent, TOOK is the microseconds spent serving it (not queued), and CYLINDER is where the
head ended up. COUNT is sent only for a request of several blocks.

    $ echo '1 0 read 2500000' | tmp/main disk
    1 6006 2500

Its standard error is a pipe, and the balancer passes on all that it writes there to its own,
including its last words if it fails. So those messages can't end the run, even after `stty tostop`.
It still has to answer within `--timeout`. The time that it spends writing counts toward that, and
hardly any of a slow reader's does. So behind a slow reader, a simulator that hangs and floods
standard error takes longer than the limit to be stopped.

## How sure it is

**Proved**, for any trace and whatever the simulators answer, of a replay that ends with a result
- Each read that doesn't share is sent whole and exactly once, to one half, even if it was held. Each
  write is sent whole and once to each half, as it arrives. Nothing else is sent.
- No block of a read is stale. By the times that its half reported, that half had completed every
  write that shares a block with the read and that's earlier in the trace, or arrived before the read
  was sent.
- No shared answer is stale. When the other read was sent, its half had completed every write of
  those blocks that's earlier in the trace than the read that shares, or arrived before it shared.
- Each request has exactly one outcome. A read's has the half that served it and the time that the
  half reported, and a write's has the later of the two halves' times. No latency is negative.
- A read that shares has the half and the completion time of a read of the same blocks that was sent.
- Without `--share-reads`, no read shares. With it, a read that would be routed shares exactly when
  one half's queue has a read of the same blocks, and no write of any of them. Sharing changes no
  queue, head or turn.
- A request leaves its half's queue only on its own completion, when the clock shows the reported
  time. The clock never skips a completion.
- A read is held only while each half has yet to complete a write that shares a block with it. That
  puts no limit on its wait, since later writes count too.
- When a read is routed, neither queue still holds a request that's complete by that microsecond.
- If both halves may serve a read that doesn't share, the predictive policy takes the one with the
  lower cost, as worked out above from its queue and predicted head. A tie, and the alternating
  policy, go to the half whose turn it is, and sending a read gives the turn to the other half.
- A predicted seek costs the same in both directions, is zero exactly when the cylinders are equal,
  and never falls with distance.

**Proved** of the rest of the command
- No line of a trace is accepted with a CR anywhere but at its end. Splitting the trace into lines,
  and that CRs at a line's end are accepted, are only tested.
- The replayed requests are in order of arrival and lie on the disk, and each has the cylinders
  that hold its first and last blocks.
- When the built-in disk serves a request, it takes exactly as long as over its blocks one by one,
  all sent at that moment, and ends in the same state. That holds for any shape of disk. Which
  requests it refuses is only tested.
- Both policies get the same requests, the same shape of disk and the same `--share-reads`, and
  simulators are started for each. Each policy's results reach the report under its own name.
- A completion is accepted exactly when it names the next request, its cylinder exists and its time
  fits the clock.
- No report is begun unless both replays, and the checks as their simulators exit, have passed.

The proofs start at the parsed trace and the parsed completions, and stop at the outcomes that are
handed to the report. They take a simulator's word for its times and its head. They don't rule out
a panic, such as an overflow, or an endless loop: that a replay ends at all is only tested.

**Checked on every run**
- A simulator answers each request once, in order, with a cylinder that exists, never keeps the
  balancer waiting past the time limit, and exits with 0. Otherwise the program stops with no report.

**Only tested**
- The replay as a whole, against a slow model, on generated traces and with heads that end up
  anywhere. That also covers the count of held reads, that reads which are released together keep
  the trace's order, and that nothing but a read changes whose turn it is.
- The numbers in the seek formula, and the cost of a typical request.
- The report's text: its line for each request, the split, the statistics, the comparison and the
  row of shared reads.
- Reading a trace's lines, the lines sent to simulators, the log, the exit codes, and that the
  built-in disk's time for one block is a spinning disk's.
- That a lost record of the log gives exit code 1, wherever the log is cut short.
- Starting the simulators with the right arguments, the pipes to them, and noticing that either one
  has died, hung or written something that isn't a completion, even if the balancer is suspended.
- That a simulator's messages and last words are passed on and don't fail the run, on a real
  terminal, a full disk and a closed or slow pipe, and that it leaves nothing running.
- Traces of a million requests. Those that overload the disks take a few seconds and about 400 MB at
  most, however long the requests are and however they overlap. A light load can take a minute or
  more, since each request is then a round trip to a simulator. That includes a trace that's light
  only because its reads share.
