# mirror

`mirror` is a Linux command for storage researchers who want to compare ways of reading from a
two-disk mirror. You give it a trace of reads and writes, and it replays that against two simulated
disks, which are the mirror's halves, a and b. Every write goes to both halves, and a read goes to
one that has completed the writes of its blocks.

It replays the trace twice, on fresh disks each time, and reports the results side by side.
- The **predictive** policy gives each read to the half that should serve it soonest, judged by its
  queue and by where its head will be.
- The **alternating** policy is the naive one, in which the halves simply take turns.

Each half is a simulator process, and the process that routes requests to them is the balancer. One
simulator is built in, and you can supply your own.

## Running a replay

Run `stet build`, which writes the program to tmp/main. Then replay the sample trace:

    $ cat sample.trace
    # time in microseconds, operation, block
    0      write  5000
    100    read   5000     # waits for the write
    20000  read   9000000
    40000  read   9000500  # one head is already on this cylinder
    $ tmp/main replay sample.trace
    request  arrival_us  operation    block  half  latency_us  alt_half  alt_latency_us
          1           0      write     5000  both        6006      both            6006
          2         100       read     5000     b        8906         b            8906
          3       20000       read  9000000     a       10006         a           10006
          4       40000       read  9000500     a        5006         b           14006

    3 reads, 1 write
                                predictive  alternating  change
    reads on half a              2 (66.7%)    1 (33.3%)
    reads on half b              1 (33.3%)    2 (66.7%)
    reads held for a write               1            1
    read latency, mean (us)           7973        10973  -27.3%
    read latency, median (us)         8906        10006  -11.0%
    read latency, p99 (us)           10006        14006  -28.6%
    read latency, max (us)           10006        14006  -28.6%
    write latency, mean (us)          6006         6006    0.0%
    write latency, median (us)        6006         6006    0.0%
    write latency, p99 (us)           6006         6006    0.0%
    write latency, max (us)           6006         6006    0.0%
    predictive reads: 1 faster, 0 slower, 2 the same

The report begins with a line for each request, numbered from 1 in the trace's order. `half` is the
half that served it under the predictive policy, and `latency_us` is the time from its arrival until
it was done, including any wait for a write. The two `alt_` columns say the same of the alternating
policy. A write is done once both halves have completed it. These times are simulated microseconds,
so the results repeat exactly, whatever else your machine is doing.

Here request 2 reads a block that's still being written, so it's *held* until half b has completed
that write. Request 4 shows what prediction gains. Half a's head is already on the right cylinder,
so it takes 5,006 us there, but the alternating policy sends it to half b, where it takes 14,006 us.

The summary says how the reads were split between the halves, how many were held, and how the
latencies compare. `change` is the predictive policy's figure against the alternating policy's, so a
negative one means that prediction was faster. The last line compares the reads one by one.

If any request covers several blocks, even a write, the report gains a `blocks` column and a row for
the blocks read on each half.

| Option | What it does |
|-|-|
| `--summary` | Leaves out the line for each request |
| `--log` | Writes each routing decision to standard error (see [The log](#the-log)) |
| `--share-reads` | Lets repeated reads share one answer (see [Sharing reads](#sharing-reads)) |
| `--cylinders N`, `--blocks-per-cylinder N` | Sets the disks' shape (10,000 and 1,000 by default) |
| `--simulator PROGRAM` | Runs your program for each half, in place of the built-in `tmp/main disk` |
| `--timeout TIME` | Sets how long a simulator may take to answer, in real time (1m by default) |

The program exits with 2 for a bad trace or option, and with 1 and no report if a simulator fails.
It also exits with 1 if the report or the log can't be written whole.

## Writing a trace

A trace has a line `TIME read|write BLOCK [COUNT]` for each request, in order of time. A `#` begins
a comment, and blank lines are skipped. Name the trace `-` to read it from standard input.

A request arrives at TIME, in microseconds, and covers COUNT consecutive blocks from BLOCK, which
all have to be on the disk. COUNT is from 1 to 1,000,000, and is 1 if it's left out. A request is
never split, and a read goes only to a half that has completed every write so far that shares a
block with it. If neither half has, the read is held.

Lines end with LF, which any number of carriage returns (CRs) may come before. The last line needs
no LF, and may end with CRs too. Any other CR, even in a comment, is refused, since an editor would
show what follows it as a line of its own. The message names the first bad line, counting by LFs.
Since the last line needs no ending, a trace that's cut off inside its last number can't be told
from a whole one: `10 write 5000`, cut to `10 write 50`, writes block 50.

## The prediction

A half's cost for a read is its queue length times a typical request (a seek over a third of the
disk and half a turn), plus the time to pass over its queue's further blocks, plus the seek from its
predicted head position to the read's first block.
- The queue includes the request that's being served.
- The further blocks are the total of COUNT − 1 over the queue. They cost that total × 6,000 us /
  the blocks per cylinder, rounded down.
- The predicted head is on the cylinder of the last block of the half's last queued request or, if
  it's idle, where it last reported its head.
- A seek to another cylinder costs 1 ms + 9 ms × √(distance / cylinders).

If both halves may serve a read, the predictive policy takes the one with the lower cost. A tie, and
the alternating policy, go to the half whose turn it is. That's half a at first, and then the half
that wasn't sent the previous read.

The built-in simulator seeks at the speed above and spins at 10,000 rpm. The prediction uses those
speeds even with `--simulator`, and doesn't learn your simulator's. So if half a takes 0.1 ms and
half b 9 ms, a light load is still split evenly, and does no better than alternating.

## Sharing reads

With `--share-reads`, a read that would be routed shares the answer of another read instead, if that
has the same first block and count, has been sent to a half and isn't complete yet. The policy isn't
asked, so the rule is the same under both. Any number of reads may share one answer, but reads that
merely overlap don't.

**An answer is never shared across a write.** If a write of any of its blocks has arrived since the
other read was sent, that answer is stale, so the later read waits or is routed as usual.

Nothing is sent for a read that shares, and it changes no queue, cost, predicted head or turn. It's
done when the other read is. The report gives it that read's half and a latency from its own
arrival, and counts it like any other read. The summary gains a row, `reads shared`, of the reads
for which nothing was sent.

## The log

With `--log`, each decision about a read is written to standard error as a line of JSON, first for
the predictive replay and then for the alternating one. Writes aren't logged. There are three kinds
of record, which the field `msg` names.
- **`read routed`** says that the read was sent to a half. It has that `half`, its predicted
  `cost_us`, the `cylinder` of the read's first block, and both halves' forecasts.
- **`read held`** says that neither half could serve the read yet. It has the `cylinder` and both
  forecasts. When the read is released, it gets one of the other two records as well.
- **`read shared`** says that the read shares an answer, and takes the place of `read routed`. It
  has `with`, the number of the request that was sent, and that request's `half`.

Every record also has `policy`, `request` (its number in the report), `at_us` (the simulated time of
the decision), `block`, and `blocks` if there are several. `time` is the real time, and `level` is
always `debug`.

Half a's forecast is `a_state`, `a_queue` (its queue length), `a_head` (its predicted head) and
`a_cost_us`, and half b's has the same with `b_`. The state is `behind` if the half has yet to
complete a write of one of the read's blocks, and otherwise `ready`. This is the record of the
sample's request 2, as it's released:

    {"time":"2027-01-07T17:09:07.422Z","level":"debug","msg":"read routed","policy":"predictive","half":"b","a_state":"behind","b_state":"ready","request":2,"at_us":3006,"block":5000,"cylinder":5,"cost_us":0,"a_queue":1,"a_head":5,"a_cost_us":9195,"b_queue":0,"b_head":5,"b_cost_us":0}

If any record can't be written whole, as on a full disk or when its reader has gone, the run carries
on, prints its whole report and then exits with 1. A slow reader is waited for.

## Your own simulator

A simulator is started as `PROGRAM --half a|b --cylinders N --blocks-per-cylinder N`, with its head
on cylinder 0. For each input line `ID TIME read|write BLOCK [COUNT]`, in order, it has to write and
flush one line `ID TOOK CYLINDER`, and it has to exit with 0 when its input ends. ID is the
request's number, TIME is when it was sent, TOOK is the microseconds spent serving it (not queued),
and CYLINDER is where the head ended up. COUNT is sent only for a request of several blocks.

    $ echo '1 0 read 2500000' | tmp/main disk
    1 6006 2500

Its standard error is a pipe, and the balancer passes on all that it writes there to its own,
including its last words if it fails. So those messages can't end the run, even after `stty tostop`.
It still has to answer within `--timeout`. The time that it spends writing counts toward that, and
hardly any of a slow reader's does. So behind a slow reader, a simulator that hangs and floods
standard error takes longer than the limit to be stopped.

## What's proved, and what's only tested

### Proved of a replay

These hold for any trace and whatever the simulators answer, of a replay that ends with a result.

**No read is stale.**
- By the times that a read's half reported, that half had completed every write that shares a block
  with the read and that's earlier in the trace, or arrived before the read was sent.
- No shared answer is stale either. When the other read was sent, its half had completed every write
  of those blocks that's earlier in the trace than the read that shares, or arrived before it
  shared.

**No request is lost or repeated.**
- Each read that doesn't share is sent whole and exactly once, to one half, even if it was held.
  Each write is sent whole and once to each half, as it arrives. Nothing else is sent.
- Each request has exactly one outcome. A read's has the half that served it and the time that the
  half reported, and a write's has the later of the two halves' times. No latency is negative.
- A read that shares has the half and the completion time of a read of the same blocks that was
  sent.

**A read goes where its policy says, unless it has to wait or can share.**
- If both halves may serve a read that doesn't share, the predictive policy takes the one with the
  lower cost, as worked out above from its queue and predicted head. A tie, and the alternating
  policy, go to the half whose turn it is, and sending a read gives the turn to the other half.
- A predicted seek costs the same in both directions, is zero exactly when the cylinders are equal,
  and never falls with distance.
- A read is held only while each half has yet to complete a write that shares a block with it. That
  puts no limit on its wait, since later writes count too.
- Without `--share-reads`, no read shares. With it, a read that would be routed shares exactly when
  one half's queue has a read of the same blocks, and no write of any of them. Sharing changes no
  queue, head or turn.

**The clock keeps to the times that the halves report.**
- A request leaves its half's queue only on its own completion, when the clock shows the reported
  time. The clock never skips a completion.
- When a read is routed, neither queue still holds a request that's complete by that microsecond.

### Proved of the rest of the command

**Both policies get the same job, and a failed replay has no report.**
- Both policies get the same requests, the same shape of disk and the same `--share-reads`, and
  simulators are started for each. Each policy's results reach the report under its own name.
- No report is begun unless both replays, and the checks as their simulators exit, have passed.

**Requests and completions are checked before they're used.**
- The replayed requests are in order of arrival and lie on the disk, and each has the cylinders
  that hold its first and last blocks.
- No line of a trace is accepted with a CR anywhere but at its end. Splitting the trace into lines,
  and that CRs at a line's end are accepted, are only tested.
- A completion is accepted exactly when it names the next request, its cylinder exists and its time
  fits the clock.

**The built-in disk takes as long over a request as over its blocks.**
- When it serves a request, it takes exactly as long as over those blocks one by one, all sent at
  that moment, and ends in the same state. That holds for any shape of disk. Which requests it
  refuses is only tested.

### Where the proofs stop

The proofs start at the parsed trace and the parsed completions, and stop at the outcomes that are
handed to the report. They take a simulator's word for its times and its head. They don't rule out
a panic, such as an overflow, or an endless loop: that a replay ends at all is only tested.

### Checked on every run

The program checks that a simulator answers each request once, in order, with a cylinder that
exists, never keeps the balancer waiting past the time limit, and exits with 0. Otherwise it stops
with no report.

### Only tested

- The replay as a whole is compared with a slow model, on generated traces and with heads that end
  up anywhere. That also covers the count of held reads, that reads which are released together keep
  the trace's order, and that nothing but a read changes whose turn it is.
- Tests check the numbers in the seek formula, the cost of a typical request, and that the built-in
  disk's time for one block is a spinning disk's.
- They check the report's text: its line for each request, the split, the statistics, the comparison
  and the row of shared reads.
- They check how a trace's lines are read, the lines to and from simulators, the log and the exit
  codes. That includes exit code 1 for a lost record, wherever the log is cut short.
- They check that the simulators are started with the right arguments, that the pipes to them work,
  and that the balancer notices when either has died, hung or written something that isn't a
  completion, even if the balancer is suspended.
- They check that a simulator's messages and last words are passed on and don't fail the run, on a
  real terminal, a full disk and a closed or slow pipe, and that it leaves nothing running.
- They replay traces of a million requests. Those that overload the disks take a few seconds and
  about 400 MB at most, however long the requests are and however they overlap. A light load can
  take a minute or more, since each request is then a round trip to a simulator. That includes a
  trace that's light only because its reads share.

## Working on it

`stet prove --thorough` proves the claims, and `stet test --thorough --scripts` runs all the tests.
NOTES.md has the rules that a change has to keep.

Start reading at src/main.stet, which is the command, and src/replay.stet, which is one replay. Most
modules have their tests beside them, and src/main.tests has a map of those that run the whole
command on a simulated machine.

The scripts in test/ run the built program, and those whose names begin with `size_` try the largest
traces. The scripts need `sh`, `awk`, `sed`, `grep`, `cmp`, `diff`, GNU coreutils, and util-linux's
`script`, `prlimit` and `setsid`.
