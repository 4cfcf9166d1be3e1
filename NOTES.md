# Notes

## Rules that must always hold
1. No block of a read is stale, however the read and the writes overlap: a read goes only to a half
   that has completed every write so far that shares a block with it. It waits only while both
   halves owe such a write. Nor does it share the answer of a read that was sent before such a write.
2. Each read in my trace is served whole by one half, and has exactly one completion in the report.
   If it shares, that has the half and the moment of the read that was sent.
3. Each write goes to both halves, and is done only when both have completed it.
4. A predicted seek costs the same in both directions, and is free exactly when the head stays put.
5. Of the halves that may serve a read, the balancer picks the one predicted to serve it soonest,
   unless the read shares an answer.
6. The comparison is fair: both policies get the same trace, fresh disks, the same rule 1 and the
   same rule for sharing.
7. If a simulator fails or talks nonsense, I get an error and no report.
8. The built-in disk takes exactly as long over a request as over its blocks one by one, and ends in
   the same state.
9. Without `--share-reads`, no read shares, and the report, the log and the lines sent to simulators
   show nothing of sharing.
10. A carriage return never hides a request: each one is in the report, or the trace is refused.
11. With `--log`, exit code 0 means that every record was written whole.
12. A simulator that answers correctly, and within `--timeout`, doesn't fail the run by writing to
    standard error.

## Other rules
- Time is simulated, so a comparison repeats exactly and doesn't depend on the machine's load.
- A request covers 1 to 1,000,000 consecutive blocks, all on the disk, and is never split. Requests
  that are merely adjacent share no block.
- A request has one latency, which runs from its arrival, so it includes any wait for a write.
- A waiting read also waits for later writes that share a block with it, and writes never wait for
  reads. So blocks that are rewritten without a break keep their readers waiting until the first one.
- A read counts as held once, however many writes it waits for.
- A held read can share only once it's released, and then counts as both held and shared. Of the
  same reads that are released together, the first is sent and the rest share its answer, unless it
  takes 0 us.
- A half's queue length includes the request that it's serving, and so does the count of further
  blocks that makes its queue dearer.
- The prediction uses the built-in disk's speeds, and doesn't learn a custom simulator's.
- The alternating policy gives a read to the half that wasn't sent the previous one, starting with
  a, unless rule 1 forbids that. The predictive policy settles ties in the same way.
- Within one microsecond, completions come first, then the reads that they release, and then
  arrivals. Reads and arrivals keep the trace's order. A request may take 0 us, and then it too
  completes before the next read is routed.
- A waiting read holds up no other request.
- The built-in half b is half a turn ahead of half a, since real spindles aren't in step.
- However dense the built-in disk is, each block passes under its head only once in a turn.
- `--timeout` runs only while the balancer is waiting for that half. A suspension of the balancer,
  as by Ctrl-Z, uses up at most a tenth of it, however long it lasts. The time that a simulator
  spends writing messages counts, but passing them on uses up at most 1 ms for each batch, however
  slowly they're read.
- A simulator's messages that can't be written are lost, and don't change the exit code.
- When a simulator fails, both get 100 ms for their last words, and are then killed. The balancer's
  own message comes after theirs.
- A request of one block is sent, logged and reported in the same way whether or not its line gives
  the count. A single request of several blocks, even a write, adds the report's column and rows
  about blocks.
- Percentiles are by nearest rank, and means are rounded to the microsecond.
- A held read is logged twice: when it's held, and when it's routed or shares.
- After a record of the log is lost, the later ones are still tried, so the log may have a gap. After
  the report, the program tries to say on standard error that the log is incomplete.
- The simulators, and whatever they started, end when the balancer does.
