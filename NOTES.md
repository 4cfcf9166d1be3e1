# Notes

## Rules that must always hold
1. No block of a read is stale, however the read and the writes overlap: a read goes only to a half
   that has completed every write so far that shares a block with it. It waits only while both
   halves owe such a write. Nor does it share the answer of a read that was sent before such a write.
2. Each read in the trace is served whole by one half, and has exactly one completion in the report.
   It shares only with `--share-reads`, and then has the half and moment of the read that was sent.
3. Each write goes to both halves, and is done only when both have completed it.
4. A predicted seek costs the same in both directions, and is free exactly when the head stays put.
5. Of the halves that may serve a read, the predictive policy picks the one predicted to serve it
   soonest, unless the read shares an answer.
6. The comparison is fair: both policies get the same trace, fresh disks, the same rule 1 and the
   same rule for sharing.
7. If a simulator fails or talks nonsense, the user gets an error and no report.
8. The built-in disk takes exactly as long over a request as over its blocks one by one, and ends in
   the same state.
9. A carriage return never hides a request: each one is in the report, or the trace is refused.
10. With `--log`, exit code 0 means that every record was written whole.
11. A simulator that answers correctly, and within `--timeout`, doesn't fail the run by writing to
    standard error. Messages that can't be passed on are lost, and don't change the exit code.

## Other rules
- A held read holds up no other request, and also waits for later writes of its blocks. So blocks
  that are rewritten without a break keep their readers waiting until the first break. It counts as
  held once, however many writes it waits for. It can share only once it's released, and then counts
  as both held and shared. Of the same reads that are released together, the first is sent and the
  rest share its answer, unless it takes 0 us.
- Within one microsecond, completions come first, then the reads that they release, and then
  arrivals. Reads and arrivals keep the trace's order. A request may take 0 us, and then it too
  completes before the next read is routed.
- The built-in half b is half a turn ahead of half a, since real spindles aren't in step.
- However dense the built-in disk is, each block passes under its head only once in a turn.
- Percentiles are by nearest rank, and means are rounded to the microsecond.
- After a record of the log is lost, the later ones are still tried, so the log may have a gap.
  After the report, the program tries to say on standard error that the log is incomplete.
- `--timeout` runs only while the balancer is waiting for that half. A suspension of the balancer,
  as by Ctrl-Z, uses up at most a tenth of it, however long it lasts. Passing on the simulators'
  messages uses up at most 1 ms for each batch, however slowly they're read.
- The simulators, and whatever they started, end when the balancer does. When one fails, both get
  100 ms for their last words, and are then killed. The balancer's own message comes after theirs.
