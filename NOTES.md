# Notes

## Open questions
- **Should a waiting read also wait for a write that comes after it in the trace?** SPEC.md says that
  a block whose write is in flight is read only from a half that has finished that write, and makes
  no exception, so it does. The price is that a block which is rewritten without a break keeps its
  readers waiting until the first break, even if the disks keep up. With two writes of one block
  always in flight for a minute, each takes 12 ms, and a read takes the whole minute. There are two
  other ways. A read could wait only for the writes before it in the trace, but it could then reach
  a half that owes a later one. Or later writes could wait for the read, which would slow them, and
  SPEC.md has only reads wait.
- **Should the prediction learn a custom simulator's speed?** It uses the built-in disk's speeds,
  even with `--simulator`, since SPEC.md names only queue length and head position. So if half a
  takes 0.1 ms and half b 9 ms, a light load is still split evenly, and does no better than
  alternating. The other way is to price a queue by the times that its half has reported.
- **Is the time real or simulated?** SPEC.md doesn't say. It's simulated, so that a comparison
  repeats exactly and doesn't depend on the machine's load.

## Rules that must always hold
1. I never read stale data: a read goes only to a half that has completed every write of that block
   so far, and waits if neither has.
2. Each read in my trace has exactly one completion in the report.
3. Each write goes to both halves, and is done only when both have completed it.
4. A predicted seek costs the same in both directions, and is free exactly when the head stays put.
5. Of the halves that may serve a read, the balancer picks the one predicted to serve it soonest.
6. The comparison is fair: both policies get the same trace, fresh disks and the same rule 1.
7. If a simulator fails or talks nonsense, I get an error and no report.

## Other rules
- A request covers one block, and its latency runs from its arrival, so it includes any wait for a
  write.
- A half's queue length includes the request that it's serving.
- The alternating policy gives a read to the half that didn't get the previous one, starting with a,
  unless rule 1 forbids that. The predictive policy settles ties in the same way.
- Within one microsecond, completions come first, then the reads that they release, and then
  arrivals. Reads and arrivals keep the trace's order. A request may take 0 us, and then it too
  completes before the next read is routed.
- A waiting read holds up no other request.
- The built-in half b is half a turn ahead of half a, since real spindles aren't in step.
- However dense the built-in disk is, each block passes under its head only once in a turn.
- A trace's lines end with LF or CR LF. A CR alone ends neither a line nor a comment.
- `--timeout` runs only while the balancer is waiting for that half. A suspension of the balancer,
  as by Ctrl-Z, uses up at most a tenth of it, however long it lasts.
- Percentiles are by nearest rank, and means are rounded to the microsecond.
- A held read is logged twice: when it's held, and when it's routed. If standard error can't be
  written, the log is lost and the run carries on.
- The simulators, and whatever they started, end when the balancer does.
