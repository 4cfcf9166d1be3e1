# Notes

## Open questions
- **Should a waiting read also wait for a write that comes after it in the trace?** SPEC.md says that
  a block whose write is in flight is read only from a half that has finished that write, and makes
  no exception, so it does. The price is that a block which is rewritten without a break keeps its
  readers waiting until the first break. Holding the later write back would avoid that, but would
  slow writes, and SPEC.md has only reads wait.
- **Is the time real or simulated?** SPEC.md doesn't say. It's simulated, so that a comparison
  repeats exactly and doesn't depend on the machine's load.

## Rules that must always hold
1. I never read stale data: a read goes only to a half that has completed every write of that block
   so far, and waits if neither has.
2. Each read in my trace has exactly one completion in the report.
3. Each write goes to both halves, and is done only when both have completed it.
4. A predicted seek costs the same in both directions, and is free exactly when the head stays put.
5. Of the halves that may serve a read, the balancer picks the one predicted to serve it soonest.
6. The comparison is fair: both policies get the same trace, fresh disks and the same rule 1.
7. If a simulator fails or talks nonsense, I get an error and no report.

## Other rules
- A request covers one block, and its latency runs from its arrival, so it includes any wait for a
  write.
- A half's queue length includes the request that it's serving.
- The alternating policy gives a read to the half that didn't get the previous one, starting with a,
  unless rule 1 forbids that. The predictive policy settles ties in the same way.
- Within one microsecond, completions come first, then the reads that they release, and then
  arrivals. Reads and arrivals keep the trace's order.
- A waiting read holds up no other request.
- The prediction uses the built-in disk's speeds, even with `--simulator`.
- The built-in half b is half a turn ahead of half a, since real spindles aren't in step.
- Percentiles are by nearest rank, and means are rounded to the microsecond.
- A held read is logged twice: when it's held, and when it's routed. If standard error can't be
  written, the log is lost and the run carries on.
- The simulators, and whatever they started, end when the balancer does.
