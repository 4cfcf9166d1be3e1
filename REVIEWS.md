# Reviews

## 2027-01-07, after `--share-reads`

**No bug was found.**

### What was tried
- 4,000 random traces through the built program, against a model written for this review. They had
  ties, overlaps, held and shared reads, and disks of 1 to 10^18 blocks. They ran with and without
  `--share-reads`, on the built-in disk and on a simulator with 0 us requests and stray heads. Every
  request's line, the summary's counts and latencies, and every log record agreed. So did the 15
  given cases.
- Odd traces: empty, with a byte order mark, CR LF, tabs, no-break spaces, a 50 MB comment, times
  and blocks near 2^63, the same trace twice, a link, a folder, and a report piped back in.
- Simulators that die, hang, stop, flood one pipe, answer twice, answer slowly or leave children
  behind. Also signals to the balancer, closed or full outputs, a slow reader of the log, and the
  program's file removed during a run. A failure never gave a report, and nothing was left running.
- Fourteen shapes of a million requests, with and without the option. Eleven took at most 5 s and
  435 MB. The other three keep reading one to four blocks, as in the first point below.

### For the owner to decide
README.md or NOTES.md names each of these but the last, so they aren't counted as bugs.
1. **A few hot blocks make `--share-reads` slow to run.** A million reads, 2,000 us apart, of blocks
   5000 and 9000000 in turn, overload the disks and take under 2 s without the option. With it they
   took 39 and 45 s, since sharing leaves a light load. The ticket asks for "seconds" on a million
   overloaded requests, and this is the kind of trace that it's about. Is that fast enough?
2. **A read doesn't share across a write**, though the ticket has it share whenever it can. With
   `0 read 5000 100000`, `10 write 5000` and `20000 read 5000 100000`, the last read goes to half b.
   Sharing would give it a stale block, which SPEC.md forbids, so I'd keep this.
3. **Later writes can hold a read for as long as they keep coming.** Take `0 write 5000`,
   `1 read 5000` and then 1,000 more writes of that block, 2,000 us apart. The read takes 6 s, though
   the only write before it is done within about 6 ms. That can swamp a hot block's read latencies.
4. **The prediction doesn't learn a custom simulator's speed.** If half a takes 100 us and half b
   9,000 us, 100 reads that are 20 ms apart are split evenly, and the report shows no gain.
5. **A trace whose lines end with CR alone, and that begins with a comment, is read as empty.** The
   report says `0 reads, 0 writes`, and the exit code is 0.
6. **A trace that's cut off inside its last number is replayed without warning**, since the last
   line needs no ending. `10 write 5000`, cut to `10 write 50`, writes block 50.

### What's called proved
README.md said that the loop which advances the clock can't go on forever. The claims count that
loop's rounds, but don't show that each round ends. In a scratch copy, changing `from = reach` to
`from = start` in `Waiting.release` still passed `stet prove`, and then hung on `0 write 5000 10`,
`1 write 5005`, `2 read 5004 2`. The committed program replays that trace correctly.

## 2027-01-07, a second look at the same code

**No bug was found.** This review looked where the one above didn't, and left what's called proved
alone.

### What was tried
- The built-in disk against a model with exact angles, on 60,000 requests, both halves and 1 to 10^9
  blocks per cylinder. Every head agreed, and every completion was within 1 us.
- The rest of the summary, worked out again from the requests' lines of 1,500 random traces: the
  percentages, the blocks read, the `change` column and the last line. `--summary` gave the same
  text, and so did moving each trace later by whole turns, up to 6 × 10^18 us.
- Options at and past their limits, repeated, misspelled and empty. Simulators with odd names, on
  PATH, behind a link, not runnable, set up by the environment, writing to standard error beside
  `--log`, and taking 2^63 − 1 us. A pipeline round `mirror disk` gave the built-in disk's report.
- A real shell on a terminal: a typed trace, Ctrl-C, and Ctrl-Z with `fg` and `bg`. Non-blocking
  input and outputs, a named pipe, a trace overwritten during the run, SIGCHLD ignored, all signals
  blocked, one core, few file descriptors, eight runs at once and 1,500 in a row.
- Overloads of a million requests, shaped against the sort, the table of shared reads and the search
  for reads to release. They took at most about 5 s and 375 MB, or 11 s with `--log`. Four million
  took 25 s and 1.3 GB.

### For the owner to decide
These add to the six above. README.md or NOTES.md names each but the last, which fails with an error.
1. **A request that's nearly done is costed as if it had just begun.** With `0 read 0 1000000`,
   `11990000 read 5000000 900000` and `11993000 read 999999`, half a will be free in 1 ms, on the
   last read's cylinder. The balancer sends that read to half b, where it takes 10.8 s, against 7 ms
   under alternating. That follows README.md's formula, but can count against prediction on traces
   with long requests.
2. **A log that can't be written is lost with exit code 0.** `replay sample.trace --log 2> /dev/full`
   prints its report and succeeds, so a script can't tell that a full disk cost it the log. A report
   that can't be written exits with 1.
3. **A light load is slow without `--share-reads` too.** A million random requests, 30 ms apart, took
   47 s, against 4 s when they're 5 ms apart. A million reads that overload both halves under the
   predictive policy, but only one under alternating, took 14 s.
4. **After `stty tostop`, a simulator that writes to standard error ends the run** with
   `half a needed the terminal` and exit code 1, though the balancer is in the foreground.
