# Notes

## Open questions about the spec
None.

## Rules that must always hold
1. On every machine that I'm allowed to describe, however small, my program finishes with the same
   registers and memory as it would on a plain interpreter. Work down a wrongly guessed path leaves no
   trace in them, not even a fault.
2. No physical register is ever lost or handed out twice, even across a recovery.
3. Useful slots and charged stalls add up exactly to the slots available: width times cycles. No
   delay is charged more slots than it cost.
4. A machine that fills at least two thirds of its slots, by the exact counts, is told that its width
   holds it back, and no other machine is. Any other is told the part that was charged the most
   slots, if any was.
5. A longer run takes no more memory, and several million cycles take seconds.
6. Each column of a report has the numbers that its machine would get if I ran it alone, whichever
   other machines I list and however many cores I have. A program's pings in `pace` add up exactly to
   the cycles that `compare` gives it.
7. No replayed ping is served by a line left from an earlier playing, however big the cache is, and
   the cache's size is never blamed for losing such a line. This needs every ping of a listed program
   to run at least 517 instructions. Only the lines of a ping that will be played again go stale.
8. A machine keeps up just when no ping is late and its exact load is at most 100%, so never if the
   run's first 128 pings take more than 128 periods.
9. With the same options, `pace` says that a machine keeps up at its shortest period and at no shorter
   one, and that period is `-` only if it keeps up at no allowed period. A deadline that I give holds
   for every period, and if I give none, each period is its own.
10. By `pace` with the same options, `trim`'s result keeps up, and no single cut of it does. Every step
    lowers the cost.

## Other rules that a user would notice
- Every run starts with an empty cache, an untrained predictor and the same made-up recording.
- A line that goes stale on its way holds its miss slot until it arrives.
- A line that a wrong path brings in after its ping has ended is a new one, so it can serve that
  ping's next playing.
- Each part's size has limits, which a refusal names. They only protect the host's memory.
- An option can come before the command or after it.
- If I give a part's size, `--pings` or `--deadline` twice, the later value wins. A bad value of any
  kind is refused even if a later one replaces it.
- Speedup is against the first machine in the report.
- `recoveries` includes those of branches that were themselves on a wrong path.
- `upgrades` halves `memory_latency` and doesn't double it. It stops a part at its limit, and leaves
  out one that's already there.
- In a report, `-` means no slots at all or no late ping, and `0.0%` means a few slots.
- `trim` prints nothing until it has finished.
- A bad command line exits with 2 before anything runs, lost output with 3, and a closed pipe with 141.
- If the simulator finds a bug in itself, it prints no report and exits with 101. That includes a core
  that has stopped retiring, which it notices after 100,000 to 200,000 cycles.
