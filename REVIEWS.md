# Reviews

## 2027-01-07, at 369f73e
**No bug was found.**

### What was tried
- 4,200 random groups of machines, with parts at their limits and in between, for 1 to 260 pings.
  None panicked or hung. Each column matched its machine run alone, the slots added up, and `pace`
  had `compare`'s cycles. Each group's first machine kept up at its shortest period and not one cycle
  under it, with no deadline, or with one at, just under or far over the worst ping.
- 335 random `trim`s, with prices that are 0, tied or the highest, against a separate search that
  only asks `pace`. The steps and the results all matched.
- 1,600 whole three-ping runs of the three programs on random machines, against the plain core. The
  timing and the blame all matched.
- Replayed pings, up to ten laps, with caches up to the largest. The filter and the sort gain nothing
  from the cache, so a wrong path that brings an old ping's line back made no difference to see.
- The largest machine, a sweep of 65,536 sizes, 5,000 pings, one core, a small stack and a full disk.
- Some 35 odd command lines, and README.md's sample reports, which all match.

### For the owner to decide
README.md names each of these gaps, but no report warns of them. The worst is first.

1. **A longer run can turn "no" into "yes".** After 128 pings the grid revisits a map that it has
   already filled, which is less work than new seabed. `pace 32000 medium --deadline 400000` says no
   over 128 pings, with a load of 104.6% and a shortest period of 33,458. Over 1,000 it says yes, with
   97.4% and 31,177, though over new seabed it would keep falling behind. README.md's sizing ends with
   such a run as its last check, where the load drops from 89.0% to 80.3%. Should each lap survey new
   seabed, or `pace` and `trim` warn of a run of over 128 pings?
2. **The default 50 pings leave out the recording's hardest ones.** `pace 36000 medium` says yes, with
   a shortest period of 34,731. With `--pings 128` it says no, with 12 late pings and 37,907. The
   result of `trim 36000 medium` is late for the 57th. Should `pace` and `trim` default to 128?
3. **A long run can still sell a cache, for the map.** `sweep tiny cache_kb 128 2048 --program grid`
   gives 1.00x over 128 pings and 1.14x over 1,280. Over those 1,280, `large,cache_kb=768` has 15.3% of
   its slots charged to `cache_size`, and twice the cache gains nothing. New seabed in each lap would
   settle this too.
4. **`trim`'s result depends a good deal on where it starts.** At a period of 36,000 it ends at a cost
   of 735,496 from `medium`, which is 30% more than the 566,656 from `large`. Is that close enough?
5. **The deepest window with the slowest memory takes minutes, and prints nothing meanwhile.** With
   `reorder_buffer`, `stations`, `registers` and `store_queue` at 65,536 and `memory_latency=10000`,
   `compare` took 54 s for `large` (46 million cycles) and 162 s for `tiny,width=256` (209 million),
   on a busy host. At the usual latency both take under 2 s. Is that acceptable?

The owner has already accepted that a better part can be slower, and that the most blamed part isn't
always the best buy. The two can meet near a preset: on the grid, `large,predictor=1` is 1.14 times as
fast as `large`, and its predictor is the most blamed part.

## 2027-01-07, second review, at 8db1e51
**One small bug was found, in the blame.** It changes no cycle count, and nothing in `pace` or `trim`.

### Bug: a delay can be charged more slots than it cost
- **Input:** `compare --program filter --pings 1 --counts large,memory_latency=1,memory_ports=1`
- **The right answer:** at most 256 slots for `memory_latency`. README.md's third rule of blame says
  "A delay is charged no more slots than it cost." A ping's samples fill 32 lines, each miss adds one
  cycle, and a cycle has 8 slots. With one port, only one load waits for each line. The same command
  with `reorder_buffer=1`, which hides no miss, gives exactly 256.
- **What the program did:** it charged 408. Over 128 pings it charges 52,478, where the misses can
  have cost 32,768.

It happens at the usual latency too, to other causes, and most on wide machines. The plain core
agrees with the program, so these figures come from a scratch copy of it that stops each charge at the
delay's cost, and gives the rest of the cycle's slots to the fourth rule:
- `compare large --program sort` shows `fetch` 17.9%, `misprediction` 39.9% and `dependency` 16.9%.
  The copy gives about 17%, 39% and 19%. With `width=32`, 4.5% of all the slots move.
- The most blamed part changed for no preset, and for 1 of 588 runs with one part resized. `compare
  medium,width=16 --program filter` names `multipliers`, with 37.4%. The copy gives them under 37%,
  and names `memory_latency`, which is also the better buy: 1.27x against 1.20x.

README.md also says that a cycle's unused slots go to one cause, so a fix has to settle which of the
two rules gives way. Its proved sentence on blame cites the third rule, and so promises too much.

### What else was tried
- 3,000 machines near the presets, each beside itself with every part doubled and at its best. No run
  beat a floor worked out from its width, window, units or miss slots, and no unit or queue was blamed
  at its largest size. `upgrades` had `compare`'s cycles and blame, in the right rows and order.
- A search of 17,000 machines for the dearest cycle to simulate. The worst took 0.7 microseconds with a
  window of up to 4,096, and 3.3 with one of 65,536, which is the last review's fifth gap.
- `trim 36000` from the largest machine (74 s and 383 MB on four cores), `pace` on eight of those at
  once, and 20,000 pings with a deadline. The memory was flat, and as README.md says.
- Some 70 command lines, with options on both sides of the command, repeats, odd numbers, bytes that
  aren't UTF-8, and closed or full outputs.
- The given cases, and most of the figures in README.md's prose. All match, apart from the four
  examples that turns.jsonl replaces.

### For the owner to decide
1. **A new program with short pings can be served by its earlier playing, with no warning.** README.md
   invites new programs, and says that going stale doesn't affect a load that has already issued. So
   NOTES.md's rule 8 fails once the window holds 128 pings. In a scratch copy, I ran 12,800 pings of 15
   instructions and one line each, on `large,cache_kb=256,miss_slots=1`. New lines would take at least
   768,000 cycles. With `reorder_buffer`, `stations`, `registers` and `store_queue` at 1,024 it took
   768,015, but at 4,096 it took 261,135, and at 16,384 just 92,175. The three programs' pings are far
   too long for this. Should such a run be refused, or README.md give a least length for a ping?

Two more cases of what the owner has accepted, that blame isn't gain: on the grid, `medium` has 18.7%
charged to `cache_size`, but a cache that holds everything gains 1.06x. On the filter, `large` is 1.17
times as fast as `large,store_queue=3`, whose store queue is charged nothing.
