# Reviews

## 2027-01-07, at 369f73e
**No bug was found.**

### What was tried
- 4,200 random groups of machines, with parts at their limits and in between, for 1 to 260 pings.
  None panicked or hung. Each column matched its machine run alone, the slots added up, and `pace`
  had `compare`'s cycles. Each group's first machine kept up at its shortest period and not one cycle
  under it, with no deadline, or with one at, just under or far over the worst ping.
- 335 random `trim`s, with prices that are 0, tied or the highest, against a separate search that
  only asks `pace`. The steps and the results all matched.
- 1,600 whole three-ping runs of the three programs on random machines, against the plain core. The
  timing and the blame all matched.
- Replayed pings, up to ten laps, with caches up to the largest. The filter and the sort gain nothing
  from the cache, so a wrong path that brings an old ping's line back made no difference to see.
- The largest machine, a sweep of 65,536 sizes, 5,000 pings, one core, a small stack and a full disk.
- Some 35 odd command lines, and README.md's sample reports, which all match.

### For the owner to decide
README.md names each of these gaps, but no report warns of them. The worst is first.

1. **A longer run can turn "no" into "yes".** After 128 pings the grid revisits a map that it has
   already filled, which is less work than new seabed. `pace 32000 medium --deadline 400000` says no
   over 128 pings, with a load of 104.6% and a shortest period of 33,458. Over 1,000 it says yes, with
   97.4% and 31,177, though over new seabed it would keep falling behind. README.md's sizing ends with
   such a run as its last check, where the load drops from 89.0% to 80.3%. Should each lap survey new
   seabed, or `pace` and `trim` warn of a run of over 128 pings?
2. **The default 50 pings leave out the recording's hardest ones.** `pace 36000 medium` says yes, with
   a shortest period of 34,731. With `--pings 128` it says no, with 12 late pings and 37,907. The
   result of `trim 36000 medium` is late for the 57th. Should `pace` and `trim` default to 128?
3. **A long run can still sell a cache, for the map.** `sweep tiny cache_kb 128 2048 --program grid`
   gives 1.00x over 128 pings and 1.14x over 1,280. Over those 1,280, `large,cache_kb=768` has 15.3% of
   its slots charged to `cache_size`, and twice the cache gains nothing. New seabed in each lap would
   settle this too.
4. **`trim`'s result depends a good deal on where it starts.** At a period of 36,000 it ends at a cost
   of 735,496 from `medium`, which is 30% more than the 566,656 from `large`. Is that close enough?
5. **The deepest window with the slowest memory takes minutes, and prints nothing meanwhile.** With
   `reorder_buffer`, `stations`, `registers` and `store_queue` at 65,536 and `memory_latency=10000`,
   `compare` took 54 s for `large` (46 million cycles) and 162 s for `tiny,width=256` (209 million),
   on a busy host. At the usual latency both take under 2 s. Is that acceptable?

The owner has already accepted that a better part can be slower, and that the most blamed part isn't
always the best buy. The two can meet near a preset: on the grid, `large,predictor=1` is 1.14 times as
fast as `large`, and its predictor is the most blamed part.
