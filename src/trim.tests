import ./pace { Pace, Schedule }

// A made-up rating, which keeps up if it takes at most 10^12 cycles.
fn rated(cycles: Size, cost: Int) -> Rating {
  var pace = Pace.new(Schedule { period: 1_000_000_000_000, fixed_deadline: 1_000_000_000_000 })
  pace.add_ping(cycles)
  Rating { machine: Machine.of(:tiny), cost, pace, program_cycles: [cycles] }
}

// Each choice is the cycles that a cut adds, and the cost that it saves. Returns the one's index
// that's taken.
fn chosen(choices: [(Int, Int)]) -> Int? {
  (cycles, cost) = (500_000_000_000, 1_000_000_000_000)
  cuts = List.filled_by(choices.size, at => {
    (added, saved) = choices[at]
    Cut { part: Part.all[at], from: 2, to: 1, rating: rated(cycles + added, cost - saved) }
  })

  best_cut(rated(cycles, cost), cuts).map(cut => Int(cut.part))
}

test "the cut that adds the fewest cycles for its saving is taken, even if that's negative" {
  expect chosen([(10, 1), (90, 10), (95, 10)]) == 1
  expect chosen([(0, 1000), (-10, 100), (-1, 2)]) == 2
}

test "a tie goes to the larger saving, and then to the first part" {
  expect chosen([(1, 3), (2, 6), (2, 6)]) == 1
  expect chosen([(-1, 3), (-2, 6)]) == 1
  expect chosen([(0, 5), (0, 7), (0, 7), (0, 6)]) == 1
}

test "ratios that a float can't tell apart aren't a tie" {
  big = 400_000_000_000
  expect chosen([(big + 1, big + 2), (big, big + 1)]) == 1
}

test "a cut that doesn't keep up is never taken" {
  expect chosen([(500_000_000_001, 900_000_000_000), (10, 1)]) == 1
  expect chosen([(500_000_000_001, 1)]) is none and chosen([]) is none
}

test "with all the time that it wants, every part with a price ends at its least" {
  schedule = Schedule { period: 1_000_000_000_000, fixed_deadline: 1_000_000_000_000 }
  bench = Bench.new([:grid], 1, schedule, Prices.parse(["stations=0"]))
  least = "tiny,reorder_buffer=1,registers=33,store_queue=1,cache_kb=1,predictor=1"
  expect cut_down(bench, Machine.parse("tiny,width=3")).trimmed() == Machine.parse(least)
}
