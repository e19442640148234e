// Cuts a machine down a part at a time, for as long as it keeps up.
import ./bench { Bench, Rating }
import ./machine { Machine, Part }
import ./prices { Prices }

// `rating` is that of the whole machine after the cut.
pub data Cut { part: Part, from: Int, to: Int, rating: Rating }

pub data Trimming { start: Rating, steps: List<Cut> }

// Returns none if the machine didn't keep up to begin with.
pub fn Trimming.trimmed(self) -> Machine? {
  if not @start.pace.keeps_up() { return none }
  @steps.last()?.rating.machine else @start.machine
}

pub fn cut_down(bench: Bench, machine: Machine) -> Trimming {
  start = bench.rate(machine)
  var steps = List<Cut>(), current = start
  if not start.pace.keeps_up() { return Trimming { start, steps } }
  while best_cut(current, rated_cuts(bench, current.machine)) is some(cut) {
    current = cut.rating
    steps.push(cut)
  }

  Trimming { start, steps }
}

// They're in the order of the parts. A smaller part can be faster, so a cut that failed on an
// earlier machine may keep up on this one.
fn rated_cuts(bench: Bench, machine: Machine) -> List<Cut> {
  parts = Part.all.filter(part => can_cut(machine, part, bench.prices))
  ratings = bench.rate_each(parts.map(part => machine.halved(part)))
  List.filled_by(parts.size, at => {
    (part, rating) = (parts[at], ratings[at])
    Cut { part, from: machine.size(part), to: rating.machine.size(part), rating }
  })
}

fn can_cut(machine: Machine, part: Part, prices: Prices) -> Bool {
  prices.of(part) > 0 and machine.halved(part).size(part) < machine.size(part)
}

// Of the cuts that keep up, finds the first that none is better than.
fn best_cut(current: Rating, cuts: [Cut]) -> Cut? {
  var best: Cut? = none
  for cut in cuts {
    if not cut.rating.pace.keeps_up() { continue }
    if best is some(rival) and not is_better(cut.rating, rival.rating, current) { continue }
    best = cut
  }

  best
}

// It adds fewer cycles for each unit of cost that it saves, or as many and saves more. The two
// ratios are cross-multiplied, so that they're compared exactly.
fn is_better(cut: Rating, rival: Rating, current: Rating) -> Bool {
  (saving, rival_saving) = (current.cost - cut.cost, current.cost - rival.cost)
  loss = i128(cut.pace.cycles - current.pace.cycles) * rival_saving
  rival_loss = i128(rival.pace.cycles - current.pace.cycles) * saving
  loss < rival_loss or loss == rival_loss and saving > rival_saving
}
