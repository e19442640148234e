// Cuts a machine down a part at a time, for as long as it keeps up.
import ./bench { Bench, Rating }
import ./machine { Machine, Part }
import ./prices { Prices }

// `rating` is that of the whole machine after the cut.
pub data Cut { part: Part, from: Int, to: Int, rating: Rating }

pub data Trimming { start: Rating, steps: List<Cut> }

// Returns none if the machine didn't keep up to begin with.
pub fn Trimming.trimmed(self) -> Machine? {
  if not @start.pace.keeps_up() { return none }
  @steps.last()?.rating.machine else @start.machine
}

pub fn cut_down(bench: Bench, machine: Machine) -> Trimming {
  claim result.start == bench.rate(machine)
  claim (result.trimmed() is none) == not bench.rate(machine).pace.keeps_up()
  claim if result.trimmed() is none { result.steps.is_empty() }

  // The result keeps up, and no single cut of it does.
  claim if result.trimmed() is some(trimmed) {
    bench.rate(trimmed).pace.keeps_up() and every part: Part {
      if has_cut(trimmed, part, bench) { not bench.rate(trimmed.halved(part)).pace.keeps_up() }
    }
  }

  // Each step is a cut of the machine before it, which keeps up and lowers the cost.
  claim every at, step in result.steps {
    step.follows(rating_after(result.start, result.steps, at), bench)
  }

  start = bench.rate(machine)
  var steps = List<Cut>(), current = start
  if not start.pace.keeps_up() { return Trimming { start, steps } }
  while next_cut(bench, current) is some(cut) {
    invariant current == rating_after(start, steps, steps.size)

    current = cut.rating
    steps.push(cut)
  }

  Trimming { start, steps }
}

spec fn rating_after(start: Rating, steps: [Cut], count: Int) -> Rating {
  if 1 <= count <= steps.size { steps[count - 1].rating } else { start }
}

spec fn has_cut(machine: Machine, part: Part, bench: Bench) -> Bool {
  bench.prices.of(part) > 0 and machine.size(part) > part.least
}

spec fn Cut.follows(self, before: Rating, bench: Bench) -> Bool {
  @is_cut_of(before.machine, bench) and @rating.pace.keeps_up() and @rating.cost < before.cost
}

spec fn Cut.is_cut_of(self, machine: Machine, bench: Bench) -> Bool {
  has_cut(machine, @part, bench)
    and @rating.machine == machine.halved(@part)
    and @from == machine.size(@part)
    and @to == @rating.machine.size(@part)
    and @rating.cost == bench.prices.cost(@rating.machine)
}

fn next_cut(bench: Bench, current: Rating) -> Cut? {
  proved require current.cost == bench.prices.cost(current.machine)
  claim if result is some(cut) {
    cut.follows(current, bench) and cut.rating == bench.rate(cut.rating.machine)
  }

  claim if result is none {
    every part: Part {
      if has_cut(current.machine, part, bench) {
        not bench.rate(current.machine.halved(part)).pace.keeps_up()
      }
    }
  }

  cuts = rated_cuts(bench, current.machine)
  prove every cut in cuts { cut.rating.cost < current.cost } by {
    prices.less_costs_less(bench.prices, current.machine, cut.part, cut.rating.machine)
  }

  best_cut(current, cuts)
}

// They're in the order of the parts. A smaller part can be faster, so a cut that failed on an
// earlier machine may keep up on this one.
fn rated_cuts(bench: Bench, machine: Machine) -> List<Cut> {
  claim every cut in result {
    cut.is_cut_of(machine, bench) and cut.rating == bench.rate(machine.halved(cut.part))
  }

  claim every part: Part {
    if has_cut(machine, part, bench) { result.any(cut => cut.part == part) }
  }

  parts = Part.all.filter(part => can_cut(machine, part, bench.prices))
  ratings = bench.rate_each(parts.map(part => machine.halved(part)))
  List.filled_by(parts.size, at => {
    (part, rating) = (parts[at], ratings[at])
    Cut { part, from: machine.size(part), to: rating.machine.size(part), rating }
  })
}

fn can_cut(machine: Machine, part: Part, prices: Prices) -> Bool {
  prices.of(part) > 0 and machine.halved(part).size(part) < machine.size(part)
}

// Of the cuts that keep up, finds the first that none is better than.
fn best_cut(current: Rating, cuts: [Cut]) -> Cut? {
  proved require every cut in cuts { cut.rating.cost < current.cost }
  claim (result is none) == every cut in cuts { not cut.rating.pace.keeps_up() }
  claim if result is some(cut) { cuts.has(cut) and cut.rating.pace.keeps_up() }

  // No cut that keeps up adds fewer cycles for its saving, or adds as many and saves more.
  claim if result is some(best) {
    every cut in cuts {
      if cut.rating.pace.keeps_up() { best.is_as_good_as(cut, current) }
    }
  }

  var best: Cut? = none
  for at, cut in cuts {
    invariant if best is some(leader) { cuts.has(leader) and leader.rating.pace.keeps_up() }
    invariant every earlier in cuts[..at] {
      if earlier.rating.pace.keeps_up() {
        best is some(leader) and leader.is_as_good_as(earlier, current)
      }
    }

    if not cut.rating.pace.keeps_up() { continue }
    if best is some(rival) and not is_better(cut.rating, rival.rating, current) { continue }
    spec beaten = best else cut
    prove every earlier in cuts {
      if beaten.is_as_good_as(earlier, current) { cut.is_as_good_as(earlier, current) }
    } by {
      ranking_is_transitive(cut, beaten, earlier, current)
    }

    best = cut
  }

  best
}

spec fn Cut.is_as_good_as(self, other: Cut, current: Rating) -> Bool {
  margin = other.added(current) * @saved(current) - @added(current) * other.saved(current)
  margin > 0 or margin == 0 and @saved(current) >= other.saved(current)
}

spec fn Cut.added(self, current: Rating) -> Int { @rating.pace.cycles - current.pace.cycles }

spec fn Cut.saved(self, current: Rating) -> Int { current.cost - @rating.cost }

proof fn ranking_is_transitive(first: Cut, second: Cut, third: Cut, current: Rating) {
  require first.saved(current) > 0, second.saved(current) > 0, third.saved(current) > 0
  claim if first.is_as_good_as(second, current) and second.is_as_good_as(third, current) {
    first.is_as_good_as(third, current)
  }
}

// It adds fewer cycles for each unit of cost that it saves, or as many and saves more. The two
// ratios are cross-multiplied, so that they're compared exactly.
fn is_better(cut: Rating, rival: Rating, current: Rating) -> Bool {
  (saving, rival_saving) = (current.cost - cut.cost, current.cost - rival.cost)
  loss = i128(cut.pace.cycles - current.pace.cycles) * rival_saving
  rival_loss = i128(rival.pace.cycles - current.pace.cycles) * saving
  loss < rival_loss or loss == rival_loss and saving > rival_saving
}
