// Knows how long the next ping would have to wait, at every period at once.

// Some pings in a row, and all their work.
data Stretch { pings: Count, work: Size }

type Count = Int where it >= 1

fn Stretch.average(self) -> Int { @work / @pings }

// The stretches cover all the pings so far, in order. Each has a higher whole average than the one
// before, so the worst ping's work limits their number, however long the run is.
pub type Backlog { stretches: List<Stretch> = [] }
  claim every at, stretch in @stretches { stretch.average() >= at }

pub spec fn Backlog.size(self) -> Int { @stretches.size }

pub spec fn Backlog.wait(self, period: Int) -> Int { wait_after(@stretches, period) }

spec fn wait_after(stretches: [Stretch], period: Int) -> Int {
  claim result >= 0

  last = stretches.last() else return 0
  last.carry(wait_after(stretches[..stretches.size - 1], period), period)
}

// The wait after this stretch, given the wait before it.
spec fn Stretch.carry(self, wait: Int, period: Int) -> Int {
  max(wait + @work - @pings * period, 0)
}

pub fn Backlog.new() -> Backlog {
  claim result.size() == 0 and every period: Int { result.wait(period) == 0 }

  Backlog {}
}

pub fn Backlog.add_ping(edit self, work: Size) {
  claim every period: Int {
    @wait(period) == max((old self).wait(period) + work - period, 0)
  }

  claim @size() <= max((old self).size(), work + 1)

  var newest = Stretch { pings: 1, work }
  while @stretches.last() is some(before) and before.average() >= newest.average() {
    invariant every period: Int {
      newest.carry(wait_after(@stretches, period), period)
        == max(wait_after(old @stretches, period) + work - period, 0)
    }

    newest = joined(before, newest)
    @stretches.pop()
  }

  @stretches.push(newest)
}

// At any whole period, either the first stretch leaves no time over or the second adds nothing to
// the wait. So joining them changes no wait.
fn joined(first: Stretch, second: Stretch) -> Stretch {
  proved require first.average() >= second.average()
  claim every wait: Int, period: Int {
    if wait >= 0 {
      result.carry(wait, period) == second.carry(first.carry(wait, period), period)
    }
  }

  Stretch { pings: first.pings + second.pings, work: first.work + second.work }
}

// Returns the least period at which the next ping waits no longer than this. From the start of any
// stretch, the work that has arrived can't be further ahead of the time that has passed.
pub fn Backlog.period_to_start_within(self, longest_wait: Size) -> Int {
  claim result >= 1
  claim every period: Int {
    if period >= 1 { (@wait(period) <= longest_wait) == (period >= result) }
  }

  var least = 1, pings = 0, work = 0
  for at, stretch in reverse @stretches {
    invariant least >= 1 and pings >= 0
    invariant every period: Int {
      if period >= least { work - pings * period <= longest_wait }
    }

    invariant every period: Int {
      if period >= 1 {
        (@wait(period) <= longest_wait)
          == (period >= least
            and wait_after(@stretches[..at], period) + work - pings * period <= longest_wait)
      }
    }

    pings += stretch.pings
    work += stretch.work
    least = max(least, (work - longest_wait).ceil_div(pings))
  }

  least
}
