// Knows how long the next ping would have to wait, at every period at once.

// Some pings in a row, and all their work.
data Stretch { pings: Count, work: Size }

type Count = Int where it >= 1

fn Stretch.average(self) -> Int { @work / @pings }

// The stretches cover all the pings so far, in order. Each has a higher whole average than the one
// before, so the worst ping's work limits their number, however long the run is.
pub type Backlog { stretches: List<Stretch> = [] }

pub fn Backlog.new() -> Backlog { Backlog {} }

// Two stretches are joined if the first's whole average is at least the second's. At any whole
// period, either the first leaves no time over or the second adds nothing to the wait, so no wait
// has to be counted from between them.
pub fn Backlog.add_ping(edit self, work: Size) {
  var newest = Stretch { pings: 1, work }
  while @stretches.last() is some(before) and before.average() >= newest.average() {
    newest = Stretch { pings: before.pings + newest.pings, work: before.work + newest.work }
    @stretches.pop()
  }

  @stretches.push(newest)
}

// Returns the least period at which the next ping waits no longer than this. From the start of any
// stretch, the work that has arrived can't be further ahead of the time that has passed.
pub fn Backlog.period_to_start_within(self, longest_wait: Size) -> Int {
  var period = 1, pings = 0, work = 0
  for stretch in reverse @stretches {
    pings += stretch.pings
    work += stretch.work
    period = max(period, (work - longest_wait).ceil_div(pings))
  }

  period
}
