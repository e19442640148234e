fn backlog_of(works: [Size]) -> Backlog {
  var backlog = Backlog.new()
  for work in works { backlog.add_ping(work) }
  backlog
}

test "the first ping never waits" { expect backlog_of([]).period_to_start_within(0) == 1 }

test "the pings that set the period depend on how long the next one may wait" {
  backlog = backlog_of([1, 10, 10, 10, 16])
  expect backlog.period_to_start_within(0) == 16
  expect backlog.period_to_start_within(5) == 11
  expect backlog.period_to_start_within(10) == 9
  expect backlog.period_to_start_within(42) == 1
}

test "it matches a plain timetable at every period" (works: List<u8>, longest_wait: u8) {
  // A narrow range of work makes for ties between averages.
  range = each(4, 256)
  narrowed = works.map(work => Size(Int(work) % range))
  least = backlog_of(narrowed).period_to_start_within(longest_wait)
  for period in 1..=range {
    var finish = 0
    for ping, work in narrowed { finish = max(ping * period, finish) + work }
    expect (finish - works.size * period <= longest_wait) == (period >= least)
  }
}

test "a long run keeps few stretches, even if its pings get slower all the time" {
  var backlog = Backlog.new()
  for ping in 0..1_000_000 {
    backlog.add_ping(30_000 + ping / 100_000 + ping % 2)
    expect backlog.stretches.size <= 11
  }
}
