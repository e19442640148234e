fn pace_of(period: Interval, fixed_deadline: Interval?, works: [Size]) -> Pace {
  var pace = Pace.new(Schedule { period, fixed_deadline })
  for work in works { pace.add_ping(work) }
  pace
}

test "a slow ping delays those after it, until the machine has caught up" {
  pace = pace_of(10, 10, [5, 16, 7, 7, 9])
  expect (pace.pings, pace.cycles, pace.worst_ping, pace.worst_delay) == (5, 44, 16, 16)
  expect pace.late_pings == 2 and pace.first_late_ping == 2 and not pace.keeps_up()
}

test "time that was left over isn't saved for a later ping" {
  expect pace_of(10, 10, [1, 1, 11]).first_late_ping == 3
}

test "a ping that finishes on its deadline isn't late" {
  expect pace_of(10, 14, [12, 12, 1]).keeps_up()
  expect pace_of(10, 13, [12, 12, 1]).first_late_ping == 2
}

test "a deadline can be shorter than the period" {
  expect pace_of(10, 4, [4, 5, 4]).late_pings == 1
}

test "the deadline is the period, unless it's fixed" {
  expect pace_of(10, none, [10, 11, 1]).first_late_ping == 2
  expect pace_of(11, none, [10, 11, 1]).keeps_up()
}

test "a machine that's loaded over 100% doesn't keep up, even with no late ping" {
  expect pace_of(10_000, 50_000, [10_001, 9999]).keeps_up()
  overloaded = pace_of(10_000, 50_000, [10_001, 10_000])
  expect overloaded.late_pings == 0 and not overloaded.keeps_up()
}

test "the first lap's load ends with the 128th ping" {
  lap = List.filled(127, Size(10))
  expect pace_of(10, 50, lap + [10, 11, 1]).keeps_up()
  expect not pace_of(10, 50, lap + [11, 1]).keeps_up()
  expect pace_of(10, 50, lap + [11, 1]).load() == Load { pings: 128, cycles: 1281 }
  expect pace_of(10, 50, lap + [11, 11]).load() == Load { pings: 129, cycles: 1292 }
}

test "the longest period doesn't overflow on a long run" {
  longest = 1_000_000_000_000
  var pace = Pace.new(Schedule { period: longest, fixed_deadline: longest })
  for _ in 0..10_000_000 { pace.add_ping(30_000) }
  expect pace.worst_delay == 30_000 and pace.keeps_up()
}

test "it matches a plain timetable of arrivals and finishes" (
  period: u8,
  deadline: u8,
  works: List<u8>,
) {
  schedule = Schedule { period: Int(period) + 1, fixed_deadline: 2 * Int(deadline) + 1 }
  var finish = 0, delays = List<Int>()
  for ping, work in works {
    arrival = ping * schedule.period
    finish = max(arrival, finish) + work
    delays.push(finish - arrival)
  }

  pace = pace_of(schedule.period, schedule.deadline(), works.map(work => Size(work)))
  total = works.sum(work => Int(work))
  first_late = delays.find_where(delay => delay > schedule.deadline())
  expect pace.cycles == total and pace.worst_ping == (works.max() else 0)
  expect pace.worst_delay == (delays.max() else 0)
  expect pace.late_pings == delays.count(delay => delay > schedule.deadline())
  expect pace.first_late_ping == first_late.map(index => index + 1)
  is_overloaded = total > works.size * schedule.period
    or works.first_items(128).sum(work => Int(work)) > 128 * schedule.period
  expect pace.keeps_up() == (first_late is none and not is_overloaded)
}

fn shortest_period_of(fixed_deadline: Interval?, works: [Size]) -> Interval? {
  pace_of(10, fixed_deadline, works).shortest_period()
}

test "with no fixed deadline, the shortest period is the worst ping's work" {
  expect shortest_period_of(none, [5, 16, 7]) == 16
}

test "a fixed deadline holds for every period, even if it equals the one that was tried" {
  expect shortest_period_of(10, [1, 8, 8, 8, 1]) == 7
  expect shortest_period_of(none, [1, 8, 8, 8, 1]) == 8
}

test "with a long deadline, the whole run's load sets the shortest period" {
  expect shortest_period_of(1000, [30, 1, 1]) == 11
  expect shortest_period_of(1000, [31, 1, 1]) == 11
}

test "no period will do if one ping's work is more than a fixed deadline" {
  expect shortest_period_of(16, [5, 16, 7]) == 10
  expect shortest_period_of(15, [5, 16, 7]) is none
}

test "the shortest period is an allowed one" {
  longest = 1_000_000_000_000
  fixed_deadline: Interval? = if each(false, true) { longest } else { none }
  expect shortest_period_of(fixed_deadline, []) == 1
  expect shortest_period_of(fixed_deadline, [0, 0]) == 1
  expect shortest_period_of(fixed_deadline, [longest, longest]) == longest
  expect shortest_period_of(fixed_deadline, [1, longest + 1]) is none
}

test "a machine keeps up at just the periods from its shortest on" (
  deadline: u8?,
  works: List<u8>,
) {
  fixed_deadline = deadline.map(cycles => Interval(Int(cycles) + 1))
  narrowed = works.map(work => Size(work % 64))
  shortest = shortest_period_of(fixed_deadline, narrowed)
  for period in 1..=65 {
    pace = pace_of(period, fixed_deadline, narrowed)
    expect pace.keeps_up() == (shortest is some(least) and period >= least)
    expect pace.shortest_period() == shortest
  }
}

// Each lap has its own level of work, and the deadline is too long to matter.
test "a longer run is never kept up with at a period that its first lap isn't" (
  lap_levels: [u8; 3],
  noise: [u8; 7],
  later_pings: u8,
) {
  works = List.filled_by(recorded_pings + later_pings, ping => {
    Size(Int(lap_levels[ping / recorded_pings]) + noise[ping % noise.size] + 1)
  })

  least_for_first_lap = works[..recorded_pings].sum().ceil_div(recorded_pings)
  least = max(least_for_first_lap, works.sum().ceil_div(works.size))
  for period in max(least - 1, 1)..=least {
    pace = pace_of(period, 1_000_000, works)
    expect pace.keeps_up() == (period == least)
    expect pace.shortest_period() == least
  }
}
