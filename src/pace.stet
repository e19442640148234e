// Follows the sonar's pings through a machine, and says whether the machine keeps up.
import ./backlog { Backlog }
import ./workloads/survey { recorded_pings }

// In cycles.
pub type Interval = Int where 1 <= it <= 1_000_000_000_000

// A ping arrives every `period`, and is late if it isn't finished within the deadline of that.
pub data Schedule { period: Interval, fixed_deadline: Interval? }

pub fn Schedule.deadline(self) -> Interval { @fixed_deadline else @period }

// It keeps no list of the pings, so that a longer run takes no more memory.
pub type Pace {
  pub readonly schedule: Schedule,
  pub readonly pings: Size = 0,
  pub readonly cycles: Size = 0,
  pub readonly worst_ping: Size = 0,
  pub readonly worst_delay: Size = 0,
  pub readonly late_pings: Size = 0,
  pub readonly first_late_ping: Size? = none,  // Pings are numbered from 1.
  first_lap_cycles: Size = 0,
  last_delay: Size = 0,
  backlog: Backlog = Backlog.new(),

  // The least period at which no ping misses a fixed deadline, or none if one always does.
  on_time_period: Int? = 1,
  pub readonly works: ProofOnly<List<Int>> = proof_only([]),
}
  claim @pings == @works.size and @cycles == @works.sum()
  claim @first_lap_cycles == @works.first_items(recorded_pings).sum()
  claim @last_delay == (@delays().last() else 0)
  claim is_worst(@worst_ping, @works) and is_worst(@worst_delay, @delays())
  claim @worst_ping <= @worst_delay
  claim @late_pings == @delays().count(delay => delay > @schedule.deadline())
  claim (@first_late_ping is none) == (@late_pings == 0)
  claim if @first_late_ping is some(first) {
    @delays().find_where(delay => delay > @schedule.deadline()) == first - 1
  }
  claim every period: Interval {
    @backlog.wait(period) == max(finish_of(@works, period) - @pings * period, 0)
  }
  claim @backlog.size() <= @worst_ping + 1
  claim if @schedule.fixed_deadline is some(deadline) {
    every period: Interval {
      is_on_time(@works, period, deadline) == (@on_time_period is some(least) and period >= least)
    }
  }

spec fn is_worst(worst: Int, values: [Int]) -> Bool {
  (worst == 0 or values.has(worst)) and every value in values { value <= worst }
}

spec fn Pace.delays(self) -> [Int] { delays_of(@works, @schedule.period) }

spec fn is_on_time(works: [Int], period: Int, deadline: Int) -> Bool {
  every delay in delays_of(works, period) { delay <= deadline }
}

// The load is at most 100%, both over the whole run and over its first lap of the recording.
spec fn is_within_load(works: [Int], period: Int) -> Bool {
  works.sum() <= works.size * period
    and (works.size <= recorded_pings or works[..recorded_pings].sum() <= recorded_pings * period)
}

// Whether the machine would keep up with the same pings at another period.
spec fn Pace.would_keep_up(self, period: Int) -> Bool {
  deadline = if @schedule.fixed_deadline is some(fixed) { fixed } else { period }
  is_within_load(@works, period) and is_on_time(@works, period, deadline)
}

// Each ping's delay runs from its arrival to its finish.
spec fn delays_of(works: [Int], period: Int) -> [Int] {
  claim result.size == works.size

  if works.is_empty() { return [] }
  last = works.size - 1
  delays_of(works[..last], period) + [finish_of(works, period) - last * period]
}

// The last ping's work starts once it has arrived and the one before it is finished.
spec fn finish_of(works: [Int], period: Int) -> Int {
  if works.is_empty() { return 0 }
  last = works.size - 1
  max(last * period, finish_of(works[..last], period)) + works[last]
}

pub fn Pace.new(schedule: Schedule) -> Pace {
  claim result.schedule == schedule and result.pings == 0 and result.cycles == 0

  Pace { schedule }
}

// Adds the next ping. Its wait is worked out from the last one's delay, since a time of arrival
// could overflow.
pub fn Pace.add_ping(edit self, work: Size) {
  claim @works == old @works + [work] and @schedule == old @schedule
  claim @pings == old @pings + 1 and @cycles == old @cycles + work

  @works = proof_only(@works + [work])
  wait = max(@last_delay - @schedule.period, 0)
  @last_delay = wait + work
  @pings += 1
  @cycles += work
  if @pings <= recorded_pings { @first_lap_cycles = @cycles }
  @worst_ping = max(@worst_ping, work)
  @worst_delay = max(@worst_delay, @last_delay)
  if @last_delay > @schedule.deadline() {
    @late_pings += 1
    if @first_late_ping is none { @first_late_ping = @pings }
  }

  if @schedule.fixed_deadline is some(deadline) and @on_time_period is some(period) {
    @on_time_period = Size.of(deadline - work)
      .map(longest_wait => { max(period, @backlog.period_to_start_within(longest_wait)) })
  }

  @backlog.add_ping(work)
}

// So many pings took so many cycles.
pub data Load { pings: Size, cycles: Size }

// It's the whole run's, or the first lap's if that's heavier. Later laps survey the same seabed
// again, which can be less work than the vehicle would meet at sea.
pub fn Pace.load(self) -> Load {
  claim every period: Interval {
    (result.cycles <= result.pings * period) == is_within_load(@works, period)
  }

  if i128(@first_lap_cycles) * @pings > i128(@cycles) * recorded_pings {
    Load { pings: recorded_pings, cycles: @first_lap_cycles }
  } else {
    Load { pings: @pings, cycles: @cycles }
  }
}

pub fn Pace.keeps_up(self) -> Bool {
  claim result
    == (is_within_load(@works, @schedule.period)
      and every delay in @delays() { delay <= @schedule.deadline() })

  // No ping's own work is more than the deadline allows, and none is counted as late.
  claim if result {
    @worst_ping <= @schedule.deadline() and @first_late_ping is none
  }

  // However easy the later pings are, they can't make up for falling behind over new seabed.
  claim if result {
    @works.first_items(recorded_pings).sum() <= recorded_pings * @schedule.period
  }

  load = @load()
  @late_pings == 0 and load.cycles <= i128(load.pings) * @schedule.period
}

// Returns the least period at which these pings would be kept up with, or none if no period will
// do.
pub fn Pace.shortest_period(self) -> Interval? {
  claim every period: Interval {
    @would_keep_up(period) == (result is some(shortest) and period >= shortest)
  }

  if @pings == 0 { return 1 }

  prove every period: Interval {
    is_on_time(@works, period, period) == (@worst_ping <= period)
  } by {
    no_ping_waits(@works, period)
  }

  on_time = if @schedule.fixed_deadline is none { @worst_ping } else { try @on_time_period }
  load = @load()
  Interval.of(max(max(on_time, load.cycles.ceil_div(load.pings)), 1))
}

// If the period is the deadline, a ping that's on time never makes the next one wait.
proof fn no_ping_waits(works: [Int], period: Int) {
  claim is_on_time(works, period, period) == every work in works { work <= period }
  claim if is_on_time(works, period, period) { finish_of(works, period) <= works.size * period }

  if not works.is_empty() { no_ping_waits(works[..works.size - 1], period) }
}

// `shown` and `tried` have the same pings and the same options, at any two periods.
pub proof fn shortest_period_is_exact(shown: Pace, tried: Pace) {
  require shown.works == tried.works
  require shown.schedule.fixed_deadline == tried.schedule.fixed_deadline

  // The machine keeps up at its shortest period and at no shorter one, and at none if it has none.
  claim tried.keeps_up()
    == (shown.shortest_period() is some(shortest) and tried.schedule.period >= shortest)

  // The period that was typed makes no difference.
  claim shown.shortest_period() == tried.shortest_period()
}
