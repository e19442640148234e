// Follows the sonar's pings through a machine, and says whether the machine keeps up.

// In cycles.
pub type Interval = Int where 1 <= it <= 1_000_000_000_000

// A ping arrives every `period`, and is late if it isn't finished within `deadline` of that.
pub data Schedule { period: Interval, deadline: Interval }

// It keeps no list of the pings, so that a longer run takes no more memory.
pub type Pace {
  pub readonly schedule: Schedule,
  pub readonly pings: Size = 0,
  pub readonly cycles: Size = 0,
  pub readonly worst_ping: Size = 0,
  pub readonly worst_delay: Size = 0,
  pub readonly late_pings: Size = 0,
  pub readonly first_late_ping: Size? = none,  // Pings are numbered from 1.
  last_delay: Size = 0,
}

pub fn Pace.new(schedule: Schedule) -> Pace { Pace { schedule } }

// Adds the next ping. Its wait is worked out from the last one's delay, since a time of arrival
// could overflow.
pub fn Pace.add_ping(edit self, work: Size) {
  wait = max(@last_delay - @schedule.period, 0)
  @last_delay = wait + work
  @pings += 1
  @cycles += work
  @worst_ping = max(@worst_ping, work)
  @worst_delay = max(@worst_delay, @last_delay)
  if @last_delay > @schedule.deadline {
    @late_pings += 1
    if @first_late_ping is none { @first_late_ping = @pings }
  }
}

pub fn Pace.keeps_up(self) -> Bool {
  @late_pings == 0 and @cycles <= i128(@pings) * @schedule.period
}
