// What the three survey programs share: a made-up seabed, and the loop over a recording's pings.
//
// A recording has a fixed size, and a longer run plays it again, so that it takes no more memory.
import ../builder { Builder }
import ../isa { Register }
import ../machine { Part }

pub const recorded_pings = 128
pub const beams = 256

// This counts instructions. A ping's lines only go stale as its last instruction retires, so its
// next playing mustn't have a load in the reorder buffer before that.
pub const least_ping_length = 517

// No reorder buffer holds that last instruction, all the recording's other pings, and such a load.
claim 1 + (recorded_pings - 1) * least_ping_length + 1 > Part.reorder_buffer.most

pub type Pings = Int where it >= 1

// In the body of `each_ping`, this holds the ping's position in the recording.
pub const ping: Register = 29
const pings_done: Register = 28
const pings_wanted: Register = 27

// Adds a loop that runs the body's code once for each ping, and then halts. The program's read-only
// words have to be its recording and nothing else, with a whole number of cache lines to a ping.
// Each ping has to run at least `least_ping_length` instructions, counting the loop's own three.
pub fn each_ping(edit code: Builder, pings: Pings, body: fn(edit Builder)) {
  code.set(pings_wanted, pings)
  next_ping = code.here()
  code.compute_constant(:bit_and, ping, pings_done, recorded_pings - 1)
  body(edit code)
  code.increase(pings_done, 1)
  code.mark_end_of_ping(recorded_pings, pings)
  code.branch(:less, pings_done, pings_wanted, next_ping)
  code.halt()
}

// The seabed has sand waves on top of a long ridge. All lengths are in centimeters.
pub fn depth_at(east: Int, north: Int) -> Int {
  2000 + zigzag(east + 2 * north, 4000) / 4 + zigzag(3 * east - north, 700) / 10
}

// Rises from 0 to `height` as x does, falls back to 0, and repeats.
fn zigzag(x: Int, height: Int) -> Int { height - (x.floor_mod(2 * height) - height).abs() }
