// Tests that a ping which is played again misses the cache as a fresh one would.
import random
import ../builder { Builder }
import ../isa { Program, Register }
import ../machine { Machine, Part }
import ../workloads/survey
import ./core { run, try_out }
import ./machines { largest, random_machine }
import ./programs { random_survey }

test "a ping that's played again has the timing and the blame of a fresh one" (seed: u64) {
  var rng = random.new(seed)
  kilobytes = rng.between(1, 256 >> rng.below(5))
  machine = random_machine(edit rng).resized(:cache_kb, kilobytes)

  // Each copy of a line falls in the same set as the line, in this cache and in twice the cache.
  lap_words = 8192.round_up(64 * kilobytes)

  // A ping takes 13 to 16 instructions, so this goes round the recording about three times. It
  // stops well before the last ping, since a wrong path past that one finds lines that aren't
  // stale.
  (pings, instructions) = (600, 6000)
  replayed = try_out(machine, random_survey(seed, pings), instructions).simulation
  fresh = try_out(machine, random_survey(seed, pings, lap_words), instructions).simulation
  expect fresh.outcome.ending == :reached_limit
  expect replayed.ledger == fresh.ledger and replayed.speculation == fresh.speculation
}

// Each ping has `length` instructions, and reads a line at its start. It may also read one at its
// end, whose miss keeps it from ending while the window fills with later pings.
fn survey_of_length(length: Int, pings: survey.Pings, lines: Int) -> Program {
  var code = Builder.new()
  ping_words = 8 * lines
  recording_words = survey.recorded_pings * ping_words
  _ = code.read_only(List.filled(recording_words, 0))
  [next_samples, samples] = [Register(1), Register(2)]
  survey.each_ping(edit code, pings, (edit body) => {
    body.load(isa.zero, next_samples, 0)
    body.move(samples, next_samples)
    body.increase(next_samples, ping_words)
    body.compute_constant(:bit_and, next_samples, next_samples, recording_words - 1)

    // The loop itself has three instructions, and these take no physical register.
    for _ in 6 + lines..length { body.set(isa.zero, 0) }
    if lines == 2 { body.load(isa.zero, samples, 8) }
  })

  code.finish()
}

// With one miss slot, new lines can only come one after another.
fn is_faster_than_new_lines(
  description: Str,
  length: Int,
  pings: survey.Pings,
  lines: Int,
) -> Bool {
  machine = Machine.parse("{description},miss_slots=1")
  ledger = run(machine, survey_of_length(length, pings, lines)).ledger
  expect ledger.useful == pings * length + 2
  ledger.cycles < pings * lines * machine.size(:memory_latency)
}

test "a short ping is served by its earlier playing, once the window holds them both" {
  window = each(1024, 4096)
  sizes = "reorder_buffer={window},stations={window},registers={window},store_queue={window}"
  is_served = is_faster_than_new_lines("large,cache_kb=256,{sizes}", 15, pings: 12_800, lines: 1)
  expect is_served == (window > survey.recorded_pings * 15)
}

// At a width of one, a ping's last instructions retire slowly enough for one more load to get in.
test "the deepest window serves a ping from its earlier playing only under the least length" {
  set_time_limit(120s)
  length = survey.least_ping_length - each(1, 0)
  machine = "{largest},width=1,memory_latency={Part.memory_latency.most}"
  is_served = is_faster_than_new_lines(machine, length, pings: 140, lines: 2)
  expect is_served == (length < survey.least_ping_length)
}
