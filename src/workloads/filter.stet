// Sonar filtering: matches each ping's samples against the pulse that was sent, and takes the best
// match as the echo from the bottom. It's mostly multiplication, and its branches are easy to
// guess.
import random
import ../builder { Builder }
import ../isa { Program, Register }
import ./survey { Pings }

const samples_per_ping = 256

// A Barker code, which looks little like any shifted copy of itself, with its ends tapered.
const pulse: List<Int> = [5, 6, 7, 8, 9, -9, -9, 9, 9, -8, 7, -6, 5]
const outputs_per_ping = samples_per_ping - pulse.size + 1

const samples: Register = 1
const position: Register = 2
const end: Register = 3
const product: Register = 4
const sum: Register = 5
const best_sum: Register = 6
const best_position: Register = 7

// Its memory has the recording, the latest ping's filtered samples, and where each ping's echo is.
pub fn program(pings: Pings) -> Program {
  var code = Builder.new()
  recording_at = code.read_only(recording())
  filtered_at = code.zeros(outputs_per_ping)
  echoes_at = code.zeros(survey.recorded_pings)

  code.set(end, outputs_per_ping)
  survey.each_ping(edit code, pings, (edit body) => {
    body.compute_constant(:multiply, samples, survey.ping, samples_per_ping)
    body.set(position, 0)
    body.set(best_sum, Int.min_value())

    next_output = body.here()
    body.set(sum, 0)
    for tap, weight in pulse {
      body.load(product, samples, recording_at + tap)
      body.compute_constant(:multiply, product, product, weight)
      body.compute(:add, sum, sum, product)
    }

    body.store(sum, position, filtered_at)
    not_better = body.label()
    body.branch(:at_least, best_sum, sum, not_better)
    body.move(best_sum, sum)
    body.move(best_position, position)

    body.place(not_better)
    body.increase(samples, 1)
    body.increase(position, 1)
    body.branch(:less, position, end, next_output)
    body.store(best_position, survey.ping, echoes_at)
  })

  code.finish()
}

// Each ping is noise, plus one echo of the pulse.
fn recording() -> List<Int> {
  var rng = random.new(1), words = List<Int>()
  for ping in 0..survey.recorded_pings {
    start = words.size + echo_position(ping)
    for _ in 0..samples_per_ping { words.push(rng.between(-100, 100)) }
    for tap, weight in pulse { words[start + tap] += 20 * weight }
  }

  words
}

// The vehicle moves 40 cm between pings, and each sample is 15 cm deeper than the last.
fn echo_position(ping: Int) -> Int { survey.depth_at(0, 40 * ping) / 15 }
