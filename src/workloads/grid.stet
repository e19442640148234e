// Map gridding: adds each sounding to the map cell that it falls in. It divides to find the cell,
// and its scattered reads and writes often miss the cache.
import random
import ../builder { Builder }
import ../isa { Program, Register }
import ./survey { Pings, beams }

// A sounding has its distances east and north of the map's corner, and its depth, in centimeters.
const sounding_words = 3

// A cell has a count of its soundings, the sum of their depths, and the shallowest of them.
const cell_words = 3
const cell_centimeters = 50
const cells_per_side = 128
const map_words = cells_per_side * cells_per_side * cell_words

const sounding: Register = 1
const end: Register = 2
const column: Register = 3
const row: Register = 4
const depth: Register = 5
const cell: Register = 6
const count: Register = 7
const word: Register = 8
const side: Register = 9

// Its memory has the recording, and then the map, row by row.
pub fn program(pings: Pings) -> Program {
  var code = Builder.new()
  recording_at = code.read_only(recording())
  map_at = code.zeros(map_words)

  code.set(side, cells_per_side * cell_centimeters)
  survey.each_ping(edit code, pings, (edit body) => {
    body.compute_constant(:multiply, sounding, survey.ping, beams * sounding_words)
    body.compute_constant(:add, end, sounding, beams * sounding_words)

    next_sounding = body.here()
    off_the_map = body.label()
    for offset, distance in [column, row] {
      body.load(distance, sounding, recording_at + offset)
      body.branch(:less, distance, isa.zero, off_the_map)
      body.branch(:at_least, distance, side, off_the_map)
      body.compute_constant(:divide, distance, distance, cell_centimeters)
    }

    body.load(depth, sounding, recording_at + 2)
    add_cell_update(edit body, map_at)

    body.place(off_the_map)
    body.increase(sounding, sounding_words)
    body.branch(:less, sounding, end, next_sounding)
  })

  code.finish()
}

// Adds `depth` to the cell at `row` and `column`.
fn add_cell_update(edit code: Builder, map_at: Int) {
  code.compute_constant(:multiply, cell, row, cells_per_side)
  code.compute(:add, cell, cell, column)
  code.compute_constant(:multiply, cell, cell, cell_words)

  code.load(count, cell, map_at)
  code.compute_constant(:add, word, count, 1)
  code.store(word, cell, map_at)
  code.load(word, cell, map_at + 1)
  code.compute(:add, word, word, depth)
  code.store(word, cell, map_at + 1)

  is_shallowest = code.label()
  done = code.label()
  code.branch(:equal, count, isa.zero, is_shallowest)
  code.load(word, cell, map_at + 2)
  code.branch(:at_least, depth, word, done)
  code.place(is_shallowest)
  code.store(depth, cell, map_at + 2)
  code.place(done)
}

// The vehicle heads north and pitches as it goes, and its outermost beams land off the map.
fn recording() -> List<Int> {
  var rng = random.new(3), words = List<Int>()

  // The map follows it.
  words.reserve((survey.recorded_pings * beams * sounding_words) + map_words)
  for ping in 0..survey.recorded_pings {
    for beam in 0..beams {
      east = 26 * beam - 100 + rng.between(-20, 20)
      north = 200 + 40 * ping + rng.between(-250, 250)
      words.extend([east, north, survey.depth_at(east, north) + rng.between(-10, 10)])
    }
  }

  words
}
