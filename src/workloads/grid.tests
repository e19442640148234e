import ../interpreter

test "each cell counts, adds up and finds the shallowest of the soundings in it" {
  heard = recording()
  var depths_by_cell = Map<Int, List<Int>>(), off_the_map = 0
  for words in heard[..8 * beams * sounding_words].chunks(sounding_words) {
    if 0 <= words[0] < 6400 and 0 <= words[1] < 6400 {
      depths_by_cell.get_or_insert(words[1] / 50 * 128 + words[0] / 50, []).push(words[2])
    } else {
      off_the_map += 1
    }
  }

  var map = List.filled(128 * 128 * 3, 0)
  for index, depths in depths_by_cell {
    shallowest = depths.min() else panic("a cell is only listed if it has a sounding")
    map[3 * index..3 * index + 3].copy_from([depths.size, depths.sum(), shallowest])
  }

  outcome = interpreter.run(program(8))
  expect off_the_map > 0 and depths_by_cell.any((_, depths) => depths.size > 2)
  expect outcome.ending == :halted
  expect outcome.memory == heard + map
}
