type FewRegisters = Register where 1 <= it <= 3
type Step = rename(FewRegisters) | retire | undo
type Spares = Int where 1 <= it <= 5

test "it agrees with a model that saves the whole map at each rename" (
  spares: Spares,
  steps: List<Step>,
) {
  var renamer = Renamer<64>.new(register_count + spares)
  var maps: List<List<Int>> = [List.filled_by(register_count, index => index)]
  for step in steps {
    match step {
      :rename(target) => if renamer.has_free() {
        physical = renamer.rename(target)
        expect physical < register_count + spares and maps.all(map => not map.has(physical))
        var next = maps[maps.size - 1]
        next[Int(target)] = physical
        maps.push(next)
      }
      :retire => if maps.size > 1 {
        renamer.retire_oldest()
        _ = maps.remove(0)
      }
      :undo => if maps.size > 1 {
        renamer.undo_newest()
        _ = maps.pop()
      }
    }

    expect renamer.has_free() == (maps.size - 1 < spares)
    for index, physical in maps[maps.size - 1] {
      expect renamer.lookup(Register(index)) == physical
    }
  }
}
