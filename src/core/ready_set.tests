type Offset = Int where 0 <= it < 128

test "it finds the oldest member, wherever the ring wraps" (
  start: u16,
  added: List<Offset>,
  removed: List<Offset>,
  from: Offset,
  end: Offset,
) {
  var set = ReadySet.new(128)
  for offset in added { set.add(start + offset) }
  for offset in removed { set.remove(start + offset) }
  oldest = added.filter(offset => from <= offset < end and not removed.has(offset)).min()
  expect set.first_in(start + from, start + end) == oldest.map(offset => start + offset)
}
