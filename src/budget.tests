fn numbered(sizes: [(Kind, u8)]) -> List<Held> {
  List.filled_by(sizes.size, at => Held { id: FileId(at), kind: sizes[at].0, bytes: sizes[at].1 })
}

fn dropped(sizes: [(Kind, u8)], budget: Size, shortfall: Size = 0) -> List<Int> {
  choose_drops(numbered(sizes), budget, shortfall).map(file => Int(file.id))
}

const mixed: [(Kind, u8)] = [(:deletion, 10), (:leftover, 10), (:deletion, 10), (:leftover, 10)]

test "leftovers go first, and then the oldest deletions" {
  expect dropped(mixed, 40).is_empty()
  expect dropped(mixed, 39) == [1]
  expect dropped(mixed, 20) == [1, 3]
  expect dropped(mixed, 19) == [1, 3, 0]
  expect dropped(mixed, 0) == [1, 3, 0, 2]
}

test "a nearly full disk costs only leftovers" {
  expect dropped(mixed, 40, shortfall: 1) == [1]
  expect dropped(mixed, 40, shortfall: 1000) == [1, 3]
}

test "a file that can never fit doesn't push older ones out" {
  expect dropped([(:deletion, 10), (:deletion, 200)], 100) == [1]
}

test "no file is dropped twice, and the last one had to go" (sizes: List<(Kind, u8)>, budget: u16) {
  held = numbered(sizes)
  drops = choose_drops(held, budget, 0)
  expect Set.of(drops.map(file => file.id)).size == drops.size
  if drops.last() is some(last) { expect total(held) - total(drops) + last.bytes > budget }
}
