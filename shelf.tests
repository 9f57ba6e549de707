import ./keys { Placeholder }
import ./record { Content }

const order = Placeholder { kind: "order", serial: 1 }.key()
const line = order.child("line", [:number(1)])
const note = RecordKey.number("note", 1)
const tea = RecordKey.named("product", "tea")

fn referring(key: RecordKey, target: RecordKey) -> Record<Int> {
  content = Content(0).with_reference("first", target).with_reference("second", target)
  Record { key, content, creation: :unsent, has_changes: true, revision: 0 }
}

test "the index finds mentions in keys, in references and inside compound references" {
  var shelf = Shelf<Int>.new()
  shelf.put(referring(line, tea))
  shelf.put(referring(note, line))
  expect shelf.mentioning(order) == [line, note]
  expect shelf.mentioning(line) == [note] and shelf.mentioning(tea) == [line]
}

test "the index keeps nothing of a record that was replaced or removed" {
  var shelf = Shelf<Int>.new()
  shelf.put(referring(note, line))
  shelf.put(referring(note, tea))
  expect shelf.index.keys() == [tea]
  expect shelf.remove(note) == referring(note, tea)
  expect shelf.index.is_empty() and shelf.records.is_empty()
}

test "the index follows references that are rewritten in place" {
  placeholder = Placeholder { kind: "order", serial: 1 }
  order_7 = RecordKey.number("order", 7)
  var shelf = Shelf<Int>.of([referring(note, line)])
  shelf.redirect(placeholder, Map.of_pairs([(placeholder, order_7)]))
  expect shelf == Shelf<Int>.of([referring(note, order_7.child("line", [:number(1)]))])
}
