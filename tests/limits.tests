// Traps that README.md warns of. Each follows from the rules, so if one of these tests fails,
// README.md has to change too.

import provisional { RecordKey }
import /demo/samples { ask_about_deleted, ask_for_keys, sync, sync_and_clear }
import ./helpers { about, empty, keys_of, line_of, listed, lists, plain, send }

const ann = RecordKey.named("customer", "ann")
const order_7 = RecordKey.number("order", 7)
const line_1 = line_of(order_7, 1)

test "a deleted duplicate that's confirmed as a loaded record deletes that one" {
  var book = empty()
  book.load(order_7, plain())
  duplicate = book.create("order", plain())
  send(edit book, duplicate)
  book.delete([duplicate])
  book.confirm(duplicate, order_7)
  expect lists(book) == ["-order/7", "", "", ""]
}

test "asking about a deleted record that was never sent can delete someone else's" {
  var book = empty()
  book.add(ann, plain("mine"))
  book.delete([ann])
  ask_about_deleted(edit book, key => (key, plain("theirs")))
  expect lists(book) == ["-customer/ann", "", "", ""]
}

test "a creation whose repeat is refused holds back no deletion, and needs none" {
  var book = empty(), erased = Set<RecordKey>()
  book.load(ann, plain())
  order = book.create("order", about(ann))
  book.update(order, plain())
  book.delete([ann])
  _ = sync(edit book, _ => none, key => erased.add(key), _ => {})
  book.delete([order])
  expect erased.keys() == [ann] and book.all().is_empty()
}

test "undoing a deletion that's on its way leaves a record that counts as synced" {
  var book = empty()
  book.load(order_7, plain())
  book.delete([order_7])
  deletion = listed(book, order_7)
  book.remove([order_7])
  book.load(order_7, plain())
  book.mark_sent(deletion)
  expect keys_of(book.all()) == "order/7" and lists(book) == ["", "", "", ""]
}

test "an order's deletion is ready while its line's is being undone" {
  var book = empty()
  book.load(order_7, plain())
  book.load(line_1, about(order_7))
  book.delete([order_7, line_1])
  book.remove([line_1])
  expect lists(book) == ["-order/7", "", "", ""]
  book.load(line_1, about(order_7))
  expect lists(book) == ["", "-order/7", "", ""]
}

test "removing all that's stranded forgets edits and deletions too, unless they're freed first" {
  var book = empty()
  shipment = RecordKey.number("shipment", 3)
  book.load(order_7, plain())
  book.load(shipment, about(order_7))
  order = book.create("order", plain())
  book.update(shipment, about(order))
  book.delete([order_7])
  book.reject(order)
  is_freed = each(false, true)
  if is_freed { book.update(shipment, plain()) }
  book.remove([order] + book.stranded().map(record => record.key))
  expect keys_of(book.all()) == if is_freed { "order/7 shipment/3" } else { "" }
}

test "one clash stops the asking for keys" {
  var book = empty()
  book.load(order_7, plain())
  book.delete([order_7])
  first = book.create("order", plain())
  second = book.create("order", plain())
  for order in [first, second] { send(edit book, order) }
  expect ask_for_keys(
    edit book,
    key => RecordKey.number("order", if key == first { 7 } else { 8 }),
  ) fails :clash(order_7)
  expect book.resolve(second) == second
}

test "clearing after a sync reports a key that the app may never have seen" {
  var book = empty(), cleared = List<RecordKey>()
  order = book.create("order", plain())
  var issued: List<RecordKey> = [order]
  _ = sync_and_clear(
    edit book,
    edit issued,
    _ => order_7,
    _ => true,
    _ => {},
    key => cleared.push(key),
  )
  expect cleared == [order_7] and book.resolve(order) == order
}

test "a new line that takes a cleared line's key is sent without a merge" {
  var book = empty()
  book.load(line_1, plain("theirs"))
  expect book.clear_synced(["line"]) == [line_1]
  order = book.create("order", plain())
  book.add(line_of(order, 1), about(order, "mine"))
  book.confirm(order, order_7)
  expect listed(book, line_1).record.content == about(order_7, "mine")
}

test "an unretired key keeps its record from being cleared, even once it's loaded again" {
  var book = empty()
  book.confirm(book.create("order", plain()), order_7)
  book.remove([order_7])
  book.load(order_7, plain())
  expect book.clear_synced(["order"]) == []
}

test "a late rejection rejects the record as it was corrected" {
  var book = empty()
  order = book.create("order", plain("wrong"))
  book.update(order, plain("right"))
  book.reject(order)
  expect book.rejected().map(record => record.content) == [plain("right")]
}

test "a new record may refer to one whose deletion was sent" {
  var book = empty()
  book.load(ann, plain())
  book.delete([ann])
  send(edit book, ann)
  _ = book.create("order", about(ann))
  expect lists(book) == ["order/?1", "", "", ""]
}
