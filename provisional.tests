// Adding, confirming, sending and removing. Each other topic has a file in tests/.

import ./tests/helpers {
  about, empty, keep_local, keys_of, line_of, lists, never_merge, plain, ready_values, target_of,
  values,
}

const order_7 = RecordKey.number("order", 7)
const invoice_7 = RecordKey.number("invoice", 7)
const ann = RecordKey.named("customer", "ann")

test "each new record gets a provisional key of its own" {
  var book = empty()
  first = book.create("order", plain("a"))
  second = book.create("order", plain("b"))
  expect first.is_provisional() and first != second
  expect book.get(first)?.content == plain("a") and book.get(second)?.content == plain("b")
}

test "a key can be added once, and updated only when it's there" {
  var book = empty()
  expect book.update(ann, plain("a")) fails :not_found(_)
  book.add(ann, plain("a"))
  expect book.add(ann, plain("b")) fails :already_exists(_)
  book.update(ann, plain("c"))
  expect values(book.all()) == "c"
}

test "a key that could never become permanent is refused" {
  var book = empty(), other = empty()
  foreign = other.create("order", plain("a"))
  expect book.add(line_of(foreign, 1), plain("b")) fails :unknown_provisional(_)
  expect book.create("note", about(line_of(foreign, 1), "c")) fails :unknown_provisional(_)
  expect book.add(RecordKey { kind: "order", parts: [] }, plain("d")) fails :no_parts(_)
  expect book == empty()
}

test "a loaded record can't mention a key that's still provisional" {
  var book = empty()
  order = book.create("order", plain("a"))
  expect book.load(order, plain("b")) fails :not_permanent(_)
  expect book.load(line_of(order, 1), plain("b")) fails :not_permanent(_)
  expect book.load(ann, about(order, "b")) fails :not_permanent(_)
}

test "confirming a key rewrites references and compound keys, however deep" {
  var book = empty()
  order = book.create("order", plain("order"))
  line = line_of(order, 1)
  book.add(line, about(order, "line"))
  book.add(line.child("lot", [:text("x")]), plain("lot"))
  note = book.create("note", about(line, "note"))
  expect values(book.referrers(order)) == "line lot note"

  book.confirm(order, order_7)
  expect keys_of(book.all()) == "order/7 line/7/1 lot/7/1/x note/?2"
  expect target_of(book, line) == order_7 and target_of(book, note) == line_of(order_7, 1)
}

test "confirming a key keeps each of a record's references, under its name" {
  var book = empty()
  order = book.create("order", plain("order"))
  other = book.create("order", plain("other"))
  note = book.create("note", mixed_note(order, other))
  book.confirm(order, order_7)
  expect book.get(note)?.content == mixed_note(order_7, other)
}

fn mixed_note(order: RecordKey, other: RecordKey) -> Content<Text> {
  about(ann, "note")
    .with_reference("order", order)
    .with_reference("other", other)
    .with_reference("pair", other.child("pair", order.parts))
    .with_reference("again", order)
}

test "keys can be confirmed in any order" {
  var book = empty()
  order = book.create("order", plain("order"))
  product = book.create("product", plain("tea"))
  book.add(order.child("line", product.parts), about(product, "line"))
  var answers = [(order, order_7), (product, RecordKey.named("product", "tea"))]
  if each(false, true) { answers.reverse() }
  for (provisional, permanent) in answers { book.confirm(provisional, permanent) }
  expect keys_of(book.all()) == "order/7 product/tea line/7/tea"
}

test "a permanent key can be compound" {
  var book = empty()
  order = book.create("order", plain("order"))
  line = book.create("line", about(order, "line"))
  book.add(line.child("lot", [:number(1)]), plain("lot"))
  book.confirm(line, line_of(order_7, 3))
  expect keys_of(book.all()) == "order/?1 line/7/3 lot/7/3/1"
}

test "a provisional key finds its record until it's retired, and isn't issued again" {
  var book = empty()
  order = book.create("order", plain("order"))
  expect book.retire(order) fails :not_confirmed(_)
  book.confirm(order, order_7)
  book.update(order, plain("edited"))
  book.add(line_of(order, 1), about(order, "line"))
  expect book.get(order)?.key == order_7 and target_of(book, line_of(order, 1)) == order_7

  book.retire(order)
  expect book.get(order) is none and book.get(line_of(order, 1)) is none
  expect values(book.all()) == "edited line" and keys_of(book.all()) == "order/7 line/7/1"
  expect book.create("note", about(order, "note")) fails :unknown_provisional(_)
  expect book.confirm(order, RecordKey.number("order", 8)) fails :unknown_provisional(_)
  expect book.create("order", plain("next")) != order
}

test "a second confirmation is harmless if it agrees, and refused if it doesn't" {
  var book = empty()
  order = book.create("order", plain("order"))
  book.confirm(order, order_7)
  before = book
  book.confirm(order, order_7)
  expect book.confirm(order, RecordKey.number("order", 8)) fails :already_confirmed(_)
  expect book == before
}

test "only a provisional key can be confirmed, and only as a permanent key of its kind" {
  var book = empty()
  order = book.create("order", plain("a"))
  other = book.create("order", plain("b"))
  before = book
  expect book.confirm(order_7, order_7) fails :not_provisional(_)
  expect book.confirm(line_of(order, 1), line_of(order_7, 1)) fails :not_provisional(_)
  expect book.confirm(order, other) fails :not_permanent(_)
  expect book.confirm(order, ann) fails :wrong_kind(_)
  expect book == before
}

test "an order is ready, then its line, and then a note on the line" {
  var book = empty()
  order = book.create("order", about(ann, "order"))
  book.add(line_of(order, 1), plain("line"))
  _ = book.create("note", about(line_of(order, 1), "note"))
  expect ready_values(book) == "order" and values(book.waiting()) == "line note"
  book.mark_sent(book.ready()[0])
  expect ready_values(book) == ""
  book.confirm(order, order_7)
  expect ready_values(book) == "line"
  book.mark_sent(book.ready()[0])
  expect ready_values(book) == "note" and book.waiting().is_empty()
}

test "a confirmation can arrive before the record is marked as sent" {
  var book = empty()
  order = book.create("order", plain("order"))
  sent = book.ready()[0]
  book.confirm(order, order_7)
  book.mark_sent(sent)
  expect ready_values(book) == "" and book.get(order)?.has_changes == false
}

test "an edit during a send is kept, and doesn't create the record twice" {
  var book = empty()
  order = book.create("order", plain("first"))
  sent = book.ready()[0]
  book.update(order, plain("second"))
  book.mark_sent(sent)
  expect ready_values(book) == "" and values(book.waiting()) == "second"
  book.confirm(order, order_7)
  expect ready_values(book) == "second"
}

test "a value that isn't equal to itself can still be marked as sent" {
  var book = Records<F64>.new(keep_local)
  book.add(order_7, Content(0.0 / 0.0))
  book.mark_sent(book.ready()[0])
  expect book.ready().is_empty()
}

test "records in a circle wait until a reference is taken out" {
  var book = empty()
  first = book.create("person", plain("a"))
  second = book.create("person", about(first, "b"))
  book.update(first, about(each(first, second), "a"))
  expect ready_values(book) == "" and values(book.waiting()) == "b a"
  book.update(first, plain("a"))
  expect ready_values(book) == "a"
}

test "a record with a permanent key may refer to itself" {
  var book = empty()
  book.add(ann, about(ann, "ann"))
  expect ready_values(book) == "ann"
}

test "a new record can only be removed with all that depends on it" {
  var book = empty()
  order = book.create("order", plain("order"))
  book.add(line_of(order, 1), plain("line"))
  book.reject(order)
  expect book.remove([order]) fails :still_needed(_)
  book.remove([order] + book.stranded().map(record => record.key))
  expect book.all().is_empty()
  expect book.confirm(order, order_7) fails :unknown_provisional(_)
}

test "a record that the server has can be removed while others refer to it" {
  var book = empty()
  book.load(ann, plain("ann"))
  _ = book.create("order", about(ann, "order"))
  book.remove([ann])
  expect ready_values(book) == "order" and book.get(ann) is none
}

test "an order that was sent waits for its key, even after a restart" {
  var book = empty()
  order = book.create("order", plain("order"))
  book.mark_sent(book.ready()[0])
  if each(false, true) { book = Records<Text>.restore(book.snapshot(), never_merge) }
  expect lists(book) == ["", "order/?1", "", ""] and not book.waiting()[0].has_changes
  expect values(book.all()) == "order"
  if each(true, false) { book.confirm(order, order_7) } else { book.remove([order]) }
  expect lists(book) == ["", "", "", ""]
}

test "a record remembers the permanent keys that it stopped referring to, until it's sent" {
  var book = empty()
  book.load(ann, about(order_7, "ann"))
  book.update(ann, about(invoice_7, "ann"))
  earlier = book.ready()[0]
  book.update(ann, about(book.create("order", plain("order")), "ann"))
  book.update(ann, plain("ann"))
  book.mark_sent(earlier)
  expect book.get(ann)?.former_targets == Set.of([order_7, invoice_7])
  book.mark_sent(book.ready()[1])
  expect book.get(ann)?.former_targets == Set<RecordKey>()
}

expect "{Refusal.already_confirmed(order_7)}" == "the key was already confirmed as order/7"
expect "{Refusal.deleted(order_7)}" == "order/7 is deleted"
