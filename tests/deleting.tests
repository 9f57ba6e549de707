import bytes
import json
import provisional { Content, Outgoing, Placeholder, Record, RecordKey, Records, Snapshot }

const order_7 = RecordKey.number("order", 7)
const order_8 = RecordKey.number("order", 8)
const line_1 = line_of(order_7, 1)
const line_2 = line_of(order_7, 2)
const shipment = RecordKey.number("shipment", 3)

fn line_of(order: RecordKey, number: Int) -> RecordKey { order.child("line", [:number(number)]) }
fn plain(value: Str = "plain") -> Content<Text> { Content { value } }
fn about(target: RecordKey) -> Content<Text> { plain().with_reference("to", target) }
fn keys_of(list: [Record<Text>]) -> Text { list.map(record => "{record.key}").join(" ") }

fn never_merge(local: Record<Text>, _loaded: Record<Text>) -> Content<Text> {
  panic("{local.key} was merged")
}

fn empty() -> Records<Text> { Records<Text>.new(never_merge) }

// Has order/7 and these lines of it, all as the server does.
fn loaded_order(lines: [RecordKey]) -> Records<Text> {
  var book = empty()
  book.load(order_7, plain("old"))
  for line in lines { book.load(line, about(order_7)) }
  book
}

// The test runs both with a restart here and without one.
fn maybe_restart(edit book: Records<Text>) {
  if each(true, false) { return }
  saved = json.decode_strict<Snapshot<Text>>(json.encode(book.snapshot()))
  expect bytes.try_decode<Snapshot<Text>>(bytes.encode(saved)) == book.snapshot()
  book = Records<Text>.restore(saved, never_merge)
}

test "a deleted record is found as before, and moves last in the order given" {
  var book = loaded_order([line_1, line_2])
  book.load(shipment, plain())
  book.delete([line_2, order_7, line_2, line_1])
  maybe_restart(edit book)
  expect keys_of(book.all()) == "shipment/3 line/7/2 order/7 line/7/1"
  expect book.all().map(record => record.is_deleted()) == [false, true, true, true]
  expect book.get(line_1)?.content == about(order_7) and book.get(line_1)?.has_changes == true
}

test "a deletion is refused if a record is missing, or would keep a live referrer" {
  var book = loaded_order([line_1, line_2])
  order = book.create("order", plain())
  child = line_of(order, 1)
  book.add(child, plain())
  before = book
  expect book.delete([line_1, order_8]) fails :not_found(order_8)
  expect book.delete([order_7, line_1]) fails :still_needed(line_2)
  expect book.delete([line_1, order]) fails :still_needed(child)
  expect book == before
  book.delete([line_1])
  expect book.delete([order_7, line_2]) succeeds
}

test "deleting a deleted record does nothing, even once it has a live referrer" {
  var book = loaded_order([])
  book.delete([order_7])
  book.load(line_1, about(order_7))
  before = book
  book.delete([order_7])
  expect book == before
}

test "a record that the server can't have goes at once, and only permanent references are kept" {
  var book = loaded_order([])
  order = book.create("order", plain())
  line = line_of(order, 1)
  book.add(line, about(order))
  book.add(line_1, about(order_7))
  book.add(shipment, about(order_7).with_reference("order", order).with_reference("line", line))
  book.reject(order)
  book.reject(line_1)
  book.delete([order, line, line_1, shipment])
  maybe_restart(edit book)
  expect keys_of(book.all()) == "order/7 shipment/3"
  expect book.get(shipment)?.content == about(order_7)
}

test "a deleted record can't be updated, added again or given a referrer" {
  var book = empty()
  order = book.create("order", plain())
  book.load(shipment, plain())
  if each(false, true) { book.confirm(order, order_7) }
  book.delete([order])
  current = book.resolve(order)
  before = book
  expect book.update(order, plain()) fails :deleted(current)
  expect book.add(order, plain()) fails :deleted(current)
  expect book.create("note", about(order)) fails :deleted(current)
  expect book.add(order_8, about(order)) fails :deleted(current)
  expect book.update(shipment, about(order)) fails :deleted(current)
  expect book == before
}

test "a key that's built from a deleted record's is refused only while that one is provisional" {
  var book = loaded_order([])
  order = book.create("order", plain())
  book.delete([order, order_7])
  expect book.add(line_of(order, 1), plain()) fails :deleted(order)
  expect book.create("note", about(line_of(order, 1))) fails :deleted(order)
  expect book.add(line_1, about(line_2)) succeeds
}
