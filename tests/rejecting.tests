// What a rejected creation strands, and what it may be merged with before it's retried.

import provisional { RecordKey, Records }
import /demo/samples { merge }
import ./helpers {
  about, empty, join, keys_of, line_of, lists, maybe_restart, maybe_restart_with, never_merge,
  plain, ready_values, send, values,
}

const ann = RecordKey.named("customer", "ann")
const order_7 = RecordKey.number("order", 7)

test "a rejection strands all that depends on the record, until it's retried" {
  var book = empty()
  order = book.create("order", plain("order"))
  book.add(line_of(order, 1), plain("line"))
  invoice = book.create("invoice", about(order, "invoice"))
  _ = book.create("payment", about(invoice, "payment"))
  _ = book.create("order", plain("other"))
  if each(false, true) { book.mark_sent(book.ready()[0]) }
  book.reject(order)
  expect values(book.rejected()) == "order" and values(book.stranded()) == "line invoice payment"
  expect ready_values(book) == "other" and book.waiting().is_empty()
  expect book.confirm(order, order_7) fails :rejected(_)

  book.retry(order)
  expect ready_values(book) == "order other" and book.stranded().is_empty()
}

test "a rejected line strands a note on it, though its key is permanent" {
  var book = empty()
  book.add(line_of(order_7, 1), plain("line"))
  _ = book.create("note", about(line_of(order_7, 1), "note"))
  sent = book.ready()[0]
  book.reject(sent.record.key)
  expect values(book.stranded()) == "note" and ready_values(book) == ""
  expect book.mark_sent(sent) fails :rejected(_)
}

test "stranding stops at a record that the server has" {
  var book = empty()
  order = book.create("order", plain("order"))
  book.load(ann, plain("ann"))
  book.update(ann, about(order, "ann"))
  _ = book.create("note", about(ann, "note"))
  book.reject(order)
  expect values(book.stranded()) == "ann" and ready_values(book) == "note"
  book.update(ann, plain("ann"))
  expect book.stranded().is_empty() and ready_values(book) == "note ann"
}

test "a record that was created can't be rejected" {
  var book = empty()
  order = book.create("order", plain("order"))
  book.confirm(order, order_7)
  expect book.reject(order) fails :already_created(_)
}

test "an order that was sent waits ahead of its line, until it's rejected" {
  var book = empty()
  order = book.create("order", plain("order"))
  book.add(line_of(order, 1), about(order, "line"))
  book.mark_sent(book.ready()[0])
  expect lists(book) == ["", "order/?1 line/?1/1", "", ""] and values(book.all()) == "order line"
  book.reject(order)
  expect lists(book) == ["", "", "line/?1/1", "order/?1"] and values(book.all()) == "order line"
  book.retry(order)
  expect lists(book) == ["order/?1", "line/?1/1", "", ""] and values(book.all()) == "order line"
}

test "an order that was sent is only listed as stranded, once an edit has stranded it" {
  var book = empty()
  order = book.create("order", plain("order"))
  book.mark_sent(book.ready()[0])
  customer = book.create("customer", plain("customer"))
  book.update(order, about(customer, "order"))
  book.reject(customer)
  expect lists(book) == ["", "", "order/?1", "customer/?2"]
  expect values(book.all()) == "customer order"
}

test "a line that's merged with a rejected one is rejected too" {
  var book = Records<Text>.new(join)
  order = book.create("order", plain("order"))
  book.add(line_of(order, 1), plain("a"))
  book.add(line_of(order_7, 1), plain("b"))
  book.reject(line_of(each(order, order_7), 1))
  expect book.confirm(order, order_7) fails :clash(_)
  book.load(order_7, plain("ORDER"))
  book.confirm(order, order_7)
  expect values(book.rejected()) == "a+b"
}

test "a key whose creation is rejected can't be loaded until it's retried" {
  var book = Records<Text>.new(merge)
  book.add(ann, plain("mine"))
  _ = book.create("order", about(ann))
  book.reject(ann)
  maybe_restart_with(edit book, merge)
  expect book.load(ann, plain("theirs")) fails :rejected(ann)
  maybe_restart_with(edit book, merge)
  expect book.get(ann)?.content == plain("mine")
  expect lists(book) == ["", "", "order/?1", "customer/ann"]

  book.retry(ann)
  maybe_restart_with(edit book, merge)
  book.load(ann, plain("theirs"))
  expect lists(book) == ["order/?1 customer/ann", "", "", ""]
}

test "someone else's record can be loaded once the rejected one is removed" {
  var book = empty()
  book.add(ann, plain("mine"))
  order = book.create("order", about(ann))
  book.reject(ann)
  book.remove([ann, order])
  book.load(ann, plain("theirs"))
  expect book.get(ann)?.content == plain("theirs") and lists(book) == ["", "", "", ""]
}

test "a key can't be confirmed as a rejected one, until that's removed" {
  var book = Records<Text>.new(merge)
  book.add(order_7, plain("mine"))
  book.reject(order_7)
  order = book.create("order", plain())
  send(edit book, order)
  maybe_restart_with(edit book, merge)
  expect book.confirm(order, order_7) fails :rejected(order_7)
  maybe_restart_with(edit book, merge)
  expect lists(book) == ["", "order/?1", "", "order/7"]

  book.remove([order_7])
  maybe_restart_with(edit book, merge)
  book.confirm(order, order_7)
  expect lists(book) == ["", "", "", ""]
}

test "a rejected line isn't merged with a loaded one, until it's retried" {
  var book = Records<Text>.new(merge)
  book.load(order_7, plain())
  book.load(line_of(order_7, 1), about(order_7))
  order = book.create("order", plain())
  line = line_of(order, 1)
  book.add(line, about(order))
  book.reject(line)
  maybe_restart_with(edit book, merge)
  before = book.snapshot()
  expect book.confirm(order, order_7) fails :rejected(line)
  expect book.snapshot() == before

  book.retry(line)
  maybe_restart_with(edit book, merge)
  book.confirm(order, order_7)
  expect keys_of(book.all()) == "order/7 line/7/1"
  expect lists(book) == ["order/7 line/7/1", "", "", ""]
}

test "a clash is refused as one, though a rejected creation would be merged too" {
  var book = empty()
  order = book.create("order", plain())
  book.load(line_of(order_7, 1), plain())
  for key in [line_of(order, 1), line_of(order, 2), line_of(order_7, 2)] { book.add(key, plain()) }
  book.reject(line_of(order, 1))
  shared = line_of(order_7, 2)
  if each(false, true) { book.delete([shared]) }
  maybe_restart(edit book)
  expect book.confirm(order, order_7) fails :clash(shared)
}

test "a load is refused with the key that the rejected record has now" {
  var book = empty()
  order = book.create("order", plain())
  book.add(line_of(order, 1), about(order))
  book.reject(line_of(order, 1))
  book.confirm(order, order_7)
  current = line_of(order_7, 1)
  expect book.load(line_of(order, 1), about(order_7)) fails :rejected(current)
}

test "a load is refused for a key that isn't permanent, ahead of its rejected creation" {
  var book = empty()
  book.add(ann, plain())
  book.reject(ann)
  order = book.create("order", plain())
  expect book.load(ann, about(order)) fails :not_permanent(order)
  expect book.load(ann, plain()) fails :rejected(ann)
}

test "a rejected line isn't merged with one that a hand-made snapshot counts as created" {
  var book = empty()
  order = book.create("order", plain())
  (line, rejected) = (line_of(order, 1), line_of(order_7, 1))
  for key in [line, rejected] { book.add(key, plain()) }
  book.reject(rejected)
  var saved = book.snapshot()
  saved.records[1].creation = :accepted
  book = Records<Text>.restore(saved, never_merge)
  expect book.confirm(order, order_7) fails :rejected(rejected)
}
