// Whether two new records that come to one key are merged, or the confirmation is refused.

import provisional { RecordKey, Records }
import /demo/samples { merge }
import ./helpers { about, empty, join, keys_of, line_of, plain, ready_values, values }

const order_7 = RecordKey.number("order", 7)
const invoice_7 = RecordKey.number("invoice", 7)
const product_5 = RecordKey.number("product", 5)

fn note_of(parent: RecordKey, number: Int) -> RecordKey { parent.child("note", [:number(number)]) }

// An order and an invoice each have a note 1. Both were sent, and the order is confirmed as
// order/7. Returns the invoice's key.
fn add_rival_notes(edit book: Records<Text>) -> RecordKey {
  order = book.create("order", plain("order"))
  invoice = book.create("invoice", plain("invoice"))
  book.add(note_of(order, 1), about(order, "back door"))
  book.add(note_of(invoice, 1), about(invoice, "pay by March"))
  for sent in book.ready() { book.mark_sent(sent) }
  book.confirm(order, order_7)
  invoice
}

test "the notes of an order and an invoice stay apart when both parents get one number" {
  var book = empty()
  invoice = add_rival_notes(edit book)
  expect book.ready().map(sent => sent.record.key) == [note_of(order_7, 1)]
  expect ready_values(book) == "back door"
  if each(false, true) { book.reject(note_of(order_7, 1)) }

  before = book.snapshot()
  shared = note_of(order_7, 1)
  expect book.confirm(invoice, invoice_7) fails :clash(shared)
  expect book.snapshot() == before and values(book.waiting()) == "invoice pay by March"
}

test "a confirmation that clashed is accepted once one of the two has another key" {
  var book = empty()
  invoice = add_rival_notes(edit book)
  expect book.confirm(invoice, invoice_7) fails :clash(_)
  book.remove([note_of(invoice, 1)])
  book.add(note_of(invoice, 2), about(invoice, "pay by March"))
  book.confirm(invoice, invoice_7)

  ready = book.ready().map(sent => sent.record)
  expect keys_of(ready) == "note/7/1 note/7/2" and book.waiting().is_empty()
  expect ready[0].content == about(order_7, "back door")
  expect ready[1].content == about(invoice_7, "pay by March")
}

test "two rewritten keys can collide with each other, and merge only if their order does" {
  var book = Records<Text>.new(join)
  order = book.create("order", plain("order"))
  book.add(order.child("pair", order_7.parts), plain("a"))
  book.add(order_7.child("pair", order.parts), plain("b"))
  shared = order_7.child("pair", order_7.parts)
  expect book.confirm(order, order_7) fails :clash(shared)
  book.load(order_7, plain("ORDER"))
  book.confirm(order, order_7)
  expect values(book.all()) == "order+ORDER b+a"
}

test "two customers that turn out to be one have their new addresses merged" {
  var book = Records<Text>.new(join)
  customer_7 = RecordKey.number("customer", 7)
  for name in ["a", "b"] {
    customer = book.create("customer", plain("customer"))
    book.add(customer.child("address", [:number(1)]), about(customer, name))
  }

  batch = book.ready()
  for sent in batch { book.mark_sent(sent) }
  for sent in batch { book.confirm(sent.record.key, customer_7) }
  expect keys_of(book.all()) == "customer/7 address/7/1"
  expect ready_values(book) == "customer+customer b+a"
}

test "a new line merges with a loaded one, though its order wasn't loaded" {
  var book = Records<Text>.new(join)
  book.load(line_of(order_7, 1), plain("LINE"))
  order = book.create("order", plain("order"))
  book.add(line_of(order, 1), plain("line"))
  book.mark_sent(book.ready()[0])
  book.confirm(order, order_7)
  expect keys_of(book.all()) == "order/7 line/7/1" and ready_values(book) == "line+LINE"
}

test "the order of two confirmations can decide between a merge and a clash" {
  var book = Records<Text>.new(merge)
  link = order_7.child("link", product_5.parts)
  book.load(order_7, plain())
  book.add(link, plain("old"))
  order = book.create("order", plain())
  product = book.create("product", plain())
  book.add(order.child("link", product.parts), plain("new"))
  if each(true, false) {
    book.confirm(product, product_5)
    book.confirm(order, order_7)
    expect keys_of(book.all().filter(record => record.key.kind == "link")) == "link/7/5"
    expect book.get(link)?.content == plain("new; old")
  } else {
    book.confirm(order, order_7)
    before = book
    expect book.confirm(product, product_5) fails :clash(link)
    expect book == before
  }
}
