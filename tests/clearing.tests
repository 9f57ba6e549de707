import provisional { RecordKey, Records }
import ./helpers {
  about, empty, keys_of, line_of, listed, lists, maybe_restart, never_merge, plain, send,
}

const order_7 = order(7)
const line_7 = line_of(order_7, 1)
const line_8 = line_of(order(8), 1)

fn order(number: Int) -> RecordKey { RecordKey.number("order", number) }

// Clears, with and without a restart on either side, and checks what must hold of every clearing.
fn clear(edit book: Records<Text>, kinds: [Text]) -> List<RecordKey> {
  maybe_restart(edit book)
  before = book
  gone = book.clear_synced(kinds)
  maybe_restart(edit book)
  expect lists(book) == lists(before)
  expect book.all() == before.all().filter(record => not gone.has(record.key))
  gone
}

test "just the given kinds are cleared, in the order of the lists" {
  var book = empty()
  for key in [order(8), RecordKey.number("product", 5), order_7] { book.load(key, plain()) }
  book.load(line_7, about(order_7))
  book.load(line_8, about(order(8)))
  expect clear(edit book, []) == [] and clear(edit book, ["invoice", "Order"]) == []
  expect clear(edit book, ["line", "order", "line"]) == [order(8), order_7, line_7, line_8]
  expect keys_of(book.all()) == "product/5"
  expect book.clear_synced(["line", "order", "line"]) == []
}

// Creates an order with one line, sends both as order/7, and returns the provisional key.
fn send_order(edit book: Records<Text>) -> RecordKey {
  provisional = book.create("order", plain())
  book.add(line_of(provisional, 1), about(provisional))
  send(edit book, provisional)
  book.confirm(provisional, order_7)
  send(edit book, line_7)
  provisional
}

test "an order that was created here is cleared with its line, once it's sent and retired" {
  var book = empty()
  provisional = send_order(edit book)
  book.retire(provisional)
  expect clear(edit book, ["order", "line"]) == [order_7, line_7] and book.all() == []
  expect book.create("order", plain()) != provisional
}

test "a confirmed key keeps its record until it's retired, but not the lines that were built on it" {
  var book = empty()
  provisional = send_order(edit book)
  expect clear(edit book, ["order", "line"]) == [line_7]
  expect book.get(provisional)?.key == order_7
  book.retire(provisional)
  expect clear(edit book, ["order", "line"]) == [order_7]
}

test "nothing that's on one of the four lists is cleared" {
  var book = empty()
  book.load(order(1), plain())
  book.update(order(1), plain("edited"))
  book.add(order(2), plain())
  book.load(order(3), plain())
  book.delete([order(3)])
  sent = book.create("order", plain())
  send(edit book, sent)
  refused = book.create("order", plain())
  book.add(line_of(refused, 1), about(refused))
  book.reject(refused)
  book.load(order(4), plain())
  expect clear(edit book, ["order", "line"]) == [order(4)]
  expect lists(book) == ["order/1 order/2 -order/3", "order/?1", "line/?2/1", "order/?2"]
}

test "an edit that was made while its line was being sent stays, and still refers to the order" {
  var book = empty()
  milk = plain("milk").with_reference("to", order_7)
  book.load(order_7, plain())
  book.add(line_7, plain("tea").with_reference("to", order_7))
  tea = listed(book, line_7)
  book.update(line_7, milk)
  book.mark_sent(tea)
  expect clear(edit book, ["order", "line"]) == [order_7]
  expect listed(book, line_7).record.content == milk
  send(edit book, line_7)
  expect clear(edit book, ["order", "line"]) == [line_7]
  expect book.mark_sent(tea) fails :not_found(line_7)
}

// Has the deletion of order/7, a line that it waits for, and a line of another order.
fn held_back_deletion() -> Records<Text> {
  var book = empty()
  book.load(order_7, plain())
  book.delete([order_7])
  book.load(line_7, about(order_7))
  book.load(line_8, about(order(8)))
  book
}

test "a record stays if a deletion waits for it" {
  var book = held_back_deletion()
  expect clear(edit book, ["order", "line"]) == [line_8]
  expect lists(book) == ["", "-order/7", "", ""]
}

test "a record stays for a rejected deletion, which may be retried, until that's removed" {
  var book = held_back_deletion()
  book.reject(order_7)
  expect clear(edit book, ["line"]) == [line_8]
  book.retry(order_7)
  expect lists(book) == ["", "-order/7", "", ""]
  book.remove([order_7])
  expect clear(edit book, ["line"]) == [line_7]
}

test "a cleared record is still referred to, and is loaded again without a merge" {
  var book = empty()
  book.load(order_7, plain("old"))
  book.load(line_7, about(order_7))
  expect clear(edit book, ["order"]) == [order_7]
  expect keys_of(book.referrers(order_7)) == "line/7/1"
  expect book.update(order_7, plain()) fails :not_found(order_7)
  expect book.delete([order_7]) fails :not_found(order_7)
  book.load(order_7, plain("new"))
  expect book.get(order_7)?.content == plain("new") and lists(book) == ["", "", "", ""]
}

test "the lists keep their order even if a hand-made snapshot gave its records one revision" {
  var book = empty()
  book.load(order_7, plain())
  for number in 1..=3 { book.add(order(number), plain()) }
  var saved = book.snapshot()
  for edit record in saved.records { record.revision = 1 }
  book = Records<Text>.restore(saved, never_merge)
  expect clear(edit book, ["order"]) == [order_7]
}

test "a record stays until no deletion waits for it" {
  var book = empty()
  products = [5, 6].map(number => RecordKey.number("product", number))
  for product in products { book.load(product, plain()) }
  book.delete(products)
  book.load(order_7, about(products[0]).with_reference("also", products[1]))
  expect clear(edit book, ["order"]) == [] and lists(book) == ["", "-product/5 -product/6", "", ""]
  book.remove([products[0]])
  expect clear(edit book, ["order"]) == []
  book.remove([products[1]])
  expect clear(edit book, ["order"]) == [order_7]
}
