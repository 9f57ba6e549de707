// What a merge or a load keeps, and what has to be sent after it.

import provisional { Content, RecordKey, Records }
import /demo/samples { merge }
import ./helpers {
  Merge, first_key, join, keep_local, keys_of, lists, maybe_restart_with, merge_as, plain, send,
}

const order_7 = RecordKey.number("order", 7)
const product_5 = RecordKey.number("product", 5)
const product_6 = RecordKey.number("product", 6)

fn order_of(value: Str, product: RecordKey) -> Content<Text> {
  plain(value).with_reference("product", product)
}

test "an edit that was sent outlasts a copy that was loaded before it" {
  var book = Records<Text>.new(merge)
  for product in [product_5, product_6] { book.load(product, plain()) }
  order = book.create("order", order_of("tea", product_5))
  book.load(order_7, order_of("tea", product_5))
  maybe_restart_with(edit book, merge)
  book.update(order, order_of("milk", product_6))
  send(edit book, order)
  maybe_restart_with(edit book, merge)
  book.confirm(order, order_7)
  maybe_restart_with(edit book, merge)
  expect book.get(order_7)?.content == order_of("milk", product_6)
  expect lists(book) == ["order/7", "", "", ""]

  expect book.delete([product_6]) fails :still_needed(order_7)
  book.delete([product_5])
  maybe_restart_with(edit book, merge)
  expect lists(book) == ["order/7", "-product/5", "", ""]
  send(edit book, order_7)
  expect lists(book) == ["-product/5", "", "", ""]
}

test "a reference that a merge left out holds back a deletion, until the result is sent" {
  var book = Records<Text>.new(keep_local)
  book.load(product_6, plain())
  order = book.create("order", plain("tea"))
  send(edit book, order)
  book.load(order_7, order_of("tea", product_6))
  maybe_restart_with(edit book, keep_local)
  book.confirm(order, order_7)
  maybe_restart_with(edit book, keep_local)
  book.delete([product_6])
  maybe_restart_with(edit book, keep_local)
  expect lists(book) == ["order/7", "-product/6", "", ""]
  expect book.get(order_7)?.content == plain("tea")
  send(edit book, order_7)
  expect lists(book) == ["-product/6", "", "", ""]
}

// Sends an order, "tea", then loads order/7, and confirms the one as the other.
fn merged_with_tea(loaded: Str, take merge_them: Merge) -> Records<Text> {
  var book = Records<Text>.new(merge_them)
  order = book.create("order", plain("tea"))
  send(edit book, order)
  maybe_restart_with(edit book, merge_them)
  book.load(order_7, plain(loaded))
  maybe_restart_with(edit book, merge_them)
  book.confirm(order, order_7)
  maybe_restart_with(edit book, merge_them)
  book
}

test "merging two sent halves leaves nothing to send if both are the same as the result" {
  expect lists(merged_with_tea("tea", merge)) == ["", "", "", ""]
}

test "a result that differs from two sent halves has to be sent" {
  book = merged_with_tea("tea", join)
  expect lists(book) == ["order/7", "", "", ""] and book.get(order_7)?.content == plain("tea+tea")
}

test "a copy that was loaded after the order was set is kept, and has to be sent" {
  book = merged_with_tea("tea, paid", merge)
  expect lists(book) == ["order/7", "", "", ""] and book.get(order_7)?.content == plain("tea, paid")
}

fn each_content() -> Content<Text> {
  each(plain("tea"), plain("milk"), order_of("tea", product_5), order_of("tea", product_6))
}

test "a merged record has to be sent unless both halves were sent and all three are the same" {
  (local, loaded, kept) = (each_content(), each_content(), each_content())
  (is_local_sent, is_loaded_sent) = (each(true, false), each(true, false))
  var book = Records<Text>.new(merge_as(_, _, kept))
  order = book.create("order", local)
  if is_local_sent { send(edit book, order) }
  book.load(order_7, loaded)
  if not is_loaded_sent { book.update(order_7, loaded) }
  book.confirm(order, order_7)
  is_sent = is_local_sent and is_loaded_sent and local == kept and loaded == kept
  expect lists(book) == [if is_sent { "" } else { "order/7" }, "", "", ""]
}

test "a merge's result is compared once the confirmed key in it is rewritten" {
  order = first_key("order")
  var book = Records<Text>.new(merge_as(_, _, order_of("tea", order)))
  expect book.create("order", order_of("tea", order_7)) == order
  send(edit book, order)
  book.load(order_7, order_of("tea", order_7))
  book.confirm(order, order_7)
  expect lists(book) == ["", "", "", ""]
}

test "a slow load undoes an edit that was sent meanwhile, until the record is fetched again" {
  var book = Records<Text>.new(merge)
  book.load(order_7, plain("tea"))
  book.update(order_7, plain("milk"))
  send(edit book, order_7)
  for fetched in ["tea", "milk"] {
    book.load(order_7, plain(fetched))
    expect book.get(order_7)?.content == plain(fetched) and lists(book) == ["", "", "", ""]
  }
}

test "a stale copy that was loaded after an edit is kept, and has to be sent" {
  var book = Records<Text>.new(merge)
  order = book.create("order", plain("tea"))
  book.update(order, plain("milk"))
  book.load(order_7, plain("tea"))
  send(edit book, order)
  book.confirm(order, order_7)
  expect book.get(order_7)?.content == plain("tea") and lists(book) == ["order/7", "", "", ""]
}

test "the order of two confirmations can decide between a merge and a clash" {
  var book = Records<Text>.new(merge)
  link = order_7.child("link", product_5.parts)
  book.load(order_7, plain())
  book.add(link, plain("old"))
  order = book.create("order", plain())
  product = book.create("product", plain())
  book.add(order.child("link", product.parts), plain("new"))
  if each(true, false) {
    book.confirm(product, product_5)
    book.confirm(order, order_7)
    expect keys_of(book.all().filter(record => record.key.kind == "link")) == "link/7/5"
    expect book.get(link)?.content == plain("new; old")
  } else {
    book.confirm(order, order_7)
    before = book
    expect book.confirm(product, product_5) fails :clash(link)
    expect book == before
  }
}
