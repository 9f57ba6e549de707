// What a merge or a load keeps, and what has to be sent after it.

import provisional { Content, Placeholder, Record, RecordKey, Records }
import /demo/samples { merge }
import ./helpers {
  Merge, about, first_key, join, keep_local, line_of, lists, maybe_restart_with, merge_as, plain,
  ready_values, send, target_of, values,
}

const ann = RecordKey.named("customer", "ann")
const order_7 = RecordKey.number("order", 7)
const product_5 = RecordKey.number("product", 5)
const product_6 = RecordKey.number("product", 6)

fn order_of(value: Str, product: RecordKey) -> Content<Text> {
  plain(value).with_reference("product", product)
}

test "loading replaces an unchanged record, and merges with a changed one" {
  var book = Records<Text>.new(join)
  book.load(order_7, plain("a"))
  book.load(order_7, plain("b"))
  expect values(book.all()) == "b" and book.get(order_7)?.has_changes == false
  book.update(order_7, plain("mine"))
  book.load(order_7, plain("c"))
  expect values(book.all()) == "mine+c" and book.get(order_7)?.has_changes == true
}

test "an order and its lines merge with those that were already loaded" {
  var book = Records<Text>.new(join)
  order = book.create("order", plain("order"))
  book.add(line_of(order, 1), plain("one"))
  book.add(line_of(order, 2), plain("two"))
  book.load(order_7, about(ann, "ORDER"))
  book.load(line_of(order_7, 1), plain("ONE"))
  book.confirm(order, order_7)
  expect values(book.all()) == "two order+ORDER one+ONE" and target_of(book, order) == ann
  expect book.all().all(record => record.has_changes)
}

test "the record that's merged into has its own references rewritten too" {
  var book = Records<Text>.new(join)
  order = book.create("order", plain("local"))
  book.load(order_7, plain("loaded"))
  book.update(order_7, about(order, "edited"))
  book.confirm(order, order_7)
  expect values(book.all()) == "local+edited" and target_of(book, order) == order_7
}

test "two provisional keys can turn out to be the same record" {
  var book = Records<Text>.new(join)
  first = book.create("order", plain("a"))
  second = book.create("order", plain("b"))
  book.confirm(first, order_7)
  book.confirm(second, order_7)
  expect values(book.all()) == "b+a" and book.get(first) == book.get(second)
}

fn spoil_lines(local: Record<Text>, _loaded: Record<Text>) -> Content<Text> {
  if local.key.kind != "line" { return local.content }
  never_issued = Placeholder { kind: "order", serial: 99 }
  about(RecordKey { kind: "order", parts: [:placeholder(never_issued)] }, "bad")
}

test "a merge that returns an unknown key is refused, and undoes the merges before it" {
  var book = Records<Text>.new(spoil_lines)
  order = book.create("order", plain("order"))
  book.add(line_of(order, 1), plain("line"))
  book.load(order_7, plain("ORDER"))
  book.load(line_of(order_7, 1), plain("LINE"))
  before = book
  expect book.confirm(order, order_7) fails :unknown_provisional(_)
  expect book == before
}

test "a merge during a send still has to be sent" {
  var book = Records<Text>.new(join)
  book.add(order_7, plain("a"))
  sent = book.ready()[0]
  book.confirm(book.create("order", plain("b")), order_7)
  book.mark_sent(sent)
  expect ready_values(book) == "b+a"
}

test "merging two different records that the server has leaves the result to send" {
  var book = Records<Text>.new(join)
  order = book.create("order", plain("a"))
  book.mark_sent(book.ready()[0])
  book.load(order_7, plain("b"))
  book.confirm(order, order_7)
  expect values(book.all()) == "a+b" and ready_values(book) == "a+b"
}

test "two sent halves that hold a NaN count as the same" {
  var book = Records<F64>.new(keep_local)
  order = book.create("order", Content(0.0 / 0.0))
  book.mark_sent(book.ready()[0])
  loaded = each(0.0 / 0.0, 1.0)
  book.load(order_7, Content(loaded))
  book.confirm(order, order_7)
  expect book.ready().is_empty() == loaded.is_nan()
}

test "a merge that adds a reference to a new record has to be sent, though neither half had to" {
  report = first_key("report")
  var book = Records<Text>.new(merge_as(_, _, about(each(report, line_of(report, 1)), "order")))
  expect book.create("report", plain("report")) == report
  order = book.create("order", plain("order"))
  book.mark_sent(book.ready()[1])
  book.load(order_7, plain("ORDER"))
  book.confirm(order, order_7)
  expect values(book.waiting()) == "order"
  expect book.remove([report]) fails :still_needed(_)
  expect Records<Text>.restore(book.snapshot(), join) succeeds

  book.confirm(report, RecordKey.number("report", 1))
  expect ready_values(book) == "report order"
}

test "a merged record remembers what either half referred to" {
  var book = Records<Text>.new(join)
  order = book.create("order", about(line_of(ann, 1), "order"))
  book.update(order, about(ann, "order"))
  book.add(order_7, about(line_of(ann, 2), "added"))
  book.load(order_7, about(line_of(ann, 3), "loaded"))
  book.confirm(order, order_7)
  expect target_of(book, order) == ann
  expect book.get(order)?.former_targets == Set.of([1, 2, 3].map(number => line_of(ann, number)))
}

test "an edit that was sent outlasts a copy that was loaded before it" {
  var book = Records<Text>.new(merge)
  for product in [product_5, product_6] { book.load(product, plain()) }
  order = book.create("order", order_of("tea", product_5))
  book.load(order_7, order_of("tea", product_5))
  maybe_restart_with(edit book, merge)
  book.update(order, order_of("milk", product_6))
  send(edit book, order)
  maybe_restart_with(edit book, merge)
  book.confirm(order, order_7)
  maybe_restart_with(edit book, merge)
  expect book.get(order_7)?.content == order_of("milk", product_6)
  expect lists(book) == ["order/7", "", "", ""]

  expect book.delete([product_6]) fails :still_needed(order_7)
  book.delete([product_5])
  maybe_restart_with(edit book, merge)
  expect lists(book) == ["order/7", "-product/5", "", ""]
  send(edit book, order_7)
  expect lists(book) == ["-product/5", "", "", ""]
}

test "a reference that a merge left out holds back a deletion, until the result is sent" {
  var book = Records<Text>.new(keep_local)
  book.load(product_6, plain())
  order = book.create("order", plain("tea"))
  send(edit book, order)
  book.load(order_7, order_of("tea", product_6))
  maybe_restart_with(edit book, keep_local)
  book.confirm(order, order_7)
  maybe_restart_with(edit book, keep_local)
  book.delete([product_6])
  maybe_restart_with(edit book, keep_local)
  expect lists(book) == ["order/7", "-product/6", "", ""]
  expect book.get(order_7)?.content == plain("tea")
  send(edit book, order_7)
  expect lists(book) == ["-product/6", "", "", ""]
}

// Sends an order, "tea", then loads order/7, and confirms the one as the other.
fn merged_with_tea(loaded: Str, take merge_them: Merge) -> Records<Text> {
  var book = Records<Text>.new(merge_them)
  order = book.create("order", plain("tea"))
  send(edit book, order)
  maybe_restart_with(edit book, merge_them)
  book.load(order_7, plain(loaded))
  maybe_restart_with(edit book, merge_them)
  book.confirm(order, order_7)
  maybe_restart_with(edit book, merge_them)
  book
}

test "merging two sent halves leaves nothing to send if both are the same as the result" {
  expect lists(merged_with_tea("tea", merge)) == ["", "", "", ""]
}

test "a result that differs from two sent halves has to be sent" {
  book = merged_with_tea("tea", join)
  expect lists(book) == ["order/7", "", "", ""] and book.get(order_7)?.content == plain("tea+tea")
}

test "a copy that was loaded after the order was set is kept, and has to be sent" {
  book = merged_with_tea("tea, paid", merge)
  expect lists(book) == ["order/7", "", "", ""] and book.get(order_7)?.content == plain("tea, paid")
}

fn each_content() -> Content<Text> {
  each(plain("tea"), plain("milk"), order_of("tea", product_5), order_of("tea", product_6))
}

test "a merged record has to be sent unless both halves were sent and all three are the same" {
  (local, loaded, kept) = (each_content(), each_content(), each_content())
  (is_local_sent, is_loaded_sent) = (each(true, false), each(true, false))
  var book = Records<Text>.new(merge_as(_, _, kept))
  order = book.create("order", local)
  if is_local_sent { send(edit book, order) }
  book.load(order_7, loaded)
  if not is_loaded_sent { book.update(order_7, loaded) }
  book.confirm(order, order_7)
  is_sent = is_local_sent and is_loaded_sent and local == kept and loaded == kept
  expect lists(book) == [if is_sent { "" } else { "order/7" }, "", "", ""]
}

test "a merge's result is compared once the confirmed key in it is rewritten" {
  order = first_key("order")
  var book = Records<Text>.new(merge_as(_, _, order_of("tea", order)))
  expect book.create("order", order_of("tea", order_7)) == order
  send(edit book, order)
  book.load(order_7, order_of("tea", order_7))
  book.confirm(order, order_7)
  expect lists(book) == ["", "", "", ""]
}

test "a slow load undoes an edit that was sent meanwhile, until the record is fetched again" {
  var book = Records<Text>.new(merge)
  book.load(order_7, plain("tea"))
  book.update(order_7, plain("milk"))
  send(edit book, order_7)
  for fetched in ["tea", "milk"] {
    book.load(order_7, plain(fetched))
    expect book.get(order_7)?.content == plain(fetched) and lists(book) == ["", "", "", ""]
  }
}

test "a stale copy that was loaded after an edit is kept, and has to be sent" {
  var book = Records<Text>.new(merge)
  order = book.create("order", plain("tea"))
  book.update(order, plain("milk"))
  book.load(order_7, plain("tea"))
  send(edit book, order)
  book.confirm(order, order_7)
  expect book.get(order_7)?.content == plain("tea") and lists(book) == ["order/7", "", "", ""]
}
