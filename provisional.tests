import ./tests/helpers {
  about, empty, first_key, join, keep_local, keys_of, line_of, lists, merge_as, never_merge, plain,
  ready_values, target_of, values,
}

const order_7 = RecordKey.number("order", 7)
const ann = RecordKey.named("customer", "ann")

test "each new record gets a provisional key of its own" {
  var book = empty()
  first = book.create("order", plain("a"))
  second = book.create("order", plain("b"))
  expect first.is_provisional() and first != second
  expect book.get(first)?.content == plain("a") and book.get(second)?.content == plain("b")
}

test "a key can be added once, and updated only when it's there" {
  var book = empty()
  expect book.update(ann, plain("a")) fails :not_found(_)
  book.add(ann, plain("a"))
  expect book.add(ann, plain("b")) fails :already_exists(_)
  book.update(ann, plain("c"))
  expect values(book.all()) == "c"
}

test "a key that could never become permanent is refused" {
  var book = empty(), other = empty()
  foreign = other.create("order", plain("a"))
  expect book.add(line_of(foreign, 1), plain("b")) fails :unknown_provisional(_)
  expect book.create("note", about(line_of(foreign, 1), "c")) fails :unknown_provisional(_)
  expect book.add(RecordKey { kind: "order", parts: [] }, plain("d")) fails :no_parts(_)
  expect book == empty()
}

test "loading replaces an unchanged record, and merges with a changed one" {
  var book = Records<Text>.new(join)
  book.load(order_7, plain("a"))
  book.load(order_7, plain("b"))
  expect values(book.all()) == "b" and book.get(order_7)?.has_changes == false
  book.update(order_7, plain("mine"))
  book.load(order_7, plain("c"))
  expect values(book.all()) == "mine+c" and book.get(order_7)?.has_changes == true
}

test "a loaded record can't mention a key that's still provisional" {
  var book = empty()
  order = book.create("order", plain("a"))
  expect book.load(order, plain("b")) fails :not_permanent(_)
  expect book.load(line_of(order, 1), plain("b")) fails :not_permanent(_)
  expect book.load(ann, about(order, "b")) fails :not_permanent(_)
}

test "confirming a key rewrites references and compound keys, however deep" {
  var book = empty()
  order = book.create("order", plain("order"))
  line = line_of(order, 1)
  book.add(line, about(order, "line"))
  book.add(line.child("lot", [:text("x")]), plain("lot"))
  note = book.create("note", about(line, "note"))
  expect values(book.referrers(order)) == "line lot note"

  book.confirm(order, order_7)
  expect keys_of(book.all()) == "order/7 line/7/1 lot/7/1/x note/?2"
  expect target_of(book, line) == order_7 and target_of(book, note) == line_of(order_7, 1)
}

test "confirming a key keeps each of a record's references, under its name" {
  var book = empty()
  order = book.create("order", plain("order"))
  other = book.create("order", plain("other"))
  note = book.create("note", mixed_note(order, other))
  book.confirm(order, order_7)
  expect book.get(note)?.content == mixed_note(order_7, other)
}

fn mixed_note(order: RecordKey, other: RecordKey) -> Content<Text> {
  about(ann, "note")
    .with_reference("order", order)
    .with_reference("other", other)
    .with_reference("pair", other.child("pair", order.parts))
    .with_reference("again", order)
}

test "keys can be confirmed in any order" {
  var book = empty()
  order = book.create("order", plain("order"))
  product = book.create("product", plain("tea"))
  book.add(order.child("line", product.parts), about(product, "line"))
  var answers = [(order, order_7), (product, RecordKey.named("product", "tea"))]
  if each(false, true) { answers.reverse() }
  for (provisional, permanent) in answers { book.confirm(provisional, permanent) }
  expect keys_of(book.all()) == "order/7 product/tea line/7/tea"
}

test "a permanent key can be compound" {
  var book = empty()
  order = book.create("order", plain("order"))
  line = book.create("line", about(order, "line"))
  book.add(line.child("lot", [:number(1)]), plain("lot"))
  book.confirm(line, line_of(order_7, 3))
  expect keys_of(book.all()) == "order/?1 line/7/3 lot/7/3/1"
}

test "a provisional key finds its record until it's retired, and isn't issued again" {
  var book = empty()
  order = book.create("order", plain("order"))
  expect book.retire(order) fails :not_confirmed(_)
  book.confirm(order, order_7)
  book.update(order, plain("edited"))
  book.add(line_of(order, 1), about(order, "line"))
  expect book.get(order)?.key == order_7 and target_of(book, line_of(order, 1)) == order_7

  book.retire(order)
  expect book.get(order) is none and book.get(line_of(order, 1)) is none
  expect values(book.all()) == "edited line" and keys_of(book.all()) == "order/7 line/7/1"
  expect book.create("note", about(order, "note")) fails :unknown_provisional(_)
  expect book.confirm(order, RecordKey.number("order", 8)) fails :unknown_provisional(_)
  expect book.create("order", plain("next")) != order
}

test "a second confirmation is harmless if it agrees, and refused if it doesn't" {
  var book = empty()
  order = book.create("order", plain("order"))
  book.confirm(order, order_7)
  before = book
  book.confirm(order, order_7)
  expect book.confirm(order, RecordKey.number("order", 8)) fails :already_confirmed(_)
  expect book == before
}

test "only a provisional key can be confirmed, and only as a permanent key of its kind" {
  var book = empty()
  order = book.create("order", plain("a"))
  other = book.create("order", plain("b"))
  before = book
  expect book.confirm(order_7, order_7) fails :not_provisional(_)
  expect book.confirm(line_of(order, 1), line_of(order_7, 1)) fails :not_provisional(_)
  expect book.confirm(order, other) fails :not_permanent(_)
  expect book.confirm(order, ann) fails :wrong_kind(_)
  expect book == before
}

test "an order and its lines merge with those that were already loaded" {
  var book = Records<Text>.new(join)
  order = book.create("order", plain("order"))
  book.add(line_of(order, 1), plain("one"))
  book.add(line_of(order, 2), plain("two"))
  book.load(order_7, about(ann, "ORDER"))
  book.load(line_of(order_7, 1), plain("ONE"))
  book.confirm(order, order_7)
  expect values(book.all()) == "two order+ORDER one+ONE" and target_of(book, order) == ann
  expect book.all().all(record => record.has_changes)
}

test "the record that's merged into has its own references rewritten too" {
  var book = Records<Text>.new(join)
  order = book.create("order", plain("local"))
  book.load(order_7, plain("loaded"))
  book.update(order_7, about(order, "edited"))
  book.confirm(order, order_7)
  expect values(book.all()) == "local+edited" and target_of(book, order) == order_7
}

test "two rewritten keys can collide with each other, and merge only if their order does" {
  var book = Records<Text>.new(join)
  order = book.create("order", plain("order"))
  book.add(order.child("pair", order_7.parts), plain("a"))
  book.add(order_7.child("pair", order.parts), plain("b"))
  shared = order_7.child("pair", order_7.parts)
  expect book.confirm(order, order_7) fails :clash(shared)
  book.load(order_7, plain("ORDER"))
  book.confirm(order, order_7)
  expect values(book.all()) == "order+ORDER b+a"
}

test "two provisional keys can turn out to be the same record" {
  var book = Records<Text>.new(join)
  first = book.create("order", plain("a"))
  second = book.create("order", plain("b"))
  book.confirm(first, order_7)
  book.confirm(second, order_7)
  expect values(book.all()) == "b+a" and book.get(first) == book.get(second)
}

fn spoil_lines(local: Record<Text>, _loaded: Record<Text>) -> Content<Text> {
  if local.key.kind != "line" { return local.content }
  about(Placeholder { kind: "order", serial: 99 }.key(), "bad")
}

test "a merge that returns an unknown key is refused, and undoes the merges before it" {
  var book = Records<Text>.new(spoil_lines)
  order = book.create("order", plain("order"))
  book.add(line_of(order, 1), plain("line"))
  book.load(order_7, plain("ORDER"))
  book.load(line_of(order_7, 1), plain("LINE"))
  before = book
  expect book.confirm(order, order_7) fails :unknown_provisional(_)
  expect book == before
}

test "an order is ready, then its line, and then a note on the line" {
  var book = empty()
  order = book.create("order", about(ann, "order"))
  book.add(line_of(order, 1), plain("line"))
  _ = book.create("note", about(line_of(order, 1), "note"))
  expect ready_values(book) == "order" and values(book.waiting()) == "line note"
  book.mark_sent(book.ready()[0])
  expect ready_values(book) == ""
  book.confirm(order, order_7)
  expect ready_values(book) == "line"
  book.mark_sent(book.ready()[0])
  expect ready_values(book) == "note" and book.waiting().is_empty()
}

test "a confirmation can arrive before the record is marked as sent" {
  var book = empty()
  order = book.create("order", plain("order"))
  sent = book.ready()[0]
  book.confirm(order, order_7)
  book.mark_sent(sent)
  expect ready_values(book) == "" and book.get(order)?.has_changes == false
}

test "an edit during a send is kept, and doesn't create the record twice" {
  var book = empty()
  order = book.create("order", plain("first"))
  sent = book.ready()[0]
  book.update(order, plain("second"))
  book.mark_sent(sent)
  expect ready_values(book) == "" and values(book.waiting()) == "second"
  book.confirm(order, order_7)
  expect ready_values(book) == "second"
}

test "a value that isn't equal to itself can still be marked as sent" {
  var book = Records<F64>.new(keep_local)
  book.add(order_7, Content(0.0 / 0.0))
  book.mark_sent(book.ready()[0])
  expect book.ready().is_empty()
}

test "two sent halves that hold a NaN count as the same" {
  var book = Records<F64>.new(keep_local)
  order = book.create("order", Content(0.0 / 0.0))
  book.mark_sent(book.ready()[0])
  loaded = each(0.0 / 0.0, 1.0)
  book.load(order_7, Content(loaded))
  book.confirm(order, order_7)
  expect book.ready().is_empty() == loaded.is_nan()
}

test "a merge during a send still has to be sent" {
  var book = Records<Text>.new(join)
  book.add(order_7, plain("a"))
  sent = book.ready()[0]
  book.confirm(book.create("order", plain("b")), order_7)
  book.mark_sent(sent)
  expect ready_values(book) == "b+a"
}

test "merging two different records that the server has leaves the result to send" {
  var book = Records<Text>.new(join)
  order = book.create("order", plain("a"))
  book.mark_sent(book.ready()[0])
  book.load(order_7, plain("b"))
  book.confirm(order, order_7)
  expect values(book.all()) == "a+b" and ready_values(book) == "a+b"
}

test "a merge that adds a reference to a new record has to be sent, though neither half had to" {
  report = first_key("report")
  var book = Records<Text>.new(merge_as(_, _, about(each(report, line_of(report, 1)), "order")))
  expect book.create("report", plain("report")) == report
  order = book.create("order", plain("order"))
  book.mark_sent(book.ready()[1])
  book.load(order_7, plain("ORDER"))
  book.confirm(order, order_7)
  expect values(book.waiting()) == "order"
  expect book.remove([report]) fails :still_needed(_)
  expect Records<Text>.restore(book.snapshot(), join) succeeds

  book.confirm(report, RecordKey.number("report", 1))
  expect ready_values(book) == "report order"
}

test "records in a circle wait until a reference is taken out" {
  var book = empty()
  first = book.create("person", plain("a"))
  second = book.create("person", about(first, "b"))
  book.update(first, about(each(first, second), "a"))
  expect ready_values(book) == "" and values(book.waiting()) == "b a"
  book.update(first, plain("a"))
  expect ready_values(book) == "a"
}

test "a record with a permanent key may refer to itself" {
  var book = empty()
  book.add(ann, about(ann, "ann"))
  expect ready_values(book) == "ann"
}

test "a rejection strands all that depends on the record, until it's retried" {
  var book = empty()
  order = book.create("order", plain("order"))
  book.add(line_of(order, 1), plain("line"))
  invoice = book.create("invoice", about(order, "invoice"))
  _ = book.create("payment", about(invoice, "payment"))
  _ = book.create("order", plain("other"))
  if each(false, true) { book.mark_sent(book.ready()[0]) }
  book.reject(order)
  expect values(book.rejected()) == "order" and values(book.stranded()) == "line invoice payment"
  expect ready_values(book) == "other" and book.waiting().is_empty()
  expect book.confirm(order, order_7) fails :rejected(_)

  book.retry(order)
  expect ready_values(book) == "order other" and book.stranded().is_empty()
}

test "a rejected line strands a note on it, though its key is permanent" {
  var book = empty()
  book.add(line_of(order_7, 1), plain("line"))
  _ = book.create("note", about(line_of(order_7, 1), "note"))
  sent = book.ready()[0]
  book.reject(sent.record.key)
  expect values(book.stranded()) == "note" and ready_values(book) == ""
  expect book.mark_sent(sent) fails :rejected(_)
}

test "stranding stops at a record that the server has" {
  var book = empty()
  order = book.create("order", plain("order"))
  book.load(ann, plain("ann"))
  book.update(ann, about(order, "ann"))
  _ = book.create("note", about(ann, "note"))
  book.reject(order)
  expect values(book.stranded()) == "ann" and ready_values(book) == "note"
  book.update(ann, plain("ann"))
  expect book.stranded().is_empty() and ready_values(book) == "note ann"
}

test "a record that was created can't be rejected" {
  var book = empty()
  order = book.create("order", plain("order"))
  book.confirm(order, order_7)
  expect book.reject(order) fails :already_created(_)
}

test "a new record can only be removed with all that depends on it" {
  var book = empty()
  order = book.create("order", plain("order"))
  book.add(line_of(order, 1), plain("line"))
  book.reject(order)
  expect book.remove([order]) fails :still_needed(_)
  book.remove([order] + book.stranded().map(record => record.key))
  expect book.all().is_empty()
  expect book.confirm(order, order_7) fails :unknown_provisional(_)
}

test "a record that the server has can be removed while others refer to it" {
  var book = empty()
  book.load(ann, plain("ann"))
  _ = book.create("order", about(ann, "order"))
  book.remove([ann])
  expect ready_values(book) == "order" and book.get(ann) is none
}

test "a line that's merged with a rejected one is rejected too" {
  var book = Records<Text>.new(join)
  order = book.create("order", plain("order"))
  book.add(line_of(order, 1), plain("a"))
  book.add(line_of(order_7, 1), plain("b"))
  book.reject(line_of(each(order, order_7), 1))
  expect book.confirm(order, order_7) fails :clash(_)
  book.load(order_7, plain("ORDER"))
  book.confirm(order, order_7)
  expect values(book.rejected()) == "a+b"
}

const invoice_7 = RecordKey.number("invoice", 7)

fn note_of(parent: RecordKey, number: Int) -> RecordKey { parent.child("note", [:number(number)]) }

// An order and an invoice each have a note 1. Both were sent, and the order is confirmed as
// order/7. Returns the invoice's key.
fn add_rival_notes(edit book: Records<Text>) -> RecordKey {
  order = book.create("order", plain("order"))
  invoice = book.create("invoice", plain("invoice"))
  book.add(note_of(order, 1), about(order, "back door"))
  book.add(note_of(invoice, 1), about(invoice, "pay by March"))
  for sent in book.ready() { book.mark_sent(sent) }
  book.confirm(order, order_7)
  invoice
}

test "the notes of an order and an invoice stay apart when both parents get one number" {
  var book = empty()
  invoice = add_rival_notes(edit book)
  expect book.ready().map(sent => sent.record.key) == [note_of(order_7, 1)]
  expect ready_values(book) == "back door"
  if each(false, true) { book.reject(note_of(order_7, 1)) }

  before = book.snapshot()
  shared = note_of(order_7, 1)
  expect book.confirm(invoice, invoice_7) fails :clash(shared)
  expect book.snapshot() == before and values(book.waiting()) == "invoice pay by March"
}

test "a confirmation that clashed is accepted once one of the two has another key" {
  var book = empty()
  invoice = add_rival_notes(edit book)
  expect book.confirm(invoice, invoice_7) fails :clash(_)
  book.remove([note_of(invoice, 1)])
  book.add(note_of(invoice, 2), about(invoice, "pay by March"))
  book.confirm(invoice, invoice_7)

  ready = book.ready().map(sent => sent.record)
  expect keys_of(ready) == "note/7/1 note/7/2" and book.waiting().is_empty()
  expect ready[0].content == about(order_7, "back door")
  expect ready[1].content == about(invoice_7, "pay by March")
}

test "two customers that turn out to be one have their new addresses merged" {
  var book = Records<Text>.new(join)
  customer_7 = RecordKey.number("customer", 7)
  for name in ["a", "b"] {
    customer = book.create("customer", plain("customer"))
    book.add(customer.child("address", [:number(1)]), about(customer, name))
  }

  batch = book.ready()
  for sent in batch { book.mark_sent(sent) }
  for sent in batch { book.confirm(sent.record.key, customer_7) }
  expect keys_of(book.all()) == "customer/7 address/7/1"
  expect ready_values(book) == "customer+customer b+a"
}

test "a new line merges with a loaded one, though its order wasn't loaded" {
  var book = Records<Text>.new(join)
  book.load(line_of(order_7, 1), plain("LINE"))
  order = book.create("order", plain("order"))
  book.add(line_of(order, 1), plain("line"))
  book.mark_sent(book.ready()[0])
  book.confirm(order, order_7)
  expect keys_of(book.all()) == "order/7 line/7/1" and ready_values(book) == "line+LINE"
}

test "an order that was sent waits for its key, even after a restart" {
  var book = empty()
  order = book.create("order", plain("order"))
  book.mark_sent(book.ready()[0])
  if each(false, true) { book = Records<Text>.restore(book.snapshot(), never_merge) }
  expect lists(book) == ["", "order/?1", "", ""] and not book.waiting()[0].has_changes
  expect values(book.all()) == "order"
  if each(true, false) { book.confirm(order, order_7) } else { book.remove([order]) }
  expect lists(book) == ["", "", "", ""]
}

test "an order that was sent waits ahead of its line, until it's rejected" {
  var book = empty()
  order = book.create("order", plain("order"))
  book.add(line_of(order, 1), about(order, "line"))
  book.mark_sent(book.ready()[0])
  expect lists(book) == ["", "order/?1 line/?1/1", "", ""] and values(book.all()) == "order line"
  book.reject(order)
  expect lists(book) == ["", "", "line/?1/1", "order/?1"] and values(book.all()) == "order line"
  book.retry(order)
  expect lists(book) == ["order/?1", "line/?1/1", "", ""] and values(book.all()) == "order line"
}

test "an order that was sent is only listed as stranded, once an edit has stranded it" {
  var book = empty()
  order = book.create("order", plain("order"))
  book.mark_sent(book.ready()[0])
  customer = book.create("customer", plain("customer"))
  book.update(order, about(customer, "order"))
  book.reject(customer)
  expect lists(book) == ["", "", "order/?1", "customer/?2"]
  expect values(book.all()) == "customer order"
}

test "a record remembers the permanent keys that it stopped referring to, until it's sent" {
  var book = empty()
  book.load(ann, about(order_7, "ann"))
  book.update(ann, about(invoice_7, "ann"))
  earlier = book.ready()[0]
  book.update(ann, about(book.create("order", plain("order")), "ann"))
  book.update(ann, plain("ann"))
  book.mark_sent(earlier)
  expect book.get(ann)?.former_targets == Set.of([order_7, invoice_7])
  book.mark_sent(book.ready()[1])
  expect book.get(ann)?.former_targets == Set<RecordKey>()
}

test "a merged record remembers what either half referred to" {
  var book = Records<Text>.new(join)
  order = book.create("order", about(line_of(ann, 1), "order"))
  book.update(order, about(ann, "order"))
  book.add(order_7, about(line_of(ann, 2), "added"))
  book.load(order_7, about(line_of(ann, 3), "loaded"))
  book.confirm(order, order_7)
  expect target_of(book, order) == ann
  expect book.get(order)?.former_targets == Set.of([1, 2, 3].map(number => line_of(ann, number)))
}

expect "{Refusal.already_confirmed(order_7)}" == "the key was already confirmed as order/7"
expect "{Refusal.deleted(order_7)}" == "order/7 is deleted"
