import provisional { RecordKey, Records, Refusal }
import ./helpers {
  about, empty, first_key, keys_of, label, line_of, listed, lists, maybe_restart, merge_as,
  never_merge, plain, send,
}

const order_7 = RecordKey.number("order", 7)
const order_8 = RecordKey.number("order", 8)
const line_1 = line_of(order_7, 1)
const line_2 = line_of(order_7, 2)
const shipment = RecordKey.number("shipment", 3)

// Has order/7 and these lines of it, all as the server does.
fn loaded_order(lines: [RecordKey]) -> Records<Text> {
  var book = empty()
  book.load(order_7, plain("old"))
  for line in lines { book.load(line, about(order_7)) }
  book
}

test "a deleted record is found as before, and moves last in the order given" {
  var book = loaded_order([line_1, line_2])
  book.load(shipment, plain())
  book.delete([line_2, order_7, line_2, line_1])
  maybe_restart(edit book)
  expect keys_of(book.all()) == "shipment/3 line/7/2 order/7 line/7/1"
  expect book.all().map(record => record.is_deleted()) == [false, true, true, true]
  expect book.get(line_1)?.content == about(order_7) and book.get(line_1)?.has_changes == true
}

test "a deletion is refused if a record is missing, or would keep a live referrer" {
  var book = loaded_order([line_1, line_2])
  order = book.create("order", plain())
  child = line_of(order, 1)
  book.add(child, plain())
  before = book
  expect book.delete([line_1, order_8]) fails :not_found(order_8)
  expect book.delete([order_7, line_1]) fails :still_needed(line_2)
  expect book.delete([line_1, order]) fails :still_needed(child)
  expect book == before
  book.delete([line_1])
  expect book.delete([order_7, line_2]) succeeds
}

test "deleting a deleted record does nothing, even once it has a live referrer" {
  var book = loaded_order([])
  book.delete([order_7])
  book.load(line_1, about(order_7))
  before = book
  book.delete([order_7])
  expect book == before
}

test "a record that the server can't have goes at once, and only permanent references are kept" {
  var book = loaded_order([])
  order = book.create("order", plain())
  line = line_of(order, 1)
  book.add(line, about(order))
  book.add(line_1, about(order_7))
  book.add(shipment, about(order_7).with_reference("order", order).with_reference("line", line))
  book.reject(order)
  book.reject(line_1)
  book.delete([order, line, line_1, shipment])
  maybe_restart(edit book)
  expect keys_of(book.all()) == "order/7 shipment/3"
  expect book.get(shipment)?.content == about(order_7)
}

test "a deleted record can't be updated, added again or given a referrer" {
  var book = empty()
  order = book.create("order", plain())
  book.load(shipment, plain())
  if each(false, true) { book.confirm(order, order_7) }
  book.delete([order])
  current = book.resolve(order)
  before = book
  expect book.update(order, plain()) fails :deleted(current)
  expect book.add(order, plain()) fails :deleted(current)
  expect book.create("note", about(order)) fails :deleted(current)
  expect book.add(order_8, about(order)) fails :deleted(current)
  expect book.update(shipment, about(order)) fails :deleted(current)
  expect book == before
}

test "a key that's built from a deleted record's is refused only while that one is provisional" {
  var book = loaded_order([])
  order = book.create("order", plain())
  book.delete([order, order_7])
  expect book.add(line_of(order, 1), plain()) fails :deleted(order)
  expect book.create("note", about(line_of(order, 1))) fails :deleted(order)
  expect book.add(line_1, about(line_2)) succeeds
}

test "the deletions of an order's lines are sent before the order's" {
  var book = loaded_order([line_1, line_2])
  book.delete([order_7, line_1, line_2])
  maybe_restart(edit book)
  expect lists(book) == ["-line/7/1 -line/7/2", "-order/7", "", ""]
  expect book.update(order_7, plain()) fails :deleted(order_7)
  expect book.add(line_of(order_7, 3), about(order_7)) fails :deleted(order_7)

  for line in [line_1, line_2] { send(edit book, line) }
  maybe_restart(edit book)
  expect lists(book) == ["-order/7", "", "", ""]
  send(edit book, order_7)
  expect book.all().is_empty()
}

test "an order that's deleted while its creation is on the way waits for its permanent key" {
  var book = empty()
  order = book.create("order", plain())
  book.add(line_of(order, 1), about(order))
  creation = listed(book, order)
  book.delete([order, line_of(order, 1)])
  maybe_restart(edit book)
  expect keys_of(book.all()) == "order/?1" and lists(book) == ["", "-order/?1", "", ""]

  book.mark_sent(creation)
  maybe_restart(edit book)
  expect lists(book) == ["", "-order/?1", "", ""]
  book.confirm(order, order_7)
  maybe_restart(edit book)
  expect lists(book) == ["-order/7", "", "", ""] and book.get(order)?.is_deleted() == true
  send(edit book, order_7)
  expect book.all().is_empty()
}

test "the deletion of a record with its own key waits until its creation is marked" {
  var book = empty()
  book.add(line_1, about(order_7))
  creation = listed(book, line_1)
  book.delete([line_1])
  expect lists(book) == ["", "-line/7/1", "", ""]
  book.mark_sent(creation)
  expect lists(book) == ["-line/7/1", "", "", ""]
}

test "a late mark takes neither a deletion nor a later record for sent" {
  var book = empty()
  book.load(line_1, about(order_7))
  book.update(line_1, about(order_7))
  change = listed(book, line_1)
  book.delete([line_1])
  maybe_restart(edit book)
  book.mark_sent(change)
  expect lists(book) == ["-line/7/1", "", "", ""]

  deletion = listed(book, line_1)
  book.mark_sent(deletion)
  expect book.mark_sent(deletion) fails :not_found(line_1)
  book.add(line_1, plain("milk").with_reference("to", order_7))
  maybe_restart(edit book)
  before = book.snapshot()
  book.mark_sent(deletion)
  expect book.snapshot() == before and lists(book) == ["line/7/1", "", "", ""]
  expect listed(book, line_1).record.creation == :unsent

  send(edit book, line_1)
  book.delete([line_1])
  book.mark_sent(deletion)
  expect lists(book) == ["-line/7/1", "", "", ""]
}

// The edit and the deletion have the same revision and content.
test "a late mark of an edit leaves a deletion, after going back to a snapshot" {
  var book = loaded_order([])
  saved = book.snapshot()
  book.update(order_7, plain("old"))
  change = listed(book, order_7)
  book = Records<Text>.restore(saved, never_merge)
  book.delete([order_7])
  book.mark_sent(change)
  expect lists(book) == ["-order/7", "", "", ""] and book.get(order_7)?.has_changes == true
}

test "a creation holds back the deletion of what it once referred to, unless it's rejected" {
  var book = loaded_order([])
  book.add(shipment, about(order_7))
  book.update(shipment, plain())
  book.delete([order_7])
  book.reject(shipment)
  maybe_restart(edit book)
  expect lists(book) == ["-order/7", "", "", "shipment/3"]
  book.retry(shipment)
  expect lists(book) == ["shipment/3", "-order/7", "", ""]
}

test "a deletion waits for another whose record once referred to it, but not for itself" {
  var book = empty()
  for key in [order_7, shipment] { book.load(key, about(order_7)) }
  book.update(shipment, plain())
  book.delete([order_7, shipment])
  expect lists(book) == ["-shipment/3", "-order/7", "", ""]
  book.remove([shipment])
  expect lists(book) == ["-order/7", "", "", ""]
}

// This is the README's way out.
test "deletions in a circle wait until one is forgotten, and made again after an edit" {
  var book = empty()
  book.load(order_7, about(order_8))
  book.load(order_8, about(order_7))
  book.delete([order_7, order_8])
  expect lists(book) == ["", "-order/7 -order/8", "", ""]

  book.remove([order_7])
  book.load(order_7, about(order_8))
  book.update(order_7, plain())
  send(edit book, order_7)
  book.delete([order_7])
  expect lists(book) == ["-order/8", "-order/7", "", ""]
  for order in [order_8, order_7] { send(edit book, order) }
  expect book.all().is_empty()
}

test "a deleted order goes when its creation is rejected" {
  var book = empty()
  order = book.create("order", plain())
  book.add(line_of(order, 1), about(order))
  if each(false, true) { send(edit book, order) }
  book.delete([order, line_of(order, 1)])
  maybe_restart(edit book)
  book.reject(order)
  expect book.all().is_empty()
}

test "a deletion waits for the edit that took a reference away, and is stranded with it" {
  var book = loaded_order([])
  book.load(shipment, about(order_7))
  order = book.create("order", plain())
  book.update(shipment, about(order))
  maybe_restart(edit book)
  book.delete([order_7])
  expect lists(book) == ["order/?1", "shipment/3 -order/7", "", ""]
  book.reject(order)
  maybe_restart(edit book)
  expect lists(book) == ["", "", "shipment/3 -order/7", "order/?1"]

  book.retry(order)
  send(edit book, order)
  book.confirm(order, order_8)
  maybe_restart(edit book)
  expect lists(book) == ["shipment/3", "-order/7", "", ""]
  send(edit book, shipment)
  expect lists(book) == ["-order/7", "", "", ""]
}

test "a rejected deletion strands the deletions that wait for it, until it's retried" {
  var book = loaded_order([line_1])
  book.load(shipment, about(line_1))
  book.delete([order_7, line_1, shipment])
  book.reject(shipment)
  book.delete([shipment])
  maybe_restart(edit book)
  expect lists(book) == ["", "", "-order/7 -line/7/1", "-shipment/3"]
  book.retry(shipment)
  expect lists(book) == ["-shipment/3", "-order/7 -line/7/1", "", ""]
}

test "a rejected deletion outlasts the mark of an earlier edit, but not its own" {
  var book = loaded_order([])
  book.update(order_7, plain())
  change = listed(book, order_7)
  book.delete([order_7])
  deletion = listed(book, order_7)
  book.reject(order_7)
  book.mark_sent(change)
  expect lists(book) == ["", "", "", "-order/7"]
  book.mark_sent(deletion)
  expect book.all().is_empty()
}

test "deleting a record whose edit was stranded frees it" {
  var book = empty()
  book.add(order_7, plain())
  book.load(shipment, plain())
  book.update(shipment, about(order_7))
  book.reject(order_7)
  book.delete([shipment])
  expect lists(book) == ["-shipment/3", "", "", "order/7"]
}

test "loading a record whose deletion was rejected leaves it rejected" {
  var book = loaded_order([line_1])
  book.delete([order_7, line_1])
  book.reject(line_1)
  maybe_restart(edit book)
  expect lists(book) == ["", "", "-order/7", "-line/7/1"]
  book.load(line_1, about(order_7))
  maybe_restart(edit book)
  expect lists(book) == ["", "", "-order/7", "-line/7/1"]
  book.retry(line_1)
  expect lists(book) == ["-line/7/1", "-order/7", "", ""]
}

test "a deleted record is loaded without a merge, and waits for a referrer that's loaded" {
  var book = loaded_order([])
  book.delete([order_7])
  book.load(order_7, plain("new"))
  maybe_restart(edit book)
  expect book.get(order_7)?.content == plain("new") and lists(book) == ["-order/7", "", "", ""]
  book.load(line_1, about(order_7))
  maybe_restart(edit book)
  expect lists(book) == ["", "-order/7", "", ""]
  book.delete([line_1])
  send(edit book, line_1)
  expect lists(book) == ["-order/7", "", "", ""]
}

test "a load during the send of a deletion holds back what it names, until that's marked" {
  var book = loaded_order([line_1])
  book.load(order_8, plain())
  book.delete([order_7, order_8, line_1])
  deletion = listed(book, line_1)
  book.load(line_1, about(order_8))
  book.load(line_1, plain())
  expect lists(book) == ["-line/7/1", "-order/7 -order/8", "", ""]
  book.mark_sent(deletion)
  expect lists(book) == ["-order/7 -order/8", "", "", ""]
}

test "a deleted order merges with its loaded copy, unless that's live and edited" {
  var book = empty()
  order = book.create("order", plain("mine"))
  send(edit book, order)
  book.delete([order])
  book.load(order_7, plain("theirs"))
  if each(false, true) {
    book.update(order_7, plain("theirs"))
    maybe_restart(edit book)
    before = book.snapshot()
    expect book.confirm(order, order_7) fails :clash(order_7)
    expect book.snapshot() == before
    book.delete([order_7])
  }

  maybe_restart(edit book)
  book.confirm(order, order_7)
  maybe_restart(edit book)
  expect book.all().map(record => record.content) == [plain("theirs")]
  expect lists(book) == ["-order/7", "", "", ""]
}

test "a new customer isn't confirmed as a deleted one, until that's removed" {
  var book = empty()
  customer_7 = RecordKey.number("customer", 7)
  book.load(customer_7, plain())
  book.delete([customer_7])
  customer = book.create("customer", plain())
  send(edit book, customer)
  maybe_restart(edit book)
  expect book.confirm(customer, customer_7) fails :clash(customer_7)
  expect "{Refusal.clash(customer_7)}"
    == "two records that can't be merged would both have the key customer/7"
  book.remove([customer_7])
  maybe_restart(edit book)
  book.confirm(customer, customer_7)
  expect book.all().map(label) == ["customer/7"] and lists(book) == ["", "", "", ""]
}

test "a new line clashes with a deleted one, even if their orders would be merged" {
  var book = loaded_order([line_1])
  book.delete([line_1])
  order = book.create("order", plain())
  book.add(line_of(order, 1), about(order))
  expect book.confirm(order, order_7) fails :clash(line_1)
}

test "two merged deletions are sent afresh, and hold back what either did" {
  var book = loaded_order([])
  book.load(order_8, plain())
  book.load(shipment, about(order_8))
  mine = book.create("shipment", about(order_7))
  book.delete([order_7, order_8, shipment, mine])
  earlier = listed(book, shipment)
  book.reject(shipment)
  book.confirm(mine, shipment)
  book.mark_sent(earlier)
  maybe_restart(edit book)
  expect lists(book) == ["", "", "-order/7 -order/8", "-shipment/3"]
  book.retry(mine)
  send(edit book, shipment)
  expect lists(book) == ["-order/7 -order/8", "", "", ""]
}

test "a merge may refer to a deleted record only once its key is permanent" {
  order = first_key("order")
  var book = Records<Text>.new(merge_as(_, _, about(order)))
  book.delete([book.create("order", plain())])
  book.add(shipment, plain())
  expect book.load(shipment, plain()) fails :deleted(order)
  book.confirm(order, order_7)
  book.load(shipment, plain())
  expect lists(book) == ["shipment/3", "-order/7", "", ""]
}

test "an edit that waits for a deleted record's creation isn't stranded with its deletion" {
  var book = Records<Text>.new(merge_as(_, _, about(order_7)))
  book.add(order_7, plain())
  book.load(line_1, about(order_7))
  book.delete([order_7, line_1])
  book.reject(line_1)
  book.add(shipment, plain())
  book.load(shipment, plain())
  expect lists(book) == ["", "shipment/3", "-order/7", "-line/7/1"]
}

test "a clash doesn't hold its deletion back, and is over once that's sent" {
  var book = empty()
  customer_7 = RecordKey.number("customer", 7)
  book.load(customer_7, plain())
  book.delete([customer_7])
  customer = book.create("customer", plain())
  send(edit book, customer)
  expect book.confirm(customer, customer_7) fails :clash(customer_7)
  expect lists(book) == ["-customer/7", "customer/?1", "", ""]
  send(edit book, customer_7)
  book.confirm(customer, customer_7)
  expect book.all().map(label) == ["customer/7"] and lists(book) == ["", "", "", ""]
}
