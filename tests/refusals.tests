// An app shows its user the key that a refusal holds. Each call here has other keys within reach,
// such as the one that it was given or what that resolves to, so that a mix-up shows.

import provisional { Content, RecordKey, Records, Refusal }
import ./helpers { empty, line_of, merge_as, plain }

const order_7 = RecordKey.number("order", 7)
const order_8 = RecordKey.number("order", 8)
const no_parts = RecordKey { kind: "order", parts: [] }

// A good reference comes first, so that it could be blamed for the other.
fn with_decoy(target: RecordKey) -> Content<Text> {
  plain().with_reference("first", order_8).with_reference("second", target)
}

// The provisional keys of three orders. The confirmed one is order/7.
data Orders { confirmed: RecordKey, pending: RecordKey, removed: RecordKey }

fn add_orders(edit book: Records<Text>) -> Orders {
  orders = Orders {
    confirmed: book.create("order", plain()),
    pending: book.create("order", plain()),
    removed: book.create("order", plain()),
  }

  book.confirm(orders.confirmed, order_7)
  book.remove([orders.removed])
  orders
}

fn refusal_of(call: fn() fails Refusal) -> Refusal? {
  call() catch refusal { return refusal }
  none
}

test "already_confirmed holds the key that was confirmed first" {
  var book = empty()
  order = book.create("order", plain())
  book.confirm(order, order_7)
  expect book.confirm(order, order_8) fails :already_confirmed(order_7)
}

test "still_needed holds the key of a record that would stay and needs one that would go" {
  var book = empty()
  order = book.create("order", plain())
  line = line_of(order, 1)
  book.add(line, plain().with_reference("order", order))
  expect book.remove([order]) fails :still_needed(line)

  note = book.create("note", with_decoy(each(order, line)))
  expect book.remove([order, line]) fails :still_needed(note)
}

test "not_found holds the key as it was given" {
  var book = empty()
  orders = add_orders(edit book)
  missing = line_of(orders.confirmed, 1)
  expect book.update(missing, plain()) fails :not_found(missing)
  expect book.reject(missing) fails :not_found(missing)
  expect book.retry(missing) fails :not_found(missing)
  expect book.remove([order_7, missing, orders.pending]) fails :not_found(missing)

  sent = book.ready()[1]
  book.confirm(orders.pending, order_8)
  book.remove([order_8])
  expect refusal_of(() => book.mark_sent(sent)) == :not_found(orders.pending)
}

test "already_exists and already_created hold the key that the record has now" {
  var book = empty()
  orders = add_orders(edit book)
  expect book.add(orders.confirmed, plain()) fails :already_exists(order_7)
  expect book.reject(orders.confirmed) fails :already_created(order_7)
}

test "no_parts and unknown_provisional hold the key at fault, wherever it's given" {
  var book = empty()
  orders = add_orders(edit book)
  mixed = orders.confirmed.child("order", orders.pending.parts + orders.removed.parts)
  (bad, refusal) = each(
    (no_parts, Refusal.no_parts(no_parts)),
    (mixed, Refusal.unknown_provisional(orders.removed)),
  )

  expect refusal_of(() => { _ = book.create("note", with_decoy(bad)) }) == refusal
  expect refusal_of(() => book.add(bad, plain())) == refusal
  expect refusal_of(() => book.add(order_8, with_decoy(bad))) == refusal
  expect refusal_of(() => book.update(order_7, with_decoy(bad))) == refusal
  expect refusal_of(() => book.load(bad, plain())) == refusal
  expect refusal_of(() => book.load(order_8, with_decoy(bad))) == refusal
  expect refusal_of(() => book.confirm(orders.pending, bad)) == refusal

  book = Records<Text>.restore(book.snapshot(), merge_as(_, _, with_decoy(bad)))
  expect refusal_of(() => book.load(order_7, plain())) == refusal
  expect refusal_of(() => book.confirm(orders.pending, order_7)) == refusal
}

test "not_permanent holds the key as it is now, or the provisional key in a loaded record's own" {
  var book = empty()
  Orders { confirmed, pending, .. } = add_orders(edit book)
  given = confirmed.child("order", pending.parts)
  current = order_7.child("order", pending.parts)
  expect book.confirm(pending, given) fails :not_permanent(current)
  expect book.load(order_8, with_decoy(given)) fails :not_permanent(current)
  expect book.load(given, plain()) fails :not_permanent(pending)
}

test "wrong_kind holds the permanent key, and not_provisional the key as it was given" {
  var book = empty()
  orders = add_orders(edit book)
  given = line_of(orders.confirmed, 1)
  current = line_of(order_7, 1)
  expect book.confirm(orders.pending, given) fails :wrong_kind(current)
  expect book.confirm(given, line_of(order_8, 1)) fails :not_provisional(given)
  expect book.retire(given) fails :not_provisional(given)
}

test "a refusal for a creation that's unknown, unconfirmed or rejected holds its provisional key" {
  var book = empty()
  Orders { pending, removed, .. } = add_orders(edit book)
  expect book.confirm(removed, order_8) fails :unknown_provisional(removed)
  expect book.retire(pending) fails :not_confirmed(pending)

  sent = book.ready()[1]
  book.reject(pending)
  expect book.confirm(pending, order_8) fails :rejected(pending)
  expect book.mark_sent(sent) fails :rejected(pending)
}

test "a late mark_sent is refused with the key that the rejected record has now" {
  var book = empty()
  order = book.create("order", plain())
  sent = book.ready()[0]
  book.confirm(order, order_7)
  book.remove([order_7])
  book.add(order_7, plain())
  book.reject(order_7)
  expect book.mark_sent(sent) fails :rejected(order_7)
}

test "clash holds the key that two records would share, and not that of another that moves" {
  var book = empty()
  order = book.create("order", plain())
  shared = line_of(order_7, 1)
  for key in [order.child("box", []), line_of(order, 1), shared] { book.add(key, plain()) }
  expect book.confirm(order, order_7) fails :clash(shared)
  expect "{Refusal.clash(shared)}"
    == "two records that can't be merged would both have the key line/7/1"
}

test "a clash is reported ahead of a merge that would be refused" {
  var book = Records<Text>.new(merge_as(_, _, with_decoy(no_parts)))
  order = book.create("order", plain())
  book.load(order_7.child("box", []), plain())
  for key in [order.child("box", []), line_of(order, 1), line_of(order_7, 1)] {
    book.add(key, plain())
  }

  expect book.confirm(order, order_7) fails :clash(_)
}
