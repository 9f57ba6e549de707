// Runs large collections of several shapes, and prints how long each takes. If a call came to visit
// every record, this would take hours.

import provisional { Content, Record, RecordKey, Records }

const size = 100_000

fn keep_local<T: Copy>(local: Record<T>, _loaded: Record<T>) -> Content<T> { local.content }

fn insist(condition: Bool) {
  if not condition { panic("a large collection gave a wrong answer") }
}

// Every order has a line, and was also loaded, so each confirmation rewrites and merges.
fn many_orders() {
  var book = Records<Int>.new(keep_local)
  for number in 0..size {
    order = book.create("order", Content(number))
    book.add(order.child("line", [:number(1)]), Content(number).with_reference("order", order))
    book.load(RecordKey.number("order", number), Content(number))
  }

  for sent in book.ready() {
    book.mark_sent(sent)
    book.confirm(sent.record.key, RecordKey.number("order", sent.record.content.value))
    book.retire(sent.record.key)
  }

  restored = Records<Int>.restore(book.snapshot(), keep_local)
  insist(restored.ready().size == size and restored.all().size == 2 * size)
}

fn one_long_order() {
  var book = Records<Int>.new(keep_local)
  order = book.create("order", Content(0))
  for number in 0..size {
    book.add(order.child("line", [:number(number)]), Content(number))
  }

  book.confirm(order, RecordKey.number("order", 1))
  insist(book.ready().size == size + 1)
}

// Only the last of the new order's lines clashes with one of those that are already there.
fn one_late_clash() {
  var book = Records<Int>.new(keep_local)
  order = book.create("order", Content(0))
  permanent = RecordKey.number("order", 1)
  for number in 1..=size {
    book.add(order.child("line", [:number(number)]), Content(number))
    book.add(permanent.child("line", [:number(2 * size - number)]), Content(number))
  }

  shared = permanent.child("line", [:number(size)])
  book.confirm(order, permanent) catch refusal {
    insist(refusal == :clash(shared))
    book.remove([shared])
  }

  insist(book.resolve(order) == order)
  book.confirm(order, permanent)
  insist(book.ready().size == 2 * size)
}

// Every line of a new order is rejected, and the server has only the last of them.
fn one_late_rejection() {
  var book = Records<Int>.new(keep_local)
  order = book.create("order", Content(0))
  permanent = RecordKey.number("order", 1)
  for number in 1..=size {
    line = order.child("line", [:number(number)])
    book.add(line, Content(number))
    book.reject(line)
  }

  last = order.child("line", [:number(size)])
  book.load(permanent.child("line", [:number(size)]), Content(0))
  book.confirm(order, permanent) catch refusal {
    insist(refusal == :rejected(last))
    book.retry(last)
  }

  insist(book.resolve(order) == order)
  book.confirm(order, permanent)
  insist(book.rejected().size == size - 1 and book.ready().size == 2)
}

// One record mentions every order, so a confirmation can't afford to read or copy all of it. Half
// of its references are compound, its value is large, and all the orders have one customer.
fn one_long_manifest() {
  var book = Records<Text>.new(keep_local), content = Content<Text>("packed ".repeat(10 * size))
  for_ann = Content<Text>("order").with_reference("customer", RecordKey.named("customer", "ann"))
  for number in 0..size {
    order = book.create("order", for_ann)
    content.references["{number}"] = if number % 2 == 0 { order } else { order.child("box", []) }
  }

  _ = book.create("manifest", content)
  deadline = Clock.monotonic() + 30s
  for number, sent in book.ready() {
    book.mark_sent(sent)
    book.confirm(sent.record.key, RecordKey.number("order", number))
    book.retire(sent.record.key)
    if Clock.monotonic() > deadline { panic("only {number} orders were confirmed in time") }
  }

  insist(book.ready().size == 1)
}

fn rejected_chain() {
  var book = Records<Int>.new(keep_local)
  first = book.create("step", Content(0))
  var last = first
  for number in 0..size {
    last = book.create("step", Content(number).with_reference("after", last))
  }

  book.reject(first)
  stranded = book.stranded()
  insist(stranded.size == size)
  for _, record in reverse stranded { book.remove([record.key]) }
  insist(book.all().size == 1)
}

fn loaded_orders() -> Records<Int> {
  var book = Records<Int>.new(keep_local)
  for number in 0..size {
    order = RecordKey.number("order", number)
    book.load(order, Content(number))
    book.load(order.child("line", [:number(1)]), Content(number).with_reference("order", order))
  }

  book
}

// The lines' deletions go in one round, and the orders' in the next.
fn many_deletions() {
  var book = loaded_orders()
  book.delete(book.all().map(record => record.key))
  for kind in ["line", "order"] {
    batch = book.ready()
    insist(batch.size == size and batch.all(sent => sent.record.key.kind == kind))
    for sent in batch { book.mark_sent(sent) }
  }

  insist(book.all().is_empty())
}

// One unsent record has referred to every order in turn, so neither an edit nor a load can afford
// to copy all that it remembers.
fn one_long_history() {
  var book = Records<Int>.new(keep_local)
  bookmark = RecordKey.number("bookmark", 1)
  for number in 0..size {
    order = RecordKey.number("order", number)
    book.load(order, Content(number))
    book.load(bookmark, Content(0))
    book.update(bookmark, Content(0).with_reference("order", order))
    book.update(bookmark, Content(0))
    book.delete([order])
  }

  insist(book.waiting().size == size)
  book.mark_sent(book.ready()[0])
  insist(book.ready().size == size)
}

fn stranded_deletions() {
  var book = Records<Int>.new(keep_local)
  steps = List.filled_by(size + 1, number => RecordKey.number("step", number))
  for at in 1..=size {
    book.load(steps[at], Content(at).with_reference("after", steps[at - 1]))
  }

  book.delete(steps[1..])
  book.reject(steps[size])
  insist(Records<Int>.restore(book.snapshot(), keep_local).stranded().size == size - 1)
}

fn many_cleared() {
  var book = loaded_orders()
  order = RecordKey.number("order", 1)
  line = order.child("line", [:number(1)])
  book.update(line, Content(0).with_reference("order", order))
  insist(book.clear_synced(["order", "line"]).size == 2 * size - 1)
  insist(book.all().size == 1 and book.ready().map(sent => sent.record.key) == [line])
}

// There are as many kinds, deletions and confirmed keys as orders, so clearing can't afford to
// search any of them for each record.
fn many_kept() {
  var book = loaded_orders()
  for number in 0..size {
    order = RecordKey.number("order", number)
    book.confirm(book.create("order", Content(number)), order)
    product = RecordKey.number("product", number)
    book.load(product, Content(number))
    book.delete([product])
    book.load(order.child("line", [:number(1)]), Content(number).with_reference("product", product))
  }

  for sent in book.ready() { book.mark_sent(sent) }
  kinds = List.filled_by(size, number => "kind {number}") + ["order", "line"]
  insist(book.clear_synced(kinds).is_empty() and book.waiting().size == size)
}

fn timed<E>(name: Str, run: fn() fails E) {
  start = Clock.monotonic()
  run()
  Console.print("{name}: {Clock.monotonic() - start}")
}

fn main() {
  timed("many orders", many_orders)
  timed("one long order", one_long_order)
  timed("one late clash", one_late_clash)
  timed("one late rejection", one_late_rejection)
  timed("one long manifest", one_long_manifest)
  timed("rejected chain", rejected_chain)
  timed("many deletions", many_deletions)
  timed("one long history", one_long_history)
  timed("stranded deletions", stranded_deletions)
  timed("many cleared", many_cleared)
  timed("many kept", many_kept)
}
