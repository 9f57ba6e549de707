// Takes two orders while offline, and then syncs. The server accepts one and rejects the other.
// Then the first is cancelled, and a second sync deletes it.

import provisional { Content, Outgoing, Record, RecordKey, Records }

// Unsent edits win, and both halves may have some. Otherwise the server's copy is at least as new.
fn merge(local: Record<Text>, loaded: Record<Text>) -> Content<Text> {
  if not local.has_changes { return loaded.content }
  if not loaded.has_changes { return local.content }
  var both = Content { ..local.content, value: "{local.content.value}; {loaded.content.value}" }
  for name, target in loaded.content.references { both.references[name] = target }
  both
}

// Returns the order's provisional key.
fn take_order(edit book: Records<Text>, customer: Str, items: [Str]) -> RecordKey {
  buyer = RecordKey.named("customer", customer)
  order = book.create("order", Content<Text>("for {customer}").with_reference("customer", buyer))
  for index, item in items {
    line = order.child("line", [:number(index + 1)])
    book.add(line, Content<Text>(item).with_reference("order", order))
  }

  order
}

// Stands in for a server. It returns the record's permanent key, or none to reject it.
fn send(record: Record<Text>) -> RecordKey? {
  if record.content.value == "for bo" { return none }
  if record.key.is_provisional() { RecordKey.number(record.key.kind, 1001) } else { record.key }
}

fn deliver(edit book: Records<Text>, outgoing: Outgoing<Text>) {
  key = outgoing.record.key
  if outgoing.record.is_deleted() {
    Console.print("{key} was deleted")
    return book.mark_sent(outgoing)
  }

  permanent = send(outgoing.record) else {
    Console.print("{key} was rejected")
    return book.reject(key)
  }

  Console.print("{key} was saved as {permanent}")
  book.mark_sent(outgoing)
  if key.is_provisional() { book.confirm(key, permanent) }
}

// Each round's answers make the next round's records ready.
fn sync(edit book: Records<Text>) {
  loop {
    batch = book.ready()
    if batch.is_empty() { break }
    for outgoing in batch { deliver(edit book, outgoing) }
  }
}

fn show(title: Str, records: [Record<Text>]) {
  Console.print("{title}: {records.map(record => "{record.key}").join(", ")}")
}

fn main() {
  var book = Records<Text>.new(merge)
  first = take_order(edit book, "ann", ["tea", "milk"])
  second = take_order(edit book, "bo", ["jam"])
  show("waiting", book.waiting())

  sync(edit book)
  show("stranded", book.stranded())
  book.remove([second] + book.stranded().map(record => record.key))
  show("kept", book.all())

  if book.get(first) is some(order) { Console.print("{first} still finds {order.key}") }
  book.delete([first] + book.referrers(first).map(record => record.key))
  sync(edit book)
  book.retire(first)
}
