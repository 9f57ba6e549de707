// Takes two orders while offline, and then syncs. The server accepts one and rejects the other.
// Then the first is cancelled, and a second sync deletes it.

import provisional { Content, Record, RecordKey, Records, Snapshot }
import ./samples { merge }

// Returns the order's provisional key.
fn take_order(edit book: Records<Text>, customer: Str, items: [Str]) -> RecordKey {
  buyer = RecordKey.named("customer", customer)
  order = book.create("order", Content<Text>("for {customer}").with_reference("customer", buyer))
  for index, item in items {
    line = order.child("line", [:number(index + 1)])
    book.add(line, Content<Text>(item).with_reference("order", order))
  }

  order
}

// Stands in for a server. It returns the record's permanent key, or none to reject it.
fn save(record: Record<Text>) -> RecordKey? {
  key = record.key
  if record.content.value == "for bo" {
    Console.print("{key} was rejected")
    return none
  }

  permanent = if key.is_provisional() { RecordKey.number(key.kind, 1001) } else { key }
  Console.print("{key} was saved as {permanent}")
  permanent
}

fn erase(key: RecordKey) -> Bool {
  Console.print("{key} was deleted")
  true
}

// Stands in for the app's storage.
fn keep_snapshot(snapshot: Snapshot<Text>) {
  Console.print("a snapshot of {snapshot.records.size.with_noun("record", "records")} was kept")
}

fn sync(edit book: Records<Text>) {
  refused = samples.sync(edit book, save, erase, keep_snapshot)
  for key in refused { Console.print("the edit of {key} was refused") }
}

fn show(title: Str, records: [Record<Text>]) {
  Console.print("{title}: {records.map(record => "{record.key}").join(", ")}")
}

fn main() {
  var book = Records<Text>.new(merge)
  first = take_order(edit book, "ann", ["tea", "milk"])
  second = take_order(edit book, "bo", ["jam"])
  show("waiting", book.waiting())

  sync(edit book)
  show("stranded", book.stranded())
  book.remove([second] + book.stranded().map(record => record.key))
  show("kept", book.all())

  if book.get(first) is some(order) { Console.print("{first} still finds {order.key}") }
  book.delete([first] + book.referrers(first).map(record => record.key))
  sync(edit book)
  book.retire(first)
}
