import bytes
import json
import provisional { Content, Damaged, Deletion, Placeholder, Record, RecordKey, Records, Snapshot }
import /demo/samples { awaits_key }
import ./helpers { first_key, keep_local }

const order_7 = RecordKey.number("order", 7)

// Has a confirmed order, a pending one, and a line of the pending one.
fn sample() -> Snapshot<Text> {
  var book = Records<Text>.new(keep_local)
  book.confirm(book.create("order", Content("first")), order_7)
  order = book.create("order", Content("second"))
  book.add(order.child("line", [:number(1)]), Content<Text>("line").with_reference("order", order))
  book.snapshot()
}

test "a snapshot comes back the same through JSON and through bytes" {
  from_json = json.decode<Snapshot<Text>>(json.encode(sample()))
  expect Records<Text>.restore(from_json, keep_local).snapshot() == sample()
  expect bytes.try_decode<Snapshot<Text>>(bytes.encode(sample())) == sample()
}

test "a snapshot of another type of value comes back the same through JSON" {
  var book = Records<Int>.new(keep_local)
  book.add(order_7, Content(-1).with_reference("next", book.create("order", Content(2))))
  saved = json.decode<Snapshot<Int>>(json.encode(book.snapshot()))
  expect Records<Int>.restore(saved, keep_local).snapshot() == book.snapshot()
}

const saved_json: [u8] = embed "samples/snapshot.json"
const saved_bytes: [u8] = embed "samples/snapshot.bin"

// A round trip would still pass if a field were renamed, but an app's unsent work would be lost.
test "a snapshot that an earlier version saved is restored" {
  saved = json.decode_strict<Snapshot<Text>>(saved_json)
  expect bytes.try_decode<Snapshot<Text>>(saved_bytes) == saved

  book = Records<Text>.restore(saved, keep_local)
  first = first_key("order")
  expect book.get(first)?.key == order_7 and book.ready().is_empty()
  order = book.rejected()[0].key
  line = book.stranded()[0]
  expect line.key == order.child("line", [:text("tea")])
  expect line.content == Content<Text>("line").with_reference("order", order)
}

test "a record that an earlier version saved is live, and can be deleted" {
  var book = Records<Text>.restore(json.decode_strict<Snapshot<Text>>(saved_json), keep_local)
  expect book.all().all(record => not record.is_deleted() and record.former_targets.is_empty())
  book.delete(book.all().map(record => record.key))
  expect book.all().size == 1 and book.ready()[0].record.key == order_7
}

const awaiting_json: [u8] = embed "samples/awaiting.json"

test "an order that an earlier version saved as sent can be picked out and confirmed" {
  var book = Records<Text>.restore(json.decode_strict<Snapshot<Text>>(awaiting_json), keep_local)
  waiting = book.waiting()
  expect waiting.map(record => copy record.content.value) == ["order", "invoice"]
  expect waiting.filter(awaits_key) == [waiting[0]]
  book.confirm(waiting[0].key, order_7)
  expect book.waiting().is_empty()
}

test "a strict read refuses a damaged field, where a plain one would drop the references" {
  damaged = saved_json.replace("references", "referencez")
  expect json.decode_strict<Snapshot<Text>>(damaged) fails json.Error { .. }
}

type Damage =
  | duplicate
  | lost_order
  | low_serial
  | low_revision
  | line_taken_for_sent
  | empty_reference
  | confirmed_and_pending
  | confirmed_as_provisional
  | provisional_former_target

test "a snapshot that no collection could have made is refused" {
  var saved = sample()
  match each(Damage.all) {
    :duplicate => saved.records.push(saved.records[0])
    :lost_order => _ = saved.records.remove(1)
    :low_serial => saved.last_serial = 1
    :low_revision => saved.last_revision = 2
    :line_taken_for_sent => saved.records[2].has_changes = false
    :empty_reference => saved.records[2].content.references["order"].parts.clear()
    :confirmed_and_pending => saved.confirmed[Placeholder { kind: "order", serial: 2 }] = order_7
    :confirmed_as_provisional => saved.confirmed.value_at(0) = saved.records[1].key
    :provisional_former_target => saved.records[2].former_targets = Set.of([saved.records[1].key])
  }

  expect Records<Text>.restore(saved, keep_local) fails Damaged { .. }
}

test "a snapshot with a deletion that no collection could have made is refused" {
  var book = Records<Text>.restore(sample(), keep_local)
  book.delete([order_7])
  var saved = book.snapshot()
  [order, line, deleted] = copy saved.records else panic("the sample has three records")
  saved.records[2] = each(
    Record { ..deleted, has_changes: false },
    Record { ..deleted, creation: :rejected },
    Record { ..deleted, content: line.content },
    Record { ..deleted, key: order.key.child("box", []) },
    Record { ..deleted, deletion: Deletion { revision: 5, is_rejected: false } },
    Record { ..deleted, creation: :unsent, deletion: Deletion { revision: 4, is_rejected: true } },
  )

  expect Records<Text>.restore(saved, keep_local) fails Damaged { .. }
}

test "a snapshot in which a deleted record's provisional key is still in use is refused" {
  var saved = sample()
  saved.records[1].deletion = Deletion { revision: 2, is_rejected: false }
  expect Records<Text>.restore(saved, keep_local) fails Damaged { .. }
}

// Both edits get the same revision, since the restored collection doesn't know of the first.
test "a late answer can't mark a record that waits for a key, after going back to a snapshot" {
  var book = Records<Text>.restore(sample(), keep_local)
  pending = book.all()[1].key
  book.update(order_7, Content("sent"))
  sent = book.ready()[1]
  book = Records<Text>.restore(sample(), keep_local)
  book.update(order_7, Content<Text>("unsent").with_reference("next", pending))
  book.mark_sent(sent)
  expect Records<Text>.restore(book.snapshot(), keep_local) succeeds
  expect sent.record.key == order_7 and book.get(order_7)?.has_changes == true
}

test "a late answer can't mark a value that was never sent, after going back to a snapshot" {
  var book = Records<Text>.restore(sample(), keep_local)
  book.update(order_7, Content("sent"))
  sent = book.ready()[1]
  book = Records<Text>.restore(sample(), keep_local)
  book.update(order_7, Content("unsent"))
  book.mark_sent(sent)
  expect sent.record.key == order_7 and book.get(order_7)?.has_changes == true
}

test "a collection whose counter is at its limit can still be saved" {
  saved = each(
    Snapshot { ..sample(), last_serial: Size.largest() },
    Snapshot { ..sample(), last_revision: Size.largest() },
  )

  var book = Records<Text>.restore(saved, keep_local)
  expect book.create("order", Content("third")) fails :exhausted
  expect book.snapshot() == saved
}

test "the last revision can be used, and then a merge is refused" {
  saved = Snapshot { ..sample(), last_revision: Size.largest() - 1 }
  var book = Records<Text>.restore(saved, keep_local)
  book.update(order_7, Content("last"))
  expect book.confirm(saved.records[1].key, order_7) fails :exhausted
  expect book.confirm(saved.records[1].key, RecordKey.number("order", 8)) succeeds
}

test "a deletion is refused unless there's a revision left for each record that stays" {
  saved = Snapshot { ..sample(), last_revision: Size.largest() - 1 }
  var book = Records<Text>.restore(saved, keep_local)
  all = saved.records.map(record => record.key)
  expect book.delete(all) fails :exhausted
  expect book.snapshot() == saved
  expect book.delete(all[1..]) succeeds
}
