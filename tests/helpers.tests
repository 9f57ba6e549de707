// What several files of tests share.

import bytes
import json
import provisional { Content, Outgoing, Record, RecordKey, Records, Snapshot }

pub fn line_of(order: RecordKey, number: Int) -> RecordKey {
  order.child("line", [:number(number)])
}

pub fn plain(value: Str = "plain") -> Content<Text> { Content { value } }
pub fn about(target: RecordKey) -> Content<Text> { plain().with_reference("to", target) }
pub fn keys_of(list: [Record<Text>]) -> Text { list.map(record => "{record.key}").join(" ") }

pub fn never_merge(local: Record<Text>, _loaded: Record<Text>) -> Content<Text> {
  panic("{local.key} was merged")
}

pub fn empty() -> Records<Text> { Records<Text>.new(never_merge) }

// The test runs both with a restart here and without one.
pub fn maybe_restart(edit book: Records<Text>) { maybe_restart_with(edit book, never_merge) }

pub type Merge = fn(Record<Text>, Record<Text>) -> Content<Text>

pub fn maybe_restart_with(edit book: Records<Text>, take merge: Merge) {
  if each(true, false) { return }
  saved = json.decode_strict<Snapshot<Text>>(json.encode(book.snapshot()))
  expect bytes.try_decode<Snapshot<Text>>(bytes.encode(saved)) == book.snapshot()
  book = Records<Text>.restore(saved, merge)
}

// The keys of the ready, waiting, stranded and rejected records, with a minus before each deletion.
pub fn lists(book: Records<Text>) -> List<Text> {
  ready = book.ready().map(outgoing => outgoing.record)
  [ready, book.waiting(), book.stranded(), book.rejected()].map(list => list.map(label).join(" "))
}

pub fn label(record: Record<Text>) -> Text {
  if record.is_deleted() { "-{record.key}" } else { "{record.key}" }
}

pub fn listed(book: Records<Text>, key: RecordKey) -> Outgoing<Text> {
  book.ready().first_where(outgoing => outgoing.record.key == key) else panic("{key} isn't ready")
}

pub fn send(edit book: Records<Text>, key: RecordKey) { book.mark_sent(listed(book, key)) }
