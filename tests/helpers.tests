// What several files of tests share.

import bytes
import json
import provisional { Content, Outgoing, Placeholder, Record, RecordKey, Records, Snapshot }

pub fn line_of(order: RecordKey, number: Int) -> RecordKey {
  order.child("line", [:number(number)])
}

// The first key that a collection issues, if it's asked for one of this kind.
pub fn first_key(kind: Str) -> RecordKey {
  RecordKey { kind, parts: [:placeholder(Placeholder { kind, serial: 1 })] }
}

pub fn plain(value: Str = "plain") -> Content<Text> { Content { value } }

pub fn about(target: RecordKey, value: Str = "plain") -> Content<Text> {
  plain(value).with_reference("to", target)
}

pub type Merge = fn(Record<Text>, Record<Text>) -> Content<Text>

pub fn never_merge(local: Record<Text>, _loaded: Record<Text>) -> Content<Text> {
  panic("{local.key} was merged")
}

pub fn keep_local<T: Copy>(local: Record<T>, _loaded: Record<T>) -> Content<T> { local.content }

// Shows which record was which, and prefers the local one's references.
pub fn join(local: Record<Text>, loaded: Record<Text>) -> Content<Text> {
  var content = Content { ..loaded.content, value: "{local.content.value}+{loaded.content.value}" }
  for name, target in local.content.references { content.references[name] = target }
  content
}

// `merge_as(_, _, kept)` is a merge function that ignores both halves.
pub fn merge_as(_local: Record<Text>, _loaded: Record<Text>, kept: Content<Text>) -> Content<Text> {
  kept
}

// The test fails if this collection merges anything. One that expects a merge names its function.
pub fn empty() -> Records<Text> { Records<Text>.new(never_merge) }

// The test runs both with a restart here and without one.
pub fn maybe_restart(edit book: Records<Text>) { maybe_restart_with(edit book, never_merge) }

pub fn maybe_restart_with(edit book: Records<Text>, take merge: Merge) {
  if each(true, false) { return }
  saved = json.decode_strict<Snapshot<Text>>(json.encode(book.snapshot()))
  expect bytes.try_decode<Snapshot<Text>>(bytes.encode(saved)) == book.snapshot()
  book = Records<Text>.restore(saved, merge)
}

pub fn keys_of(list: [Record<Text>]) -> Text { list.map(record => "{record.key}").join(" ") }
pub fn values(list: [Record<Text>]) -> Text { list.map(record => record.content.value).join(" ") }
pub fn ready_values(book: Records<Text>) -> Text { values(book.ready().map(each => each.record)) }

// The reference that `about` made.
pub fn target_of(book: Records<Text>, key: RecordKey) -> RecordKey? {
  try (try book.get(key)).content.references.get("to")
}

// The keys of the ready, waiting, stranded and rejected records, with a minus before each deletion.
pub fn lists(book: Records<Text>) -> List<Text> {
  ready = book.ready().map(outgoing => outgoing.record)
  [ready, book.waiting(), book.stranded(), book.rejected()].map(list => list.map(label).join(" "))
}

pub fn label(record: Record<Text>) -> Text {
  if record.is_deleted() { "-{record.key}" } else { "{record.key}" }
}

pub fn listed(book: Records<Text>, key: RecordKey) -> Outgoing<Text> {
  book.ready().first_where(outgoing => outgoing.record.key == key) else panic("{key} isn't ready")
}

pub fn send(edit book: Records<Text>, key: RecordKey) { book.mark_sent(listed(book, key)) }
