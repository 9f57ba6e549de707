// The samples that apps copy from README.md. A test checks that it has each of them word for word.

import provisional { Content, Record, RecordKey, Records, Snapshot }

// Called when two records turn out to be the same one. Either or both may have unsent edits.
pub fn merge(local: Record<Text>, loaded: Record<Text>) -> Content<Text> {
  if not local.has_changes and not loaded.has_changes {
    // Keep the one that was set later.
    return if local.revision > loaded.revision { local.content } else { loaded.content }
  }

  if not local.has_changes { return loaded.content }
  if not loaded.has_changes { return local.content }
  var both = Content { ..local.content, value: "{local.content.value}; {loaded.content.value}" }
  for name, target in loaded.content.references { both.references[name] = target }
  both
}

pub fn awaits_key(record: Record<Text>) -> Bool {
  record.key.is_provisional() and record.creation == :accepted
}

// ask_server returns none for a record that has no number yet.
pub fn ask_for_keys(edit book: Records<Text>, ask_server: fn(RecordKey) -> RecordKey?) {
  for record in book.waiting().filter(awaits_key) {
    if ask_server(record.key) is some(permanent) { book.confirm(record.key, permanent) }
  }
}

// Sends all that it can, and returns the keys of the edits that the server refused.
// `save` and `erase` stand for your requests. `save` returns the record's permanent key, or none if
// the server won't create or change it, and `erase` returns false if the server won't delete it.
// `keep_snapshot` has to fail unless the snapshot is safely stored.
pub fn sync<E>(
  edit book: Records<Text>,
  save: fn(Record<Text>) -> RecordKey?,
  erase: fn(RecordKey) -> Bool,
  keep_snapshot: fn(Snapshot<Text>) fails E,
) -> List<RecordKey> {
  var refused = Set<RecordKey>()
  loop {
    batch = book.ready().filter(outgoing => not refused.has(outgoing.record.key))
    if batch.is_empty() { return refused.keys() }
    keep_snapshot(book.snapshot())  // If this fails, the batch isn't sent.
    for outgoing in batch {
      key = outgoing.record.key
      if outgoing.record.is_deleted() {
        if erase(key) { book.mark_sent(outgoing) } else { book.reject(key) }
      } else if save(outgoing.record) is some(permanent) {
        book.mark_sent(outgoing)
        if key.is_provisional() { book.confirm(key, permanent) }
      } else {
        // An edit can't be rejected. It stays ready, for the next sync.
        book.reject(key) catch :already_created(_) { refused.add(key) }
      }
    }
  }
}

fn is_in_doubt(record: Record<Text>) -> Bool {
  record.is_deleted() and (record.creation != :accepted or record.key.is_provisional())
}

// ask_server returns the record's permanent key and content, or none if it was never created.
pub fn ask_about_deleted(
  edit book: Records<Text>,
  ask_server: fn(RecordKey) -> (RecordKey, Content<Text>)?,
) {
  for record in book.all().filter(is_in_doubt) {
    if ask_server(record.key) is some((permanent, content)) {
      if record.key.is_provisional() { book.confirm(record.key, permanent) }
      book.load(permanent, content)
    } else {
      book.reject(record.key)  // The record goes.
    }
  }
}

// `sync` is the loop in the first example, and `issued` holds the keys that `create` has returned.
pub fn sync_and_clear<E>(
  edit book: Records<Text>,
  edit issued: List<RecordKey>,
  save: fn(Record<Text>) -> RecordKey?,
  erase: fn(RecordKey) -> Bool,
  keep_snapshot: fn(Snapshot<Text>) fails E,
  take_off_screen: fn(RecordKey),
) -> List<RecordKey> {
  refused = sync(edit book, save, erase, keep_snapshot)

  // Retire the confirmed keys first, or their records stay.
  for key in issued {
    if book.resolve(key).is_permanent() { book.retire(key) }
  }

  issued.retain(key => book.get(key) is not none)

  // Products and customers stay, for use offline.
  for key in book.clear_synced(["order", "line"]) { take_off_screen(key) }
  refused
}
