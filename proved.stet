// Laws about several calls. This file is only here for its proofs, and users can't import it.

import ./provisional { Content, Outgoing, Record, RecordKey, Records }

// Every call that changes a collection.
pub type Call =
  | create(Text, Content<Text>)
  | add(RecordKey, Content<Text>)
  | update(RecordKey, Content<Text>)
  | delete(List<RecordKey>)
  | load(RecordKey, Content<Text>)
  | confirm(RecordKey, RecordKey)
  | retire(RecordKey)
  | mark_sent(Int)  // This holds a position in a batch of records that were listed as ready.
  | reject(RecordKey)
  | retry(RecordKey)
  | remove(List<RecordKey>)
  | clear_synced(List<Text>)
  | restart

// After its confirmation, a provisional key finds the record that has the permanent key, whatever
// calls follow, so long as they don't retire it or let that very record go.
pub fn confirm_then_call(
  edit book: Records<Text>,
  provisional: RecordKey,
  permanent: RecordKey,
  calls: [Call],
  batch: [Outgoing<Text>],
) -> RecordKey? {
  proved require not book.is_confirmed(provisional) and permanent.is_permanent()
  proved require not calls.has(:retire(provisional))

  claim if succeeds { result == permanent }

  book.confirm(provisional, permanent)
  for call in calls {
    invariant book.leads_to(provisional, permanent)

    if lets_go(book, call, provisional, batch) { continue }
    make(edit book, call, batch) catch _ { continue }
  }

  (try book.get(provisional)).key
}

// An edit still has to be sent, and is found by the key that it was made under, whatever calls
// follow. Those may mark any record of an earlier batch as sent. They don't send a later batch,
// let that very record go or retire a part of its key.
pub fn edit_then_call(
  edit book: Records<Text>,
  key: RecordKey,
  content: Content<Text>,
  calls: [Call],
) -> Record<Text>? {
  proved require every call in calls {
    if call is :retire(retired) { not key.is_built_from(retired) }
  }

  claim if succeeds { result is some(record) and record.has_changes }

  batch = book.ready()
  spec listed_at = book.latest_revision()
  prove every sent in batch { sent.record.revision <= listed_at }
  book.update(key, content)
  for call in calls {
    invariant book.has_changes_since(key, listed_at)

    if lets_go(book, call, key, batch) { continue }
    make(edit book, call, batch) catch _ { continue }
  }

  try book.get(key)
}

// Unless it goes at once, a deleted record stays deleted, and is found by the key that it was
// deleted under, whatever calls follow. They don't let that very record go or retire a part of its
// key.
pub fn delete_then_call(
  edit book: Records<Text>,
  key: RecordKey,
  unwanted: [RecordKey],
  calls: [Call],
  batch: [Outgoing<Text>],
) -> Bool {
  proved require unwanted.has(key)
  proved require every call in calls {
    if call is :retire(retired) { not key.is_built_from(retired) }
  }

  claim if succeeds { result }

  book.delete(unwanted)
  if book.get(key) is none { return true }
  for call in calls {
    invariant book.finds_deleted(key)

    if lets_go(book, call, key, batch) { continue }
    make(edit book, call, batch) catch _ { continue }
  }

  book.get(key) is some(record) and record.is_deleted()
}

// Two calls of `create` never return the same key, whatever calls come between them.
pub fn create_twice(
  edit book: Records<Text>,
  kind: Str,
  content: Content<Text>,
  calls: [Call],
  batch: [Outgoing<Text>],
) -> (RecordKey, RecordKey) {
  claim if succeeds { result.0 != result.1 }

  first = book.create(kind, content)
  for call in calls {
    invariant book.has_issued(first)

    make(edit book, call, batch) catch _ { continue }
  }

  (first, book.create(kind, content))
}

// Each record that has changes to send, or whose key isn't permanent, is on exactly one of the four
// lists, and no other is on any.
pub fn lists_that_show(book: Records<Text>, key: RecordKey) -> Int {
  spec is_unsynced =
    book.get(key) is some(record) and (record.has_changes or not record.key.is_permanent())

  claim result == if is_unsynced { 1 } else { 0 }

  current = book.resolve(key)
  ready = book.ready().map(outgoing => outgoing.record)
  shows(ready, current)
    + shows(book.waiting(), current)
    + shows(book.stranded(), current)
    + shows(book.rejected(), current)
}

fn shows(list: [Record<Text>], key: RecordKey) -> Int {
  if list.any(record => record.key == key) { 1 } else { 0 }
}

// Clearing puts no record on any of the four lists, and takes none off.
pub fn lists_survive_clearing(edit book: Records<Text>, kinds: [Text]) -> (Lists, Lists) {
  claim have_same_keys(result.0.ready, result.1.ready)
  claim have_same_keys(result.0.waiting, result.1.waiting)
  claim have_same_keys(result.0.stranded, result.1.stranded)
  claim have_same_keys(result.0.rejected, result.1.rejected)

  before = lists_of(book)
  _ = book.clear_synced(kinds)
  (before, lists_of(book))
}

pub data Lists {
  ready: List<Record<Text>>,
  waiting: List<Record<Text>>,
  stranded: List<Record<Text>>,
  rejected: List<Record<Text>>,
}

fn lists_of(book: Records<Text>) -> Lists {
  Lists {
    ready: book.ready().map(outgoing => outgoing.record),
    waiting: book.waiting(),
    stranded: book.stranded(),
    rejected: book.rejected(),
  }
}

spec fn have_same_keys(first: [Record<Text>], second: [Record<Text>]) -> Bool {
  (every record in first {
    any other in second { other.key == record.key }
  })
    and every record in second {
      any other in first { other.key == record.key }
    }
}

// A collection's own snapshot is never refused, and nothing is lost in it.
pub fn restarted(book: Records<Text>) -> Records<Text> {
  claim succeeds and result.is_same_as(book)

  Records<Text>.restore(book.snapshot(), keep_local)
}

fn keep_local(local: Record<Text>, _loaded: Record<Text>) -> Content<Text> { local.content }

// Whether a call removes the record that a key finds, or leaves it both deleted and known not to be
// on the server.
spec fn goes_by(book: Records<Text>, call: Call, key: RecordKey, batch: [Outgoing<Text>]) -> Bool {
  match call {
    :remove(unwanted) => book.is_among(key, unwanted)
    :delete(unwanted) => book.goes_by_delete(key, unwanted)
    :reject(rejected) => book.goes_by_reject(key, rejected)
    :mark_sent(index) => batch.get(index) is some(sent) and book.goes_by_mark(key, sent)
    else => false
  }
}

fn lets_go(book: Records<Text>, call: Call, key: RecordKey, batch: [Outgoing<Text>]) -> Bool {
  claim result == goes_by(book, call, key, batch)

  current = book.resolve(key)
  if call is :remove(unwanted) { return unwanted.any(each => book.resolve(each) == current) }
  record = book.get(key) else return false
  match call {
    :delete(unwanted) =>
      not record.may_be_on_server() and unwanted.any(each => book.resolve(each) == current)
    :reject(rejected) =>
      book.resolve(rejected) == current and record.is_deleted() and not record.is_created()
    :mark_sent(index) => batch.get(index) is some(sent)
      and book.resolve(sent.record.key) == current
      and record.deletion is some(deletion)
      and sent.record.deletion?.revision == deletion.revision
    else => false
  }
}

fn make(edit book: Records<Text>, call: Call, batch: [Outgoing<Text>]) {
  claim every kept: RecordKey {
    every since: Int {
      if (old book).has_changes_since(kept, since)
          and (every sent in batch { sent.record.revision <= since })
          and not (call is :retire(retired) and kept.is_built_from(retired))
          and not goes_by(old book, call, kept, batch) {
        book.has_changes_since(kept, since)
      }
    }
  }

  claim every kept: RecordKey {
    if (old book).finds_deleted(kept)
        and not (call is :retire(retired) and kept.is_built_from(retired))
        and not goes_by(old book, call, kept, batch) {
      book.finds_deleted(kept)
    }
  }

  match call {
    :create(kind, content) => _ = book.create(kind, content)
    :add(key, content) => book.add(key, content)
    :update(key, content) => book.update(key, content)
    :delete(unwanted) => book.delete(unwanted)
    :load(key, content) => book.load(key, content)
    :confirm(provisional, permanent) => book.confirm(provisional, permanent)
    :retire(provisional) => book.retire(provisional)
    :mark_sent(index) => if batch.get(index) is some(sent) { book.mark_sent(sent) }
    :reject(key) => book.reject(key)
    :retry(key) => book.retry(key)
    :remove(unwanted) => book.remove(unwanted)
    :clear_synced(kinds) => _ = book.clear_synced(kinds)
    :restart => book = restarted(book)
  }
}
