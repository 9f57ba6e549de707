// Laws about several calls. This file is only here for its proofs, and users can't import it.

import ./provisional { Content, Record, RecordKey, Records }

// Every call that changes a collection.
pub type Call =
  | create(Text, Content<Text>)
  | add(RecordKey, Content<Text>)
  | update(RecordKey, Content<Text>)
  | load(RecordKey, Content<Text>)
  | confirm(RecordKey, RecordKey)
  | retire(RecordKey)
  | mark_ready_as_sent(Int)
  | reject(RecordKey)
  | retry(RecordKey)
  | remove(List<RecordKey>)
  | restart

// After its confirmation, a provisional key finds the record that has the permanent key, whatever
// calls follow, so long as they don't retire it or remove that very record.
pub fn confirm_then_call(
  edit book: Records<Text>,
  provisional: RecordKey,
  permanent: RecordKey,
  calls: [Call],
) -> RecordKey? {
  proved require not book.is_confirmed(provisional) and permanent.is_permanent()
  proved require not calls.has(:retire(provisional))

  claim if succeeds { result == permanent }

  book.confirm(provisional, permanent)
  for call in calls {
    invariant book.leads_to(provisional, permanent)

    if removes(book, call, provisional) { continue }
    make(edit book, call) catch _ { continue }
  }

  (try book.get(provisional)).key
}

// A collection's own snapshot is never refused, and nothing is lost in it.
pub fn restarted(book: Records<Text>) -> Records<Text> {
  claim succeeds and result.is_same_as(book)

  Records<Text>.restore(book.snapshot(), keep_local)
}

fn keep_local(local: Record<Text>, _loaded: Record<Text>) -> Content<Text> { local.content }

fn removes(book: Records<Text>, call: Call, key: RecordKey) -> Bool {
  call is :remove(unwanted) and unwanted.any(each => book.resolve(each) == book.resolve(key))
}

fn make(edit book: Records<Text>, call: Call) {
  match call {
    :create(kind, content) => _ = book.create(kind, content)
    :add(key, content) => book.add(key, content)
    :update(key, content) => book.update(key, content)
    :load(key, content) => book.load(key, content)
    :confirm(provisional, permanent) => book.confirm(provisional, permanent)
    :retire(provisional) => book.retire(provisional)
    :mark_ready_as_sent(index) => if book.ready().get(index) is some(sent) { book.mark_sent(sent) }
    :reject(key) => book.reject(key)
    :retry(key) => book.retry(key)
    :remove(unwanted) => book.remove(unwanted)
    :restart => book = restarted(book)
  }
}
