# provisional
This package is for an app that has to create linked records while it's offline, such as an order and its lines, before a server has numbered them.

You keep the records in a collection, which gives each new one a *provisional* key. When the server's *permanent* key arrives, the collection rewrites every reference and compound key that mentions the provisional one, and merges records that turn out to be the same. It also tells you what's ready to send, and what a rejection has held up. Your app does the sending and the saving.

Start with [the example](#create-records-offline-and-sync-them), and the rules for a safe sync that follow it. Later sections cover [deleting](#deleting-records), [clearing](#clearing-out-after-a-sync), [what to do when a sync goes wrong](#when-a-sync-goes-wrong), [other limits](#other-limits), and [what's proved](#whats-proved) and [only tested](#whats-only-tested).

## Create records offline and sync them
The program below takes an order with one line, and then syncs. The order is sent first, since its line needs the order's number. To try it:
1. Make a project with `stet new DIR tool empty`, and put the program in its src/main.stet.
2. In that project, run `stet add PATH/TO/THIS/FOLDER local/provisional`.
3. Run `stet needs --fix`, which lets the program keep its snapshot in book.json, and then `stet run`.

For your own app, copy `sync` and `merge`, and put your requests in `save` and `erase`.

```stet
import io
import json
import local/provisional { Content, Record, RecordKey, Records, Snapshot }

fn main() {
  var book = open_book()

  // While offline, make an order, and a line whose key is built from the order's.
  order = book.create("order", Content("for Ann"))
  line = order.child("line", [:number(1)])
  book.add(line, Content<Text>("tea").with_reference("order", order))
  keep_snapshot(book.snapshot())

  // Once online, send all that can be sent, and show what the server refused.
  refused = sync(edit book, save, erase, keep_snapshot)
  for key in refused { Console.print("the edit of {key} was refused") }
  for record in book.rejected() { Console.print("{record.key} was rejected") }

  // The old keys still find their records, until you retire the order's.
  if book.get(line) is some(found) { Console.print("{line} is now {found.key}") }
  if book.resolve(order).is_permanent() { book.retire(order) }
  keep_snapshot(book.snapshot())
}

// Carries on from the last snapshot, if there is one.
fn open_book() -> Records<Text> {
  if not io.exists("book.json") { return Records<Text>.new(merge) }
  Records<Text>.restore(json.decode_strict<Snapshot<Text>>(io.read("book.json")), merge)
}

fn keep_snapshot(snapshot: Snapshot<Text>) { io.save("book.json", json.encode(snapshot)) }

// These two stand in for a server, which gives a repeated creation the same number again.
fn save(record: Record<Text>) -> RecordKey? {
  Console.print("saving {record.key}")
  if record.key.is_provisional() and record.key.parts[0] is :placeholder(own) {
    return RecordKey.number(own.kind, 1000 + own.serial)
  }

  record.key
}

fn erase(_key: RecordKey) -> Bool { true }

// Sends all that it can, and returns the keys of the edits that the server refused.
// `save` and `erase` stand for your requests. `save` returns the record's permanent key, or none if
// the server won't create or change it, and `erase` returns false if the server won't delete it.
// `keep_snapshot` has to fail unless the snapshot is safely stored.
fn sync<E>(
  edit book: Records<Text>,
  save: fn(Record<Text>) -> RecordKey?,
  erase: fn(RecordKey) -> Bool,
  keep_snapshot: fn(Snapshot<Text>) fails E,
) -> List<RecordKey> {
  var refused = Set<RecordKey>()
  loop {
    batch = book.ready().filter(outgoing => not refused.has(outgoing.record.key))
    if batch.is_empty() { return refused.keys() }
    keep_snapshot(book.snapshot())  // If this fails, the batch isn't sent.
    for outgoing in batch {
      key = outgoing.record.key
      if outgoing.record.is_deleted() {
        if erase(key) { book.mark_sent(outgoing) } else { book.reject(key) }
      } else if save(outgoing.record) is some(permanent) {
        book.mark_sent(outgoing)
        if key.is_provisional() { book.confirm(key, permanent) }
      } else {
        // An edit can't be rejected. It stays ready, for the next sync.
        book.reject(key) catch :already_created(_) { refused.add(key) }
      }
    }
  }
}

// Called when two records turn out to be the same one. Either or both may have unsent edits.
fn merge(local: Record<Text>, loaded: Record<Text>) -> Content<Text> {
  if not local.has_changes and not loaded.has_changes {
    // Keep the one that was set later.
    return if local.revision > loaded.revision { local.content } else { loaded.content }
  }

  if not local.has_changes { return loaded.content }
  if not loaded.has_changes { return local.content }
  var both = Content { ..local.content, value: "{local.content.value}; {loaded.content.value}" }
  for name, target in loaded.content.references { both.references[name] = target }
  both
}
```

Its first run prints this, where `?1` stands for the number that the order doesn't have yet:

```text
saving order/?1
saving line/1001/1
line/?1/1 is now line/1001/1
```

demo/samples.stet has this `sync` and `merge`, and the other samples on this page. demo/main.stet syncs with them, with a rejection and a deletion.

### Rules for a safe sync
**Save a snapshot before each batch, and don't send the batch if saving fails,** as `sync` does. Once for a whole sync isn't enough, since a restart would then [go back to an older snapshot](#going-back-to-an-older-snapshot), which can lose a deletion and issue keys again.

**Read a snapshot's JSON with `json.decode_strict`.** Plain `json.decode` skips a field whose name is damaged, which can drop a record's references or its deletion.

**Finish one batch before you ask for the next,** since a record stays ready until it's marked as sent. Call `mark_sent` before `confirm`, or the record may be sent once more, as an update.

**Your server must accept repeats,** since a creation or a deletion is sent again if its reply is lost. Have it recognize a repeated creation, as by the device's id and the provisional key. It has to store a repeat's content, which may have been edited since.

**A request that gets no answer isn't a refusal,** so don't return none from `save` or false from `erase` for one. Let the sync fail instead, by adding `fails E` to the types of its `save` and `erase`. What wasn't marked is sent again by the next sync.

**Where you can, finish a sync before you fetch and load.** Otherwise a stale copy can [win over your edit](#merges).

**If a record was marked as sent after you began to fetch it, fetch it again,** and don't load that copy. A load can't know how old its copy is, and it replaces a record that has no changes. So the old copy would undo the edit that was sent, leave nothing to send, and let you delete what that edit refers to.

## Keys and records
A `RecordKey` is a kind, such as "order", and one or more parts, each a number or a text. Make one with `RecordKey.number` or `RecordKey.named`, or build a *compound* key from a parent's with `key.child(kind, more_parts)`. A provisional key stands for a whole permanent key, which may itself be compound. Use it only with the collection that issued it, since in another it can find a different record.

A record's `Content` is a value of your own type, which `mark_sent` and `confirm` compare with `==`, and its references by name. **Put keys in the references,** since one that's inside the value isn't rewritten.

**Give the children of different kinds of parent different kinds.** A compound key keeps its parent's parts, but not its kind. So note 1 of order/7 and note 1 of invoice/7 would both be note/7/1, and they'd [clash or get merged](#clashes).

**Give each child a reference to its parent.** A key alone only makes it wait for a parent whose key is provisional. Once that key is permanent, a child with no reference neither waits for its parent nor is stranded by it.

### The four lists
Each record that has unsent changes, or whose key isn't permanent, is on exactly one of these lists.

| List | What's on it |
|-|-|
| `ready()` | The creations, edits and deletions to send now, in any order |
| `waiting()` | The records that wait for a permanent key, or for another record to be sent |
| `rejected()` | The records that the server wouldn't create or delete |
| `stranded()` | The records that can't be sent because of a rejected one |

### The other calls
| Call | What it does |
|-|-|
| `create(kind, content)` | Adds a record that the server will name, and returns its provisional key |
| `add(key, content)` | Adds a new record under a key that you choose or build |
| `update(key, content)` | Replaces a record's content, which then has to be sent |
| `delete(keys)` | Marks records as [deleted](#deleting-records), which then has to be sent |
| `load(key, content)` | Stores a record from the server, merging it with any unsent edits. A deleted one stays deleted, and a rejected creation gets the load refused |
| `remove(keys)` | Forgets records here, and any deletions of them, without telling the server. A new one has to go together with those that depend on it |
| `clear_synced(kinds)` | [Forgets the synced records](#clearing-out-after-a-sync) of those kinds, without telling the server, and returns their keys |
| `get(key)`, `resolve(key)` | Return the record, and the key as it is now |
| `all()`, `referrers(key)` | Return every record, and the others that refer to a key. While a key is provisional, that includes those that have it inside a compound key |
| `mark_sent(outgoing)` | Notes that the server accepted one from the ready list. Edits and deletions made meanwhile still have to be sent |
| `confirm(provisional, permanent)` | Rewrites the key and [merges](#merges) records, or [refuses](#clashes). Keys can be confirmed in any order |
| `retire(provisional)` | Forgets a confirmed key, so that it and the keys built from it find nothing |
| `reject(key)`, `retry(key)` | Note that the server won't create or delete a record, and let it be sent again |
| `snapshot()`, `Records.restore(saved, merge)` | Turn the collection into data that can be written as JSON or bytes, and back |

A call that can't be done changes nothing, and fails with a [`Refusal`](#the-key-that-a-refusal-holds). `restore` fails with `Damaged`.

## Deleting records
`delete(keys)` marks records as deleted. Each is still found, and still among `all` and `referrers`, so leave those that are `is_deleted()` off your screens. Its deletion replaces its edits, and it loses its references to keys that aren't permanent. A rejected creation goes at once, as does a record whose compound key still holds a provisional key.

Delete a record together with its live referrers, or that's refused with `:still_needed`. From then on, updating it, adding a record under its key, and creating, adding or updating a referrer are refused with `:deleted`. Loads are accepted, and the record stays deleted.

A deletion comes in the ready list, so `sync` sends it, and the record goes once that's marked as sent. **Nothing is remembered of a record that has gone.** So from then on, don't load a copy that you fetched earlier, or mark an earlier creation or edit of it. Either would say that the server has it.

A deletion waits while the server's copy of another record here may refer to it. That's so if the other refers to it now, or has unsent changes and has held or been loaded with such a reference since it last had none. A rejected creation doesn't count. So an order's deletion follows those of its lines, and the edit that moved its shipment elsewhere.

A deletion also waits until the server is known to have the record. So **`remove` a record that you know was never sent,** since its deletion would wait for good. If you can't be sure, [ask the server](#deleted-records-that-the-server-may-not-have).

A rejected deletion is on `rejected`, still deleted, until you retry or remove it. A deletion that waits for it, or for a stranded record, is on `stranded`.

**To undo a deletion,** `remove` the record and load it again. Don't do that while the deletion is on its way, since marking it would then leave a record that counts as synced, though the server has deleted it. And don't sync between the two calls: if an order and its line are both deleted, the order's deletion is ready for as long as the line is missing.

## Clearing out after a sync
Every record that you've sent or loaded stays in memory and in each snapshot. `clear_synced(kinds)` forgets those of the given kinds that are *synced*, which means that the key is permanent and there are no unsent changes. It returns their keys, in the order of the other lists, and is never refused. Kinds match exactly.

```stet
// `sync` is the loop in the first example, and `issued` holds the keys that `create` has returned.
fn sync_and_clear<E>(
  edit book: Records<Text>,
  edit issued: List<RecordKey>,
  save: fn(Record<Text>) -> RecordKey?,
  erase: fn(RecordKey) -> Bool,
  keep_snapshot: fn(Snapshot<Text>) fails E,
  take_off_screen: fn(RecordKey),
) -> List<RecordKey> {
  refused = sync(edit book, save, erase, keep_snapshot)

  // Retire the confirmed keys first, or their records stay.
  for key in issued {
    if book.resolve(key).is_permanent() { book.retire(key) }
  }

  issued.retain(key => book.get(key) is not none)

  // Products and customers stay, for use offline.
  for key in book.clear_synced(["order", "line"]) { take_off_screen(key) }
  refused
}
```

A synced record stays in two cases:
- **A provisional key was confirmed as its key, and you haven't retired it,** since that key has to keep finding it. That's so even if you removed the record and loaded it again. It doesn't keep the records whose keys were built from that one, such as an order's lines, so a key like line/?1/1 can come to find nothing. If you've lost track of such keys, `snapshot().confirmed` has the placeholder of each, whose key is `RecordKey { kind: placeholder.kind, parts: [:placeholder(placeholder)] }`.
- **A deletion is waiting for it,** because it refers to the deleted record.

Being referred to doesn't keep a record, and references to it stay as they are. To update or delete a forgotten record, load it again, which needs no merge. A deletion only waits for records that are here, so **load an order's lines again before you delete it.** A merge needs the record too: if you clear line/7/1, and a new order with a line 1 is then confirmed as order/7, that line replaces the server's without a merge.

`sync_and_clear` reports permanent keys, after it has retired the provisional ones. So a screen that still holds order/?1 is told to take off order/7, and can no longer resolve its own key. If your screens hold provisional keys, `resolve` those between the sync and the retiring.

## When a sync goes wrong

### Rejected creations
When the server won't create a record, it goes on `rejected`, and the records that depend on it go on `stranded`. You can `update` and `retry` it, which frees them, or give it up, and `remove` it together with them.

**Look at the stranded records before you remove them all,** as the demo does. They can include your edits to the server's records, and the deletions that wait for those, which would be forgotten too. To keep such an edit, first `update` it without its reference to the rejected record.

**A rejected creation is taken never to have reached the server.** If the server stored it, the reply was lost, and it then refuses the edited repeat, `sync` rejects a record that the server has. What the server's copy refers to can then be deleted, and deleting the record itself sends nothing.

A creation is often rejected because its key is taken, so the server's record may be someone else's. `load` is therefore refused with `:rejected(key)` if the key's creation is rejected. So is a `confirm` that would merge a rejected creation with a record that the server has, counting the one that's being confirmed, unless it's refused as a clash. There are two ways on:
- **If it's the same record,** `retry` yours and repeat the call. The two are merged, and the result has to be sent.
- **If it isn't,** `remove` yours, along with any records that depend on it, and repeat the call. If you still want them, add them again, yours under another key. To keep one that only refers to yours, first `update` it without that reference.

### Refused edits
Only a creation or a deletion can be rejected. An edit that the server refuses stays ready, and still holds back the deletion of whatever its record referred to. The sample `sync` offers it once in each sync, sends everything else, and returns its key. Show those keys to the user, who has two ways on:
- **To correct the edit,** `update` the record, and sync again.
- **To give it up,** fetch the server's copy, and then `remove` the record and `load` that copy. A load alone would merge the copy with the edit. Don't sync between the two calls, since a deletion only waits for records that are here.

### Keys that come later
A record that was sent under a provisional key is on `waiting` until it's confirmed, rejected or removed. It isn't sent again, and an edit to it waits for the permanent key. Its `has_changes` is false unless it was edited or deleted. After a restart, pick these records out and ask your server for their keys:

```stet
fn awaits_key(record: Record<Text>) -> Bool {
  record.key.is_provisional() and record.creation == :accepted
}

// ask_server returns none for a record that has no number yet.
fn ask_for_keys(edit book: Records<Text>, ask_server: fn(RecordKey) -> RecordKey?) {
  for record in book.waiting().filter(awaits_key) {
    if ask_server(record.key) is some(permanent) { book.confirm(record.key, permanent) }
  }
}
```

If an edit has stranded such a record, it's on `stranded` alone, where the same test picks it out.

The sample `sync` fails if one of its confirmations is refused, whether as rejected or as a clash. That record then awaits its key in the same way, and the next sync goes on without it. `ask_for_keys` fails likewise, so the records after that one get no key until you've dealt with the refusal.

### Merges
Your merge function is called when you load a record that has unsent edits, and when a confirmation gives two live records one key. The two records are the merge's *halves*.

When `confirm` merges two live records, nothing can always tell which half the server holds. So **the result has to be sent,** unless neither half had changes, and both halves and the result have the same value and references. As in `mark_sent`, any two values that hold a NaN count as the same. Until it's sent, the result holds back the deletion of whatever either half referred to.

**Sending the result can replace a newer copy on the server.** That may be another device's, or your own. Given two halves without changes, the sample `merge` keeps the one that was set later here, which has the higher `revision`. So if a creation's reply is lost, and you edit the record and only then load the server's copy, that copy wins over your edit. Where you can, finish a sync before you fetch and load.

### Clashes
A key can't say whether two records are really the same. So `confirm` is refused with `:clash(key)` if no record here has the permanent key that's being confirmed, and it would give one key to two records that the server lacks, whether unsent or rejected. The refusal holds the key that they'd share, or any one such key, and changes nothing.

To get past it, `remove` one of the two, along with any records that depend on it. If you still want them, add them again, that one under another key. Then repeat the confirmation. `referrers(provisional)` includes each other record whose key it would change.

The order of confirmations can decide between a merge and a clash. Say that order/7 is loaded, link/7/5 is unsent, and a new link's key is built from a new order's and a new product's. Confirming product/5 and then order/7 merges the two links, but the other way round, the second confirmation is refused.

Merging a deleted record with a live one is always a clash, unless the live one already has the permanent key and no unsent changes. Then, as when both are deleted, the result is deleted, and keeps the content of the one that had the key, without your merge function. If that one's deletion was rejected, it stays rejected. To get past such a clash, delete the live one too, or `remove` the deleted one. That has two traps:
- **Deleting a duplicate deletes the original.** If you delete a new customer, and it's then confirmed as customer/7, which you had loaded, the deletion of customer/7 is ready. To drop just your copy, `remove` it instead.
- **A clash doesn't hold its deletion back,** so deal with it before you sync again. If you send the deletion of customer/7 and then repeat the confirmation, the new customer/7 counts as synced, though the server has just deleted that key.

**Two live records are still merged** if the server has one of the two and the other isn't rejected, or if it has neither and the confirmed record is itself merged. So choose kinds that keep unrelated records apart, as [Keys and records](#keys-and-records) says.

### Deleted records that the server may not have
A deletion waits until the server is known to have the record under a permanent key, by a mark, a confirmation or a load. The collection can't tell whether a creation is on its way, and never lists a deleted record's creation again. So ask your server about these records, once no request is still on its way:

```stet
fn is_in_doubt(record: Record<Text>) -> Bool {
  record.is_deleted() and (record.creation != :accepted or record.key.is_provisional())
}

// ask_server returns the record's permanent key and content, or none if it was never created.
fn ask_about_deleted(
  edit book: Records<Text>,
  ask_server: fn(RecordKey) -> (RecordKey, Content<Text>)?,
) {
  for record in book.all().filter(is_in_doubt) {
    if ask_server(record.key) is some((permanent, content)) {
      if record.key.is_provisional() { book.confirm(record.key, permanent) }
      book.load(permanent, content)
    } else {
      book.reject(record.key)  // The record goes.
    }
  }
}
```

**This can delete someone else's record.** If you add customer/ann and delete it before it's sent, while the server has another customer/ann, then asking makes that one's deletion ready. So `remove` what you know was never sent, before you ask.

### Deletions in a circle
**Deletions that wait for each other in a circle stay waiting.** To avoid that, update one of the records to take its reference out, and send that edit before you delete them. If they're already deleted, `remove` one, load it again, update it without its references to deleted records, send that, and delete it again. If your server can delete them all in one request, you can instead make that request yourself and `remove` them.

### Going back to an older snapshot
Restoring an older snapshot drops all that was done since. In it, a line that the server has stored may still be under its order's provisional key, and so count as never sent. If you then delete it, no deletion is sent, no list shows it, and the server keeps it.

The restored collection also doesn't know of the keys issued since, and issues them again. So if you do go back, **drop the answers to what was sent since,** as their keys may now name other records.

### The key that a refusal holds
| Refusal | Its key |
|-|-|
| `not_found`, `no_parts`, `not_provisional`, `not_confirmed` | The one at fault, as you gave it |
| `already_exists`, `already_created`, `wrong_kind` | The one at fault, as it is now |
| `not_permanent` | The same, or for a loaded record's own key, a provisional key in it |
| `unknown_provisional` | The provisional key that was retired, removed or never issued |
| `already_confirmed` | The permanent key that was confirmed first |
| `still_needed` | That of a record that would stay, and needs one that would go |
| `clash` | One that two new records would share, or a deleted record and a live one |
| `rejected` | That of the rejected creation, as it is now, or of any one of several |
| `deleted` | That of the deleted record, as it is now |

## Other limits
- A rejection doesn't say which content was refused. One that arrives after the user has corrected the record rejects the corrected one, which you then have to `retry`.
- Once a deletion has been sent, a new record that refers to the deleted one is accepted, and is ready.
- Different keys can print alike, such as the number 7 and the text "7", or the text "?1" and a provisional key. So compare keys, and not their text.
- A snapshot has no checksum. `restore` refuses one that no collection could have made, but a changed byte can still take a record off the four lists unnoticed.
- A snapshot from before `delete` was added only knows its records' present references, so send its edits before you delete what they used to refer to.

### Speed
`confirm` visits only the references that it rewrites and the records that it moves or merges, and the lists of ready, waiting, stranded and rejected records read them all. Creating, merging, confirming and restoring 100,000 orders with a line each takes a second or two and 300 MB. `clear_synced` reads every record too, and loading and clearing that many takes under a second.

Three unlikely shapes take quadratic time:
- Syncing a chain of new records, each referring to the one before, needs a batch for each. For 10,000, that takes about a second, or ten with a snapshot before each batch, and longer to store those.
- Confirming unsent records that each have a different reference as one and the same key takes about two seconds for 10,000.
- Calling `referrers` for each target of one large record takes about two seconds for 10,000 references.

## What's proved
The compiler proves the thirteen rules below, which are numbered as in NOTES.md. Each is proved for every call that returns, in a collection whose values are Text or Int.

**The proofs are about the collection, and take your merge function's result as right.** They don't show that it keeps an edit. Nor do they show that a record with nothing to send matches the server's copy, since a load can be out of date. This page's samples aren't proved.

Two phrases come up often:
- *Any later calls* includes `clear_synced`, and a restart from an up-to-date snapshot, but not going back to an older one. These laws about several calls are in proved.stet.
- A record *goes* when it's removed, when its deletion is marked as sent, or when it's deleted and its creation is rejected or can't have been sent.

1. **A confirmed key keeps finding its record,** through any later calls, until you retire it or that record goes. Once retired, it finds nothing. This doesn't cover a key that's only built from it, such as a line's, whose record can be cleared.
2. **A record is ready only if all its references are permanent.**
   - Its own key has to be permanent too, or be the provisional key that it's to be created under.
   - A live record with such keys is ready exactly when it has changes, isn't rejected, and refers to no other record here that the server lacks. That goes for edits as well as new records.
3. **A refused call changes nothing, and confirming a confirmed key as a different one is refused.** Good calls are accepted, unless a counter of keys or revisions runs out, at 2^56.
   - Acceptance is proved for `create`, `add`, `update`, `mark_sent`, `reject`, `retry`, the `retire` of a confirmed key and a repeated `confirm`. For `load` and a first `confirm`, it's proved when there's nothing to merge.
   - `remove` is only refused if a record isn't there, or is new and needed by one that would stay.
   - `delete` is only refused if a record isn't there, or would keep a live referrer.
4. **A confirmation puts the permanent key in the provisional key's place,** in every key and reference. No later call brings the provisional key back.
   - Every record is still there, with the other parts of its key in order, and none is made up.
   - A record that isn't merged keeps its value, each of its references, its revision and its need to be sent. It's untouched if it didn't mention the key.
   - Records are merged only if they come to have the same key.
   - In a *simple* merge, one record takes the key that another already has, and no third does. If both are live, the result is what your merge function made of them. It counts as on the server exactly if either half did.
5. **Unsent work isn't dropped or taken for sent.**
   - `create`, `add` and `update` store what they're given, with a new revision, and touch no other record. So does `load`, which stores the merge function's result if there were unsent edits.
   - A merged record gets a new revision, and has to be sent if either half did.
   - One that a confirmation merges counts as sent only if each half did, and has the same value and references as it. After a simple merge, it counts as sent exactly then.
   - After an `update`, its key finds a record that has to be sent, through any later calls, even `mark_sent` of a batch that was listed just before. That ends if a later batch is marked, the record goes or a part of that key is retired.
   - `mark_sent` only takes a record for sent if it has the references and the value that were sent. The proof leaves out a value that holds a NaN.
   - That holds even after going back to an older snapshot. But an old mark can then make a different record with that key count as on the server, so drop the answers from before you went back.
   - `remove` takes just the records that it's given, and leaves nothing waiting for one of them.
   - A collection's own snapshot is always restored, with the same records and confirmed keys.
6. **The stranded records are exactly those with changes that depend on a rejected one,** directly or through others, and aren't rejected themselves. The search for them always ends.
   - A creation or an edit depends on the live records that it mentions and the server lacks.
   - A deletion depends on the records that hold it back.
7. **No provisional key is issued twice,** through any later calls.
8. **A confirmation merges two records that the server lacks only if the confirmed record is itself merged.** A clash between live records is only reported if no record has the permanent key, and two that the server lacks would share the key that the refusal holds.
9. **Each record that has changes, or whose key isn't permanent, is on exactly one of the four lists.** No other record is on any.
10. **A deletion waits for the records here that may still refer to it on the server.**
    - It's ready exactly when the server is known to have the record under a permanent key, the deletion isn't rejected, and no other record here refers to that key or remembers it. Rejected creations don't count.
    - While a record has to be sent, it remembers each permanent key that it has referred to or been loaded with.
    - A merged record refers to or remembers each key that any of its halves did.
11. **A deleted record stays deleted,** through any later calls, and the key that it was deleted under finds it. That ends when it goes, or a part of that key is retired.
    - The lists hold records as they're stored, so it's only ever listed as deleted.
    - `delete` marks or lets go just the live records that it's given, as [Deleting records](#deleting-records) says, and leaves none of them a live referrer. `create`, `add` and `update` never give a deleted record one.
    - `mark_sent` of a deletion lets the record go if that's its present deletion, and otherwise changes nothing.
    - A confirmation is refused if it would merge a deleted record with a live one that moves or has changes. When a deleted record is merged, the result is deleted, with the content of the one that had the key.
12. **`clear_synced` forgets just the records whose keys it returns.**
    - Those are exactly the synced records of the given kinds, once each, apart from any that refers to a deleted record or is still found by a provisional key that you haven't retired.
    - Every other record is as it was, and each of the four lists has the same records as just before.
13. **Only `retry` ends a creation's rejection,** and nothing that's rejected is ready.
    - After any other call, the record has gone or is still rejected, and so is whatever it was merged into.
    - A `confirm` is only refused as rejected for its own record, or for one that would be merged with a record that the server has.

Two smaller things are proved as well:
- `referrers` lists exactly the records that [the table of calls](#the-other-calls) says.
- A refusal that holds a key is true of that key, and holds the one that [its table](#the-key-that-a-refusal-holds) says. For `load`'s `not_permanent`, the proof allows either the whole key or a provisional key in it. For a bad key from the merge function, it only shows that the function can return that key.

## What's only tested
Tests check these things, but no proof covers them:
- What a merged record holds if both halves' keys changed, or if three or more records came to have one key.
- That a record remembers no more keys than [Deleting records](#deleting-records) says, and that a rejected deletion stays rejected through a merge.
- That a good `load` or `confirm` is accepted when it merges, and which `Refusal` a bad call gets where the proofs allow several.
- The order of the lists and of the keys that `clear_synced` returns, and that clearing keeps the lists in order.
- Writing a snapshot as JSON or bytes.
- That the sample `sync` saves before each batch, offers a refused edit once, sends all else and ends, and that the sample `merge` keeps the half that was set later.

Besides single cases, there are four kinds of test:
- The collection is compared with a plain model on random steps, with up to three references given to a record and a merge function that may add another. It's also compared on each way that up to four records can come to one key.
- A simulated user syncs with a strict fake server, amid edits, lost requests, keys that come later, rejections, loads, merges, retirements and restarts. A second such test has deletions, and checks that the server is never left with a dangling reference.
- This page's `merge` and `sync` are run as they're written, amid lost replies, crashes at any request and refused edits.
- Scripts run the first example in a new project, and run collections of 100,000 records.

At run time, `restore` checks each snapshot, and guards that only a bug could fail check the revision counter and lookups by stored keys.
