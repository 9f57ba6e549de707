# provisional
A collection for an offline app, which creates an order and its lines before a server has numbered them. A new record gets a provisional key. When its permanent key arrives, every reference and compound key that mentions it is rewritten, and records that turn out to be the same are merged. The collection says what's ready to send and what a rejection has stranded. Your app does the sending.

Add it to a Stet project with `stet add PATH/TO/THIS/FOLDER local/provisional`.

```stet
import local/provisional { Content, Record, RecordKey, Records }

// Called when two records turn out to be the same one. Here, unsent edits win.
fn merge(local: Record<Text>, loaded: Record<Text>) -> Content<Text> {
  if local.has_changes { local.content } else { loaded.content }
}

fn main() {
  var book = Records<Text>.new(merge)
  order = book.create("order", Content("for Ann"))
  line = order.child("line", [:number(1)])
  book.add(line, Content<Text>("tea").with_reference("order", order))

  // Only the order is ready. Send it, and pass on the server's answer.
  for outgoing in book.ready() {
    book.mark_sent(outgoing)
    book.confirm(outgoing.record.key, RecordKey.number("order", 1001))
  }

  for outgoing in book.ready() { Console.print("{outgoing.record.key}") }  // line/1001/1
  if book.get(order) is some(found) { Console.print("{found.key}") }  // order/1001
  book.retire(order)
}
```

demo/main.stet has a whole sync loop, with a rejection.

## Keys and records
A `RecordKey` is a kind, such as "order", and one or more parts, each a number or a text. Make one with `RecordKey.number`, `RecordKey.named` or `key.child(kind, more_parts)`. A provisional key stands for a whole permanent key, which may itself be compound. Use it only with the collection that issued it.

A record's `Content` is a value of your own type, and its references by name. **Put keys in the references,** since one that's inside the value isn't rewritten.

| Call | What it does |
|-|-|
| `create(kind, content)` | Adds a record that the server will name, and returns its provisional key |
| `add(key, content)` | Adds a new record under a key that you choose or build |
| `update(key, content)` | Replaces a record's content, which then has to be sent |
| `load(key, content)` | Stores a record from the server, merging it with any unsent changes |
| `remove(keys)` | Forgets records here, without telling the server. A new one has to go together with those that depend on it |
| `get(key)`, `resolve(key)` | The record, and the key as it is now |
| `all()`, `referrers(key)` | Every record, and those that mention a key |
| `ready()` | The records to send now, in any order |
| `mark_sent(outgoing)` | Notes that the server accepted one. Edits made meanwhile still have to be sent |
| `confirm(provisional, permanent)` | Rewrites and merges. Keys can be confirmed in any order |
| `retire(provisional)` | Forgets a confirmed key, so that it and the keys built from it find nothing |
| `reject(key)`, `retry(key)` | Notes that the server won't create a record, and lets it be sent again |
| `waiting()`, `stranded()`, `rejected()` | With `ready()`, these list each record that has unsent changes, once |
| `snapshot()`, `Records.restore(saved, merge)` | The collection as data that can be written as JSON or bytes, and back |

A call that can't be done fails with a `Refusal`, and `restore` with `Damaged`.

Call `mark_sent` before `confirm`. If you don't, the record may be sent once more, as an update. A record stays ready until it's marked, so finish one batch before you ask for the next. If a reply is lost, a creation is sent again, so have your server recognize repeats, as by the device's id and the provisional key. Save a snapshot before you send, since a collection restored from an older one doesn't know of the keys issued since, and issues them again.

`confirm` visits only the records that mention the key, and the lists of ready, waiting, stranded and rejected records read them all. Creating, merging, confirming and restoring 100,000 orders with a line each takes about a second and 250 MB.

## What's proved
These hold for calls that return, and are checked for values of Text or Int:
- A record is listed as ready only if all its references are permanent, and its own key is permanent or is the provisional key that it's to be created under. A new record with such a key is listed if all that it refers to is permanent and none of it is unsent or rejected.
- Confirming a confirmed key as a different one is refused. Every refused call changes nothing.
- After a key is confirmed as a permanent key, it finds the record with that key, through any later calls but `remove` and its own `retire`. Once retired, it finds nothing.
- When `confirm` first accepts a key, no record's key or references mention it any more.
- Only `remove` takes away a record that has a permanent key.
- `mark_sent` leaves a record's content, and its need to be sent, alone if its revision has changed since it was listed.
- One collection never issues the same provisional key twice. Carrying that across a snapshot is only tested.

## What's only tested
That good calls are accepted, what compound keys and references are rewritten to, what a merge keeps, that edits get new revisions, which records are waiting or stranded, removal, and snapshots. The tests compare the collection with a plain model on random steps, and sync it with a strict fake server while edits go on. `restore` checks each snapshot at run time.
