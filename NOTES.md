# Notes

## Rules that must always hold
1. My provisional key keeps finding my record after it's confirmed, until I retire it.
2. A record is never listed as ready while a key that it refers to is provisional.
3. Confirming one provisional key as two different permanent keys is refused, and whatever is refused changes nothing.
4. Once a key is confirmed, every reference and compound key that mentioned it has the permanent key instead.
5. My unsent work is never dropped or taken for sent, unless I remove or delete its record, or my merge function leaves it out. A record that a confirmation merges counts as sent only if its halves were both sent, and both the same as it.
6. When a creation is rejected, I'm shown exactly the records that can't be sent because of it.
7. My collection never issues the same provisional key twice, unless I go back to an older snapshot, which can issue keys again.
8. A confirmation merges two records that the server lacks only if the confirmed record is itself merged.
9. Every record that has unsent changes, or whose key isn't permanent, is on exactly one of the four lists, and no other is on any.
10. A deletion is ready only if the server is known to have the record, and no other record here may still refer to it there.
11. A deleted record is never listed as a creation or an edit. It stays deleted until the server is known to lack it, or I remove it.
12. Clearing takes away just the records whose keys it returns. Every other record is as it was, and so are the four lists.
13. A rejected creation is never ready, even as part of a merged record, until I retry it.

## Other rules

### Keys
- A key with no parts is refused, and so is one that mentions a provisional key that was retired, removed or never issued.
- A permanent key has to be of the same kind as the provisional key that it confirms.
- Repeating a confirmation does nothing until the key is retired, and is refused after that.
- A key can't be retired before it's confirmed. Retiring an unknown key does nothing.
- A loaded record can't mention a key that's still provisional. It's refused for that even if its own key's creation is rejected.
- Once a counter of keys or revisions reaches 2^56, which takes a damaged or hand-made snapshot, `create`, `add`, `update` and `load` are refused. So is a merge or a deletion that has no revision left.

### Sending
- A reference to a permanent key that isn't in the collection is taken to name a record on the server.
- New records that refer to each other in a circle wait until the app takes one reference out.
- `mark_sent` takes a creation or an edit for sent only if its revision, references and value are those that were listed.
- Lists are in the order in which the records were last set, merged or deleted. So loading a deleted record moves it last, and a key that's given to `delete` twice counts where it comes first.
- The sample `sync` offers nothing more under a refused edit's key until the next sync, even if a confirmation merges that record meanwhile. It returns the keys in the order in which they were refused.

### Rejections
- A rejected creation has to be retried before it's confirmed, and that refusal comes ahead of any clash.
- Editing a rejected record doesn't retry it, and nor does deleting one whose deletion is rejected.
- Stranding stops at a record that the server has: its edits are stranded, but other records can still refer to it. A stranded deletion strands only other deletions.

### Merges
- Two provisional keys may be confirmed as the same permanent key, and their records are merged.
- Two records that the server lacks clash even if a third, which it has, would share their key, or if that key still waits for another confirmation. A clash is refused before any merge is tried.
- In a merge by `confirm`, `local` is the record whose key changed, and `loaded` is the one that already had the key. The result is compared with them once the key that's being confirmed is rewritten in it.
- A merge function's result may refer to a deleted record by a permanent key. One that mentions a deleted record's unconfirmed key is refused as `deleted`, since a rejection would take that key away.

### Deletions and clearing
- Deleting a deleted record is accepted, even if a live record has come to refer to it.
- A deletion neither waits for the records that it refers to, nor is stranded by them. But `remove` counts it, like any unsent change, as needing a new record that it refers to.
- Marking a deletion as sent lets its record go even if it was loaded or rejected since it was listed. It changes nothing if the record was merged since, or is a later one under the same key, deleted or not.
- A rejected creation holds back deletions again, for all the references that it has held, once it's retried.
- `clear_synced` keeps a record that refers to a deleted one even if that deletion is rejected or stranded, or waits for something else too.
- A cleared record is like one that was never loaded: `add` accepts its key, and marking it as sent once more is refused as `not_found`.
