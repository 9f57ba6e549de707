# Reviews

## 2027-01-08, after `clear_synced` was added
I tried these through callers that aren't committed:
- The README's samples, as written. They build in a project that adds the package.
- 20,000 runs of 80 random calls, beside a twin that restarted through JSON and bytes after each call. The twins agreed, refusals changed nothing, no merge or clearing lost unsent work, and clearing took just the right keys, in order, and left the four lists alone.
- Snapshots with odd text, the extreme Ints, NaN, infinity and optional values, and one cut short at every byte, which was always refused.
- Eleven shapes at a size of 100,000, such as saving, clearing, merging and deleting one at a time. Each took under 4 s.
- The gaps that README.md, NOTES.md and the claims name.

### Bug: after a lost reply, the sample merge undoes an edit, and a deletion is ready too soon
This uses the README's `merge` (demo/main.stet has the same one) and its `sync`, unchanged. The server recognizes a repeated creation and stores its content, as the README requires.

1. Load product/5 and product/6. Create an order, "tea", that refers to product/5.
2. The server stores it as order/7, but the reply is lost, so nothing is marked.
3. Load order/7 from the server: "tea", referring to product/5.
4. Update the order, by its provisional key, to "milk", referring to product/6.
5. Run `sync`. It sends the creation again, marks it and confirms it as order/7. The server now has "milk" and product/6.

**The right answer:** order/7 holds "milk" and refers to product/6, which is both the user's last edit and the server's copy. Deleting product/6 is then refused or waits, by rule 10 in NOTES.md: no other record here may still refer to it on the server.

**What it did:** order/7 holds "tea" and refers to product/5, with no changes, and all four lists are empty. From there:
- Adding ", urgent" to the order and syncing leaves the server with "tea, urgent" and product/5. The edit to "milk" is lost on both sides, without a warning.
- Or, `delete([product/6])` is accepted and is ready at once, while the server's order/7 refers to it.

A merge that always keeps `local` gets the early deletion too. Create an order and mark it as sent, load order/7 referring to product/6, confirm the order as order/7, and delete product/6: it's ready.

Each call does what the README's detailed rules say, and rule 5 excuses what a merge function leaves out. I count it because an app that only copies the README loses an edit, and breaks rule 10.

### Gaps for the owner to decide
I saw each of these. They follow the written rules, but could hurt a user. The worst come first.
1. **A merge of two sent records is never sent.** Load customer/7, "old". Create "new", send it and confirm it as customer/7, with a merge that gives "new+old". That has no changes, so the server never gets it, and once the key is retired, clearing forgets it.
2. **Deleting a duplicate deletes the original.** Load customer/7. Create a customer, send it, delete it, and confirm it as customer/7. The deletion of the customer that was loaded is ready.
3. **A clash doesn't hold its deletion back.** After the ticket's case 8, the deletion of customer/7 is still ready. If the app sends it and then repeats the confirmation, the new customer/7 counts as synced, though the server has just deleted that key.
4. **Clearing takes away checks that need the record.** Clear an order's lines and delete the order, and its deletion is ready at once. Or clear line/7/1 and then confirm, as order/7, a new order that has a line 1. That line is ready to replace the server's, where without the clearing the two are merged.
5. **Unrelated records can still merge.** An invoice's loaded note/7/1 is merged with note 1 of a new order that's confirmed as order/7.
6. **Some deletions wait for good.** Add a line to a loaded order, and delete both before any sync. Both wait until the app asks the server about the line, or removes it. So do two deleted records that refer to each other, until the app breaks the circle.
7. **The README's `sync` stops at an edit that the server refuses.** If `save` returns none for it, `sync` fails with "the server already has order/7", and the edit stays ready.
8. **An old answer can land on another record,** after going back to an older snapshot. The mark and confirmation for one order gave order/7 to a different one that had the same provisional key.
9. **A key alone doesn't tie a line to its order.** Add order/7 and line/7/1 with no reference, and reject the order. The line is ready.
10. **An unretired key keeps its record from being cleared** (the open question in NOTES.md), even after the record was removed and loaded again. A key that's only built from it, such as line/?1/1, finds nothing once the line is cleared.
11. **Two unlikely shapes take quadratic time.** Syncing a chain of new records, each referring to the one before, took 3 s for 10,000 and 226 s for 60,000. Confirming unsent records that each have a different reference as one and the same key took 1 s for 5,000 and 47 s for 20,000.

## 2027-01-08, a second look
I looked where the review above didn't, through callers that aren't committed. The code hasn't changed since, so its bug and gaps still stand. I tried:
- Restarts in the middle of a sync, in 20,000 random runs against a fake server that checks its references. These show the bug below.
- The README's ways to ask for keys, ask about deleted records, undo a deletion and break a circle, and answers and loads that come late.
- 10,000 random snapshots written by five earlier versions, as JSON and as bytes. All were restored, with the same ready, stranded and rejected lists.
- Every change of one byte in a snapshot, in both formats. Each was refused, or gave a collection that could be used and saved again without a panic.
- `stet release` of the package, and of an app with its own value type and keys above 2^53. Both pass.
- A million orders with a line each, synced and cleared 500 at a time. That took 8 s and 13 MB, the same memory as for 50,000.
- Eight more shapes at a size of 100,000, such as patterned keys, keys with two provisional parts, a tree, and rejecting and retrying every order. Each took under 5 s.

### Bug: after a restart during the sample `sync`, a deletion is lost, or is ready too soon
This uses the README's `merge`, `sync` and `ask_about_deleted`, unchanged. The server recognizes repeats.

1. Create an order, and add line 1 under it, "tea", referring to the order.
2. Save a snapshot, as the README says to do before sending.
3. Run `sync`. The server stores order/7 and then line/7/1. The app is killed before it saves again.
4. Restore the snapshot, which is the latest that there is.
5. Delete the line. Run `ask_about_deleted` and `sync`.

**The right answer:** the server ends up without line/7/1, or else the app is shown a deletion that's in doubt. By rule 11 in NOTES.md, a deleted record stays deleted until the server is known to lack it.

**What it did:** the line goes at once, no deletion is sent, and all four lists are empty. The server keeps line/7/1, and loading it brings it back as a live record.

If step 5 deletes the order together with its line, the order's deletion is ready and is sent, but the line's never is. The server is left with line/7/1 referring to an order that's gone.

Of 10,000 random runs that saved before each sync, 1,628 ended with the server or the lists wrong, and 1,171 left a dangling reference on the way. Of 10,000 that saved before each batch, none did either.

"Save a snapshot before you send" could be read as before each batch, and the README says that an older snapshot drops what was done since. I count it because the reason that it gives for saving is keys that are issued again, which doesn't happen here, and because its `sync` sends batch after batch with no place to save.

### More gaps for the owner to decide
I saw each of these. They follow the written rules, but could hurt a user. The worst come first, and the numbers go on from those above.

12. **A slow load undoes an edit that was sent.** Start fetching order/7, "tea". Update it to "milk", referring to product/6, and send that. When the fetched copy is loaded, the order is "tea" again with nothing to send, and a deletion of product/6 is ready at once. The README only warns of old copies of records that have gone.
13. **A load revives a rejected creation, as an edit of someone else's record.** Add customer/ann, which the server rejects as taken, and load the server's customer/ann. With the README's `merge`, the rejected content is ready to replace it, without a `retry`. An order that the rejection had stranded is ready too, and now refers to the other Ann.
14. **Deleting a record that was never sent can delete someone else's.** Add customer/ann and delete it, while the server has another customer/ann. After `ask_about_deleted`, that one's deletion is ready.
15. **A refused repeat hides a record that the server has.** A creation that refers to product/5 is stored, but its reply is lost. The user takes that reference out and deletes product/5, and the server refuses the edited repeat. `sync` rejects the creation and sends the product's deletion. Deleting the order then sends nothing.
16. **Undoing a deletion has two traps.** If it was already on its way, removing and loading the record and then marking the deletion leaves a record that counts as synced, though the server has deleted it. And if an order and its line are both deleted, the order's deletion is ready between removing the line and loading it again.
17. **The demo's way to clean up after a rejection drops more than new records.** Move a loaded shipment from order/7 to a new order, delete order/7, and reject the new order. Removing it with all the stranded records also forgets the shipment and the deletion of order/7.
18. **The order of confirmations can decide between a merge and a clash.** Load order/7 and add link/7/5. Create an order and a product, and add a link whose key is built from both. Confirming product/5 and then order/7 merges the two links. The other way round, the second confirmation is refused.
19. **One clash stops `ask_for_keys`,** so the records after it get no key until the clash is dealt with.
20. **`sync_and_clear` reports keys that the app may never have seen.** A screen that holds order/?1 is told to take off order/7, after order/?1 has been retired and no longer resolves.
21. **Smaller ones:**
    - A rejection that arrives after the user has corrected the record rejects the corrected one.
    - A new record that refers to one whose deletion has been sent is accepted, and is ready.
    - A provisional key from one collection updates a different record in another.
    - A snapshot has no checksum. One changed byte in the bytes format took a record off the four lists, unnoticed.
    - Different keys can print alike, such as the number 7 and the text "7", or the text "?1" and a provisional key.
    - `referrers` takes quadratic time when it's called for each target of one large record: 0.6 s for 5,000 references, and 2.2 s for 10,000.
