# Reviews

## 2027-01-08, after `clear_synced` was added
I tried these through callers that aren't committed:
- The README's samples, as written. They build in a project that adds the package.
- 20,000 runs of 80 random calls, beside a twin that restarted through JSON and bytes after each call. The twins agreed, refusals changed nothing, no merge or clearing lost unsent work, and clearing took just the right keys, in order, and left the four lists alone.
- Snapshots with odd text, the extreme Ints, NaN, infinity and optional values, and one cut short at every byte, which was always refused.
- Eleven shapes at a size of 100,000, such as saving, clearing, merging and deleting one at a time. Each took under 4 s.
- The gaps that README.md, NOTES.md and the claims name.

### Bug: after a lost reply, the sample merge undoes an edit, and a deletion is ready too soon
This uses the README's `merge` (demo/main.stet has the same one) and its `sync`, unchanged. The server recognizes a repeated creation and stores its content, as the README requires.

1. Load product/5 and product/6. Create an order, "tea", that refers to product/5.
2. The server stores it as order/7, but the reply is lost, so nothing is marked.
3. Load order/7 from the server: "tea", referring to product/5.
4. Update the order, by its provisional key, to "milk", referring to product/6.
5. Run `sync`. It sends the creation again, marks it and confirms it as order/7. The server now has "milk" and product/6.

**The right answer:** order/7 holds "milk" and refers to product/6, which is both the user's last edit and the server's copy. Deleting product/6 is then refused or waits, by rule 10 in NOTES.md: no other record here may still refer to it on the server.

**What it did:** order/7 holds "tea" and refers to product/5, with no changes, and all four lists are empty. From there:
- Adding ", urgent" to the order and syncing leaves the server with "tea, urgent" and product/5. The edit to "milk" is lost on both sides, without a warning.
- Or, `delete([product/6])` is accepted and is ready at once, while the server's order/7 refers to it.

A merge that always keeps `local` gets the early deletion too. Create an order and mark it as sent, load order/7 referring to product/6, confirm the order as order/7, and delete product/6: it's ready.

Each call does what the README's detailed rules say, and rule 5 excuses what a merge function leaves out. I count it because an app that only copies the README loses an edit, and breaks rule 10.

### Gaps for the owner to decide
I saw each of these. They follow the written rules, but could hurt a user. The worst come first.
1. **A merge of two sent records is never sent.** Load customer/7, "old". Create "new", send it and confirm it as customer/7, with a merge that gives "new+old". That has no changes, so the server never gets it, and once the key is retired, clearing forgets it.
2. **Deleting a duplicate deletes the original.** Load customer/7. Create a customer, send it, delete it, and confirm it as customer/7. The deletion of the customer that was loaded is ready.
3. **A clash doesn't hold its deletion back.** After the ticket's case 8, the deletion of customer/7 is still ready. If the app sends it and then repeats the confirmation, the new customer/7 counts as synced, though the server has just deleted that key.
4. **Clearing takes away checks that need the record.** Clear an order's lines and delete the order, and its deletion is ready at once. Or clear line/7/1 and then confirm, as order/7, a new order that has a line 1. That line is ready to replace the server's, where without the clearing the two are merged.
5. **Unrelated records can still merge.** An invoice's loaded note/7/1 is merged with note 1 of a new order that's confirmed as order/7.
6. **Some deletions wait for good.** Add a line to a loaded order, and delete both before any sync. Both wait until the app asks the server about the line, or removes it. So do two deleted records that refer to each other, until the app breaks the circle.
7. **The README's `sync` stops at an edit that the server refuses.** If `save` returns none for it, `sync` fails with "the server already has order/7", and the edit stays ready.
8. **An old answer can land on another record,** after going back to an older snapshot. The mark and confirmation for one order gave order/7 to a different one that had the same provisional key.
9. **A key alone doesn't tie a line to its order.** Add order/7 and line/7/1 with no reference, and reject the order. The line is ready.
10. **An unretired key keeps its record from being cleared** (the open question in NOTES.md), even after the record was removed and loaded again. A key that's only built from it, such as line/?1/1, finds nothing once the line is cleared.
11. **Two unlikely shapes take quadratic time.** Syncing a chain of new records, each referring to the one before, took 3 s for 10,000 and 226 s for 60,000. Confirming unsent records that each have a different reference as one and the same key took 1 s for 5,000 and 47 s for 20,000.
