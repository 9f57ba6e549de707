# Notes

## Open questions about the spec
- **Is a record ready as soon as its keys are permanent?** The spec says "only when". Here it also waits for any record that it refers to which was added locally and hasn't been sent, since a server would refuse a note on a line that it has never seen. So new records that refer to each other in a circle wait until the app takes one reference out.
- **Who wins a merge?** The spec doesn't say, so the app gives the collection a merge function.
- **Can a rejected creation still be confirmed?** Here that's refused until the app retries it.

## Rules that must always hold
1. My provisional key keeps finding my record after it's confirmed, until I retire it.
2. A record is never listed as ready while a key that it refers to is provisional.
3. Confirming one provisional key as two different permanent keys is refused, and whatever is refused changes nothing.
4. Once a key is confirmed, every reference and compound key that mentioned it has the permanent key instead.
5. My unsent work is never dropped or taken for sent, unless I remove it or my merge function leaves it out.
6. When a creation is rejected, I'm shown exactly the records that can't be sent because of it.
7. A provisional key is never issued twice.
