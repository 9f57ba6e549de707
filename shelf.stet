// Holds records by key, with an index of which records mention each key. The index lets a
// confirmation visit only the records that it changes.

import ./keys { RecordKey }
import ./record { Record }

internal type Shelf<T: Owned + Copy> {
  internal readonly records: Map<RecordKey, Record<T>> = Map(),
  index: Map<RecordKey, Set<RecordKey>> = Map(),
}

internal fn Shelf.new() -> Shelf<T> { Shelf {} }

// The keys of the records that mention the target.
internal fn Shelf.mentioning(self, target: RecordKey) -> List<RecordKey> {
  if @index.get(target) is some(keys) { keys.keys() } else { [] }
}

// Stores a record, in place of any that has its key.
internal fn Shelf.put(edit self, take record: Record<T>) {
  @remove(record.key)
  for target in record.mentions() { @index.get_or_insert(target, Set()).add(record.key) }
  @records[record.key] = record
}

internal fn Shelf.remove(edit self, key: RecordKey) {
  record = @records.swap_remove(key) else return
  for target in record.mentions() {
    // A record can mention a key twice, and the first mention may have emptied its set.
    edit keys = @index.get(target) else continue
    keys.swap_remove(key)
    if keys.is_empty() { @index.swap_remove(target) }
  }
}
