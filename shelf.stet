// Holds records by key, with an index of which records mention each key. The index lets a
// confirmation visit only the records that it changes.

import ./keys { Placeholder, RecordKey }
import ./record { Record }

type Index = Map<RecordKey, Set<RecordKey>>

internal type Shelf<T: Owned + Copy> {
  internal readonly records: Map<RecordKey, Record<T>> = Map(),
  index: Index = Map(),
}
  claim every key, record in @records { record.key == key }
  claim is_indexed(@records, @index)

spec fn is_indexed<T: Owned + Copy>(records: Map<RecordKey, Record<T>>, index: Index) -> Bool {
  every target: RecordKey {
    every key: RecordKey {
      lists(index, target, key) == (records.get(key) is some(record) and record.names(target))
    }
  }
}

spec fn lists(index: Index, target: RecordKey, key: RecordKey) -> Bool {
  index.get(target) is some(keys) and keys.has(key)
}

internal fn Shelf.new() -> Shelf<T> { Shelf {} }

internal fn Shelf.of(take stored: List<Record<T>>) -> Shelf<T> {
  claim every record in old stored { result.records.has(record.key) }
  claim every _, record in result.records {
    any each in old stored { identical(each, record) }
  }

  var shelf = Shelf<T>.new()
  for at, record in take stored {
    invariant every done in (old stored)[..at] { shelf.records.has(done.key) }
    invariant every _, kept in shelf.records {
      any each in old stored { identical(each, kept) }
    }

    shelf.put(record)
  }

  shelf
}

// The keys of the records that mention the target.
internal fn Shelf.mentioning(self, target: RecordKey) -> List<RecordKey> {
  claim every key: RecordKey {
    result.has(key) == (@records.get(key) is some(record) and record.names(target))
  }

  claim result.all_distinct(key => key)

  if @index.get(target) is some(keys) { keys.keys() } else { [] }
}

// Stores a record, in place of any that has its key.
internal fn Shelf.put(edit self, take record: Record<T>) {
  claim identical(@records.get(old record.key), some(old record))
  claim every other: RecordKey {
    other == old record.key or identical(@records.get(other), (old @records).get(other))
  }

  @remove(record.key)
  link(edit @index, record.mentions(), record.key)
  @records[record.key] = record
}

internal fn Shelf.remove(edit self, key: RecordKey) {
  claim not @records.has(key)
  claim every other: RecordKey {
    other == key or identical(@records.get(other), (old @records).get(other))
  }

  record = @records.swap_remove(key) else return
  unlink(edit @index, record.mentions(), key)
}

// Removes some records, and then stores others.
internal fn Shelf.exchange(edit self, stale: [RecordKey], fresh: Map<RecordKey, Record<T>>) {
  proved require every key, record in fresh { record.key == key }

  claim every key: RecordKey {
    if fresh.has(key) {
      identical(@records.get(key), fresh.get(key))
    } else if stale.has(key) {
      not @records.has(key)
    } else {
      identical(@records.get(key), (old @records).get(key))
    }
  }

  for at, gone in stale {
    invariant every key: RecordKey {
      if stale[..at].has(key) {
        not @records.has(key)
      } else {
        identical(@records.get(key), (old @records).get(key))
      }
    }

    @remove(gone)
  }

  spec cleared = @records
  for _, record in fresh {
    invariant every key: RecordKey {
      identical(
        @records.get(key),
        if fresh.has(key) and not _rest.has(key) { fresh.get(key) } else { cleared.get(key) },
      )
    }

    @put(record)
  }
}

fn link(edit index: Index, targets: [RecordKey], key: RecordKey) {
  claim is_updated(old index, index, targets, key, is_listed: true)

  for at, target in targets {
    invariant is_updated(old index, index, targets[..at], key, is_listed: true)

    index.get_or_insert(target, Set()).add(key)
  }
}

fn unlink(edit index: Index, targets: [RecordKey], key: RecordKey) {
  claim is_updated(old index, index, targets, key, is_listed: false)

  for at, target in targets {
    invariant is_updated(old index, index, targets[..at], key, is_listed: false)

    // A record can mention a key twice, and the first mention may have emptied its set.
    edit keys = index.get(target) else continue
    keys.swap_remove(key)
    if keys.is_empty() { index.swap_remove(target) }
  }
}

// Whether the key was put under these targets or taken from them, and nothing else was changed.
spec fn is_updated(
  before: Index,
  after: Index,
  targets: [RecordKey],
  key: RecordKey,
  is_listed: Bool,
) -> Bool {
  every target: RecordKey {
    every each: RecordKey {
      lists(after, target, each)
        == if each == key and targets.has(target) { is_listed } else { lists(before, target, each) }
    }
  }
}
