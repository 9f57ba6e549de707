// Lemmas about what can be sent, and what a rejection holds up.

part of provisional

proof fn ready_is_not_blocked<T: Owned + Copy>(book: Records<T>, record: Record<T>) {
  require book.stores(record), book.can_send(record)

  claim not book.is_blocked(record.key)

  others = book.shelf.records.keys().filter(key => key != record.key)
  prove every key: RecordKey {
    others.has(key) == (book.shelf.records.has(key) and key != record.key)
  }

  // The record waits for none of the others, so a closed list can leave it out.
  prove book.is_closed(others)
}

// No record waits for a synced one that holds back no deletion, so its going makes no difference.
proof fn clearing_frees_nothing<T: Owned + Copy>(
  earlier: Records<T>,
  later: Records<T>,
  gone: [RecordKey],
) {
  require later.lacks_just(earlier, gone)
  require every key in gone {
    earlier.shelf.records.get(key) is some(record)
      and not record.has_changes
      and every deleted: RecordKey { not earlier.holds_back(key, deleted) }
  }

  claim every _, record in later.shelf.records {
    later.can_send(record) == earlier.can_send(record)
  }

  claim every key: RecordKey { later.is_blocked(key) == earlier.is_blocked(key) }

  prove every key: RecordKey { later.is_deleted(key) == earlier.is_deleted(key) }
  prove every key: RecordKey {
    every other: RecordKey {
      later.holds_back(key, other) == earlier.holds_back(key, other)
        and later.waits_for(key, other) == earlier.waits_for(key, other)
    }
  }

  prove every key: RecordKey {
    every cause: RecordKey { later.follows(key, cause) == earlier.follows(key, cause) }
  }

  prove every stuck: List<RecordKey> { later.is_closed(stuck) == earlier.is_closed(stuck) }
}
