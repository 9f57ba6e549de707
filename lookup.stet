// Finds records by their keys, and lists them in order.

part of provisional

fn Records.find(self, key: RecordKey) -> read Record<T> fails Refusal {
  @get(key) else fail :not_found(key)
}

fn Records.find_keys(self, given: [RecordKey]) -> Set<RecordKey> fails Refusal {
  claim if succeeds { result.size <= given.size }
  claim if succeeds {
    every key: RecordKey {
      result.has(key) == any each in given { key.is_rewrite_of(each, @confirmed) }
    }
  }

  claim if fails {
    any each in given {
      every key, _ in @shelf.records { not key.is_rewrite_of(each, @confirmed) }
    }
  }

  claim if fails refusal {
    refusal is :not_found(held) and given.has(held) and @get(held) is none
  }

  var found = Set<RecordKey>()
  for at, next in given {
    invariant every key: RecordKey {
      found.has(key) == any each in given[..at] { key.is_rewrite_of(each, @confirmed) }
    }

    found.add(@find(next).key)
  }

  found
}

fn Records.creation_of(self, key: RecordKey) -> Creation? { @shelf.records.get(key)?.creation }

fn Records.is_deleted(self, key: RecordKey) -> Bool {
  @shelf.records.get(key) is some(record) and record.is_deleted()
}

// A key that has no record here is taken to be one of the server's that hasn't been loaded.
fn Records.is_only_local(self, key: RecordKey) -> Bool {
  @shelf.records.get(key) is some(record) and record.creation != :accepted
}

fn Records.select(self, is_wanted: fn(Record<T>) -> Bool) -> List<Record<T>> {
  claim @lists(result, is_wanted)

  var found = List<Record<T>>()
  for _, record in @shelf.records {
    invariant every each in found {
      is_wanted(each) and @stores(each) and not _rest.has(each.key)
    }

    invariant found.all_distinct(each => each.key)

    if is_wanted(record) { found.push(record) }
  }

  found.sort_by_int(record => record.revision)
  found
}

// The records that have these keys, with the most recently changed last.
fn Records.in_order(self, wanted: [RecordKey]) -> List<Record<T>> {
  proved require wanted.all_distinct(key => key)
  proved require every key in wanted { @shelf.records.has(key) }

  claim every record in result { @stores(record) and wanted.has(record.key) }
  claim result.all_distinct(record => record.key)
  claim every each in wanted {
    any record in result { record.key == each }
  }

  var found = wanted.map(each => copy @shelf.records[each])
  found.sort_by_int(record => record.revision)
  found
}
