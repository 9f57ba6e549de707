// Decides which records can be sent, and which a rejection has stranded.

part of provisional

fn Records.rejected_and_stranded(self) -> Set<RecordKey> {
  var unvisited = @rejected().map(record => record.key)
  var found = Set.of(unvisited)
  while unvisited.pop() is some(key) {
    for dependent in @dependents(key) {
      // If the server has accepted a record, then only its edits are stranded, and other records
      // can still refer to it.
      if found.add(dependent) and @is_only_local(dependent) { unvisited.push(dependent) }
    }
  }

  found
}

// The keys of the records that have changes to send and mention this key.
fn Records.dependents(self, key: RecordKey) -> List<RecordKey> {
  claim every other: RecordKey {
    result.has(other)
      == (@shelf.records.get(other) is some(record) and record.has_changes and record.names(key))
  }

  @shelf.mentioning(key).filter(each => @shelf.records[each].has_changes)
}

fn Records.is_ready(self, record: Record<T>) -> Bool {
  // A record goes out under a provisional key only to be created. A later edit waits for the
  // permanent key, or the server would create the record again.
  is_creation = record.key.is_provisional() and record.creation == :unsent
  record.has_changes
    and record.creation != :rejected
    and (is_creation or record.key.is_permanent())
    and record.content.references.all(
      (_, target) => target.is_permanent() and (target == record.key or not @is_only_local(target))
    )
}

// A key that has no record here is taken to be one of the server's that hasn't been loaded.
fn Records.is_only_local(self, key: RecordKey) -> Bool {
  @shelf.records.get(key) is some(record) and record.creation != :accepted
}
