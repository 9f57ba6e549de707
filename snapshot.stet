// A collection as plain data, so that unsent work can outlast a restart.

import bytes { Bytes }
import json { Json }
import ./keys { Placeholder, RecordKey }
import ./record { Record }

pub data Snapshot<T> {
  records: List<Record<T>>,
  confirmed: Map<Placeholder, RecordKey>,
  last_serial: Size,
  last_revision: Size,
}

pub Snapshot<T: Json> is Json
pub Snapshot<T: Bytes<For>> is Bytes

// No collection could have made the snapshot. The key says where it goes wrong.
pub data Damaged { key: RecordKey }

pub Damaged is Shown {
  fn text(self) -> Text { "the snapshot is damaged at {@key}" }
}

internal spec fn Snapshot.is_valid(self) -> Bool {
  @records.all_distinct(record => record.key)
    and (every record in @records { record.is_sound(@last_revision) })
    and (every record in @records {
      every placeholder: Placeholder {
        if record.holds(placeholder) {
          placeholder.serial <= @last_serial and @has(placeholder.key())
        }
      }
    })
    and @leaves_deleted_keys_unused()
    and every placeholder, key in @confirmed {
      key.can_replace(placeholder)
        and placeholder.serial <= @last_serial
        and not @has(placeholder.key())
    }
}

spec fn Snapshot.has(self, key: RecordKey) -> Bool {
  any record in @records { record.key == key }
}

internal fn Snapshot.check(self) fails Damaged {
  claim succeeds == @is_valid()

  var present = Set<RecordKey>()
  for at, record in @records {
    invariant every key: RecordKey {
      present.has(key) == any done in @records[..at] { done.key == key }
    }

    invariant @records[..at].all_distinct(done => done.key)

    if not present.add(record.key) { fail Damaged { key: record.key } }
  }

  for at, record in @records {
    invariant every done in @records[..at] { @can_restore_spec(done, present) }

    if not @can_restore(record, present) { fail Damaged { key: record.key } }
  }

  prove every own: Placeholder {
    if present.has(own.key()) { own.serial <= @last_serial }
  }

  for placeholder, key in @confirmed {
    invariant every done, answer in @confirmed {
      _rest.has(done)
        or (answer.can_replace(done)
          and done.serial <= @last_serial
          and not present.has(done.key()))
    }

    is_answer = key.is_permanent() and not key.parts.is_empty() and key.kind == placeholder.kind
    if not is_answer or placeholder.serial > @last_serial or present.has(placeholder.key()) {
      fail Damaged { key: placeholder.key() }
    }
  }

  @check_deleted_keys()
}

// Whether the provisional key of each deleted record is mentioned by no other.
spec fn Snapshot.leaves_deleted_keys_unused(self) -> Bool {
  every record in @records {
    every other in @records {
      if other.is_deleted() and other.key.is_provisional() and record.names(other.key) {
        record.key == other.key
      }
    }
  }
}

fn Snapshot.check_deleted_keys(self) fails Damaged {
  claim succeeds == @leaves_deleted_keys_unused()

  var deleted = Set<RecordKey>()
  for at, record in @records {
    invariant every key: RecordKey {
      deleted.has(key)
        == (key.is_provisional()
          and any done in @records[..at] { done.key == key and done.is_deleted() })
    }

    if record.is_deleted() and record.key.is_provisional() { deleted.add(record.key) }
  }

  prove every record in @records {
    if record.is_deleted() and record.key.is_provisional() { deleted.has(record.key) }
  }

  if deleted.is_empty() { return }
  for at, record in @records {
    invariant every done in @records[..at] {
      every key in deleted { key == done.key or not done.names(key) }
    }

    if record.mentions().any(key => key != record.key and deleted.has(key)) {
      fail Damaged { key: record.key }
    }
  }
}

// What claims mean by `can_restore`.
spec fn Snapshot.can_restore_spec(self, record: Record<T>, present: Set<RecordKey>) -> Bool {
  record.is_sound(@last_revision)
    and (if record.key.placeholder() is some(own) { own.serial <= @last_serial })
    and every own: Placeholder {
      if record.holds(own) { present.has(own.key()) }
    }
}

// Whether a collection could have saved this record, among those whose keys are present.
fn Snapshot.can_restore(self, record: Record<T>, present: Set<RecordKey>) -> Bool {
  claim result == @can_restore_spec(record, present)

  if record.key.placeholder() is some(own) and own.serial > @last_serial { return false }

  can_travel = (record.key.is_permanent() or record.key.is_provisional())
    and record.content.references.all((_, target) => target.is_permanent())
  could_have_been_sent = record.creation == :accepted and can_travel

  if record.deletion is some(deletion) {
    if not record.has_changes or record.creation == :rejected or not can_travel { return false }
    if deletion.revision > record.revision { return false }
    if deletion.is_rejected and not record.is_created() { return false }
  }

  record.revision <= @last_revision
    and (record.has_changes or could_have_been_sent)
    and not record.key.parts.is_empty()
    and record.former_targets.all(target => record.has_changes and target.is_permanent())
    and record.mentions()
      .all(key => not key.parts.is_empty() and (not key.is_provisional() or present.has(key)))
}
