// A collection as plain data, so that unsent work can outlast a restart.

import bytes { Bytes }
import json { Json }
import ./keys { Placeholder, RecordKey }
import ./record { Record }

pub data Snapshot<T> {
  records: List<Record<T>>,
  confirmed: Map<Placeholder, RecordKey>,
  last_serial: Size,
  last_revision: Size,
}

pub Snapshot<T: Json> is Json
pub Snapshot<T: Bytes<For>> is Bytes

// No collection could have made the snapshot. The key says where it goes wrong.
pub data Damaged { key: RecordKey }

pub Damaged is Shown {
  fn text(self) -> Text { "the snapshot is damaged at {@key}" }
}

internal fn Snapshot.check(self) fails Damaged {
  var present = Set<RecordKey>()
  for record in @records {
    if not present.add(record.key) { fail Damaged { key: record.key } }
  }

  for record in @records {
    if not @is_sound(record, present) { fail Damaged { key: record.key } }
  }

  for placeholder, key in @confirmed {
    is_answer = key.is_permanent() and not key.parts.is_empty() and key.kind == placeholder.kind
    if not is_answer or placeholder.serial > @last_serial or present.has(placeholder.key()) {
      fail Damaged { key: placeholder.key() }
    }
  }
}

fn Snapshot.is_sound(self, record: Record<T>, present: Set<RecordKey>) -> Bool {
  if record.key.placeholder() is some(own) and own.serial > @last_serial { return false }

  could_have_been_sent = record.creation == :accepted
    and (record.key.is_permanent() or record.key.is_provisional())
    and record.content.references.all((_, target) => target.is_permanent())

  record.revision <= @last_revision
    and (record.has_changes or could_have_been_sent)
    and not record.key.parts.is_empty()
    and record.mentions()
      .all(key => not key.parts.is_empty() and (not key.is_provisional() or present.has(key)))
}
