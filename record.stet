// A record, and the keys that it depends on.

import ./keys { RecordKey }

// What the app puts in a record. Keys go in references, under names such as "customer", since the
// collection can't rewrite a key that's inside the value.
pub data Content<T> { value: T, references: Map<Text, RecordKey> = Map() }

pub fn Content.new(take value: T) -> Content<T> { Content { value } }

// Adds a reference, or replaces the one that has this name.
pub fn Content.with_reference(take self, name: Str, take target: RecordKey) -> Content<T> {
  var content = self
  content.references[name] = target
  content
}

// Whether the server has the record.
pub type Creation = unsent | accepted | rejected

pub data Record<T> {
  key: RecordKey,
  content: Content<T>,
  creation: Creation,
  // Whether the content still has to be sent.
  has_changes: Bool,
  // Higher for content that was set later, and never the same for two records.
  revision: Int,
}

// Every key that the record refers to, and every provisional key that's part of one of those or of
// its own key. A record with a provisional key is thus among its own mentions.
internal fn Record.mentions(self) -> List<RecordKey> {
  var found = @key.provisional_keys()
  for _, target in @content.references {
    found.push(target)
    found.append(target.provisional_keys())
  }

  found
}
