// Keys, and how one is rewritten when a provisional key in it becomes permanent.

part proofs/keys

import bytes { Bytes }
import json { Json }

// Stands for all the parts of a key that the server hasn't assigned yet.
pub data Placeholder { kind: Text, serial: Int }

pub type Part = number(Int) | text(Text) | placeholder(Placeholder)

// Names a record. The kind is what sort of record it is, such as "order", and a compound key has
// several parts.
pub data RecordKey { kind: Text, parts: List<Part> }

pub RecordKey is Json, Bytes

pub fn RecordKey.number(kind: Str, number: Int) -> RecordKey {
  RecordKey { kind, parts: [:number(number)] }
}

pub fn RecordKey.named(kind: Str, name: Str) -> RecordKey {
  RecordKey { kind, parts: [:text(name)] }
}

// Builds a compound key from this key's parts and some more, as for a line of an order.
pub fn RecordKey.child(self, kind: Str, more: [Part]) -> RecordKey {
  RecordKey { kind, parts: @parts + more }
}

// Whether no part of the key is still to be assigned.
pub fn RecordKey.is_permanent(self) -> Bool {
  claim result == every part in @parts { part is :number(_) | :text(_) }

  @parts.all(part => part is not :placeholder(_))
}

// Whether this is a key that `create` issues. One that's only built from such a key is neither
// provisional nor permanent.
pub fn RecordKey.is_provisional(self) -> Bool {
  claim result == (@parts is [:placeholder(only)] and only.kind == @kind)

  @placeholder() is not none
}

internal fn RecordKey.placeholder(self) -> Placeholder? {
  claim every each: Placeholder {
    (result == each) == (@kind == each.kind and @parts == [:placeholder(each)])
  }

  [:placeholder(only)] = @parts else return none
  if only.kind == @kind { only } else { none }
}

// The provisional key that a placeholder was issued as.
internal fn Placeholder.key(self) -> RecordKey {
  claim result.placeholder() == self

  RecordKey { kind: @kind, parts: [:placeholder(self)] }
}

internal spec fn RecordKey.holds(self, placeholder: Placeholder) -> Bool {
  @parts.has(:placeholder(placeholder))
}

internal spec fn RecordKey.can_replace(self, placeholder: Placeholder) -> Bool {
  @is_permanent() and @parts.size > 0 and @kind == placeholder.kind
}

internal spec fn RecordKey.is_built_from(self, provisional: RecordKey) -> Bool {
  provisional.placeholder() is some(placeholder) and @holds(placeholder)
}

// The provisional keys that this key is built from.
internal fn RecordKey.provisional_keys(self) -> List<RecordKey> {
  claim every key: RecordKey { result.has(key) == @is_built_from(key) }

  @parts.filter_map(part => if part is :placeholder(placeholder) {
    placeholder.key()
  } else {
    none
  })
}

spec fn replacement(part: Part, permanent: Map<Placeholder, RecordKey>) -> [Part] {
  if part is :placeholder(own) and permanent.get(own) is some(key) { key.parts } else { [part] }
}

// Whether this is the earlier key, with all of its parts in order and each confirmed one replaced.
internal spec fn RecordKey.is_rewrite_of(
  self,
  before: RecordKey,
  permanent: Map<Placeholder, RecordKey>,
) -> Bool {
  @kind == before.kind and @parts == before.parts.flat_map(part => replacement(part, permanent))
}

// Replaces each placeholder that has a permanent key with that key's parts.
internal fn RecordKey.rewritten(self, permanent: Map<Placeholder, RecordKey>) -> RecordKey {
  spec is_current = every placeholder, _ in permanent { not @holds(placeholder) }

  claim result.is_rewrite_of(self, permanent)
  claim if is_current { result == self }
  claim if @is_permanent() { result == self }
  claim if @placeholder() is some(own) and not permanent.has(own) { result == self }
  claim if @placeholder() is some(own) and permanent.get(own) is some(key) {
    result.parts == key.parts
  }

  claim if every _, key in permanent { key.is_permanent() } {
    every placeholder: Placeholder {
      result.holds(placeholder) == (@holds(placeholder) and not permanent.has(placeholder))
    }
  }

  claim if every _, key in permanent { key.parts.size > 0 } { result.parts.size >= @parts.size }

  var parts = List<Part>()
  for at, part in @parts {
    invariant parts == @parts[..at].flat_map(each => replacement(each, permanent))

    if part is :placeholder(placeholder) and permanent.get(placeholder) is some(key) {
      parts.extend(key.parts)
    } else {
      parts.push(part)
    }
  }

  RecordKey { kind: @kind, parts }
}

// As in "line/1001/2", or "line/?1/2" while the order's key is provisional.
pub RecordKey is Shown {
  fn text(self) -> Text {
    var text = copy @kind
    for part in @parts {
      match part {
        :number(number) => text.add("/{number}")
        :text(name) => text.add("/{name}")
        :placeholder(placeholder) => text.add("/?{placeholder.serial}")
      }
    }

    text
  }
}
