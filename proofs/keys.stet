// Lemmas about how keys are rewritten.

part of keys

internal proof fn permanent_holds_nothing(key: RecordKey) {
  claim key.is_permanent() == every own: Placeholder { not key.holds(own) }
}

// A rewrite depends only on the placeholders that are in the key.
internal proof fn rewrites_agree(
  key: RecordKey,
  first: Map<Placeholder, RecordKey>,
  second: Map<Placeholder, RecordKey>,
) {
  require every own: Placeholder {
    if key.holds(own) { first.get(own) == second.get(own) }
  }

  claim every after: RecordKey {
    after.is_rewrite_of(key, first) == after.is_rewrite_of(key, second)
  }
}

internal proof fn rewrite_leaves_alone(key: RecordKey, permanent: Map<Placeholder, RecordKey>) {
  require every own, _ in permanent { not key.holds(own) }

  claim key.is_rewrite_of(key, permanent)
}

// A rewrite takes placeholders out, and never adds one or empties a key.
internal proof fn rewrite_only_settles(
  before: RecordKey,
  after: RecordKey,
  permanent: Map<Placeholder, RecordKey>,
) {
  require after.is_rewrite_of(before, permanent)
  require every own, key in permanent { key.can_replace(own) }

  claim if before.is_permanent() { after == before }
  claim if before.parts.size > 0 { after.parts.size > 0 }
  claim every own: Placeholder {
    if after.holds(own) { before.holds(own) and not permanent.has(own) }
  }
}

internal proof fn rewrite_keeps_unconfirmed(
  before: RecordKey,
  after: RecordKey,
  permanent: Map<Placeholder, RecordKey>,
) {
  require after.is_rewrite_of(before, permanent)

  claim every own: Placeholder {
    if before.holds(own) and not permanent.has(own) { after.holds(own) }
  }
}

// A key that was rewritten earlier ends up just as the original does, once more keys are confirmed.
internal proof fn rewrites_compose(
  key: RecordKey,
  middle: RecordKey,
  fewer: Map<Placeholder, RecordKey>,
  more: Map<Placeholder, RecordKey>,
) {
  require middle.is_rewrite_of(key, fewer)
  require every own, permanent in fewer { permanent.is_permanent() and more.get(own) == permanent }

  claim every after: RecordKey {
    after.is_rewrite_of(middle, more) == after.is_rewrite_of(key, more)
  }

  parts_compose(key.parts, fewer, more)
}

proof fn parts_compose(
  parts: [Part],
  fewer: Map<Placeholder, RecordKey>,
  more: Map<Placeholder, RecordKey>,
) {
  require every own, permanent in fewer { permanent.is_permanent() and more.get(own) == permanent }

  claim parts.flat_map(part => replacement(part, fewer)).flat_map(part => replacement(part, more))
    == parts.flat_map(part => replacement(part, more))

  if parts.last() is some(last) {
    parts_compose(parts[..parts.size - 1], fewer, more)
    if last is :placeholder(own) and fewer.get(own) is some(permanent) {
      rewrite_leaves_alone(permanent, more)
    }
  }
}
