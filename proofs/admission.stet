// Lemmas that lead from admitted keys back to those that a call was given.

part of provisional

proof fn rewrite_reaches_the_same<T: Owned + Copy>(
  book: Records<T>,
  given: RecordKey,
  current: RecordKey,
) {
  require current.is_rewrite_of(given, book.confirmed)

  claim every deleted: RecordKey {
    book.reaches_deleted(given, deleted) == book.names_deleted(current, deleted)
  }

  // A provisional key that still has its record isn't confirmed, so a rewrite leaves it in.
  keys.rewrite_keeps_unconfirmed(given, current, book.confirmed)
}

proof fn mention_is_at_fault<T: Owned + Copy>(
  book: Records<T>,
  loaded: Record<T>,
  key: RecordKey,
  content: Content<T>,
  mention: RecordKey,
) {
  require loaded.key.is_rewrite_of(key, book.confirmed)
  require loaded.content.is_rewrite_of(content, book.confirmed)
  require loaded.names(mention), not mention.is_permanent()

  claim book.faults_loaded(:not_permanent(mention), key, content)

  keys.rewrite_only_settles(key, loaded.key, book.confirmed)
  prove every name, target in loaded.content.references {
    content.references.get(name) is some(given)
      and if target == mention or target.is_built_from(mention) {
        book.is_unsettled_in(mention, given)
      }
  } by {
    keys.rewrite_only_settles(content.references[name], target, book.confirmed)
  }
}
