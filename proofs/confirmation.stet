// Lemmas that lead from a confirmation's plan to the collection that it leaves.

part of provisional

proof fn key_is_planned<T: Owned + Copy + Equal>(book: Records<T>, plan: Plan<T>, change: Change) {
  require book.can_carry_out(plan, change),
    book.is_complete(plan, change),
    book.is_pending(change.placeholder)

  claim plan.replacements.has(change.permanent[change.placeholder])
}

proof fn redirect_can_be_stored<T: Owned + Copy>(
  book: Records<T>,
  before: Record<T>,
  after: Record<T>,
  change: Change,
) {
  require book.stores(before), after.is_redirect_of(before, change.permanent)
  require not before.key.holds(change.placeholder)

  claim book.can_store(after, change)

  rewrite_only_settles_content(before.content, after.content, change)
}

proof fn rewrite_only_settles_content<T: Copy>(
  before: Content<T>,
  after: Content<T>,
  change: Change,
) {
  require after.is_rewrite_of(before, change.permanent)

  claim every name, target in after.references {
    before.references.get(name) is some(earlier)
      and (if earlier.parts.size > 0 { target.parts.size > 0 })
      and (if earlier.is_permanent() { target == earlier })
      and every own: Placeholder {
        if target.holds(own) { earlier.holds(own) and own != change.placeholder }
      }
  }
}

// The plan only rewrites one placeholder. That's the same as rewriting all the confirmed ones,
// since no record holds any of the others.
proof fn plan_is_carried_out<T: Owned + Copy + Equal>(
  earlier: Records<T>,
  later: Records<T>,
  plan: Plan<T>,
  change: Change,
) {
  require earlier.can_carry_out(plan, change), earlier.is_complete(plan, change)
  require every own: Placeholder {
    later.confirmed.get(own)
      == if own == change.placeholder {
        change.permanent.get(own)
      } else {
        earlier.confirmed.get(own)
      }
  }

  require every key: RecordKey {
    if plan.replacements.has(key) {
      identical(later.shelf.records.get(key), plan.replacements.get(key))
    } else if earlier.shelf.records.get(key) is some(before) and not key.holds(change.placeholder) {
      later.shelf.records.get(key) is some(after)
        and after.is_redirect_of(before, change.permanent)
        and (before.holds(change.placeholder) or identical(after, before))
    } else {
      not later.shelf.records.has(key)
    }
  }

  claim later.is_rewrite_of(earlier)

  unfold earlier.is_complete(plan, change)
  unfold later.is_rewrite_of(earlier)
  prove every key, _ in earlier.shelf.records {
    if not key.holds(change.placeholder) { key.is_rewrite_of(key, change.permanent) }
  } by {
    keys.rewrite_leaves_alone(key, change.permanent)
  }

  // A record whose key holds the placeholder is continued by one of the plan's.
  prove every key, after in plan.replacements {
    identical(later.shelf.records.get(key), some(after))
  }

  // Any other is continued under the key that it had.
  prove every key, before in earlier.shelf.records {
    key.holds(change.placeholder)
      or (later.shelf.records.get(key) is some(after)
        and after.continues(before, change.permanent, earlier.last_revision))
  }

  prove every _, before in earlier.shelf.records {
    any _, after in later.shelf.records {
      after.continues(before, change.permanent, earlier.last_revision)
    }
  }

  prove every _, before in earlier.shelf.records {
    any _, after in later.shelf.records {
      after.continues(before, later.confirmed, earlier.last_revision)
    }
  } by {
    continuations_agree(before, change.permanent, later.confirmed, earlier.last_revision)
  }

  prove every source, _ in earlier.shelf.records {
    every key: RecordKey {
      key.is_rewrite_of(source, change.permanent) == key.is_rewrite_of(source, later.confirmed)
    }
  } by {
    keys.rewrites_agree(source, change.permanent, later.confirmed)
  }

  prove every key, _ in plan.replacements {
    any source, _ in earlier.shelf.records {
      source.holds(change.placeholder) and key.is_rewrite_of(source, later.confirmed)
    }
  }

  prove every key, after in later.shelf.records {
    if after.revision > earlier.last_revision { earlier.collide_at(key, later.confirmed) }
  }

  prove every key, _ in plan.replacements {
    if earlier.shelf.records.has(key) and not key.holds(change.placeholder) {
      earlier.collide_at(key, later.confirmed)
    }
  }
}

proof fn merges_are_stored<T: Owned + Copy + Equal>(
  earlier: Records<T>,
  later: Map<RecordKey, Record<T>>,
  plan: Plan<T>,
  change: Change,
) {
  require earlier.can_carry_out(plan, change), earlier.is_complete(plan, change)
  require earlier.has_merged(plan.replacements, change.permanent)
  require every key, after in plan.replacements { identical(later.get(key), some(after)) }

  claim earlier.has_merged(later, change.permanent)

  prove every source, _ in earlier.shelf.records {
    if not source.holds(change.placeholder) { source.is_rewrite_of(source, change.permanent) }
  }
}

proof fn clashes_agree<T: Owned + Copy>(
  book: Records<T>,
  first: Map<Placeholder, RecordKey>,
  second: Map<Placeholder, RecordKey>,
) {
  require every own: Placeholder { book.confirmed.has(own) or first.get(own) == second.get(own) }

  claim every key: RecordKey { book.clash_at(key, first) == book.clash_at(key, second) }
  claim every key: RecordKey {
    book.deletion_clash_at(key, first) == book.deletion_clash_at(key, second)
  }

  prove every source, _ in book.shelf.records {
    every key: RecordKey {
      key.is_rewrite_of(source, first) == key.is_rewrite_of(source, second)
    }
  } by {
    keys.rewrites_agree(source, first, second)
  }
}

proof fn continuations_agree<T: Copy + Equal>(
  before: Record<T>,
  first: Map<Placeholder, RecordKey>,
  second: Map<Placeholder, RecordKey>,
  last_revision: Int,
) {
  require every own: Placeholder {
    if before.holds(own) { first.get(own) == second.get(own) }
  }

  claim every after: Record<T> {
    if after.continues(before, first, last_revision) {
      after.continues(before, second, last_revision)
    }
  }

  keys.rewrites_agree(before.key, first, second)
  prove every _, target in before.content.references {
    every key: RecordKey {
      key.is_rewrite_of(target, first) == key.is_rewrite_of(target, second)
    }
  } by {
    keys.rewrites_agree(target, first, second)
  }
}

proof fn changes_are_kept<T: Owned + Copy + Equal>(
  earlier: Records<T>,
  later: Records<T>,
  key: RecordKey,
) {
  require later.is_rewrite_of(earlier)
  require every own, permanent in earlier.confirmed { later.confirmed.get(own) == permanent }

  claim later.keeps_changes(earlier, key)

  prove every middle, _ in earlier.shelf.records {
    if middle.is_rewrite_of(key, earlier.confirmed) {
      every after: RecordKey {
        after.is_rewrite_of(middle, later.confirmed) == after.is_rewrite_of(key, later.confirmed)
      }
    }
  } by {
    keys.rewrites_compose(key, middle, earlier.confirmed, later.confirmed)
  }
}

// What has nothing to send after a confirmation is the same as each record that it continues.
proof fn sent_content_is_continued<T: Copy + Equal>(
  before: Record<T>,
  after: Record<T>,
  permanent: Map<Placeholder, RecordKey>,
  last_revision: Int,
) {
  require before.is_sound(last_revision), after.continues(before, permanent, last_revision)

  claim after.keeps_targets_of(before)
  claim after.has_changes or before.is_sent_as_spec(after.content)

  prove every key: RecordKey {
    if key.is_permanent() { key.is_rewrite_of(key, permanent) }
  }
}

proof fn halves_are_kept<T: Owned + Copy + Equal>(
  earlier: Records<T>,
  later: Records<T>,
  own: Placeholder,
) {
  require later.is_rewrite_of(earlier), earlier.creation_of(own.key()) != :rejected
  require every other: Placeholder {
    other == own or later.confirmed.get(other) == earlier.confirmed.get(other)
  }

  claim later.keeps_halves_of(earlier)

  prove every _, half in earlier.shelf.records {
    every key, after in later.shelf.records {
      if key.is_rewrite_of(half.key, later.confirmed) {
        after.continues(half, later.confirmed, earlier.last_revision)
          and after.keeps_targets_of(half)
          and (after.has_changes or half.is_sent_as_spec(after.content))
      }
    }
  } by {
    prove after.continues(half, later.confirmed, earlier.last_revision)
    sent_content_is_continued(half, after, later.confirmed, earlier.last_revision)
  }

  prove every _, half in earlier.shelf.records {
    if half.creation == :rejected { half.creation_after(later.confirmed) == :rejected }
  }
}
