// The words for claims about a confirmation: its plan, its clashes and its merges.

part of provisional

// Whether these are the keys that hold the placeholder, once each, and every other stays as it is.
spec fn Records.moves_just(self, moving: [RecordKey], change: Change) -> Bool {
  moving.all_distinct(key => key)
    and (every key: RecordKey {
      moving.has(key) == (@shelf.records.has(key) and key.holds(change.placeholder))
    })
    and every key, _ in @shelf.records {
      if not key.holds(change.placeholder) { key.is_rewrite_of(key, change.permanent) }
    }
}

// Whether a record would meet the collection's own claims, once the change is made.
spec fn Records.can_store(self, record: Record<T>, change: Change) -> Bool {
  record.is_sound(record.revision)
    and @holds_only_pending(record)
    and @avoids_deleted(record)
    and not record.holds(change.placeholder)
}

// Whether each replacement can be stored, and loses nothing of a record that it would overwrite.
spec fn Records.can_carry_out<T: Owned + Copy + Equal>(
  self,
  plan: Plan<T>,
  change: Change,
) -> Bool {
  plan.last_revision >= @last_revision and every key, record in plan.replacements {
    record.key == key
      and record.revision <= plan.last_revision
      and @can_store(record, change)
      and (key.is_permanent() or not record.is_deleted())
      and if @shelf.records.get(key) is some(before) {
        record.continues(before, change.permanent, @last_revision)
      }
  }
}

// Whether this is a record that moves, and no merge that it could come to is one to refuse.
spec fn Records.can_move_next(self, record: Record<T>, plan: Plan<T>, change: Change) -> Bool {
  @stores(record)
    and record.key.holds(change.placeholder)
    and (every key: RecordKey { not @deletion_clash_at(key, change.permanent) })
    and @revives_none(change.permanent)
    and every key, each in plan.replacements {
      each.is_deleted() == record.is_deleted() and @brings(each.creation, key, change.permanent)
    }
}

// Whether one of the plan's records continues this one.
spec fn Records.is_carried<T: Owned + Copy + Equal>(
  self,
  before: Record<T>,
  plan: Plan<T>,
  change: Change,
) -> Bool {
  any _, record in plan.replacements { record.continues(before, change.permanent, @last_revision) }
}

// Whether the plan has each record whose key changes, and adds or merges nothing else.
spec fn Records.is_complete<T: Owned + Copy + Equal>(self, plan: Plan<T>, change: Change) -> Bool {
  opaque
  (every _, before in @shelf.records {
    if before.key.holds(change.placeholder) { @is_carried(before, plan, change) }
  })
    and (every key, _ in plan.replacements {
      any source, _ in @shelf.records {
        source.holds(change.placeholder) and key.is_rewrite_of(source, change.permanent)
      }
    })
    and every key, record in plan.replacements {
      if record.revision > @last_revision { @collide_at(key, change.permanent) }
    }
}

// Whether two records would both come to have this key.
spec fn Records.collide_at(self, key: RecordKey, permanent: Map<Placeholder, RecordKey>) -> Bool {
  any first, _ in @shelf.records {
    any second, _ in @shelf.records {
      first != second
        and key.is_rewrite_of(first, permanent)
        and key.is_rewrite_of(second, permanent)
    }
  }
}

// Whether the server lacks the source's record, which would come to have this key.
spec fn Records.brings_new(
  self,
  source: RecordKey,
  key: RecordKey,
  permanent: Map<Placeholder, RecordKey>,
) -> Bool {
  @shelf.records.get(source) is some(record)
    and record.creation != :accepted
    and key.is_rewrite_of(source, permanent)
}

// Whether two records that the server lacks would both come to have this key.
spec fn Records.clash_at(self, key: RecordKey, permanent: Map<Placeholder, RecordKey>) -> Bool {
  opaque
  any first, _ in @shelf.records {
    any second, _ in @shelf.records {
      first != second and @brings_new(first, key, permanent) and @brings_new(second, key, permanent)
    }
  }
}

// Whether a deleted record and a live one would both come to have this key, and the live one would
// either move or lose its changes.
spec fn Records.deletion_clash_at(
  self,
  key: RecordKey,
  permanent: Map<Placeholder, RecordKey>,
) -> Bool {
  opaque
  @shelf.records.get(key) is some(resident) and any source, mover in @shelf.records {
    key.is_rewrite_of(source, permanent)
      and mover.is_deleted() != resident.is_deleted()
      and (resident.is_deleted() or resident.has_changes)
  }
}

// Whether a record with this creation would come to have this key.
spec fn Records.brings(
  self,
  creation: Creation,
  key: RecordKey,
  permanent: Map<Placeholder, RecordKey>,
) -> Bool {
  any source, record in @shelf.records {
    key.is_rewrite_of(source, permanent) and record.creation_after(permanent) == creation
  }
}

// Whether the source is a rejected creation, and would share a key with a record that the server
// has.
spec fn Records.would_revive(
  self,
  source: RecordKey,
  permanent: Map<Placeholder, RecordKey>,
) -> Bool {
  opaque

  claim if result { @creation_of(source) == :rejected }

  @shelf.records.get(source) is some(record)
    and record.creation_after(permanent) == :rejected
    and any key: RecordKey {
      key.is_rewrite_of(source, permanent) and @brings(:accepted, key, permanent)
    }
}

// Whether no rejected creation would share a key with a record that the server has.
spec fn Records.revives_none(self, permanent: Map<Placeholder, RecordKey>) -> Bool {
  opaque
  every key: RecordKey {
    not (@brings(:rejected, key, permanent) and @brings(:accepted, key, permanent))
  }
}

// Whether a refusal says truly why records can't come to share a key, if this one is confirmed.
spec fn Records.faults_collision(
  self,
  refusal: Refusal,
  placeholder: Placeholder,
  key: RecordKey,
) -> Bool {
  permanent = Map.of_pairs([(placeholder, key)])
  match refusal {
    :clash(held) => @deletion_clash_at(held, permanent)
      or (not @shelf.records.has(key) and @clash_at(held, permanent))
    :rejected(held) => @creation_of(held) == :rejected and @would_revive(held, permanent)
    else => false
  }
}

// Whether confirming this key would bring any two records to one key.
spec fn Records.has_collision(self, placeholder: Placeholder, permanent: RecordKey) -> Bool {
  any key: RecordKey { @collide_at(key, Map.of_pairs([(placeholder, permanent)])) }
}

// Whether the records are the earlier ones, with each confirmed key replaced by its permanent one.
spec fn Records.is_rewrite_of<T: Owned + Copy + Equal>(self, earlier: Records<T>) -> Bool {
  opaque
  none_is_lost = every _, before in earlier.shelf.records {
    any _, after in @shelf.records { after.continues(before, @confirmed, earlier.last_revision) }
  }

  none_is_made_up = every key, _ in @shelf.records {
    any source, _ in earlier.shelf.records { key.is_rewrite_of(source, @confirmed) }
  }

  only_collisions_merge = every key, after in @shelf.records {
    if after.revision > earlier.last_revision { earlier.collide_at(key, @confirmed) }
  }

  others_are_untouched = every key, before in earlier.shelf.records {
    identical(@shelf.records.get(key), some(before))
      or earlier.collide_at(key, @confirmed)
      or any placeholder, _ in @confirmed { before.holds(placeholder) }
  }

  none_is_lost and none_is_made_up and only_collisions_merge and others_are_untouched
}

// Whether each record keeps the targets, the changes and the rejection of each earlier one that has
// come to have its key.
spec fn Records.keeps_halves_of<T: Owned + Copy + Equal>(self, earlier: Records<T>) -> Bool {
  opaque
  every _, half in earlier.shelf.records {
    every key, after in @shelf.records {
      if key.is_rewrite_of(half.key, @confirmed) {
        after.keeps_targets_of(half)
          and (after.has_changes or half.is_sent_as_spec(after.content))
          and if half.creation == :rejected { after.creation == :rejected }
      }
    }
  }
}

// Whether this is what the app's function makes of a record that moved and the one that was in its
// place, when it's shown both with their keys rewritten. A deleted one takes the other's content.
spec fn Records.is_merge_of<T: Owned + Copy + Equal>(
  self,
  after: Record<T>,
  mover: Record<T>,
  resident: Record<T>,
  permanent: Map<Placeholder, RecordKey>,
) -> Bool {
  opaque
  after.is_deleted() == (mover.is_deleted() or resident.is_deleted())
    and after.has_changes
      != (mover.is_sent_as_spec(after.content) and resident.is_sent_as_spec(after.content))
    and any local: Record<T> {
      any loaded: Record<T> {
        local.continues(mover, permanent, local.revision)
          and loaded.is_redirect_of(resident, permanent)
          and (after.creation == :accepted)
            == (local.creation == :accepted or loaded.creation == :accepted)
          and (after.creation == :unsent)
            == (local.creation == :unsent and loaded.creation == :unsent)
          and any kept: Content<T> {
            @is_kept_of(kept, local, loaded) and after.content.is_rewrite_of(kept, permanent)
          }
      }
    }
}

// Whether this is the merge of two records whose keys are already rewritten.
spec fn Records.joins<T: Owned + Copy + Equal>(
  self,
  after: Record<T>,
  local: Record<T>,
  loaded: Record<T>,
  permanent: Map<Placeholder, RecordKey>,
) -> Bool {
  after.key == loaded.key
    and after.is_deleted() == local.is_deleted()
    and after.has_changes
      != (local.is_sent_as_spec(after.content) and loaded.is_sent_as_spec(after.content))
    and (after.creation == :accepted)
      == (local.creation == :accepted or loaded.creation == :accepted)
    and (after.creation == :unsent) == (local.creation == :unsent and loaded.creation == :unsent)
    and after.keeps_targets_of(local)
    and after.keeps_targets_of(loaded)
    and any kept: Content<T> {
      @is_kept_of(kept, local, loaded) and after.content.is_rewrite_of(kept, permanent)
    }
}

// Whether this is the content that a merge keeps of two records.
spec fn Records.is_kept_of(self, kept: Content<T>, local: Record<T>, loaded: Record<T>) -> Bool {
  if local.is_deleted() {
    identical(kept, loaded.content)
  } else {
    kept.is_rewrite_of(@merge(local, loaded), @confirmed)
  }
}

// Whether the source is the only key that's to change into this one.
spec fn Records.moves_alone(
  self,
  source: RecordKey,
  key: RecordKey,
  permanent: Map<Placeholder, RecordKey>,
) -> Bool {
  source != key and key.is_rewrite_of(source, permanent) and every other, _ in @shelf.records {
    other == source or other == key or not key.is_rewrite_of(other, permanent)
  }
}

// Whether these records have the right merge, wherever just one record moved onto another.
spec fn Records.has_merged<T: Owned + Copy + Equal>(
  self,
  later: Map<RecordKey, Record<T>>,
  permanent: Map<Placeholder, RecordKey>,
) -> Bool {
  opaque
  every key, after in later {
    every source, mover in @shelf.records {
      if @shelf.records.get(key) is some(resident) and @moves_alone(source, key, permanent) {
        @is_merge_of(after, mover, resident, permanent)
      }
    }
  }
}

// The same, for the confirmation of one placeholder.
spec fn Records.has_merged_for<T: Owned + Copy + Equal>(
  self,
  later: Records<T>,
  placeholder: Placeholder,
) -> Bool {
  opaque
  any permanent: Map<Placeholder, RecordKey> {
    permanent.get(placeholder) == later.confirmed.get(placeholder)
      and (every own, _ in permanent { own == placeholder })
      and @has_merged(later.shelf.records, permanent)
  }
}
