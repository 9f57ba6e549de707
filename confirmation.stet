// Works out all that a confirmation will change, and then makes those changes at once.

part of provisional

// The placeholder that's being confirmed, and its permanent key. Rewriting takes a map like
// `confirmed`, so the key is held as the one entry of such a map, which is built once for all the
// records. The placeholder has a field too, so that code and claims can name it without a lookup.
type Change { placeholder: Placeholder, permanent: Map<Placeholder, RecordKey> }
  claim @permanent.has(@placeholder)
  claim every own, key in @permanent { own == @placeholder and key.can_replace(own) }

// Confirms a pending key, once the keys that `confirm` was given have been checked.
fn Records.make_permanent<T: Owned + Copy + Equal>(
  edit self,
  placeholder: Placeholder,
  key: RecordKey,
) fails Refusal {
  proved require @is_pending(placeholder) and key.can_replace(placeholder)
  proved require @creation_of(placeholder.key()) != :rejected

  claim if fails {
    identical(self, old self) and @has_collision(placeholder, key)
  }

  claim if fails refusal {
    refusal == :exhausted or @faults_collision(refusal, placeholder, key) or @faults_merge(refusal)
  }

  claim if succeeds and not (old @shelf.records).has(key) {
    every shared: RecordKey { not (old self).clash_at(shared, @confirmed) }
  }

  claim if succeeds {
    every shared: RecordKey { not (old self).deletion_clash_at(shared, @confirmed) }
  }

  claim if succeeds { @is_rewrite_of(old self) and @keeps_halves_of(old self) }
  claim if succeeds { (old self).has_merged_for(self, placeholder) }

  claim if succeeds {
    @confirmed.get(placeholder) == key and @shelf.records.has(key)
  }

  claim every other: Placeholder {
    other == placeholder or @confirmed.get(other) == (old @confirmed).get(other)
  }

  claim every each, _ in old @shelf.records { each.holds(placeholder) or @shelf.records.has(each) }
  claim @last_revision >= old @last_revision

  change = Change { placeholder, permanent: Map.of_pairs([(placeholder, key)]) }
  moving = @moving_keys(change)

  // If the confirmed record is itself merged, the records under it are taken to be the same too.
  if not @shelf.records.has(key) { @check_new_records_apart(moving, change) }
  @check_deletions_apart(moving, change)
  @check_rejections_apart(moving, change)

  // A merge can be refused, so nothing is changed until all of them have been made.
  plan = @plan_confirmation(change)
  proof key_is_planned(self, plan, change)
  @shelf.redirect(placeholder, change.permanent)
  prove every each, after in @shelf.records {
    if not each.holds(placeholder) { (old self).can_store(after, change) }
  } by {
    redirect_can_be_stored(old self, (old @shelf.records)[each], after, change)
  }

  // These two steps keep the proof quick.
  prove every _, record in @shelf.records { record.revision <= plan.last_revision }
  prove every _, record in plan.replacements { record.revision <= plan.last_revision }
  @last_revision = plan.last_revision
  @shelf.exchange(moving, plan.replacements)
  @confirmed[placeholder] = key

  prove every _, record in @shelf.records { (old self).can_store(record, change) }
  prove every _, record in @shelf.records { record.revision <= @last_revision }
  proof plan_is_carried_out(old self, self, plan, change)
  proof halves_are_kept(old self, self, placeholder)
  proof merges_are_stored(old self, @shelf.records, plan, change)
  proof clashes_agree(old self, change.permanent, @confirmed)
}

// The keys of the records that the change gives another key.
fn Records.moving_keys(self, change: Change) -> List<RecordKey> {
  claim @moves_just(result, change)

  @shelf.keys_holding(change.placeholder)
}

// Plans what's to replace the records that move, taking them in the order of the lists.
fn Records.plan_confirmation<T: Owned + Copy + Equal>(self, change: Change) -> Plan<T>
    fails Refusal {
  proved require every key: RecordKey { not @deletion_clash_at(key, change.permanent) }
  proved require @revives_none(change.permanent)

  claim if fails refusal { refusal == :exhausted or @faults_merge(refusal) }
  claim if succeeds {
    @can_carry_out(result, change) and @is_complete(result, change)
  }

  claim if succeeds { @has_merged(result.replacements, change.permanent) }
  claim if fails {
    any key: RecordKey { @collide_at(key, change.permanent) }
  }

  var plan = Plan<T> { replacements: Map(), last_revision: @last_revision }
  affected = @in_order(@shelf.keys_holding(change.placeholder))
  prove every i in 0..affected.size {
    @stores(affected[i]) and affected[i].key.holds(change.placeholder)
  }

  // If the confirmed record is deleted, it's the only one that moves. Otherwise none is deleted.
  spec is_deletion = @is_deleted(change.placeholder.key())
  prove every i in 0..affected.size { affected[i].is_deleted() == is_deletion } by {
    deleted_moves_alone(self, affected[i], change.placeholder)
  }

  for at, record in affected {
    invariant @can_carry_out(plan, change)
    invariant every _, each in plan.replacements { each.is_deleted() == is_deletion }
    invariant every key, each in plan.replacements { @brings(each.creation, key, change.permanent) }
    invariant @has_merged(plan.replacements, change.permanent)
    invariant every i in 0..at { @is_carried(affected[i], plan, change) }
    invariant every key, _ in plan.replacements {
      any i in 0..at { key.is_rewrite_of(affected[i].key, change.permanent) }
    }

    invariant every key, each in plan.replacements {
      if each.revision > @last_revision { @collide_at(key, change.permanent) }
    }

    plan.put(@replacement(record, plan, change))
  }

  plan
}

// The record with its keys rewritten, and merged with any other that has its new key so far.
fn Records.replacement<T: Owned + Copy + Equal>(
  self,
  record: Record<T>,
  plan: Plan<T>,
  change: Change,
) -> Record<T> fails Refusal {
  proved require @can_carry_out(plan, change) and @can_move_next(record, plan, change)

  claim if fails refusal { refusal == :exhausted or @faults_merge(refusal) }
  claim if succeeds {
    @can_store(result, change)
      and result.revision <= Size.largest()
      and @brings(result.creation, result.key, change.permanent)
      and result.is_deleted() == record.is_deleted()
      and (result.key.is_permanent() or not result.is_deleted())
  }

  // It continues this record, and each other that has come to its key.
  claim if succeeds { result.continues(record, change.permanent, @last_revision) }
  claim if succeeds and @shelf.records.get(result.key) is some(before) {
    result.continues(before, change.permanent, @last_revision)
  }

  claim if succeeds and plan.replacements.get(result.key) is some(earlier) {
    every _, before in @shelf.records {
      if earlier.continues(before, change.permanent, @last_revision) {
        result.continues(before, change.permanent, @last_revision)
      }
    }
  }

  claim if succeeds
      and not plan.replacements.has(result.key)
      and @shelf.records.get(result.key) is some(before) {
    @is_merge_of(result, record, before, change.permanent)
  }

  // Only a collision leads to a merge, or to a refusal.
  claim if succeeds and result.revision > @last_revision {
    plan.replacements.has(result.key) or @collide_at(result.key, change.permanent)
  }

  claim if fails {
    any key: RecordKey {
      key.is_rewrite_of(record.key, change.permanent)
        and (plan.replacements.has(key) or @collide_at(key, change.permanent))
    }
  }

  var moved = record.rewritten(change.permanent)
  if record.key == change.placeholder.key() { moved.creation = :accepted }
  proof record_arrives(self, record, moved, plan, change)

  resident = plan.replacements.get(moved.key) else @shelf.records.get(moved.key) else return moved
  if plan.last_revision == Size.largest() { fail :exhausted }

  // The record that's already there may mention the placeholder too.
  loaded = resident.rewritten(change.permanent)
  spec first = moved
  spec second = loaded
  after = @merged(moved, loaded, plan.last_revision + 1, change)
  proof merge_continues_halves(self, after, record, resident, first, second, change)
  after
}

// Makes one record of two whose keys are rewritten. It gets a new revision, so that a send of
// either half isn't taken for a send of it.
fn Records.merged<T: Owned + Copy + Equal>(
  self,
  take local: Record<T>,
  take loaded: Record<T>,
  revision: Int,
  change: Change,
) -> Record<T> fails Refusal {
  proved require local.is_sound(revision) and loaded.is_sound(revision)
  proved require @can_store(loaded, change)
  proved require if local.is_deleted() {
    local.creation == :accepted and loaded.key.is_permanent() and loaded.content.is_permanent()
  }

  claim if fails refusal { @faults_merge(refusal) }
  claim if succeeds { result.revision == revision and @can_store(result, change) }
  claim if succeeds { @joins(result, old local, old loaded, change.permanent) }

  kept = if local.is_deleted() { copy loaded.content } else { @admit_merge(local, loaded) }
  content = kept.rewritten(change.permanent)

  // The server may hold either half, so there's nothing to send only if both are the same as this.
  has_changes = not (local.is_sent_as(content) and loaded.is_sent_as(content))
  var joined = Record {
    key: loaded.key,
    content: kept,
    creation: records.merged_creation(local.creation, loaded.creation),
    has_changes,
    revision,
  }

  if local.is_deleted() {
    joined.deletion = Deletion { revision, is_rejected: loaded.is_rejected() }
  }

  // It remembers the halves' references that differ from those that the app's function returned, so
  // it only takes the rewritten content after that.
  joined.inherit(local)
  joined.inherit(loaded)
  spec before = joined
  joined.content = content
  proof merge_keeps_targets(old local, before, joined, change)
  proof merge_keeps_targets(old loaded, before, joined, change)
  proof merge_can_be_stored(self, old local, old loaded, before.content, joined, change)
  joined
}
