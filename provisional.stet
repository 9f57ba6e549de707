// A collection whose new records get provisional keys, and later permanent ones. Every reference
// and compound key that mentions a provisional key follows it.
//
// A call that's refused changes nothing.

pub module

// This file has the public calls, and these have the helpers that do their work.
part admission, clashes, confirmation, deletion, lookup, sending, storing

// The words that claims use are in terms/, and lemmas are in proofs/. Neither is built into a
// program.
part terms/admission, terms/collection, terms/confirmation, terms/deletion, terms/sending
part proofs/admission, proofs/confirmation, proofs/deletion, proofs/merging, proofs/sending

import ./keys
import ./record as records
import ./shelf { Shelf }
import ./snapshot as snapshots

pub type RecordKey = keys.RecordKey
pub type Part = keys.Part
pub type Placeholder = keys.Placeholder
pub type Content<T> = records.Content<T>
pub type Creation = records.Creation
pub type Deletion = records.Deletion
pub type Record<T> = records.Record<T>
pub type Snapshot<T> = snapshots.Snapshot<T>
pub type Damaged = snapshots.Damaged

pub type Refusal =
  | not_found(RecordKey)
  | already_exists(RecordKey)
  | no_parts(RecordKey)
  | unknown_provisional(RecordKey)
  | not_permanent(RecordKey)
  | not_provisional(RecordKey)
  | wrong_kind(RecordKey)
  | already_confirmed(RecordKey)  // This holds the key that it was first confirmed as.
  | not_confirmed(RecordKey)
  | rejected(RecordKey)
  | already_created(RecordKey)
  | still_needed(RecordKey)  // This holds the key of a record that needs it.
  | exhausted
  | clash(RecordKey)  // This holds the key that two records would share.
  | deleted(RecordKey)

pub Refusal is Shown {
  fn text(self) -> Text {
    match self {
      :not_found(key) => "there's no record {key}"
      :already_exists(key) => "there's already a record {key}"
      :no_parts(key) => "a key of kind {key.kind} has no parts"
      :unknown_provisional(key) => "{key} was retired, removed or never issued"
      :not_permanent(key) => "{key} isn't a permanent key"
      :not_provisional(key) => "{key} isn't a provisional key"
      :wrong_kind(key) => "{key} isn't of the same kind as the provisional key"
      :already_confirmed(key) => "the key was already confirmed as {key}"
      :not_confirmed(key) => "{key} hasn't been confirmed"
      :rejected(key) => "the creation of {key} was rejected"
      :already_created(key) => "the server already has {key}"
      :still_needed(key) => "{key} depends on a record that would be removed"
      :exhausted => "the collection has run out of keys or revisions"
      :clash(key) => "two records that can't be merged would both have the key {key}"
      :deleted(key) => "{key} is deleted"
    }
  }
}

pub type Records<T: Owned + Copy> {
  shelf: Shelf<T>,
  // The permanent key of each provisional key that's confirmed and not yet retired.
  confirmed: Map<Placeholder, RecordKey> = Map(),
  last_serial: Size = 0,
  last_revision: Size = 0,
  merge: fn(Record<T>, Record<T>) -> Content<T>,
}
  // No record counts as sent while it mentions a key that the server can't know.
  claim every _, record in @shelf.records { record.is_sound(@last_revision) }
  // No record is ever left with a key that was confirmed, or with one that nothing could confirm.
  claim every _, record in @shelf.records { @holds_only_pending(record) }
  // A deleted record can always go, without taking away a provisional key that another mentions.
  claim every _, record in @shelf.records { @avoids_deleted(record) }
  claim every placeholder, key in @confirmed {
    key.can_replace(placeholder) and placeholder.serial <= @last_serial
  }
  claim every pub method {
    if fails { identical(self, old self) }
  }
  claim every pub method {
    @last_serial >= old @last_serial and @last_revision >= old @last_revision
  }
  claim every pub method except [retire] {
    every placeholder, key in old @confirmed { @confirmed.get(placeholder) == key }
  }
  claim every pub method except [confirm] {
    every placeholder, _ in @confirmed { (old @confirmed).has(placeholder) }
  }
  // Each of these five says exactly which records it lets go.
  claim every pub method except [clear_synced, delete, mark_sent, reject, remove] {
    every key, _ in old @shelf.records {
      if key.is_permanent() { @shelf.records.has(key) }
    }
  }
  // No record is dropped, and its content never changes without a new revision. `confirm` has
  // a claim of its own, which follows the records to their new keys.
  claim every pub method except [clear_synced, confirm, delete, mark_sent, reject, remove] {
    every key, before in old @shelf.records {
      @shelf.records.get(key) is some(after)
        and (after.revision > old @last_revision
          or (after.revision == before.revision and identical(after.content, before.content)))
    }
  }
  // Whatever key found unsent changes, or a deleted record, still does.
  claim every pub method except [delete, mark_sent, reject, remove, retire] {
    every each: RecordKey { @keeps_changes(old self, each) }
  }
  // Only `mark_sent` takes changes for sent.
  claim every pub method except [confirm, mark_sent] {
    every key, before in old @shelf.records {
      if before.has_changes and @shelf.records.get(key) is some(after) { after.has_changes }
    }
  }
  // Only `retry` ends a creation's rejection. `confirm` claims the same of the records' new keys.
  claim every pub method except [confirm, retry] {
    every key, before in old @shelf.records {
      if before.creation == :rejected and @shelf.records.get(key) is some(after) {
        after.creation == :rejected
      }
    }
  }
  // While a record has to be sent, it forgets no permanent key that it referred to.
  claim every pub method except [confirm] {
    every key, before in old @shelf.records {
      if @shelf.records.get(key) is some(after) and after.has_changes {
        after.keeps_targets_of(before)
      }
    }
  }

// A record as it was when it was listed as ready. Only `ready` makes one, so nothing else can be
// marked as sent.
pub type Outgoing<T> { pub readonly record: Record<T> }
  claim @record.can_travel()

// When two records turn out to be the same one, merge(local, loaded) gives the content to keep.
pub fn Records.new(take merge: fn(Record<T>, Record<T>) -> Content<T>) -> Records<T> {
  Records { shelf: Shelf.new(), merge }
}

// All that the collection knows, to be saved as JSON or bytes.
pub fn Records.snapshot(self) -> Snapshot<T> {
  claim result.is_valid() and @is_saved_as(result)

  Snapshot {
    records: @all(),
    confirmed: copy @confirmed,
    last_serial: @last_serial,
    last_revision: @last_revision,
  }
}

pub fn Records.restore(
  take saved: Snapshot<T>,
  take merge: fn(Record<T>, Record<T>) -> Content<T>,
) -> Records<T> fails Damaged {
  claim succeeds == (old saved).is_valid()
  claim if succeeds { result.is_saved_as(old saved) }

  saved.check()
  Snapshot { records: stored, confirmed, last_serial, last_revision } = take saved
  Records { shelf: Shelf.of(stored), confirmed, last_serial, last_revision, merge }
}

// The key as it is now, with each confirmed key in it replaced by the permanent one.
pub fn Records.resolve(self, key: RecordKey) -> RecordKey {
  claim result.is_rewrite_of(key, @confirmed)
  claim every placeholder: Placeholder {
    result.holds(placeholder) == (key.holds(placeholder) and not @confirmed.has(placeholder))
  }

  key.rewritten(@confirmed)
}

// Like every other call, this accepts a confirmed key in place of the permanent one, until it's
// retired.
pub fn Records.get(self, key: RecordKey) -> read Record<T>? { @shelf.records.get(@resolve(key)) }

// Every record, with the most recently changed last. The other lists have the same order.
pub fn Records.all(self) -> List<Record<T>> {
  claim @lists(result, _ => true)

  @select(_ => true)
}

// The other records that refer to this key, or that hold this provisional key inside a compound
// one.
pub fn Records.referrers(self, key: RecordKey) -> List<Record<T>> {
  claim @lists(result, record => record.key != @resolve(key) and record.names(@resolve(key)))

  current = @resolve(key)
  @in_order(@shelf.mentioning(current).filter(each => each != current))
}

// Adds a record whose key the server will assign, and returns its provisional key.
pub fn Records.create(edit self, kind: Str, take content: Content<T>) -> RecordKey fails Refusal {
  claim if succeeds {
    result.kind == kind
      and result.placeholder() is some(own)
      and old @last_serial < own.serial <= @last_serial
  }

  claim succeeds
    == ((old self).knows_all(old content)
      and (old self).is_all_live(old content)
      and (old self).has_room())
  claim if succeeds {
    not (old @shelf.records).has(result)
      and @has_stored(old self, result, old content, :unsent, has_changes: true, deletion: none)
  }

  claim if fails refusal { refusal == :exhausted or @faults_edit(refusal, old content) }

  @check_room()
  admitted = @admit_edit(content)
  @last_serial += 1
  key = Placeholder { kind, serial: @last_serial }.key()
  @store(key, admitted, :unsent, has_changes: true)
  key
}

// Adds a new record whose key the app chooses, such as one that's built from a provisional key.
pub fn Records.add(edit self, key: RecordKey, take content: Content<T>) fails Refusal {
  spec place = (old self).resolve(key)

  claim succeeds
    == ((old self).knows(key)
      and (old self).is_live(key)
      and (old self).knows_all(old content)
      and (old self).is_all_live(old content)
      and (old self).has_room()
      and not (old @shelf.records).has(place))
  claim if succeeds {
    @has_stored(old self, place, old content, :unsent, has_changes: true, deletion: none)
  }

  claim if fails :already_exists(held) {
    held == place and @shelf.records.has(held) and not @is_deleted(held)
  } else if fails :deleted(held) {
    @reaches_deleted(key, held) or @faults_edit(:deleted(held), old content)
  } else if fails refusal {
    refusal == :exhausted or @faults_key(refusal, key) or @faults_content(refusal, old content)
  }

  @check_room()
  current = @admit(key)
  proof rewrite_reaches_the_same(self, key, current)
  @check_live(current)
  if @shelf.records.has(current) { fail :already_exists(current) }
  @store(current, @admit_edit(content), :unsent, has_changes: true)
}

// Replaces a record's content, which then has to be sent.
pub fn Records.update(edit self, key: RecordKey, take content: Content<T>) fails Refusal {
  claim succeeds
    == ((old self).get(key) is some(before)
      and not before.is_deleted()
      and (old self).knows_all(old content)
      and (old self).is_all_live(old content)
      and (old self).has_room())
  claim if succeeds and (old self).get(key) is some(before) {
    @has_stored(
      old self,
      before.key,
      old content,
      before.creation,
      has_changes: true,
      deletion: none,
    )
  }

  claim if fails :not_found(held) {
    held == key and @get(key) is none
  } else if fails :deleted(held) {
    (held == @resolve(key) and @is_deleted(held)) or @faults_edit(:deleted(held), old content)
  } else if fails refusal {
    refusal == :exhausted or @faults_content(refusal, old content)
  }

  @check_room()
  record = @find(key)
  if record.is_deleted() { fail :deleted(record.key) }
  @store(record.key, @admit_edit(content), record.creation, has_changes: true)
}

// Marks records as deleted, which then has to be sent in place of any edits. One that the server
// can't have goes at once. A record can only be deleted together with its live referrers.
pub fn Records.delete(edit self, unwanted: [RecordKey]) fails Refusal {
  claim if succeeds {
    every key: RecordKey {
      if not (old self).is_to_delete(key, unwanted) {
        identical(@shelf.records.get(key), (old @shelf.records).get(key))
      } else {
        (old @shelf.records).get(key) is some(before)
          and if before.creation == :rejected or not (key.is_permanent() or key.is_provisional()) {
            not @shelf.records.has(key)
          } else {
            @shelf.records.get(key) is some(after)
              and after.is_deletion_of(before)
              and after.revision > old @last_revision
          }
      }
    }
  }

  // No live record is left referring to one that this call deleted.
  claim if succeeds {
    every _, record in @shelf.records {
      every key: RecordKey {
        if (old self).is_to_delete(key, unwanted) and record.names(key) { record.is_deleted() }
      }
    }
  }

  claim if fails refusal {
    match refusal {
      :not_found(held) => unwanted.has(held) and @get(held) is none
      :still_needed(held) => @shelf.records.get(held) is some(referrer)
        and not referrer.is_deleted()
        and not @is_to_delete(held, unwanted)
        and any key: RecordKey { @is_to_delete(key, unwanted) and referrer.names(key) }
      :exhausted => @last_revision + unwanted.size > 1 << 56
      else => false
    }
  }

  claim every key: RecordKey {
    (old self).goes_by_delete(key, unwanted) or @keeps_changes(old self, key)
  }

  var going = @find_keys(unwanted)
  going.retain(key => not @is_deleted(key))
  @check_unreferenced(going)
  in_order = going.keys()
  plan = @plan_deletion(in_order)
  prove every key: RecordKey { in_order.has(key) == @is_to_delete(key, unwanted) }
  prove every key, after in plan.replacements {
    after.is_sound(plan.last_revision)
      and after.key == key
      and after.is_deleted()
      and after.holds_only_itself()
      and after.keeps_targets_of(@shelf.records[key])
  } by {
    deletion_is_sound(@shelf.records[key], after, plan.last_revision)
  }

  prove every key, record in @shelf.records {
    every own: Placeholder {
      if record.holds(own) and in_order.has(own.key()) { in_order.has(key) }
    }
  } by {
    prove not @is_kept_by(own.key(), key, going)
  }

  @last_revision = plan.last_revision
  @shelf.exchange(in_order, plan.replacements)
  prove every referrer, record in @shelf.records {
    every key: RecordKey {
      if going.has(key) and record.names(key) { record.is_deleted() }
    }
  } by {
    prove not (old self).is_kept_by(key, referrer, going)
  }

  prove every key: RecordKey {
    (old self).goes_by_delete(key, unwanted) or @keeps_changes(old self, key)
  } by {
    changes_stay_in_place(old self, self, key)
  }
}

// Stores a record that came from the server. It's merged with a local one that has unsent changes,
// and replaces one that has none. A deleted record takes the loaded content, and stays deleted. A
// rejected creation may be another record than the server's, so it has to be retried or removed.
pub fn Records.load(edit self, key: RecordKey, take content: Content<T>) fails Refusal {
  spec place = (old self).resolve(key)

  // Only a merge, or a rejected creation under its key, can get a good record refused.
  claim if (old self).has_room()
      and (old self).is_settled(key)
      and (every _, target in (old content).references { (old self).is_settled(target) }) {
    succeeds
      or ((old self).get(key) is some(local) and local.has_changes and not local.is_deleted())
  } else {
    fails
  }

  // Unsent changes are only ever replaced by what the app's own function makes of them.
  claim if succeeds {
    if (old self).get(key) is some(local) and local.is_deleted() {
      @has_stored(
        old self,
        place,
        old content,
        :accepted,
        has_changes: true,
        deletion: local.deletion,
      )
    } else if (old self).get(key) is some(local) and local.has_changes {
      any theirs: Record<T> {
        theirs.key == place
          and theirs.creation == :accepted
          and not theirs.has_changes
          and theirs.content.is_rewrite_of(old content, @confirmed)
          and @has_stored(
            old self,
            place,
            @merge(local, theirs),
            :accepted,
            has_changes: true,
            deletion: none,
          )
      }
    } else {
      @has_stored(old self, place, old content, :accepted, has_changes: false, deletion: none)
    }
  }

  // Whatever a merge leaves out, the record remembers what the server's copy refers to.
  claim if succeeds {
    @shelf.records.get(place) is some(after) and every _, given in (old content).references {
      any target: RecordKey {
        target.is_rewrite_of(given, @confirmed) and after.may_refer_to(target)
      }
    }
  }

  claim if fails :rejected(held) {
    held == place and @creation_of(held) == :rejected
  } else if fails refusal {
    refusal == :exhausted
      or @faults_loaded(refusal, key, old content)
      or (@faults_merge(refusal) and @creation_of(place) != :rejected)
  }

  loaded = @admit_loaded(key, content)
  if @creation_of(loaded.key) == :rejected { fail :rejected(loaded.key) }
  if @shelf.records.get(loaded.key) is some(local) and local.has_changes {
    if local.is_deleted() {
      @store(loaded.key, loaded.content, :accepted, has_changes: true, deletion: local.deletion)
    } else {
      spec proposed = @merge(local, loaded)
      kept = @admit_merge(local, loaded)
      @store(loaded.key, kept, :accepted, has_changes: true, merged_with: loaded)

      // This step keeps the proof quick.
      prove @has_stored(old self, place, proposed, :accepted, has_changes: true, deletion: none)
    }
  } else {
    @store(loaded.key, loaded.content, :accepted, has_changes: false)
  }
}

// Gives a provisional key its permanent one, and rewrites every reference and compound key that
// mentions it. It's harmless to repeat a confirmation, until the key is retired.
//
// Records that end up with the same key are merged, and the result has to be sent unless both were
// sent and are the same as it. If the server lacks two of them, that's refused as a clash, unless
// the confirmed record is itself merged. So is merging a deleted record with a live one, unless
// that has the permanent key and no changes. Failing those, merging a rejected creation with a
// record that the server has is refused as rejected.
pub fn Records.confirm<T: Owned + Copy + Equal>(
  edit self,
  provisional: RecordKey,
  permanent: RecordKey,
) fails Refusal {
  claim if provisional.placeholder() is some(own) and (old @confirmed).get(own) is some(earlier) {
    identical(self, old self) and if (old self).resolve(permanent) != earlier { fails }
  }

  claim if provisional.placeholder() is some(own) and (old @confirmed).get(own) == permanent {
    succeeds
  }

  claim if succeeds { @resolve(provisional) == (old self).resolve(permanent) }
  claim if succeeds and permanent.is_permanent() and not (old self).is_confirmed(provisional) {
    @leads_to(provisional, permanent)
  }

  claim if succeeds and provisional.placeholder() is some(own) and not (old @confirmed).has(own) {
    (old self).has_merged_for(self, own)
      and every _, record in @shelf.records { not record.holds(own) }
  }

  claim if succeeds and not (old self).is_confirmed(provisional) { @is_rewrite_of(old self) }

  // The server may hold any of the records that came to have one key. So the result counts as sent
  // only if each of them did and is the same as it, and it forgets none of their references. A
  // rejected creation stays rejected, whatever it's merged with.
  claim if succeeds and not (old self).is_confirmed(provisional) { @keeps_halves_of(old self) }

  // Two records that the server lacks stay apart, unless the confirmed record is itself merged.
  claim if succeeds
      and not (old self).is_confirmed(provisional)
      and not (old @shelf.records).has((old self).resolve(permanent)) {
    every shared: RecordKey { not (old self).clash_at(shared, @confirmed) }
  }

  // So do a deleted record and a live one, unless that has the key already and has no changes.
  claim if succeeds and not (old self).is_confirmed(provisional) {
    every shared: RecordKey { not (old self).deletion_clash_at(shared, @confirmed) }
  }

  claim if fails refusal {
    match refusal {
      :not_provisional(held) => held == provisional and not held.is_provisional()
      :not_permanent(held) => held == @resolve(permanent) and not held.is_permanent()
      :wrong_kind(held) => held == @resolve(permanent) and held.kind != provisional.kind
      :already_confirmed(held) => @is_confirmed(provisional) and held == @resolve(provisional)
      :rejected(held) if held == provisional => @creation_of(held) == :rejected
      :rejected(_) | :clash(_) => provisional.placeholder() is some(own)
        and @faults_collision(refusal, own, @resolve(permanent))
      :exhausted => true
      else => @faults_key(refusal, provisional)
        or @faults_key(refusal, permanent)
        or @faults_merge(refusal)
    }
  }

  // Only a merge can get a good confirmation refused.
  claim if fails
      and provisional.placeholder() is some(own)
      and permanent.can_replace(own)
      and (old @shelf.records).get(provisional) is some(record)
      and record.creation != :rejected {
    @has_collision(own, permanent)
  }

  placeholder = provisional.placeholder() else fail :not_provisional(provisional)
  key = @admit(permanent)
  if not key.is_permanent() { fail :not_permanent(key) }
  if key.kind != provisional.kind { fail :wrong_kind(key) }
  if @confirmed.get(placeholder) is some(earlier) {
    if earlier != key { fail :already_confirmed(earlier) }
    return
  }

  record = @shelf.records.get(provisional) else fail :unknown_provisional(provisional)
  if record.creation == :rejected { fail :rejected(provisional) }
  prove key == @resolve(permanent)
  @make_permanent(placeholder, key)
  prove every each: RecordKey { @keeps_changes(old self, each) } by {
    changes_are_kept(old self, self, each)
  }
}

// Forgets a confirmed key, so that it no longer finds its record, and nor does a key built from it.
pub fn Records.retire(edit self, provisional: RecordKey) fails Refusal {
  claim if succeeds { @get(provisional) is none }
  claim every key: RecordKey {
    if not key.is_built_from(provisional) { @keeps_changes(old self, key) }
  }

  claim identical(@shelf, old @shelf) and if (old self).is_confirmed(provisional) { succeeds }
  claim every other, key in old @confirmed {
    other.key() == provisional or @confirmed.get(other) == key
  }

  claim if fails refusal {
    refusal
      == if provisional.is_provisional() {
        :not_confirmed(provisional)
      } else {
        :not_provisional(provisional)
      }
  }

  placeholder = provisional.placeholder() else fail :not_provisional(provisional)
  if @shelf.records.has(provisional) { fail :not_confirmed(provisional) }
  @confirmed.swap_remove(placeholder)
  prove every key: RecordKey {
    if not key.holds(placeholder) { @keeps_changes(old self, key) }
  } by {
    keys.rewrites_agree(key, old @confirmed, @confirmed)
  }
}

// The records whose changes can be sent now. None depends on another, so they can go in any order.
// A record stays on this list until it's marked as sent. If it's deleted, send its deletion.
pub fn Records.ready(self) -> List<Outgoing<T>> {
  claim every outgoing in result {
    every _, target in outgoing.record.content.references {
      every part in target.parts { part is not :placeholder(_) }
    }
  }

  claim every outgoing in result {
    outgoing.record.key.is_permanent() or outgoing.record.key.is_provisional()
  }

  claim every outgoing in result { @stores(outgoing.record) and @can_send(outgoing.record) }
  claim every key, record in @shelf.records {
    if @can_send(record) {
      any outgoing in result { outgoing.record.key == key }
    }
  }

  claim result.all_distinct(outgoing => outgoing.record.key)

  // A deletion is only sent if the server has the record, and no other may refer to it there.
  claim every outgoing in result {
    if outgoing.record.is_deleted() {
      outgoing.record.creation == :accepted
        and outgoing.record.key.is_permanent()
        and every key, other in @shelf.records {
          if other.may_refer_to(outgoing.record.key) {
            key == outgoing.record.key or other.creation == :rejected
          }
        }
    }
  }

  // Nothing that's rejected or stranded is sent.
  claim every outgoing in result { not @is_blocked(outgoing.record.key) } by {
    ready_is_not_blocked(self, outgoing.record)
  }

  // A new record, or an edit to one of the server's, isn't held back if all that it refers to is on
  // the server.
  claim every key, record in @shelf.records {
    if record.has_changes
        and not record.is_deleted()
        and record.creation != :rejected
        and (key.is_permanent() or (key.is_provisional() and record.creation == :unsent))
        and every _, target in record.content.references {
          target.is_permanent() and not @is_only_local(target)
        } {
      any outgoing in result { outgoing.record.key == key }
    }
  }

  held_back = @held_back()
  @select(record => @is_ready(record, held_back)).map(record => Outgoing { record })
}

// The records whose changes have to wait for a key to be confirmed or another record to be sent,
// and those that were sent and await their own key. A stranded record is left out.
pub fn Records.waiting(self) -> List<Record<T>> {
  claim terminates
  claim @lists(
    result,
    record => (record.has_changes or not record.key.is_permanent())
      and not @can_send(record)
      and not @is_blocked(record.key),
  )

  blocked = @rejected_and_stranded()
  held_back = @held_back()
  @select(
    record => not record.is_synced()
      and not @is_ready(record, held_back)
      and not blocked.has(record.key)
  )
}

// Notes that the server has accepted a record. If the record has changed since it was listed, those
// changes still have to be sent. If what was accepted is its deletion, the record goes.
pub fn Records.mark_sent<T: Owned + Copy + Equal>(edit self, sent: Outgoing<T>) fails Refusal {
  // Only what was sent is taken for sent, wherever the Outgoing came from. A value that holds a NaN
  // isn't even equal to itself, so it's left out.
  claim every key, after in @shelf.records {
    if (old @shelf.records).get(key) is some(before)
        and before.has_changes
        and not after.has_changes {
      after.content.references == sent.record.content.references
        and (after.content.value == sent.record.content.value
          or after.content.value != after.content.value)
    }
  }

  // A later edit is never taken for sent.
  claim if (old self).get(sent.record.key) is some(before)
      and before.revision != sent.record.revision
      and not before.shares_deletion(sent.record) {
    @get(sent.record.key) is some(after)
      and after.has_changes == before.has_changes
      and identical(after.content, before.content)
  }

  claim succeeds
    == ((old self).get(sent.record.key) is some(before) and before.creation != :rejected)
  claim if succeeds and (old self).get(sent.record.key) is some(before) {
    if before.shares_deletion(sent.record) {
      @lacks_only(old self, before.key)
    } else if sent.record.is_deleted() {
      identical(self, old self)
    } else {
      @differs_only_at(old self, before.key)
        and @shelf.records.get(before.key) is some(after)
        and after.is_acceptance_of(
          before,
          has_changes: before.has_changes
            and (before.is_deleted()
              or before.revision != sent.record.revision
              or not before.content.matches(sent.record.content)),
        )
    }
  }

  claim every key: RecordKey {
    if (old self).finds_deleted(key) { @finds_deleted(key) or (old self).goes_by_mark(key, sent) }
  }

  claim every key: RecordKey {
    every since: Int {
      if sent.record.revision <= since and (old self).has_changes_since(key, since) {
        @has_changes_since(key, since) or (old self).goes_by_mark(key, sent)
      }
    }
  }

  claim if fails refusal {
    refusal
      == if @get(sent.record.key) is some(found) {
        :rejected(found.key)
      } else {
        :not_found(sent.record.key)
      }
  }

  record = @find(sent.record.key)
  if record.creation == :rejected { fail :rejected(record.key) }

  if sent.record.deletion is some(deletion) {
    if record.deletion?.revision == deletion.revision { _ = @shelf.remove(record.key) }
    return
  }

  // Revisions repeat after an older snapshot is restored, so the content has to match too.
  is_same = record.revision == sent.record.revision and record.content.matches(sent.record.content)
  has_changes = record.is_deleted() or (record.has_changes and not is_same)
  @shelf.accept(record.key, has_changes)
}

// Notes that the server won't create a record, or won't delete one that it has. The record is kept,
// to be retried or removed. But a deleted record goes if it's the creation that was rejected.
pub fn Records.reject(edit self, key: RecordKey) fails Refusal {
  claim succeeds
    == ((old self).get(key) is some(before)
      and (before.creation != :accepted or before.key.is_provisional() or before.is_deleted()))
  claim if succeeds and (old self).get(key) is some(before) {
    if before.deletion is some(deletion) {
      if before.creation == :accepted and before.key.is_permanent() {
        @differs_only_by(old self, Record {
          ..before,
          deletion: Deletion { ..deletion, is_rejected: true },
        })
      } else {
        @lacks_only(old self, before.key)
      }
    } else {
      @differs_only_by(old self, Record { ..before, creation: :rejected, has_changes: true })
    }
  }

  claim every each: RecordKey {
    (old self).goes_by_reject(each, key) or @keeps_changes(old self, each)
  }

  claim if fails refusal {
    refusal == if @get(key) is some(found) { :already_created(found.key) } else { :not_found(key) }
  }

  record = @find(key)
  match (record.deletion, record.is_created()) {
    (none, true) => fail :already_created(record.key)
    (none, false) => @shelf.put(Record { ..record, creation: :rejected, has_changes: true })
    (some(deletion), true) =>
      @shelf.put(Record { ..record, deletion: Deletion { ..deletion, is_rejected: true } })
    (some(_), false) => _ = @shelf.remove(record.key)
  }
}

// Lets a rejected record be sent again, which frees the records that it stranded.
pub fn Records.retry(edit self, key: RecordKey) fails Refusal {
  claim succeeds == ((old self).get(key) is not none)
  claim if fails refusal { refusal == :not_found(key) }
  claim if (old self).get(key) is some(before) and before.creation == :rejected {
    @differs_only_by(old self, Record { ..before, creation: :unsent })
  } else if (old self).get(key) is some(before)
      and before.deletion is some(deletion)
      and deletion.is_rejected {
    @differs_only_by(old self, Record {
      ..before,
      deletion: Deletion { ..deletion, is_rejected: false },
    })
  } else {
    identical(self, old self)
  }

  record = @find(key)
  if record.creation == :rejected {
    @shelf.put(Record { ..record, creation: :unsent })
  } else if record.deletion is some(deletion) and deletion.is_rejected {
    @shelf.put(Record { ..record, deletion: Deletion { ..deletion, is_rejected: false } })
  }
}

pub fn Records.rejected(self) -> List<Record<T>> {
  claim @lists(
    result,
    record => record.creation == :rejected or record.deletion?.is_rejected == true,
  )

  @select(record => record.is_rejected())
}

// The records whose changes can't be sent because they depend on a rejected record, directly or
// through other new records, and the deletions that wait for one of those or a rejected deletion.
pub fn Records.stranded(self) -> List<Record<T>> {
  claim terminates
  claim @lists(result, record => not record.is_rejected() and @is_blocked(record.key))
  claim every record in result { record.has_changes }

  blocked = @rejected_and_stranded()
  @select(record => not record.is_rejected() and blocked.has(record.key))
}

// Forgets records, along with any unsent changes or deletions. It doesn't ask the server to delete
// them. A record that isn't created yet can only go together with the records that depend on it.
pub fn Records.remove(edit self, unwanted: [RecordKey]) fails Refusal {
  claim if succeeds {
    every key: RecordKey {
      if any each in unwanted { key.is_rewrite_of(each, @confirmed) } {
        not @shelf.records.has(key)
      } else {
        identical(@shelf.records.get(key), (old @shelf.records).get(key))
      }
    }
  }

  // It's only refused if a record isn't there, or is new and needed by one that would stay.
  claim if fails {
    any each in unwanted {
      every key, gone in @shelf.records {
        if key.is_rewrite_of(each, @confirmed) {
          (gone.creation != :accepted or key.is_provisional())
            and any other, record in @shelf.records {
              record.has_changes
                and record.names(key)
                and every given in unwanted { not other.is_rewrite_of(given, @confirmed) }
            }
        }
      }
    }
  }

  claim if fails :still_needed(held) {
    (every each in unwanted { not held.is_rewrite_of(each, @confirmed) })
      and any key, _ in @shelf.records {
        @needs(held, key) and any each in unwanted { key.is_rewrite_of(each, @confirmed) }
      }
  } else if fails refusal {
    refusal is :not_found(held) and unwanted.has(held) and @get(held) is none
  }

  claim every key: RecordKey { @is_among(key, unwanted) or @keeps_changes(old self, key) }

  // Nothing is left waiting for a record that's gone.
  claim every key, _ in @shelf.records {
    every cause: RecordKey {
      if (old self).waits_for(key, cause) { @shelf.records.has(cause) }
    }
  }

  going = @find_keys(unwanted)
  for key in going {
    invariant every done in going { _rest.has(done) or @can_go(done, going) }

    @check_unneeded(key, going)
  }

  prove every key, record in @shelf.records {
    every own: Placeholder {
      if record.holds(own) and key != own.key() { record.names(own.key()) and record.has_changes }
    }
  }

  @shelf.exchange(going.keys(), Map())
}

// Forgets the synced records of these kinds, without telling the server, and returns their keys in
// the order of the other lists. A record stays if a deletion waits for it, or if a provisional key
// that isn't retired was confirmed as its key.
pub fn Records.clear_synced(edit self, kinds: [Text]) -> List<RecordKey> {
  claim every key: RecordKey { result.has(key) == (old self).is_to_clear(key, kinds) }
  claim result.all_distinct(key => key)
  claim @lacks_just(old self, result)

  // What can be sent, and what a rejection holds up, stay the same.
  claim every _, record in @shelf.records { @can_send(record) == (old self).can_send(record) }
  claim every key: RecordKey { @is_blocked(key) == (old self).is_blocked(key) }

  // No unsent work is lost, and every provisional key that found a record still finds it.
  claim every _, record in old @shelf.records {
    if record.has_changes or record.creation != :accepted or record.key.is_provisional() {
      @stores(record)
    }
  }

  claim every _, key in @confirmed { @shelf.records.has(key) == (old @shelf.records).has(key) }

  unwanted = Set.of(kinds)
  unretired = Set.of(@confirmed.values())
  var going = List<RecordKey>()
  for key, record in @shelf.records {
    invariant every each: RecordKey {
      going.has(each) == (@is_to_clear(each, kinds) and not _rest.has(each))
    }

    invariant going.all_distinct(each => each)

    if not unwanted.has(key.kind) or not record.is_synced() { continue }
    if not unretired.has(key) and @held_back_by(record).is_empty() { going.push(key) }
  }

  going.sort_by_int(key => @shelf.records[key].revision)
  prove every key: RecordKey { going.has(key) == @is_to_clear(key, kinds) }
  prove every own: Placeholder { not going.has(own.key()) }
  @shelf.remove_all(Set.of(going))
  proof clearing_frees_nothing(old self, self, going)
  going
}
