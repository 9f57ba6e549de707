// Holds records by key, with an index of where each key is mentioned. The index lets a confirmation
// visit only the keys and references that it changes.

import ./keys { Placeholder, RecordKey }
import ./record { Record }

// One of a record's references, or with none, the record's own key.
type Place { holder: RecordKey, reference: Text? }

type Mention { target: RecordKey, place: Place }
type Index = Map<RecordKey, Set<Place>>

internal type Shelf<T: Owned + Copy> {
  internal readonly records: Map<RecordKey, Record<T>> = Map(),
  index: Index = Map(),
}
  claim every key, record in @records { record.key == key }
  claim is_indexed(@records, @index)

spec fn is_indexed<T: Owned + Copy>(records: Map<RecordKey, Record<T>>, index: Index) -> Bool {
  every target: RecordKey {
    every place: Place {
      lists(index, target, place)
        == (records.get(place.holder) is some(record) and record.names_in(place.reference, target))
    }
  }
}

spec fn lists(index: Index, target: RecordKey, place: Place) -> Bool {
  index.get(target) is some(places) and places.has(place)
}

internal fn Shelf.new() -> Shelf<T> { Shelf {} }

internal fn Shelf.of(take stored: List<Record<T>>) -> Shelf<T> {
  claim every record in old stored { result.records.has(record.key) }
  claim every _, record in result.records {
    any each in old stored { identical(each, record) }
  }

  var shelf = Shelf<T>.new()
  for at, record in take stored {
    invariant every done in (old stored)[..at] { shelf.records.has(done.key) }
    invariant every _, kept in shelf.records {
      any each in old stored { identical(each, kept) }
    }

    shelf.put(record)
  }

  shelf
}

// The keys of the records that mention the target.
internal fn Shelf.mentioning(self, target: RecordKey) -> List<RecordKey> {
  claim every key: RecordKey {
    result.has(key) == (@records.get(key) is some(record) and record.names(target))
  }

  claim result.all_distinct(key => key)

  places = @places(target)
  prove every holder, record in @records {
    if record.key.is_built_from(target) { places.has(Place { holder, reference: none }) }
  }

  prove every holder, record in @records {
    every name, _ in record.content.references {
      if record.names_in(name, target) { places.has(Place { holder, reference: name }) }
    }
  }

  holders(places)
}

// The keys of the records that have the placeholder in their own key.
internal fn Shelf.keys_holding(self, placeholder: Placeholder) -> List<RecordKey> {
  claim every key: RecordKey {
    result.has(key) == (@records.has(key) and key.holds(placeholder))
  }

  claim result.all_distinct(key => key)

  places = @places(placeholder.key()).filter(place => place.reference is none)
  prove every holder, _ in @records {
    if holder.holds(placeholder) { places.has(Place { holder, reference: none }) }
  }

  holders(places)
}

// Stores a record, in place of any that has its key.
internal fn Shelf.put(edit self, take record: Record<T>) {
  claim identical(@records.get(old record.key), some(old record))
  claim every other: RecordKey {
    other == old record.key or identical(@records.get(other), (old @records).get(other))
  }

  _ = @remove(record.key)
  link(edit @index, mentions_in(record))
  @records[record.key] = record
}

// Notes that the server has a record. Its keys stay as they are, and so does the index.
internal fn Shelf.accept(edit self, key: RecordKey, has_changes: Bool) {
  claim (old @records).get(key) is some(before)
    and @records.get(key) is some(after)
    and after.is_acceptance_of(before, has_changes)
  claim every other: RecordKey {
    other == key or identical(@records.get(other), (old @records).get(other))
  }

  edit record = @records[key]
  record.creation = :accepted
  record.has_changes = has_changes
  if not has_changes { record.former_targets = Set() }
}

internal fn Shelf.remove(edit self, key: RecordKey) -> Record<T>? {
  claim not @records.has(key)
  claim identical(result, (old @records).get(key))
  claim every other: RecordKey {
    other == key or identical(@records.get(other), (old @records).get(other))
  }

  record = @records.swap_remove(key) else return none
  unlink(edit @index, mentions_in(record))
  record
}

// Unlike `remove`, this visits every record, and leaves those that stay in the order they had.
internal fn Shelf.remove_all(edit self, going: Set<RecordKey>) {
  claim every key: RecordKey {
    if going.has(key) {
      not @records.has(key)
    } else {
      identical(@records.get(key), (old @records).get(key))
    }
  }

  for key in going {
    invariant every target: RecordKey {
      every place: Place {
        lists(@index, target, place)
          == (lists(old @index, target, place)
            and (_rest.has(place.holder) or not going.has(place.holder)))
      }
    }

    unlink(edit @index, mentions_in(@records[key]))
  }

  @records.retain((key, _) => not going.has(key))
}

// Removes some records, and then stores others.
internal fn Shelf.exchange(edit self, stale: [RecordKey], fresh: Map<RecordKey, Record<T>>) {
  proved require every key, record in fresh { record.key == key }

  claim every key: RecordKey {
    if fresh.has(key) {
      identical(@records.get(key), fresh.get(key))
    } else if stale.has(key) {
      not @records.has(key)
    } else {
      identical(@records.get(key), (old @records).get(key))
    }
  }

  for at, gone in stale {
    invariant every key: RecordKey {
      if stale[..at].has(key) {
        not @records.has(key)
      } else {
        identical(@records.get(key), (old @records).get(key))
      }
    }

    _ = @remove(gone)
  }

  spec cleared = @records
  for _, record in fresh {
    invariant every key: RecordKey {
      identical(
        @records.get(key),
        if fresh.has(key) and not _rest.has(key) { fresh.get(key) } else { cleared.get(key) },
      )
    }

    @put(record)
  }
}

// Rewrites each reference that holds the placeholder. The rest of its record may be large, so that
// isn't read or copied.
internal fn Shelf.redirect(
  edit self,
  placeholder: Placeholder,
  permanent: Map<Placeholder, RecordKey>,
) {
  proved require every own, _ in permanent { own == placeholder }

  claim every key: RecordKey { @records.has(key) == (old @records).has(key) }
  claim every key, before in old @records {
    @records.get(key) is some(after)
      and after.is_redirect_of(before, permanent)
      and (before.holds(placeholder) or identical(after, before))
  }

  places = @places(placeholder.key())
  for at, place in places {
    invariant every key, before in old @records {
      @records.get(key) is some(after)
        and after.differs_only_in_targets(before)
        and (before.holds(placeholder) or identical(after, before))
    }

    invariant every key: RecordKey {
      every each: Text {
        if (old self).target(key, each) is some(before) {
          @target(key, each) is some(after)
            and if places[..at].has(Place { holder: key, reference: each }) {
              after.is_rewrite_of(before, permanent)
            } else {
              after == before
            }
        }
      }
    }

    name = place.reference else continue
    target = @records[place.holder].content.references[name]
    @set_reference(place.holder, name, target.rewritten(permanent))
  }

  prove every key: RecordKey {
    if not key.holds(placeholder) { key.is_rewrite_of(key, permanent) }
  }

  prove every key: RecordKey {
    every each: Text {
      if (old self).target(key, each) is some(before) {
        @target(key, each) is some(after) and after.is_rewrite_of(before, permanent)
      }
    }
  }
}

spec fn Shelf.target(self, holder: RecordKey, name: Text) -> RecordKey? {
  try (try @records.get(holder)).content.references.get(name)
}

fn Shelf.set_reference(edit self, holder: RecordKey, name: Text, take target: RecordKey) {
  claim @target(holder, name) == old target
  claim every other: Text {
    other == name or @target(holder, other) == (old self).target(holder, other)
  }

  claim (old @records).get(holder) is some(before)
    and @records.get(holder) is some(after)
    and after.differs_only_in_targets(before)
  claim every other: RecordKey {
    other == holder or identical(@records.get(other), (old @records).get(other))
  }

  edit current = @records[holder].content.references[name]
  unlink(edit @index, mentions_in_reference(holder, name, current))
  link(edit @index, mentions_in_reference(holder, name, target))
  current = target
}

fn Shelf.places(self, target: RecordKey) -> List<Place> {
  claim every place: Place { result.has(place) == lists(@index, target, place) }
  claim result.all_distinct(place => place)

  if @index.get(target) is some(places) { places.keys() } else { [] }
}

fn holders(places: [Place]) -> List<RecordKey> {
  claim every key: RecordKey {
    result.has(key) == any place in places { place.holder == key }
  }

  claim result.all_distinct(key => key)

  Set.of(places.map(place => place.holder)).keys()
}

fn mentions_in<T>(record: Record<T>) -> List<Mention> {
  claim every target: RecordKey {
    every place: Place {
      result.has(Mention { target, place })
        == (place.holder == record.key and record.names_in(place.reference, target))
    }
  }

  var found =
    mentions_at(Place { holder: record.key, reference: none }, record.key.provisional_keys())
  for name, target in record.content.references {
    invariant every each: Mention {
      found.has(each)
        == (each.place.holder == record.key
          and record.names_in(each.place.reference, each.target)
          and not (each.place.reference is some(later) and _rest.has(later)))
    }

    found.append(mentions_in_reference(record.key, name, target))
  }

  found
}

fn mentions_in_reference(holder: RecordKey, name: Text, key: RecordKey) -> List<Mention> {
  claim every target: RecordKey {
    every place: Place {
      result.has(Mention { target, place })
        == (place.holder == holder
          and place.reference == name
          and (key == target or key.is_built_from(target)))
    }
  }

  mentions_at(Place { holder, reference: name }, key.provisional_keys() + [key])
}

fn mentions_at(place: Place, take targets: List<RecordKey>) -> List<Mention> {
  claim every each: Mention {
    result.has(each) == (each.place == place and (old targets).has(each.target))
  }

  var found = List<Mention>()
  for target in take targets { found.push(Mention { target, place }) }
  found
}

fn link(edit index: Index, mentions: [Mention]) {
  claim is_updated(old index, index, mentions, is_listed: true)

  for at, mention in mentions {
    invariant is_updated(old index, index, mentions[..at], is_listed: true)

    index.get_or_insert(mention.target, Set()).add(mention.place)
  }
}

fn unlink(edit index: Index, mentions: [Mention]) {
  claim is_updated(old index, index, mentions, is_listed: false)

  for at, mention in mentions {
    invariant is_updated(old index, index, mentions[..at], is_listed: false)

    // A place can mention a key twice, and the first mention may have emptied its set.
    edit places = index.get(mention.target) else continue
    places.swap_remove(mention.place)
    if places.is_empty() { index.swap_remove(mention.target) }
  }
}

// Whether these mentions were put in the index or taken from it, and nothing else was changed.
spec fn is_updated(before: Index, after: Index, mentions: [Mention], is_listed: Bool) -> Bool {
  every target: RecordKey {
    every place: Place {
      lists(after, target, place)
        == if mentions.has(Mention { target, place }) {
          is_listed
        } else {
          lists(before, target, place)
        }
    }
  }
}
