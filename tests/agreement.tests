// Runs the same steps on the collection and on the model, and compares all that a user can see.

import provisional { Content, Outgoing, Record, RecordKey, Records }
import random
import ./helpers { first_key, join }
import ./model { Model, Row, Targets, Words }

type Action =
  | create
  | add
  | update
  | delete
  | load
  | confirm
  | retire
  | list
  | mark_sent
  | reject
  | retry
  | remove
  | clear
  | restart

// The known keys are all that have been used so far, including stale and retired ones.
data World {
  book: Records<Text>,
  model: Model,
  added_by_merge: RecordKey?,
  known: List<RecordKey> = [RecordKey.number("a", 0), RecordKey.number("b", 0)],
  issued: List<RecordKey> = [],
  in_flight: List<(Outgoing<Text>, Row)> = [],
}

fn join_and_add(local: Record<Text>, loaded: Record<Text>, added: RecordKey?) -> Content<Text> {
  var content = join(local, loaded)
  if added is some(target) { content.references["added"] = target }
  content
}

fn words(key: RecordKey) -> Words {
  [key.kind] + key.parts.map(part => match part {
    :number(number) => "{number}"
    :text(name) => name
    :placeholder(placeholder) => "{placeholder.kind}?{placeholder.serial}"
  })
}

fn targets_of(content: Content<Text>) -> Targets {
  Map.of_pairs(content.references.map((name, key) => (copy name, words(key))))
}

fn pick<T: Copy>(edit rng: random.Rng, choices: [T]) -> T { choices[rng.below(choices.size)] }

fn World.new(merge_adds_reference: Bool) -> World {
  added_by_merge = if merge_adds_reference { some(first_key("a")) } else { none }
  World {
    book: Records<Text>.new(join_and_add(_, _, added_by_merge)),
    model: Model { added_by_merge: added_by_merge.map(key => words(key)) },
    added_by_merge,
  }
}

// There are two kinds and two numbers, so that keys often collide.
fn World.some_key(edit self, edit rng: random.Rng) -> RecordKey {
  base = pick(edit rng, @known)
  kind = pick(edit rng, ["a", "b"])
  key = match rng.below(8) {
    0 => RecordKey.number(kind, rng.below(2))
    1 => base.child(kind, [:number(rng.below(2))])
    2 => base.child(kind, pick(edit rng, @known).parts.first_items(1))
    3 => base.child(kind, [])
    else => base
  }

  @known.push_unique(key)
  key
}

fn is_accepted<E>(call: fn() fails E) -> Bool {
  call() catch _ { return false }
  true
}

fn World.act(edit self, action: Action, value: Str, edit rng: random.Rng) {
  key = @some_key(edit rng)
  other = @some_key(edit rng)
  provisional = if @issued.is_empty() or rng.below(8) == 0 { key } else { pick(edit rng, @issued) }
  permanent = if rng.below(3) == 0 { key } else { RecordKey.number(provisional.kind, rng.below(2)) }
  var content = Content<Text> { value }
  for _ in 0..pick(edit rng, [0, 0, 1, 1, 2, 4]) {
    content.references[pick(edit rng, ["to", "from", "via"])] = @some_key(edit rng)
  }

  // A record seldom goes without its referrers, so they're often given too.
  var unwanted: List<RecordKey> = [pick(edit rng, [key, provisional])]
  if rng.below(2) == 0 {
    unwanted.append(@book.referrers(unwanted[0]).map(record => record.key))
  }

  if rng.below(4) == 0 { unwanted.push(other) }

  kinds: List<Text> = [key.kind, other.kind]
  var cleared = List<RecordKey>()
  targets = targets_of(content)
  flight = if @in_flight.is_empty() { none } else { some(pick(edit rng, @in_flight)) }
  before = @book
  model_before = @model

  was_accepted = is_accepted(() => match action {
    :create => {
      fresh = @book.create(key.kind, content)
      expect not @issued.has(fresh)
      @issued.push(fresh)
      @known.push(fresh)
    }
    :add => @book.add(key, content)
    :update => @book.update(key, content)
    :delete => @book.delete(unwanted)
    :load => @book.load(key, content)
    :confirm => @book.confirm(provisional, permanent)
    :retire => @book.retire(provisional)
    :list => for outgoing in @book.ready() {
      @in_flight.push(
        (outgoing, @model.row(words(outgoing.record.key)) else panic("not in the model"))
      )
    }
    :mark_sent => if flight is some((outgoing, _)) { @book.mark_sent(outgoing) }
    :reject => @book.reject(key)
    :retry => @book.retry(key)
    :remove => @book.remove([key, other])
    :clear => cleared = @book.clear_synced(kinds)
    :restart => @book = Records<Text>.restore(@book.snapshot(), join_and_add(_, _, @added_by_merge))
  })

  expect was_accepted == is_accepted(() => match action {
    :create => @model.create(key.kind, value, targets)
    :add => @model.add(words(key), value, targets)
    :update => @model.update(words(key), value, targets)
    :delete => @model.delete(unwanted.map(words))
    :load => @model.load(words(key), value, targets)
    :confirm => @model.confirm(words(provisional), words(permanent))
    :retire => @model.retire(words(provisional))
    :list | :restart => {}
    :mark_sent => if flight is some((_, row)) { @model.mark_sent(row) }
    :reject => @model.reject(words(key))
    :retry => @model.retry(words(key))
    :remove => @model.remove([words(key), words(other)])
    :clear => { expect cleared.map(words) == @model.clear(kinds) }
  })

  expect was_accepted or @book == before
  if not was_accepted { @model = model_before }
}

fn as_row(record: Record<Text>) -> Row {
  present = record.content.references.values().filter(key => key.is_permanent())
  Row {
    key: words(record.key),
    value: record.content.value,
    targets: targets_of(record.content),
    state: match record.creation {
      :unsent => :local
      :accepted => :on_server
      :rejected => :refused
    },
    is_dirty: record.has_changes,
    stamp: record.revision,
    seen: Set.of((present + record.former_targets.keys()).map(words)),
    deleted_at: record.deletion?.revision,
    is_deletion_refused: record.deletion?.is_rejected == true,
  }
}

fn World.compare(self) {
  rows = @model.rows
  stranded = @model.stranded()
  expect @book.all().map(as_row) == rows
  expect @book.ready().map(each => as_row(each.record)) == rows.filter(row => @model.is_ready(row))
  expect @book.rejected().map(as_row) == rows.filter(row => row.is_refused())
  expect @book.stranded().map(as_row) == stranded
  expect @book.waiting().map(as_row) == rows.filter(
    row => (row.is_dirty or row.awaits_key())
      and not row.is_refused()
      and not @model.is_ready(row)
      and not stranded.has(row)
  )

  for key in @known {
    expect @book.get(key).map(record => as_row(record)) == @model.row(words(key))
    if @model.row(words(key)) is some(found) {
      expect @book.referrers(key).map(as_row) == rows.filter(row => row.needs(found))
    }
  }
}

// Each run repeats a few actions more often than the rest, so that runs differ in kind.
test "the collection agrees with a plain list" (seed: u32) {
  set_time_limit(120s)
  var rng = random.new(seed), world = World.new(merge_adds_reference: rng.below(3) == 0)
  var favorites = List.filled_by(8, _ => pick(edit rng, Action.all))
  favorites.extend(Action.all)
  favorites.extend([:create, :add, :confirm])
  for step in 0..60 {
    world.act(pick(edit rng, favorites), "v{step}", edit rng)
    world.compare()
  }
}

// Most deletions need records that the server has, which the runs above are short of.
test "the collection agrees with a plain list about loaded records that are deleted" (seed: u32) {
  set_time_limit(120s)
  var rng = random.new(seed), world = World.new(merge_adds_reference: false)
  for step in 0..8 {
    world.act(pick(edit rng, [:load, :load, :create]), "s{step}", edit rng)
  }

  var favorites: List<Action> = [:delete, :delete, :update, :load, :list, :mark_sent, :reject]
  favorites.extend(Action.all)
  for step in 0..40 {
    world.act(pick(edit rng, favorites), "v{step}", edit rng)
    world.compare()
  }
}

type Standing = absent | unsent | rejected | loaded | edited | deleted_unsent | deleted_loaded

// The server can only have a record whose key is permanent.
fn each_standing(key: RecordKey) -> Standing {
  if key.is_permanent() { each(Standing.all) } else { each(Standing.absent, :unsent, :rejected) }
}

fn World.create(edit self, kind: Str) -> RecordKey {
  @model.create(kind, kind, Map())
  @book.create(kind, Content<Text>(kind))
}

// Each record refers to a key of its own, which a merge may leave out.
fn World.place(edit self, key: RecordKey, standing: Standing) {
  value = "{key}"
  content = Content(value).with_reference("to", RecordKey.number("note", @model.clock))
  if standing is :unsent | :rejected | :deleted_unsent {
    @book.add(key, content)
    @model.add(words(key), value, targets_of(content))
  } else if standing is :loaded | :edited | :deleted_loaded {
    @book.load(key, content)
    @model.load(words(key), value, targets_of(content))
  }

  if standing == :rejected {
    @book.reject(key)
    @model.reject(words(key))
  } else if standing == :edited {
    @book.update(key, content)
    @model.update(words(key), value, targets_of(content))
  } else if standing is :deleted_unsent | :deleted_loaded {
    @delete(key)
  }
}

fn World.delete(edit self, key: RecordKey) {
  @book.delete([key])
  @model.delete([words(key)])
}

fn World.confirm(edit self, provisional: RecordKey, permanent: RecordKey) {
  before = @book
  was_accepted = is_accepted(() => @book.confirm(provisional, permanent))
  expect was_accepted == is_accepted(() => @model.confirm(words(provisional), words(permanent)))
  if was_accepted { @compare() } else { expect @book == before }
}

// Random steps seldom bring two new records to one key, so this tries each way that up to four can
// meet. The key that they'd share may still wait for another confirmation.
test "the collection and the plain list agree on which records may come to share a key" {
  var world = World.new(merge_adds_reference: false)
  order = world.create("order")
  order_7 = RecordKey.number("order", 7)
  world.place(order_7, each_standing(order_7))
  product = if each(false, true) { world.create("product") } else { RecordKey.number("product", 1) }
  for (left, right) in [(order, order), (order, order_7), (order_7, order), (order_7, order_7)] {
    key = product.child("pair", left.parts + right.parts)
    world.place(key, each_standing(key))
  }

  world.confirm(order, order_7)
}

test "the collection and the plain list agree on what a deleted record may be confirmed as" {
  var world = World.new(merge_adds_reference: false)
  order = world.create("order")
  order_7 = RecordKey.number("order", 7)
  world.delete(order)
  world.place(order_7, each_standing(order_7))
  world.confirm(order, order_7)
}
