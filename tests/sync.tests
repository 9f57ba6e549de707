// Syncs with a strict server while the user goes on editing. Requests are lost, answers come late
// and out of order, keys have to be asked for, creations are rejected, records are loaded before
// their keys are confirmed, and the app restarts. This looks for harm, and knows nothing of the
// collection's rules.

import json
import provisional { Content, Outgoing, Record, RecordKey, Records, Snapshot }
import random
import ./helpers { keep_local }

// What the user has made. Items name each other by position, so that the test can say what the
// server should hold without asking the collection.
data Item {
  // The key that the app uses for it, which only changes when a key in it is retired.
  handle: RecordKey,
  origin: Origin,
  value: Int,
  targets: List<Int>,
  // The server rejects its creation until the user retries it.
  is_barred: Bool,
}

type Origin = issued(RecordKey) | line_of(Int)

// A rejection has no key.
data Answer { sent: Outgoing<Int>, assigned: RecordKey? }

data Session {
  book: Records<Int>,
  saved: Text = "",
  items: List<Item> = [],
  server: Map<RecordKey, Content<Int>> = Map(),
  // The server recognizes a repeated creation by its provisional key.
  assigned: Map<RecordKey, RecordKey> = Map(),
  answers: List<Answer> = [],
}

fn content(value: Int, targets: [RecordKey]) -> Content<Int> {
  var made = Content(value)
  for index, target in targets { made.references["to {index}"] = target }
  made
}

// An item only refers to earlier ones, so there are no circles and everything can be sent.
fn some_targets(position: Int, edit rng: random.Rng) -> List<Int> {
  List.filled_by(rng.below(min(position, 3) + 1), _ => rng.below(position))
}

fn Session.server_key(self, position: Int) -> RecordKey? {
  match @items[position].origin {
    :issued(provisional) => try @assigned.get(provisional)
    :line_of(parent) => (try @server_key(parent)).child("line", [:number(position)])
  }
}

// Whether the server has the item just as the user last left it.
fn Session.has_arrived(self, position: Int) -> Bool {
  item = @items[position]
  targets = item.targets.filter_map(target => @server_key(target))
  targets.size == item.targets.size
    and @server_key(position) is some(key)
    and @server.get(key) == content(item.value, targets)
}

// As the README advises, the app saves before it sends. It also saves what the user does.
fn Session.save(edit self) { @saved = json.encode(@book.snapshot()) }

fn Session.restart(edit self) {
  @book = Records<Int>.restore(json.decode<Snapshot<Int>>(@saved), keep_local)
  @answers.clear()
}

fn Session.insert(edit self, value: Int, edit rng: random.Rng) {
  position = @items.size
  targets = some_targets(position, edit rng)
  made = content(value, targets.map(target => copy @items[target].handle))
  is_barred = rng.below(6) == 0
  if position == 0 or rng.below(2) == 0 {
    handle = @book.create("order", made)
    @items.push(Item { handle, origin: :issued(handle), value, targets, is_barred })
  } else {
    parent = rng.below(position)
    handle = @items[parent].handle.child("line", [:number(position)])
    @book.add(handle, made)
    @items.push(Item { handle, origin: :line_of(parent), value, targets, is_barred })
  }

  @save()
}

fn Session.change(edit self, value: Int, edit rng: random.Rng) {
  position = rng.below(@items.size)
  targets = some_targets(position, edit rng)
  made = content(value, targets.map(target => copy @items[target].handle))
  @book.update(@items[position].handle, made)
  @items[position] = Item { ..@items[position], value, targets }
  @save()
}

fn Session.retire(edit self, position: Int) {
  handle = @items[position].handle
  if not handle.is_provisional() or @book.resolve(handle) == handle { return }
  for edit item in @items { item.handle = @book.resolve(item.handle) }
  @book.retire(handle)
  @save()
}

fn Session.retry(edit self, record: Record<Int>) {
  @items[@position_of(record)].is_barred = false
  @book.retry(record.key)
  @save()
}

// No two edits have the same value.
fn Session.position_of(self, record: Record<Int>) -> Int {
  @items.find_where(item => item.value == record.content.value) else panic("an edit was lost")
}

// The answer that names an order may still be on its way, so the collection can come to hold the
// order twice. Another device may also have added the very line that's waiting here.
fn Session.load(edit self, position: Int) {
  key = @server_key(position) else return
  if @items[position].is_barred { return }
  @book.load(key, @server.get_or_insert(key, Content(-1)))
}

// The server takes a batch in any order, and checks each reference as a database would.
fn Session.send(edit self, edit rng: random.Rng) {
  @save()
  var batch = @book.ready()
  rng.shuffle(edit batch)
  for sent in batch {
    if rng.below(4) == 0 { continue }
    record = sent.record
    expect record.content.references.all((_, target) => @server.has(target))
    if @items[@position_of(record)].is_barred {
      @answers.push(Answer { sent, assigned: none })
      continue
    }

    assigned = if record.key.is_provisional() {
      copy @assigned.get_or_insert(record.key, RecordKey.number("order", @server.size))
    } else {
      record.key
    }

    expect assigned.is_permanent()
    @server[assigned] = record.content
    @answers.push(Answer { sent, assigned })
  }
}

fn Session.receive(edit self, edit rng: random.Rng) {
  answer = @answers.swap_remove(rng.below(@answers.size))
  key = answer.sent.record.key
  assigned = answer.assigned else return @book.reject(key)
  @book.mark_sent(answer.sent)

  // Some answers leave out the key, and the app has to ask for it.
  if key.is_provisional() and rng.below(3) > 0 { @book.confirm(key, assigned) }
}

// As the README advises, the app finds these on the lists, and remembers nothing itself.
fn Session.awaited_keys(self) -> List<RecordKey> {
  listed = @book.waiting() + @book.stranded()
  listed
    .filter(record => record.key.is_provisional() and record.creation == :accepted)
    .map(record => record.key)
}

fn Session.sync(edit self, edit rng: random.Rng) {
  if rng.below(4) == 0 and rng.choice(@awaited_keys()) is some(key) {
    @book.confirm(key, @assigned[key])
  }

  if @answers.is_empty() { @send(edit rng) } else { @receive(edit rng) }
}

fn Session.sync_all(edit self, edit rng: random.Rng) {
  while not @book.ready().is_empty() or not @answers.is_empty() or not @awaited_keys().is_empty() {
    @sync(edit rng)
  }
}

fn busy_session(edit rng: random.Rng) -> Session {
  var session = Session { book: Records<Int>.new(keep_local) }
  session.insert(0, edit rng)
  for value in 1..120 {
    match rng.below(16) {
      0 | 1 => session.insert(value, edit rng)
      2 | 3 => session.change(value, edit rng)
      4 | 5 => for position in 0..session.items.size {
        if rng.below(2) == 0 { session.load(position) }
      }
      6 => session.retire(rng.below(session.items.size))
      7 => if session.book.rejected().first() is some(record) { session.retry(record) }
      8 => session.restart()
      else => session.sync(edit rng)
    }
  }

  session
}

test "the server ends up with each record once, as it was last edited" (seed: u32) {
  set_time_limit(120s)
  var rng = random.new(seed), session = busy_session(edit rng)
  loop {
    session.sync_all(edit rng)
    record = session.book.rejected().first() else break
    session.retry(record)
  }

  expect session.book.all().all(record => not record.has_changes)
  expect session.book.waiting().is_empty() and session.server.size == session.items.size
  expect session.book.all().size == session.items.size
  for position, item in session.items {
    record = session.book.get(item.handle) else panic("a key stopped finding its record")
    expect session.has_arrived(position) and session.server_key(position) == record.key
    expect session.server.get(record.key) == record.content
  }
}

test "what never reaches the server is just what's shown as rejected or stranded" (seed: u32) {
  set_time_limit(120s)
  var rng = random.new(seed), session = busy_session(edit rng)
  shown_early = session.book.stranded().map(record => session.position_of(record))

  // If the server has a stranded record already, learning so can free those that refer to it.
  may_be_freed = session.book.stranded().any(
    record => record.creation == :unsent
      and session.server_key(session.position_of(record)) is some(key)
      and session.server.has(key)
  )

  session.sync_all(edit rng)
  stuck = session.book.rejected() + session.book.stranded()
  shown = stuck.map(record => session.position_of(record))
  expect session.book.waiting().is_empty()
  expect may_be_freed or shown_early.all(position => shown.has(position))
  for position in 0..session.items.size {
    expect shown.has(position) == not session.has_arrived(position)
  }

  // The user can always give those up.
  expect session.book.remove(stuck.map(record => record.key)) succeeds
}
