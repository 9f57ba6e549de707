// Syncs with a server that checks its references as a database would, while the user goes on
// creating, editing and deleting. Requests and answers are lost or reordered, the server refuses
// some, and the app restarts. This looks for harm, and knows only what the README advises.

import provisional { Content, Outgoing, Record, RecordKey, Records }
import random
import ./helpers { keep_local }

// What the user has made. It names earlier items by position, so there are no circles.
data Item { handle: RecordKey, value: Int, targets: List<Int>, is_deleted: Bool = false }

data Session {
  book: Records<Int>,
  items: List<Item> = [],
  server: Map<RecordKey, Content<Int>> = Map(),
  // The server recognizes a repeated creation by its provisional key.
  assigned: Map<RecordKey, RecordKey> = Map(),
  ever_stored: Set<RecordKey> = Set(),
  requests: List<Outgoing<Int>> = [],
  // Each request, and whether the server accepted it.
  answers: List<(Outgoing<Int>, Bool)> = [],
}

fn content(value: Int, targets: [RecordKey]) -> Content<Int> {
  var made = Content(value)
  for index, target in targets { made.references["to {index}"] = target }
  made
}

fn Session.server_key(self, key: RecordKey) -> RecordKey { @assigned.get(key) else key }

fn Session.some_targets(self, position: Int, edit rng: random.Rng) -> List<Int> {
  List
    .filled_by(rng.below(min(position, 3) + 1), _ => rng.below(position))
    .filter(target => not @items[target].is_deleted)
}

fn Session.insert(edit self, value: Int, edit rng: random.Rng) {
  targets = @some_targets(@items.size, edit rng)
  made = content(value, targets.map(target => copy @items[target].handle))
  var handle = RecordKey.number("note", value)
  if rng.below(2) == 0 { @book.add(handle, made) } else { handle = @book.create("order", made) }
  @items.push(Item { handle, value, targets })
}

fn Session.change(edit self, position: Int, value: Int, edit rng: random.Rng) {
  if @items[position].is_deleted { return }
  targets = @some_targets(position, edit rng)
  made = content(value, targets.map(target => copy @items[target].handle))
  @book.update(@items[position].handle, made)
  dropped = @items[position].targets.filter(target => not targets.has(target))
  @items[position] = Item { ..@items[position], value, targets }

  // The user often goes on to delete what the server's copy still refers to.
  if rng.choice(dropped) is some(target) and rng.below(2) == 0 { @delete(target) }
}

// Deletes an item and all that lead to it. A copy that was loaded before its key was confirmed can
// still get that refused.
fn Session.delete(edit self, first: Int) {
  var going: List<Int> = [first]
  for position, item in @items {
    if item.targets.any(target => going.has(target)) { going.push(position) }
  }

  going.retain(position => not @items[position].is_deleted)
  @book.delete(going.map(position => copy @items[position].handle)) catch :still_needed(key) {
    expect @assigned.any((given, permanent) => permanent == key and @book.resolve(given) == given)
    return
  }

  for position in going { @items[position].is_deleted = true }
}

fn Session.load(edit self, position: Int) {
  key = @server_key(@items[position].handle)
  if @server.get(key) is some(stored) { @book.load(key, stored) }
}

fn Session.restart(edit self) {
  @book = Records<Int>.restore(@book.snapshot(), keep_local)
  @requests.clear()
  @answers.clear()
}

// Returns whether the server accepted the request.
fn Session.serve(edit self, record: Record<Int>, edit rng: random.Rng) -> Bool {
  may_refuse = record.is_deleted() or not @ever_stored.has(@server_key(record.key))
  if may_refuse and rng.below(5) == 0 { return false }
  if record.is_deleted() {
    expect @ever_stored.has(record.key)
    @server.swap_remove(record.key)
  } else {
    if record.key.is_provisional() and not @assigned.has(record.key) {
      @assigned[record.key] = RecordKey.number("order", @assigned.size)
    }

    key = @server_key(record.key)
    @server[key] = record.content
    @ever_stored.add(key)
  }

  expect @server.all((_, stored) => stored.references.all((_, target) => @server.has(target)))
  true
}

// Asks about each record that awaits its key, and each deleted one that the server may lack.
fn Session.ask(edit self) {
  for record in @book.waiting() + @book.stranded() {
    is_in_doubt = record.is_deleted() and record.creation == :unsent
    awaits_key = record.key.is_provisional() and record.creation == :accepted
    if not is_in_doubt and not awaits_key { continue }
    key = @server_key(record.key)
    if not @server.has(key) {
      @book.reject(record.key)
    } else if record.key.is_provisional() {
      @book.confirm(record.key, key)
    } else {
      @book.load(key, @server[key])
    }
  }
}

// The app finishes one batch before it asks for the next.
fn Session.sync(edit self, edit rng: random.Rng) {
  if not @answers.is_empty() and (@requests.is_empty() or rng.below(2) == 0) {
    (sent, was_accepted) = @answers.swap_remove(rng.below(@answers.size))
    if was_accepted { @book.mark_sent(sent) } else { @book.reject(sent.record.key) }
  } else if not @requests.is_empty() {
    sent = @requests.swap_remove(rng.below(@requests.size))
    was_accepted = @serve(sent.record, edit rng)
    if rng.below(5) > 0 { @answers.push((sent, was_accepted)) }
  } else {
    if rng.below(2) == 0 { @ask() }
    @requests = @book.ready()
  }
}

fn Session.retry(edit self) {
  for record in @book.rejected() { @book.retry(record.key) }
}

test "the server never has a dangling reference, and ends up with what wasn't deleted" (seed: u32) {
  set_time_limit(120s)
  var rng = random.new(seed), session = Session { book: Records<Int>.new(keep_local) }
  session.insert(0, edit rng)
  for value in 1..160 {
    position = rng.below(session.items.size)
    match rng.below(24) {
      0 | 1 => session.insert(value, edit rng)
      2..=4 => session.change(position, value, edit rng)
      5 => session.delete(position)
      6 | 7 => session.load(position)
      8 => session.retry()
      9 => session.restart()
      else => session.sync(edit rng)
    }
  }

  while session.book.all().any(record => record.has_changes or not record.key.is_permanent()) {
    session.retry()
    session.sync(edit rng)
  }

  kept = session.items.filter(item => not item.is_deleted)
  expect session.server.size == kept.size and session.book.all().size == kept.size
  for item in kept {
    targets = item.targets.map(target => session.server_key(session.items[target].handle))
    expect session.server.get(session.server_key(item.handle)) == content(item.value, targets)
  }
}
