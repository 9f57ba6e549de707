import random
import /tests/helpers { about, line_of, lists, maybe_restart_with, plain, send }
import /tests/user { User }

const readme: [u8] = embed "../README.md"
const source: [u8] = embed "samples.stet"

test "README.md has each sample as it's tested here" {
  // The first two paragraphs are the file's comment and its imports.
  for paragraph in source.utf8_lossy().split_text("\n\n").list()[2..] {
    expect readme.contains(paragraph.replace("pub fn", "fn"))
  }
}

const order_7 = RecordKey.number("order", 7)

port Server {
  save(record: Record<Text>) -> RecordKey?
  erase(key: RecordKey) -> Bool
}

// It recognizes a repeated creation, and checks its references as a database would.
data FakeServer {
  records: Map<RecordKey, Content<Text>> = Map(),
  assigned: Map<RecordKey, RecordKey> = Map(),
  // The keys of the requests that it was sent, with a minus before each deletion.
  log: List<Text> = [],
  // It refuses each edit of these records.
  locked: Set<RecordKey> = Set(),
  // It refuses to delete these.
  undeletable: Set<RecordKey> = Set(),
  // The app dies once the log is this long, so nothing that it does from then on has any effect.
  crash_at: Int? = none,
}

fn FakeServer.has_crashed(self) -> Bool { @crash_at == @log.size }

fn FakeServer.find(self, key: RecordKey) -> (RecordKey, Content<Text>)? {
  permanent = @assigned.get(key) else key
  (permanent, try @records.get(permanent))
}

FakeServer is Server {
  fn save(edit self, record: Record<Text>) -> RecordKey? {
    if @has_crashed() { return none }
    @log.push("{record.key}")
    if @locked.has(record.key) and @records.has(record.key) { return none }
    if record.key.is_provisional() and not @assigned.has(record.key) {
      @assigned[record.key] = RecordKey.number("order", 7 + @assigned.size)
    }

    key = @assigned.get(record.key) else record.key
    expect record.content.references.all((_, target) => @records.has(target))
    @records[key] = record.content
    key
  }

  fn erase(edit self, key: RecordKey) -> Bool {
    if @has_crashed() { return false }
    @log.push("-{key}")
    if @undeletable.has(key) { return false }
    @records.swap_remove(key)
    expect @records.all((_, stored) => stored.references.all((_, target) => target != key))
    true
  }
}

with Server = FakeServer {}

fn sync_keeping<E>(
  edit book: Records<Text>,
  keep_snapshot: fn(Snapshot<Text>) fails E,
) -> List<RecordKey> {
  sync(edit book, record => Server.save(record), key => Server.erase(key), keep_snapshot)
}

fn run_sync(edit book: Records<Text>) -> List<RecordKey> {
  sync_keeping(edit book, _ => {})
}

// Syncs as README.md says to, until the app dies, and restores the last snapshot that it saved.
fn sync_until_crash(edit book: Records<Text>) {
  var saved = book.snapshot()
  _ = sync_keeping(edit book, snapshot => {
    if not Server.has_crashed() { saved = snapshot }
  })

  book = Records<Text>.restore(saved, merge)
}

// Returns the content of an order that refers to a new product, which the server has.
fn new_version(edit book: Records<Text>, number: Int) -> Content<Text> {
  product = RecordKey.number("product", number)
  book.add(product, Content("product"))
  sent = book.ready().last() else panic("the product isn't ready")
  _ = Server.save(sent.record)
  book.mark_sent(sent)
  Content<Text>("version {number}").with_reference("product", product)
}

type Step = change | lose_replies | load | delete_products | sync

test "whatever replies are lost, both sides end with what was set last" (steps: [Step; 10]) {
  var book = Records<Text>.new(merge), latest = new_version(edit book, 0)
  order = book.create("order", latest)
  for at, step in steps {
    match step {
      :change => {
        latest = new_version(edit book, at + 1)
        book.update(order, latest)
      }
      :lose_replies => for outgoing in book.ready() {
        if not outgoing.record.is_deleted() { _ = Server.save(outgoing.record) }
      }
      :load => if Server.records.get(order_7) is some(stored) {
        book.load(order_7, stored)
        if book.resolve(order) == order { latest = stored }
      }
      :delete_products => for record in book.all() {
        if record.key.kind == "product" {
          book.delete([record.key]) catch :still_needed(_) {}
        }
      }
      :sync => { expect run_sync(edit book) == [] }
    }
  }

  expect run_sync(edit book) == []
  expect Server.records.get(order_7) == latest and book.get(order)?.content == latest
}

test "a line that was stored just before a crash is deleted on the server" {
  var book = Records<Text>.new(merge)
  order = book.create("order", plain())
  line = line_of(order, 1)
  book.add(line, about(order))
  Server.crash_at = 2
  sync_until_crash(edit book)
  Server.crash_at = none
  expect Server.records.keys() == [order_7, line_of(order_7, 1)]

  takes_order = each(false, true)
  if takes_order { book.delete([order, line]) } else { book.delete([line]) }
  maybe_restart_with(edit book, merge)
  ask_about_deleted(edit book, key => Server.find(key))
  maybe_restart_with(edit book, merge)
  expect run_sync(edit book) == []
  if takes_order {
    expect Server.log[2..] == ["-line/7/1", "-order/7"] and Server.records.is_empty()
  } else {
    expect Server.log[2..] == ["-line/7/1"] and Server.records.keys() == [order_7]
  }

  expect lists(book) == ["", "", "", ""]
}

data DiskFull {}

test "a batch isn't sent if its snapshot can't be saved" {
  var book = Records<Text>.new(merge)
  order = book.create("order", plain())
  book.add(line_of(order, 1), about(order))
  (room, sent, ready) = each((0, "", "order/?1"), (1, "order/?1", "line/7/1"))
  var saves = 0
  expect sync_keeping(edit book, _ => {
    if saves == room { fail DiskFull {} }
    saves += 1
  }) fails DiskFull {}

  expect Server.log.join(" ") == sent and lists(book)[0] == ready
}

test "a refused edit is offered once in each sync, and holds up nothing else" {
  var book = Records<Text>.new(merge)
  (order_5, order_6) = (RecordKey.number("order", 5), RecordKey.number("order", 6))
  for key in [order_5, order_6] {
    Server.records[key] = plain()
    book.load(key, plain())
  }

  for key in [order_5, order_6] { book.update(key, plain("edited")) }
  order = book.create("order", plain())
  book.add(line_of(order, 1), about(order))
  Server.locked.add(order_5)
  maybe_restart_with(edit book, merge)
  expect run_sync(edit book) == [order_5]
  expect Server.log == ["order/5", "order/6", "order/?1", "line/7/1"]
  expect Server.records.keys() == [order_5, order_6, order_7, line_of(order_7, 1)]
  expect Server.records[order_5] == plain() and Server.records[order_6] == plain("edited")

  maybe_restart_with(edit book, merge)
  expect lists(book) == ["order/5", "", "", ""] and book.get(order_5)?.content == plain("edited")
  expect run_sync(edit book) == [order_5] and Server.log[4..] == ["order/5"]
  expect book.reject(order_5) fails :already_created(order_5)
}

test "a refused edit can be corrected or given up" {
  var book = Records<Text>.new(merge)
  Server.records[order_7] = plain("tea")
  book.load(order_7, plain("tea"))
  book.update(order_7, plain("wrong"))
  Server.locked.add(order_7)
  expect run_sync(edit book) == [order_7]

  kept = plain(each("milk", "tea"))
  if kept == Server.records[order_7] {
    book.remove([order_7])
    book.load(order_7, kept)
  } else {
    Server.locked = Set()
    book.update(order_7, kept)
  }

  expect run_sync(edit book) == [] and lists(book) == ["", "", "", ""]
  expect Server.records[order_7] == kept and book.get(order_7)?.content == kept
}

test "a refused edit is offered once, even if a confirmation in its batch merges its record" {
  var book = Records<Text>.new(merge)
  order = book.create("order", plain("tea"))
  _ = Server.save(book.ready()[0].record)
  book.load(order_7, plain("tea"))
  book.update(order_7, plain("wrong"))
  if each(false, true) { book.update(order, plain("tea")) }
  Server.locked.add(order_7)
  expect run_sync(edit book) == [order_7] and Server.log.count(key => key == "order/7") == 1
  expect lists(book) == ["order/7", "", "", ""] and book.get(order)?.content == plain("wrong")
}

test "clearing after a sync keeps a refused edit, and returns its key" {
  var book = Records<Text>.new(merge), cleared = List<RecordKey>()
  var issued = ["tea", "milk"].map(value => book.create("order", plain(value)))
  expect run_sync(edit book) == []
  book.update(order_7, plain("wrong"))
  Server.locked.add(order_7)
  refused = sync_and_clear(
    edit book,
    edit issued,
    record => Server.save(record),
    key => Server.erase(key),
    _ => {},
    key => cleared.push(key),
  )

  expect refused == [order_7] and cleared == [RecordKey.number("order", 8)] and issued == []
  expect lists(book) == ["order/7", "", "", ""]
}

test "asking for keys goes on past a record that has no number yet" {
  var book = Records<Text>.new(merge)
  first = book.create("order", plain())
  second = book.create("order", plain())
  for order in [first, second] { send(edit book, order) }
  book = Records<Text>.restore(book.snapshot(), merge)
  order_8 = RecordKey.number("order", 8)
  ask_for_keys(edit book, key => if key == second { some(order_8) } else { none })
  expect book.get(second)?.key == order_8 and book.get(second)?.has_changes == false
  expect lists(book) == ["", "order/?1", "", ""]
}

test "a sync stops at a confirmation that's refused, and the next one goes on without it" {
  var book = Records<Text>.new(merge)
  book.add(order_7, plain())
  book.reject(order_7)
  _ = book.create("order", plain())
  book.add(RecordKey.named("customer", "ann"), plain())
  expect run_sync(edit book) fails :rejected(order_7)
  expect Server.log == ["order/?1"]
  expect run_sync(edit book) == [] and Server.log[1..] == ["customer/ann"]
  expect lists(book) == ["", "order/?1", "", "order/7"]
}

test "a refused deletion strands its order's, and holds up nothing else" {
  var book = Records<Text>.new(merge)
  (line, product) = (line_of(order_7, 1), RecordKey.number("product", 5))
  Server.records = Map.of_pairs([(order_7, plain()), (line, about(order_7)), (product, plain())])
  for key, content in Server.records { book.load(key, content) }
  book.delete([order_7, line, product])
  Server.undeletable.add(line)
  expect run_sync(edit book) == [] and Server.log == ["-line/7/1", "-product/5"]
  expect book.get(product) is none and lists(book) == ["", "", "-order/7", "-line/7/1"]
}

// Most of this user's records are lines, so that a sync takes several batches.
fn new_user() -> User {
  User { book: Records<Text>.new(merge), shapes: [:order, :line, :line] }
}

fn act(edit user: User, value: Str, edit rng: random.Rng) {
  if user.items.is_empty() { return user.insert(value, edit rng) }
  match rng.below(6) {
    0 => user.delete(rng.below(user.items.size))
    1 | 2 => _ = user.change(rng.below(user.items.size), value, edit rng)
    else => user.insert(value, edit rng)
  }
}

// What the server should have, once all the keys are confirmed.
fn kept_by(user: User) -> Map<RecordKey, Content<Text>> { user.kept(key => user.book.resolve(key)) }

test "wherever a crash stops a sync, the server ends up with just what the user kept" (seed: u32) {
  var rng = random.new(seed), user = new_user()
  for step in 0..40 {
    act(edit user, "v{step}", edit rng)
    if rng.below(4) > 0 { continue }
    if rng.below(2) == 0 { ask_about_deleted(edit user.book, key => Server.find(key)) }
    Server.crash_at = Server.log.size + rng.below(8)
    sync_until_crash(edit user.book)
    Server.crash_at = none
  }

  ask_about_deleted(edit user.book, key => Server.find(key))
  expect run_sync(edit user.book) == []
  expect Server.records == kept_by(user) and lists(user.book) == ["", "", "", ""]
}

test "whichever edits are refused, a sync offers each once and leaves only those" (seed: u32) {
  var rng = random.new(seed), user = new_user()
  for step in 0..40 {
    act(edit user, "v{step}", edit rng)
    if rng.below(4) > 0 { continue }
    Server.locked = Set.of(Server.records.keys().filter(_ => rng.below(2) == 0))
    Server.log = []
    ask_about_deleted(edit user.book, key => Server.find(key))
    refused = run_sync(edit user.book)
    expect Set.of(refused) == Set.of(user.book.ready().map(outgoing => outgoing.record.key))
    expect Server.log.all(request => Server.log.count(each => each == request) == 1)
    expect refused.all(key => Server.log.has("{key}") and Server.locked.has(key))
    for key, content in kept_by(user) {
      expect Server.records.get(key) == content or refused.has(key)
    }
  }

  Server.locked = Set()
  ask_about_deleted(edit user.book, key => Server.find(key))
  expect run_sync(edit user.book) == []
  expect Server.records == kept_by(user) and lists(user.book) == ["", "", "", ""]
}
