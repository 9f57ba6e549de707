const order_7 = RecordKey.number("order", 7)
const ann = RecordKey.named("customer", "ann")

// Shows which record was which, and prefers the local one's references.
fn join(local: Record<Text>, loaded: Record<Text>) -> Content<Text> {
  var content = Content<Text>("{local.content.value}+{loaded.content.value}")
  for name, target in loaded.content.references { content.references[name] = target }
  for name, target in local.content.references { content.references[name] = target }
  content
}

fn empty() -> Records<Text> { Records<Text>.new(join) }
fn plain(value: Str) -> Content<Text> { Content { value } }

fn about(value: Str, target: RecordKey) -> Content<Text> {
  plain(value).with_reference("to", target)
}

fn line_of(order: RecordKey, number: Int) -> RecordKey { order.child("line", [:number(number)]) }
fn values(list: [Record<Text>]) -> Text { list.map(record => record.content.value).join(" ") }

test "each new record gets a provisional key of its own" {
  var book = empty()
  first = book.create("order", plain("a"))
  second = book.create("order", plain("b"))
  expect first.is_provisional() and first != second
  expect book.get(first)?.content == plain("a") and book.get(second)?.content == plain("b")
}

test "a key can be added once, and updated only when it's there" {
  var book = empty()
  expect book.update(ann, plain("a")) fails :not_found(_)
  book.add(ann, plain("a"))
  expect book.add(ann, plain("b")) fails :already_exists(_)
  book.update(ann, plain("c"))
  expect values(book.all()) == "c"
}

test "a key that could never become permanent is refused" {
  var book = empty(), other = empty()
  foreign = other.create("order", plain("a"))
  expect book.add(line_of(foreign, 1), plain("b")) fails :unknown_provisional(_)
  expect book.create("note", about("c", line_of(foreign, 1))) fails :unknown_provisional(_)
  expect book.add(RecordKey { kind: "order", parts: [] }, plain("d")) fails :no_parts(_)
  expect book == empty()
}

test "loading replaces an unchanged record, and merges with a changed one" {
  var book = empty()
  book.load(order_7, plain("a"))
  book.load(order_7, plain("b"))
  expect values(book.all()) == "b" and book.get(order_7)?.has_changes == false
  book.update(order_7, plain("mine"))
  book.load(order_7, plain("c"))
  expect values(book.all()) == "mine+c" and book.get(order_7)?.has_changes == true
}

test "a loaded record can't mention a key that's still provisional" {
  var book = empty()
  order = book.create("order", plain("a"))
  expect book.load(order, plain("b")) fails :not_permanent(_)
  expect book.load(line_of(order, 1), plain("b")) fails :not_permanent(_)
  expect book.load(ann, about("b", order)) fails :not_permanent(_)
}
