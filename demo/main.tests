import system { FakeLog, FakeStdout }

test "one order is saved with its lines, and the other strands its line" {
  var stdout = FakeStdout.new()
  code = with Console = edit stdout, Log = FakeLog.new() { main() }
  expect code == 0
  expect stdout.out.utf8_lossy().lines() == [
    "waiting: line/?1/1, line/?1/2, line/?2/1",
    "a snapshot of 5 records was kept",
    "order/?1 was saved as order/1001",
    "order/?2 was rejected",
    "a snapshot of 5 records was kept",
    "line/1001/1 was saved as line/1001/1",
    "line/1001/2 was saved as line/1001/2",
    "stranded: line/?2/1",
    "kept: order/1001, line/1001/1, line/1001/2",
    "order/?1 still finds order/1001",
    "a snapshot of 3 records was kept",
    "line/1001/1 was deleted",
    "line/1001/2 was deleted",
    "a snapshot of 1 record was kept",
    "order/1001 was deleted",
  ]
}

// The order's answer was lost, so the user went on to edit the copy that was loaded.
test "a merge keeps the edits to both copies of an order" {
  var book = Records<Text>.new(merge)
  order = take_order(edit book, "ann", [])
  saved = RecordKey.number("order", 1001)
  book.load(saved, Content("for ann"))
  book.update(saved, Content("by noon"))
  book.confirm(order, saved)
  expect book.get(order)?.content.value == "for ann; by noon"
}
