const order = Placeholder { kind: "order", serial: 1 }
const product = Placeholder { kind: "product", serial: 2 }

test "a key that's built from a provisional key is neither provisional nor permanent" {
  expect order.key().is_provisional() and not order.key().is_permanent()
  for key in [order.key().child("line", [:number(1)]), order.key().child("invoice", [])] {
    expect not key.is_provisional() and not key.is_permanent()
  }

  expect RecordKey.named("product", "tea").is_permanent()
}

test "rewriting replaces every mention of a confirmed key, and leaves the rest" {
  permanent = Map.of_pairs([(order, RecordKey.named("shop", "york").child("order", [:number(7)]))])
  key = order.key().child("line", product.key().parts + order.key().parts)
  expect "{key}" == "line/?1/?2/?1"
  expect "{key.rewritten(permanent)}" == "line/york/7/?2/york/7"
}

test "a number and a name that look alike are different keys" {
  expect RecordKey.number("order", 7) != RecordKey.named("order", "7")
}
