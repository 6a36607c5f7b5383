import ./fixtures { origins, plain_stock }

test "a recall finds a bag whose share of the faulty lot was rounded to nothing" {
  var ledger = plain_stock([1, 9999, 5])
  (bags, _) = ledger.bag(ledger.blend([0, 1]), 1000)
  touched = touched_by(ledger, [0])
  expect origins(ledger, bags.start) == [(1, 1000)]
  expect bags.ids().all(bag => touched[bag])
  expect not touched[1] and not touched[2]
}

test "a fault reaches what was made from the lot, and not its parent or the parent's other part" {
  var ledger = plain_stock([100, 100])
  (faulty, other) = ledger.split(0, 40)
  blend = ledger.blend([faulty, 1])
  touched = touched_by(ledger, [faulty])
  expect touched[faulty] and touched[blend]
  expect not touched[0] and not touched[other] and not touched[1]
}

test "an empty leftover passes on no fault" {
  var ledger = plain_stock([100, 100])
  (_, leftover) = ledger.split(0, 100)
  blend = ledger.blend([leftover, 1])
  expect not touched_by(ledger, [0])[blend]
}
