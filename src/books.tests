import ./fixtures { plain_stock }

test "the books can't leave out a lot, list it twice or put it in the wrong place" {
  var ledger = plain_stock([5, 5])
  ledger.ship(0)
  shipped = Holding { place: :shipment(1, "X", none), lots: [0] }
  kept = Holding { place: :floor("b"), lots: [1] }
  expect accounts_for_every_lot(ledger, [shipped, kept])
  expect not accounts_for_every_lot(ledger, [shipped])
  expect not accounts_for_every_lot(ledger, [shipped, kept, kept])
  expect not accounts_for_every_lot(ledger, [Holding { ..shipped, place: :waste("X") }, kept])
}
