import ./fixtures { plain_stock }
import ./ledger { DeclaredLot }

test "a row opens with the stock at the start, and counts only what has happened since" {
  var ledger = plain_stock([100])
  (early, rest) = ledger.split(0, 30)
  ledger.ship(early)
  start = Totals(ledger)

  received = ledger.receive(DeclaredLot { grades: [(0, 70)], certifications: [] })
  (late, others) = ledger.split(ledger.blend([rest, received]), 40)
  ledger.ship(late)
  ledger.waste(ledger.split(others, 10).0)
  end = Totals(ledger)

  row = Row { opening: 70, received: 0, shipped: 20, waste: 5, stock: 45 }
  expect row_for(0, start, end) == row
  expect row_for(received, start, end) == Row { ..row, opening: 0, received: 70 }
  expect row_for_all(start, end)
    == Row { opening: 70, received: 70, shipped: 40, waste: 10, stock: 90 }
}
