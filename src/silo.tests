import ./fixtures { origins, plain_stock }
import ./ledger { DeclaredLot }

fn filled(kind: SiloKind, edit ledger: Ledger, lots: [LotId]) -> Silo {
  var silo = Silo(kind)
  silo.fill(edit ledger, lots)
  silo
}

test "a mixing silo gives a share of all that it holds" {
  var ledger = plain_stock([300, 100, 200])
  var silo = filled(:mixing, edit ledger, [0, 1])
  first = silo.draw(edit ledger, 200)
  silo.fill(edit ledger, [2])
  second = silo.draw(edit ledger, 200)
  expect origins(ledger, first) == [(0, 150), (1, 50)]
  expect origins(ledger, second) == [(0, 75), (1, 25), (2, 100)]
  expect silo.weight == 200
}

test "a fifo silo gives its oldest coffee first" {
  var ledger = plain_stock([300, 100, 200])
  var silo = filled(:fifo, edit ledger, [2, 0, 1])
  first = silo.draw(edit ledger, 150)
  second = silo.draw(edit ledger, 350)
  third = silo.draw(edit ledger, 100)
  expect origins(ledger, first) == [(2, 150)]
  expect origins(ledger, second) == [(0, 300), (2, 50)]
  expect origins(ledger, third) == [(1, 100)]
  expect silo.layers.is_empty() and silo.weight == 0
}

test "a silo is clean once it's empty, and not a gram before" {
  var ledger = Ledger([
    DeclaredLot { grades: [(0, 100)], certifications: [] },
    DeclaredLot { grades: [(0, 1000)], certifications: [1] },
  ])
  var silo = filled(each(SiloKind.all), edit ledger, [0])
  left = each(0, 1)
  _ = silo.draw(edit ledger, 100 - left)
  silo.fill(edit ledger, [1])
  drawn = silo.draw(edit ledger, 10)
  expect ledger.lots[drawn].certifications.has(1) == (left == 0)
}

test "filling consumes the lot, and drawing nothing leaves the silo as it was" {
  var ledger = plain_stock([100])
  var silo = filled(each(SiloKind.all), edit ledger, [0])
  drawn = silo.draw(edit ledger, 0)
  expect not ledger.is_in_stock(0)
  expect ledger.weight(drawn) == 0 and silo.weight == 100
}

test "a fifo draw passes over empty layers, and stops at the end of the last one that it needs" {
  var ledger = plain_stock([0, 100, 0, 50, 0, 70])
  var silo = filled(:fifo, edit ledger, [0, 1, 2, 3, 4, 5])
  first = silo.draw(edit ledger, 150)
  expect origins(ledger, first) == [(1, 100), (3, 50)]
  expect silo.lots().map(layer => origins(ledger, layer)) == [[], [(5, 70)]]

  second = silo.draw(edit ledger, 1)
  expect origins(ledger, second) == [(5, 1)]
  expect silo.lots().map(layer => origins(ledger, layer)) == [[(5, 69)]]
}
