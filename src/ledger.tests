import sim
import tasks
import ./fixtures { origins, plain_stock }

test "a split consumes its lot, and the books still balance" {
  var ledger = plain_stock([100, 50])
  (sample, rest) = ledger.split(0, 30)
  expect not ledger.is_in_stock(0)
  expect origins(ledger, sample) == [(0, 30)] and origins(ledger, rest) == [(0, 70)]

  ledger.waste(sample)
  ledger.ship(rest)
  expect ledger.balance() == Balance { stock: 50, shipped: 70, waste: 30 }
}

test "both parts of a sorted lot keep its certifications" {
  var ledger = Ledger([OpeningLot { grades: [(0, 96), (1, 4)], certifications: [7] }])
  (defects, good) = ledger.sort_out(0, 1)
  expect ledger.weight(defects) == 4 and ledger.weight(good) == 96
  expect ledger.lots[defects].certifications == [7] and ledger.lots[good].certifications == [7]
}

fn Ledger.consume(edit self, id: LotId, way: Int) {
  match way {
    0 => _ = @split(id, 1)
    1 => _ = @sort_out(id, 0)
    2 => @ship(id)
    3 => _ = @bag(id, 60)
    4 => _ = @blend([id])
    else => @waste(id)
  }
}

test "no operation accepts a lot that any other has consumed" {
  var ledger = plain_stock([100])
  ledger.consume(0, each(0..6))
  way = each(0..6)
  sim.allow_panics(1)
  expect tasks.isolated(() => {
    var later = copy ledger
    later.consume(0, way)
  }) fails tasks.StopReport { reason: :panic, .. }
}

test "a lot can't be blended with itself" {
  sim.allow_panics(1)
  expect tasks.isolated(() => {
    var ledger = plain_stock([100])
    _ = ledger.blend([0, 0])
  }) fails tasks.StopReport { reason: :panic, .. }
}

test "each bag of a blend has its own whole grams of each origin" {
  var ledger = plain_stock([200, 100, 20])
  (bags, leftover) = ledger.bag(ledger.blend([0, 1, 2]), 100)
  expect bags.ids().map(bag => origins(ledger, bag))
    == [[(0, 63), (1, 31), (2, 6)], [(0, 62), (1, 32), (2, 6)], [(0, 63), (1, 30), (2, 7)]]
  expect origins(ledger, leftover) == [(0, 12), (1, 7), (2, 1)]
}

fn blend_certifications(stock: [(Grams, List<Certification>)]) -> List<Certification> {
  var ledger = Ledger(stock.map(((grams, certifications)) => {
    OpeningLot { grades: [(0, grams)], certifications }
  }))

  blend = ledger.blend(List.filled_by(stock.size, id => LotId(id)))
  ledger.lots[blend].certifications
}

test "one gram without a certification costs the blend that certification" {
  expect blend_certifications([(1_000_000, [1, 2]), (500, [2, 1])]) == [1, 2]
  expect blend_certifications([(1_000_000, [1, 2]), (1, [2, 3])]) == [2]
  expect blend_certifications([(1, []), (1_000_000, [1, 2])]) == []
}

test "an empty lot neither costs a certification nor gives one" {
  expect blend_certifications([(0, [2]), (5, [1])]) == [1]
  expect blend_certifications([(0, [2])]) == []
  expect blend_certifications([]) == []
}

test "rounding doesn't pile up in the last bags of a long run" {
  weights = List.filled_by(30, at => Grams(1 + at * at * at * at * 17))
  var ledger = plain_stock(weights)
  blend = ledger.blend(List.filled_by(30, id => LotId(id)))
  whole = ledger.weight(blend)
  (bags, _) = ledger.bag(blend, 60_000)
  expect bags.count() > 1000
  for bag in bags.ids() {
    grams = ledger.by_origin([bag])
    for origin, weight in weights {
      expect ((grams.get(origin) else 0) * whole - weight * 60_000).abs() < 2 * whole
    }
  }
}
