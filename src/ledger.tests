import random
import sim
import tasks
import ./fixtures { origins, plain_stock }

test "a split consumes its lot, and the books still balance" {
  var ledger = plain_stock([100, 50])
  (sample, rest) = ledger.split(0, 30)
  expect not ledger.is_in_stock(0)
  expect origins(ledger, sample) == [(0, 30)] and origins(ledger, rest) == [(0, 70)]

  ledger.waste(sample)
  ledger.ship(rest)
  expect ledger.balance() == Balance { intake: 150, stock: 50, shipped: 70, waste: 30 }
}

test "a received lot takes the next number, and is an origin like any other" {
  var ledger = plain_stock([100])
  (part, _) = ledger.split(0, 30)
  received = ledger.receive(DeclaredLot { grades: [(0, 6), (1, 4)], certifications: [7] })
  expect received == 3 and ledger.lots[received].certifications == [7]

  blend = ledger.blend([received, part])
  expect origins(ledger, blend) == [(0, 30), (3, 10)]

  ledger.ship(blend)
  expect ledger.balance() == Balance { intake: 110, stock: 70, shipped: 40, waste: 0 }
}

test "both parts of a sorted lot keep its certifications" {
  var ledger = Ledger([DeclaredLot { grades: [(0, 96), (1, 4)], certifications: [7] }])
  (defects, good) = ledger.sort_out(0, 1)
  expect ledger.weight(defects) == 4 and ledger.weight(good) == 96
  expect ledger.lots[defects].certifications == [7] and ledger.lots[good].certifications == [7]
}

fn Ledger.consume(edit self, id: LotId, way: Int) {
  match way {
    0 => _ = @split(id, 1)
    1 => _ = @sort_out(id, 0)
    2 => @ship(id)
    3 => _ = @bag(id, 60)
    4 => _ = @blend([id])
    else => @waste(id)
  }
}

test "no operation accepts a lot that any other has consumed" {
  var ledger = plain_stock([100])
  ledger.consume(0, each(0..6))
  way = each(0..6)
  sim.allow_panics(1)
  expect tasks.isolated(() => {
    var later = copy ledger
    later.consume(0, way)
  }) fails tasks.StopReport { reason: :panic, .. }
}

test "an operation leaves the other lots alone, and all that it makes is in stock" {
  var ledger = plain_stock([5, 100, 7, 9])
  ledger.ship(3)
  before = ledger.lots
  ledger.consume(1, each(0..6))
  expect ledger.lots[..1] == before[..1] and ledger.lots[2..4] == before[2..]
  expect ledger.lots[4..].all(lot => lot.status is :in_stock)
}

test "an empty lot can be discarded, and keeps its number" {
  var ledger = plain_stock([0, 100])
  ledger.discard([0])
  expect ledger.lots.map(lot => lot.status) == [:used_up, :in_stock]
  expect ledger.split(1, 30) == (2, 3)
  expect ledger.balance() == Balance { intake: 100, stock: 100, shipped: 0, waste: 0 }
}

test "a lot can't be discarded if it has even a gram, or has left" {
  var ledger = plain_stock([0, 1, 0])
  ledger.ship(2)
  id: LotId = each(1, 2)
  sim.allow_panics(1)
  expect tasks.isolated(() => {
    var later = copy ledger
    later.discard([0, id])
  }) fails tasks.StopReport { reason: :panic, .. }
}

test "a lot can't be blended with itself" {
  sim.allow_panics(1)
  expect tasks.isolated(() => {
    var ledger = plain_stock([100])
    _ = ledger.blend([0, 0])
  }) fails tasks.StopReport { reason: :panic, .. }
}

test "each bag of a blend has its own whole grams of each origin" {
  var ledger = plain_stock([200, 100, 20])
  (bags, leftover) = ledger.bag(ledger.blend([0, 1, 2]), 100)
  expect bags.ids().map(bag => origins(ledger, bag))
    == [[(0, 63), (1, 31), (2, 6)], [(0, 62), (1, 32), (2, 6)], [(0, 63), (1, 31), (2, 6)]]
  expect origins(ledger, leftover) == [(0, 12), (1, 6), (2, 2)]
}

fn blend_certifications(stock: [(Grams, List<Certification>)]) -> List<Certification> {
  var ledger = Ledger(stock.map(((grams, certifications)) => {
    DeclaredLot { grades: [(0, grams)], certifications }
  }))

  blend = ledger.blend(List.filled_by(stock.size, id => LotId(id)))
  ledger.lots[blend].certifications
}

test "one gram without a certification costs the blend that certification" {
  expect blend_certifications([(1_000_000, [1, 2]), (500, [2, 1])]) == [1, 2]
  expect blend_certifications([(1_000_000, [1, 2]), (1, [2, 3])]) == [2]
  expect blend_certifications([(1, []), (1_000_000, [1, 2])]) == []
}

test "a part of an uncertified blend stays so, even with 0 g of the uncertified origin" {
  var ledger = Ledger([
    DeclaredLot { grades: [(0, 900_000), (1, 99_000)], certifications: [1, 2] },
    DeclaredLot { grades: [(0, 1)], certifications: [2] },
  ])
  blend = ledger.blend([0, 1])
  part = match each(0..3) {
    0 => ledger.bag(blend, 60_000).0.start
    1 => ledger.split(blend, 60_000).0
    else => ledger.sort_out(blend, 1).0
  }

  expect origins(ledger, part) == [(0, ledger.weight(part))]
  expect ledger.lots[blend..].all(lot => lot.certifications == [2])
}

test "an empty lot neither costs a certification nor gives one" {
  expect blend_certifications([(0, [2]), (5, [1])]) == [1]
  expect blend_certifications([(0, [2])]) == []
  expect blend_certifications([]) == []
}

test "rounding doesn't pile up in the last bags of a long run" {
  weights = List.filled_by(30, at => Grams(1 + at * at * at * at * 17))
  var ledger = plain_stock(weights)
  blend = ledger.blend(List.filled_by(30, id => LotId(id)))
  whole = ledger.weight(blend)
  (bags, _) = ledger.bag(blend, 60_000)
  expect bags.count() > 1000
  for bag in bags.ids() {
    grams = ledger.by_origin([bag])
    for origin, weight in weights {
      expect ((grams.get(origin) else 0) * whole - weight * 60_000).abs() < 2 * whole
    }
  }
}

// Bags a blend of lots with these grams of each grade, and checks the first N bags for every N.
fn expect_fair_bags(stock: [List<Grams>], size: Grams) {
  var ledger = Ledger(stock.map(weights => {
    grades = List.filled_by(weights.size, grade => (Grade(grade), weights[grade]))
    DeclaredLot { grades, certifications: [] }
  }))

  blend = ledger.blend(List.filled_by(stock.size, id => LotId(id)))
  whole = ledger.weight(blend)
  (bags, leftover) = ledger.bag(blend, size)
  expect bags.count() == whole / size

  var found = stock.map(weights => List.filled(weights.size, Grams(0))), filled = 0
  for id in bags.ids() + [leftover] {
    expect ledger.weight(id) == min(size, whole - filled)
    filled += ledger.weight(id)
    for share in ledger.lots[id].mix.shares { found[share.origin][share.grade] += share.grams }
    for origin, weights in stock {
      expect is_within(1, found[origin].sum(), weights.sum(), filled, whole)
      for grade, held in weights {
        expect is_within(2, found[origin][grade], held, filled, whole)
      }
    }
  }

  expect found == stock
}

// Whether `found` is less than `grams` from `held * filled / whole`.
fn is_within(grams: Int, found: Int, held: Int, filled: Int, whole: Int) -> Bool {
  off = i128(found) * whole - i128(held) * filled
  whole == 0 or -i128(grams) * whole < off < i128(grams) * whole
}

type Some = Int where 0 <= it <= 300
type BagSize = Int where 1 <= it <= 50

test "the first N bags have their share of each origin and grade" (
  stock: List<[Some; 3]>,
  size: BagSize,
) {
  expect_fair_bags(stock.map(weights => weights.map(grams => Grams(grams))), size)
}

// Traces are the hard case, since many of them can fall due in the same bag.
test "the first N bags have their share of a blend of many traces and a few large lots" {
  var rng = random.new(each(0..200))
  stock = List.filled_by(1 + rng.below(25), _ => {
    most = if rng.below(5) == 0 { 600 } else { 4 }
    List.filled_by(1 + rng.below(6), _ => Grams(rng.below(most)))
  })

  expect_fair_bags(stock, 1 + rng.below(each(3, 40)))
}

test "bags have their share of the heaviest lot, and a lot that's empty or too light fills none" {
  third = Int.max_value() / 3
  expect_fair_bags([[third, 1], [third - 5], [7, third - 2]], third / 11)
  expect_fair_bags([[0], []], 1)
  expect_fair_bags([[3, 1], [5]], 10)
}
