// The record of every lot that has ever existed, what it was made from and what became of it.
// Only this module can make or consume a lot, so its claims hold for the whole program. That a lot
// is in stock when it's consumed is required twice: callers prove it, and it's still tested.
import ./bagging
import ./mix { Grade, Grams, Mix, Origin, Share, total, total_from, total_of }

// A lot's position in the ledger. An Origin is one too: that of the lot that brought the coffee in.
pub type LotId = Size
pub type Certification = Size

// Lots with consecutive numbers, as bags that were filled together have.
pub data LotRange { start: LotId, end: LotId } where start <= end

pub fn LotRange.count(self) -> Size { @end - @start }

pub fn LotRange.ids(self) -> List<LotId> {
  claim every id: LotId {
    result.count_of(id) == if @start <= id < @end { 1 } else { 0 }
  }

  List.filled_by(@count(), at => LotId(@start + at))
}

// Returns the first `count` lots, and the others.
pub fn LotRange.pick(self, count: Size) -> (LotRange, LotRange) {
  require count <= @count()
  claim result.0.start == @start and result.0.count() == count
  claim result.1.start == result.0.end and result.1.end == @end

  middle = @start + count
  (LotRange { ..self, end: middle }, LotRange { ..self, start: middle })
}

pub type Status = in_stock | shipped | wasted | used_up

pub data Lot {
  mix: Mix,
  certifications: List<Certification>,
  parents: List<LotId>,  // the lots whose coffee went into this one
  status: Status = :in_stock,
}

pub data DeclaredLot { grades: List<(Grade, Grams)>, certifications: List<Certification> }

// A lot that's used up doesn't count, since its coffee is now in other lots.
pub spec fn weight_accounted(lots: [Lot]) -> Int {
  lots.sum(lot => if lot.status is :used_up { 0 } else { lot.mix.weight })
}

pub spec fn accounted_from(lots: [Lot], origin: Origin) -> Int {
  lots.sum(lot => if lot.status is :used_up { 0 } else { lot.mix.grams_from(origin) })
}

pub spec fn accounted_of(lots: [Lot], origin: Origin, grade: Grade) -> Int {
  lots.sum(lot => if lot.status is :used_up { 0 } else { lot.mix.grams_of(origin, grade) })
}

pub spec fn is_honestly_certified(lot: Lot, lots: [Lot]) -> Bool {
  every origin: Origin {
    if lot.mix.grams_from(origin) > 0 {
      origin < lots.size and every certification in lot.certifications {
        lots[origin].certifications.has(certification)
      }
    }
  }
}

// Whether the lot's parents are older than it, and explain every origin in it but itself.
pub spec fn is_traceable(id: LotId, lots: [Lot]) -> Bool {
  require id < lots.size

  (every parent in lots[id].parents { parent < id }) and every origin: Origin {
    if origin != id and lots[id].mix.grams_from(origin) > 0 {
      any parent in lots[id].parents { lots[parent].mix.grams_from(origin) > 0 }
    }
  }
}

// `intake` is all the coffee that has come in, as opening stock or since.
pub type Ledger { pub readonly intake: List<Share>, pub readonly lots: List<Lot> }
  // Coffee is never created or lost, and never changes its origin or its grade.
  claim weight_accounted(@lots) == total(@intake)
  claim every origin: Origin { accounted_from(@lots, origin) == total_from(@intake, origin) }
  claim every origin: Origin, grade: Grade {
    accounted_of(@lots, origin, grade) == total_of(@intake, origin, grade)
  }

  // No lot has a certification that any of the beans in it started without.
  claim every lot in @lots { is_honestly_certified(lot, @lots) }

  claim every id in 0..@lots.size { is_traceable(id, @lots) }

  claim every method { is_continued(old @lots, @lots) }
  claim every method except [receive] { @intake == old @intake }

// Whether the later record still has every lot as it was made, and none has come back into stock or
// been consumed a second time.
pub spec fn is_continued(earlier: [Lot], later: [Lot]) -> Bool {
  earlier.size <= later.size and every id, lot in earlier {
    later[id].mix == lot.mix
      and later[id].certifications == lot.certifications
      and later[id].parents == lot.parents
      and (lot.status is :in_stock or later[id].status == lot.status)
  }
}

// Whether every earlier lot but these is just as it was, and so still in stock if it was before.
pub spec fn changes_only(ids: [LotId], earlier: [Lot], later: [Lot]) -> Bool {
  earlier.size <= later.size and every id, lot in earlier { ids.has(id) or later[id] == lot }
}

// Whether just `count` lots have been added, and they're all in stock.
pub spec fn adds_to_stock(count: Int, earlier: [Lot], later: [Lot]) -> Bool {
  later.size == earlier.size + count
    and every id in earlier.size..later.size { later[id].status is :in_stock }
}

// 1 if there's such a lot and it has that status, and otherwise 0. Comparing this with how many
// times a lot is held shows at once that it's neither copied nor lost.
pub spec fn tally(status: Status, lots: [Lot], id: LotId) -> Int {
  if id < lots.size and lots[id].status == status { 1 } else { 0 }
}

// Whether the lots are all in stock, and none is listed twice.
pub spec fn can_consume(ids: [LotId], lots: [Lot]) -> Bool {
  every id: LotId { ids.count_of(id) <= tally(:in_stock, lots, id) }
}

pub spec fn ships_and_wastes_nothing(earlier: [Lot], later: [Lot]) -> Bool {
  every id: LotId {
    tally(:shipped, later, id) == tally(:shipped, earlier, id)
      and tally(:wasted, later, id) == tally(:wasted, earlier, id)
  }
}

// Whether the stock has lost these lots, and gained those that are new.
pub spec fn exchanges(ids: [LotId], earlier: [Lot], later: [Lot]) -> Bool {
  ships_and_wastes_nothing(earlier, later) and every id: LotId {
    gained = if earlier.size <= id < later.size { 1 } else { 0 }
    tally(:in_stock, later, id) == tally(:in_stock, earlier, id) - ids.count_of(id) + gained
  }
}

pub spec fn is_as_declared(lot: Lot, origin: Origin, declared: DeclaredLot) -> Bool {
  lot.status is :in_stock
    and lot.parents.is_empty()
    and lot.mix.weight == declared.grades.sum(((_, grams)) => grams)
    and lot.certifications == declared.certifications
    and every grade: Grade {
      lot.mix.grams_of(origin, grade)
        == declared.grades.sum(((each, grams)) => if each == grade { grams } else { 0 })
    }
}

pub fn Ledger.new(stock: [DeclaredLot]) -> Ledger {
  claim result.lots.size == stock.size
  claim every id, lot in result.lots { is_as_declared(lot, id, stock[id]) }

  var ledger = Ledger { intake: [], lots: [] }
  for declared in stock { _ = ledger.receive(declared) }

  ledger
}

// Takes in a lot from outside, which has the next number and is an origin of its own.
pub fn Ledger.receive(edit self, declared: DeclaredLot) -> LotId {
  claim result == old @lots.size and is_as_declared(@lots[result], result, declared)
  claim adds_to_stock(1, old @lots, @lots) and changes_only([], old @lots, @lots)
  claim exchanges([], old @lots, @lots)
  claim @intake == old @intake + @lots[result].mix.shares

  origin = @lots.size
  mix = Mix.of(declared.grades.map(((grade, grams)) => Share { origin, grade, grams }))
  @intake.extend(mix.shares)
  @lots.push(Lot { mix, certifications: declared.certifications, parents: [] })
  origin
}

pub fn Ledger.is_in_stock(self, id: LotId) -> Bool {
  id < @lots.size and @lots[id].status is :in_stock
}

pub fn Ledger.weight(self, id: LotId) -> Grams { @lots[id].mix.weight }

pub fn Ledger.total_weight(self, ids: [LotId]) -> Grams {
  claim every id in ids { id < @lots.size }
  claim result == weight_in(@lots, ids)

  ids.sum(id => @weight(id))
}

// The grams of each origin that's present in these lots.
pub fn Ledger.by_origin(self, ids: [LotId]) -> Map<Origin, Grams> {
  require every id in ids { id < @lots.size }
  claim every origin: Origin { (result.get(origin) else 0) == grams_in(@lots, ids, origin) }

  var totals = Map<Origin, Grams>()
  for id in ids { @lots[id].mix.add_by_origin(edit totals) }

  totals
}

pub spec fn weight_in(lots: [Lot], ids: [LotId]) -> Int {
  ids.sum(id => if id < lots.size { lots[id].mix.weight } else { 0 })
}

pub spec fn grams_in(lots: [Lot], ids: [LotId], origin: Origin) -> Int {
  ids.sum(id => if id < lots.size { lots[id].mix.grams_from(origin) } else { 0 })
}

pub spec fn graded_in(lots: [Lot], ids: [LotId], origin: Origin, grade: Grade) -> Int {
  ids.sum(id => if id < lots.size { lots[id].mix.grams_of(origin, grade) } else { 0 })
}

// Whether the lot was made from the parent alone, and has just its certifications, whichever
// origins are in it.
pub spec fn is_part_of(lot: Lot, parent: LotId, lots: [Lot]) -> Bool {
  require parent < lots.size

  lot.parents == [parent] and lot.certifications == lots[parent].certifications
}

// Whether the two lots have all of the whole's coffee between them, and the first has its share of
// each origin and grade to within a gram.
pub spec fn is_split_into(part: LotId, rest: LotId, whole: LotId, lots: [Lot]) -> Bool {
  part < lots.size
    and rest < lots.size
    and whole < lots.size
    and is_part_of(lots[part], whole, lots)
    and is_part_of(lots[rest], whole, lots)
    and mix.add_up_to(lots[part].mix, lots[rest].mix, lots[whole].mix)
    and mix.is_fair_part(lots[part].mix, lots[whole].mix)
    and mix.has_fair_grades(lots[part].mix, lots[whole].mix)
}

// Adds a part of the parent, whose certifications it keeps.
fn add_part(edit lots: List<Lot>, parent: LotId, take mix: Mix) -> LotId {
  lots.push(Lot { mix, certifications: lots[parent].certifications, parents: [parent] })
  lots.size - 1
}

// Consumes the lot, and returns a lot of `amount` grams and a lot of the rest.
pub fn Ledger.split(edit self, id: LotId, amount: Grams) -> (LotId, LotId) {
  require @is_in_stock(id), amount <= @weight(id)
  proved require @is_in_stock(id)
  claim @lots[id].status is :used_up and changes_only([id], old @lots, @lots)
  claim exchanges([id], old @lots, @lots)
  claim adds_to_stock(2, old @lots, @lots)
    and result.0 == old @lots.size
    and result.1 == result.0 + 1
  claim @weight(result.0) == amount and @weight(result.1) == @weight(id) - amount
  claim is_split_into(result.0, result.1, id, @lots)

  (part, rest) = @lots[id].mix.split(amount)
  @lots[id].status = :used_up
  (add_part(edit @lots, id, part), add_part(edit @lots, id, rest))
}

// Consumes the lot, and returns its beans of one grade and the rest.
pub fn Ledger.sort_out(edit self, id: LotId, grade: Grade) -> (LotId, LotId) {
  require @is_in_stock(id)
  proved require @is_in_stock(id)
  claim @lots[id].status is :used_up and changes_only([id], old @lots, @lots)
  claim exchanges([id], old @lots, @lots)
  claim adds_to_stock(2, old @lots, @lots)
    and result.0 == old @lots.size
    and result.1 == result.0 + 1
  claim is_part_of(@lots[result.0], id, @lots) and is_part_of(@lots[result.1], id, @lots)
  claim mix.add_up_to(@lots[result.0].mix, @lots[result.1].mix, @lots[id].mix)
  claim mix.is_all_of_grade(@lots[result.0].mix, grade, @lots[id].mix)

  (part, rest) = @lots[id].mix.sort_out(grade)
  @lots[id].status = :used_up
  (add_part(edit @lots, id, part), add_part(edit @lots, id, rest))
}

pub spec fn mixes_in(lots: [Lot], range: LotRange) -> [Mix] {
  require range.end <= lots.size

  lots[range.start..range.end].map(lot => lot.mix)
}

// Consumes the lot, and returns as many full bags as it fills, and what's left over.
pub fn Ledger.bag(edit self, id: LotId, size: Grams) -> (LotRange, LotId) {
  require @is_in_stock(id), size > 0
  proved require @is_in_stock(id)
  claim @lots[id].status is :used_up and changes_only([id], old @lots, @lots)
  claim exchanges([id], old @lots, @lots)
  claim adds_to_stock(result.0.count() + 1, old @lots, @lots)
  claim result.0.start == old @lots.size and result.1 == result.0.end
  claim every bag in result.0.start..result.0.end { @weight(bag) == size }
  claim @weight(result.1) < size
  claim every bag in result.0.start..result.0.end { is_part_of(@lots[bag], id, @lots) }
  claim is_part_of(@lots[result.1], id, @lots)
  claim mix.is_fairly_bagged(mixes_in(@lots, result.0), @lots[result.1].mix, @lots[id].mix)

  // However many bags are picked, and from wherever in the run, their origins are right.
  claim every from in 0..=result.0.count(), to in from..=result.0.count() {
    mix.has_origins_within(2, mixes_in(@lots, result.0)[from..to], @lots[id].mix)
  }

  start = @lots.size
  (bags, rest) = bagging.fill_bags(@lots[id].mix, size)
  @lots[id].status = :used_up
  spec filled = bags
  for at, bag in take bags {
    invariant is_continued(old @lots, @lots) and @lots[id].status is :used_up
    invariant changes_only([id], old @lots, @lots) and adds_to_stock(at, old @lots, @lots)
    invariant weight_accounted(@lots) + filled[at..].sum(each => each.weight) + rest.weight
      == total(@intake)
    invariant every origin: Origin {
      accounted_from(@lots, origin)
          + filled[at..].sum(each => each.grams_from(origin))
          + rest.grams_from(origin)
        == total_from(@intake, origin)
    }

    invariant every origin: Origin, grade: Grade {
      accounted_of(@lots, origin, grade)
          + filled[at..].sum(each => each.grams_of(origin, grade))
          + rest.grams_of(origin, grade)
        == total_of(@intake, origin, grade)
    }

    invariant every lot in @lots { is_honestly_certified(lot, @lots) }
    invariant every each in 0..@lots.size { is_traceable(each, @lots) }
    invariant every each in start..@lots.size { @lots[each].mix == filled[each - start] }
    invariant every each in start..@lots.size { is_part_of(@lots[each], id, @lots) }

    _ = add_part(edit @lots, id, bag)
  }

  leftover = add_part(edit @lots, id, rest)
  prove mixes_in(@lots, LotRange { start, end: leftover }) == filled
  (LotRange { start, end: leftover }, leftover)
}

// The certifications that hold for all the coffee in these lots. There are none if there's no
// coffee.
pub fn Ledger.shared_certifications(self, ids: [LotId]) -> List<Certification> {
  require every id in ids { id < @lots.size }
  claim every certification: Certification {
    result.has(certification) == all_have(@lots, ids, certification)
  }

  first = ids.first_where(id => @weight(id) > 0) else return []
  @lots[first].certifications.filter(certification => {
    ids.all(id => @weight(id) == 0 or @lots[id].certifications.has(certification))
  })
}

// Whether there's some coffee in these lots, and each that has any has the certification.
pub spec fn all_have(lots: [Lot], ids: [LotId], certification: Certification) -> Bool {
  require every id in ids { id < lots.size }

  (any id in ids { lots[id].mix.weight > 0 }) and every id in ids {
    if lots[id].mix.weight > 0 { lots[id].certifications.has(certification) }
  }
}

// Whether the lot has just the ingredients' coffee, and the certifications that they all have. An
// empty lot isn't an ingredient.
pub spec fn is_blend_of(lot: Lot, ingredients: [LotId], lots: [Lot]) -> Bool {
  (every id in ingredients { id < lots.size })
    and lot.mix.weight == weight_in(lots, ingredients)
    and (every origin: Origin {
      lot.mix.grams_from(origin) == grams_in(lots, ingredients, origin)
    })
    and (every origin: Origin, grade: Grade {
      lot.mix.grams_of(origin, grade) == graded_in(lots, ingredients, origin, grade)
    })
    and (every id: LotId {
      lot.parents.has(id) == (ingredients.has(id) and lots[id].mix.weight > 0)
    })
    and every certification: Certification {
      lot.certifications.has(certification) == all_have(lots, ingredients, certification)
    }
}

// Consumes the ingredients, and returns one lot of all their coffee.
pub fn Ledger.blend(edit self, ingredients: [LotId]) -> LotId {
  require every id in ingredients { @is_in_stock(id) }
  proved require can_consume(ingredients, @lots)
  claim every id in ingredients { @lots[id].status is :used_up }
  claim changes_only(ingredients, old @lots, @lots)
  claim adds_to_stock(1, old @lots, @lots) and result == old @lots.size
  claim exchanges(ingredients, old @lots, @lots)
  claim is_blend_of(@lots[result], ingredients, old @lots)

  certifications = @shared_certifications(ingredients)
  parents = ingredients.filter(id => @weight(id) > 0)
  var shares = List<Share>()
  for at, id in ingredients {
    invariant @lots.size == (old @lots).size and is_continued(old @lots, @lots)
    invariant every each: LotId { ingredients[..at].count_of(each) <= 1 }
    invariant changes_only(ingredients[..at], old @lots, @lots)
    invariant every done in ingredients[..at] { @lots[done].status is :used_up }
    invariant every origin: Origin {
      total_from(shares, origin) == grams_in(old @lots, ingredients[..at], origin)
    }

    invariant every origin: Origin, grade: Grade {
      total_of(shares, origin, grade) == graded_in(old @lots, ingredients[..at], origin, grade)
    }

    invariant every origin: Origin, grade: Grade {
      accounted_of(@lots, origin, grade) + total_of(shares, origin, grade)
        == total_of(@intake, origin, grade)
    }

    invariant total(shares) == weight_in(old @lots, ingredients[..at])
    invariant weight_accounted(@lots) + total(shares) == total(@intake)
    invariant every origin: Origin {
      accounted_from(@lots, origin) + total_from(shares, origin) == total_from(@intake, origin)
    }

    invariant every origin: Origin {
      if total_from(shares, origin) > 0 {
        any parent in parents { (old @lots)[parent].mix.grams_from(origin) > 0 }
      }
    }

    if @lots[id].status is not :in_stock { panic("an ingredient is listed twice") }
    @lots[id].status = :used_up
    shares.extend(@lots[id].mix.shares)
  }

  // Each origin came in through an ingredient, which has all of the blend's certifications.
  prove every parent in parents { is_honestly_certified((old @lots)[parent], old @lots) }
  prove every origin: Origin {
    if total_from(shares, origin) > 0 {
      origin < @lots.size and every certification in certifications {
        (old @lots)[origin].certifications.has(certification)
      }
    }
  }

  @lots.push(Lot { mix: Mix.of(shares), certifications, parents })
  @lots.size - 1
}

pub fn Ledger.ship(edit self, id: LotId) {
  require @is_in_stock(id)
  proved require @is_in_stock(id)
  claim @lots[id].status is :shipped and changes_only([id], old @lots, @lots)
  claim @lots.size == old @lots.size

  @lots[id].status = :shipped
}

pub fn Ledger.waste(edit self, id: LotId) {
  require @is_in_stock(id)
  proved require @is_in_stock(id)
  claim @lots[id].status is :wasted and changes_only([id], old @lots, @lots)
  claim @lots.size == old @lots.size

  @lots[id].status = :wasted
}

// Uses up lots that hold no coffee, and makes nothing from them.
pub fn Ledger.discard(edit self, ids: [LotId]) {
  require every id in ids { @is_in_stock(id) and @weight(id) == 0 }
  proved require can_consume(ids, @lots) and weight_in(@lots, ids) == 0
  claim every id in ids { @lots[id].status is :used_up }
  claim changes_only(ids, old @lots, @lots) and @lots.size == old @lots.size
  claim exchanges(ids, old @lots, @lots)

  for id in ids { @lots[id].status = :used_up }
}

pub data Balance { intake: Grams, stock: Grams, shipped: Grams, waste: Grams }

pub spec fn Balance.adds_up(self) -> Bool { @stock + @shipped + @waste == @intake }

pub fn Ledger.balance(self) -> Balance {
  claim result.adds_up() and result.intake == total(@intake)

  Balance {
    intake: @intake.sum(share => share.grams),
    stock: @weight_with(:in_stock),
    shipped: @weight_with(:shipped),
    waste: @weight_with(:wasted),
  }
}

fn Ledger.weight_with(self, status: Status) -> Grams {
  @lots.sum(lot => if lot.status == status { lot.mix.weight } else { 0 })
}
