// Weighs the ledger at two moments, to say what came in and went out between them.
import ./ledger { Balance, Ledger, Lot, Status }
import ./mix { Grams, Mix, Origin, total, total_from }

// All that had come in by some moment, and where it was then.
pub type Totals {
  intake: Map<Origin, Grams>,
  shipped: Map<Origin, Grams>,
  waste: Map<Origin, Grams>,
  stock: Map<Origin, Grams>,
  all: Balance,
}
  claim @all.adds_up()
  claim every origin: Origin {
    grams(@intake, origin)
      == grams(@shipped, origin) + grams(@waste, origin) + grams(@stock, origin)
  }

fn grams(column: Map<Origin, Grams>, origin: Origin) -> Grams { column.get(origin) else 0 }

spec fn grams_with(status: Status, lots: [Lot], origin: Origin) -> Int {
  lots.sum(lot => if lot.status == status { lot.mix.grams_from(origin) } else { 0 })
}

// Whether each origin's totals are those of the ledger's lots.
pub spec fn Totals.are_of(self, ledger: Ledger) -> Bool {
  every origin: Origin {
    @of(origin).intake == total_from(ledger.intake, origin)
      and @of(origin).shipped == grams_with(:shipped, ledger.lots, origin)
      and @of(origin).waste == grams_with(:wasted, ledger.lots, origin)
      and @of(origin).stock == grams_with(:in_stock, ledger.lots, origin)
  }
}

pub fn Totals.new(ledger: Ledger) -> Totals {
  claim result.are_of(ledger)

  Totals {
    intake: Mix.of(ledger.intake).by_origin(),
    shipped: column(:shipped, ledger.lots),
    waste: column(:wasted, ledger.lots),
    stock: column(:in_stock, ledger.lots),
    all: ledger.balance(),
  }
}

fn column(status: Status, lots: [Lot]) -> Map<Origin, Grams> {
  claim every origin: Origin { grams(result, origin) == grams_with(status, lots, origin) }

  var totals = Map<Origin, Grams>()
  for lot in lots {
    if lot.status == status { lot.mix.add_by_origin(edit totals) }
  }

  totals
}

fn Totals.of(self, origin: Origin) -> Balance {
  Balance {
    intake: grams(@intake, origin),
    stock: grams(@stock, origin),
    shipped: grams(@shipped, origin),
    waste: grams(@waste, origin),
  }
}

pub data Row { opening: Grams, received: Grams, shipped: Grams, waste: Grams, stock: Grams }

spec fn Row.adds_up(self) -> Bool { @opening + @received == @shipped + @waste + @stock }

pub fn Row.is_all_zero(self) -> Bool {
  self == Row { opening: 0, received: 0, shipped: 0, waste: 0, stock: 0 }
}

pub fn row_for(origin: Origin, start: Totals, end: Totals) -> Row {
  claim result.adds_up()
  claim result.opening == start.of(origin).stock and result.stock == end.of(origin).stock
  claim result.shipped == end.of(origin).shipped - start.of(origin).shipped
  claim result.waste == end.of(origin).waste - start.of(origin).waste

  between(start.of(origin), end.of(origin))
}

pub fn row_for_all(start: Totals, end: Totals) -> Row {
  claim result.adds_up()
  claim result.opening == start.all.stock and result.stock == end.all.stock

  between(start.all, end.all)
}

fn between(start: Balance, end: Balance) -> Row {
  Row {
    opening: start.stock,
    received: end.intake - start.intake,
    shipped: end.shipped - start.shipped,
    waste: end.waste - start.waste,
    stock: end.stock,
  }
}
