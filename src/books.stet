// How a run ends: the ledger, and where each lot in it is.
import time { Date }
import ./balance { Totals }
import ./days { Dates }
import ./ledger { Ledger, LotId, LotRange, Status, is_continued, tally }
import ./mix { Origin }
import ./silo { SiloKind }
import ./source { Position }

pub type Place =
  | shipment(number: Int, customer: Text, date: Date?)
  | waste(reason: Text)
  | floor(name: Text)
  | silo(name: Text, kind: SiloKind)

pub fn Place.status(self) -> Status {
  match self {
    :shipment(_, _, _) => :shipped
    :waste(_) => :wasted
    :floor(_) | :silo(_, _) => :in_stock
  }
}

pub data Holding { place: Place, lots: List<LotId> }

// The lots that a name stood for, by where it was given. A name that ends with its block or its
// day can be given again to unrelated coffee, and one in a `repeat` has lots from each round.
pub type Namings = Map<Position, List<LotRange>>

// What an opening or a received lot was declared as.
pub data OriginLabel { name: Text, producer: Text }

// What the program calls the things that the ledger only numbers.
pub data Labels {
  origins: Map<Origin, OriginLabel> = Map(),
  certifications: List<Text> = [],
  names: Map<Text, Namings> = Map(),  // those given outside any procedure
}

// How the lots were packed and stored, which the ledger doesn't record.
pub data Storage {
  bags: Set<LotId>,
  silo_history: Map<Text, List<LotId>>,  // every lot that each silo has held
}

// The part of the run that the report is about.
pub data Period {
  days: Dates?,    // none if it's the whole program
  is_dated: Bool,  // whether the program has days
  start: Totals,
  end: Totals,
  holdings: List<Holding>,  // what left in that time, and the stock at its end
  opened: ProofOnly<Ledger>,
  closed: ProofOnly<Ledger>,
}

// Whether the period lists each lot that left during it and each that was in stock at its end, just
// once, and weighs the ledger as it stood at both ends.
pub spec fn Period.is_complete(self) -> Bool {
  @start.are_of(@opened) and @end.are_of(@closed) and every id: LotId {
    times_listed(:shipped, @holdings, id)
        == tally(:shipped, @closed.lots, id) - tally(:shipped, @opened.lots, id)
      and times_listed(:wasted, @holdings, id)
        == tally(:wasted, @closed.lots, id) - tally(:wasted, @opened.lots, id)
      and times_listed(:in_stock, @holdings, id) == tally(:in_stock, @closed.lots, id)
  }
}

pub type Books {
  pub readonly ledger: Ledger,
  pub readonly holdings: List<Holding>,
  pub readonly labels: Labels,
  pub readonly storage: Storage,
  pub readonly period: Period,
} where accounts_for_every_lot(ledger, holdings)

// How many times the lot is listed in places of that kind.
pub spec fn times_listed(status: Status, holdings: [Holding], id: LotId) -> Int {
  holdings.sum(holding => if holding.place.status() == status {
    holding.lots.count_of(id)
  } else {
    0
  })
}

pub fn Books.new(
  take ledger: Ledger,
  take holdings: List<Holding>,
  take labels: Labels,
  take storage: Storage,
  take period: Period,
) -> Books {
  // No lot has disappeared: each that isn't used up is listed once, where the ledger says it went.
  proved require every id: LotId {
    times_listed(:shipped, holdings, id) == tally(:shipped, ledger.lots, id)
      and times_listed(:wasted, holdings, id) == tally(:wasted, ledger.lots, id)
      and times_listed(:in_stock, holdings, id) == tally(:in_stock, ledger.lots, id)
  }

  // The period's report looks its lots up in this ledger, where later days haven't changed them.
  proved require period.is_complete() and is_continued(period.closed.lots, ledger.lots)

  Books { ledger, holdings, labels, storage, period }
}

// Whether each lot that isn't used up is in exactly one holding, of the kind that the ledger says.
// That's proved too, and this is a second check on what's about to be reported.
fn accounts_for_every_lot(ledger: Ledger, holdings: [Holding]) -> Bool {
  var listed = List.filled(ledger.lots.size, false)
  for holding in holdings {
    for id in holding.lots {
      if id >= listed.size or listed[id] or ledger.lots[id].status != holding.place.status() {
        return false
      }

      listed[id] = true
    }
  }

  for id, lot in ledger.lots {
    if not listed[id] and lot.status is not :used_up { return false }
  }

  true
}
