// Draws up the books from the warehouse: for a period while the run goes on, and in full at its
// end.
import ./balance { Totals }
import ./books { Books, Holding, Period, times_listed }
import ./days { Dates }
import ./ledger { LotId, is_continued, tally }
import ./value { Value, lots_in }
import ./warehouse { Warehouse, times_shipped, times_wasted }

pub spec fn times_on_floor(floor: [(Text, Value)], id: LotId) -> Int {
  floor.sum(((_, value)) => value.count_of(id))
}

// Whether the period ended earlier in this warehouse's run, or has just ended.
spec fn is_over(period: Period, warehouse: Warehouse) -> Bool {
  is_continued(period.closed.lots, warehouse.ledger.lots)
}

// How far the books had got when a period began.
pub type Mark {
  totals: Totals,
  shipments: Size,
  waste: Size,
  pub readonly warehouse: ProofOnly<Warehouse>,
}
  claim @totals.are_of(@warehouse.ledger)
  claim @shipments == @warehouse.shipments.size and @waste == @warehouse.waste.size

pub fn Mark.new(warehouse: Warehouse) -> Mark {
  claim identical(result.warehouse, warehouse)

  Mark {
    totals: Totals(warehouse.ledger),
    shipments: warehouse.shipments.size,
    waste: warehouse.waste.size,
    warehouse: proof_only(warehouse),
  }
}

// Takes stock, for the time from the mark until now. `floor` is the coffee that the program still
// has names for.
pub fn period(warehouse: Warehouse, since: Mark, floor: [(Text, Value)], days: Dates?) -> Period {
  proved require every id: LotId { times_on_floor(floor, id) == warehouse.outside_silos(id) }
  proved require warehouse.continues(since.warehouse)
  claim result.is_complete() and is_over(result, warehouse)
  claim identical(result.opened, since.warehouse.ledger)
    and identical(result.closed, warehouse.ledger)

  Period {
    days,
    is_dated: warehouse.today is not none,
    start: since.totals,
    end: Totals(warehouse.ledger),
    holdings: list_holdings(
      warehouse,
      warehouse.shipments[since.shipments..],
      warehouse.waste[since.waste..],
      floor,
    ),
    opened: proof_only(since.warehouse.ledger),
    closed: proof_only(warehouse.ledger),
  }
}

pub fn close(take warehouse: Warehouse, floor: [(Text, Value)], take period: Period) -> Books {
  proved require every id: LotId { times_on_floor(floor, id) == warehouse.outside_silos(id) }
  proved require period.is_complete() and is_over(period, warehouse)

  holdings = list_holdings(warehouse, warehouse.shipments, warehouse.waste, floor)
  (ledger, labels, storage) = warehouse.into_records()
  Books(ledger, holdings, labels, storage, period)
}

// Lists those shipments, that waste by reason, and then all the stock.
fn list_holdings(
  warehouse: Warehouse,
  shipments: [Holding],
  waste: [(Text, List<LotId>)],
  floor: [(Text, Value)],
) -> List<Holding> {
  proved require every shipment in shipments { shipment.place is :shipment(_, _, _) }
  proved require every id: LotId { times_on_floor(floor, id) == warehouse.outside_silos(id) }
  claim lists_departures(result, shipments, waste)
  claim every id: LotId {
    times_listed(:in_stock, result, id) == tally(:in_stock, warehouse.ledger.lots, id)
  }

  grouped = by_reason(waste)
  var holdings = copy shipments
  for reason, lots in grouped {
    invariant every id: LotId {
      times_listed(:shipped, holdings, id) == times_shipped(shipments, id)
        and times_listed(:in_stock, holdings, id) == 0
        and times_listed(:wasted, holdings, id)
            + _rest.entry_list().sum(each => each.value.count_of(id))
          == times_wasted(waste, id)
    }

    holdings.push(Holding { place: :waste(reason), lots })
  }

  for at, (name, value) in floor {
    invariant lists_departures(holdings, shipments, waste)
    invariant every id: LotId {
      times_listed(:in_stock, holdings, id) == times_on_floor(floor[..at], id)
    }

    holdings.push(Holding { place: :floor(name), lots: lots_in([value]) })
  }

  for name, silo in warehouse.silos {
    invariant lists_departures(holdings, shipments, waste)
    invariant every id: LotId {
      times_listed(:in_stock, holdings, id)
          + _rest.entry_list().sum(each => each.value.layers.items().count_of(id))
        == tally(:in_stock, warehouse.ledger.lots, id)
    }

    holdings.push(Holding { place: :silo(name, silo.kind), lots: silo.lots() })
  }

  holdings
}

fn by_reason(waste: [(Text, List<LotId>)]) -> Map<Text, List<LotId>> {
  claim every id: LotId {
    result.values().sum(lots => lots.count_of(id)) == times_wasted(waste, id)
  }

  var grouped = Map<Text, List<LotId>>()
  for (reason, lots) in waste { grouped.get_or_insert(reason, []).extend(lots) }
  grouped
}

spec fn lists_departures(
  holdings: [Holding],
  shipments: [Holding],
  waste: [(Text, List<LotId>)],
) -> Bool {
  every id: LotId {
    times_listed(:shipped, holdings, id) == times_shipped(shipments, id)
      and times_listed(:wasted, holdings, id) == times_wasted(waste, id)
  }
}
