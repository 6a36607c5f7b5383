// The warehouse as a run goes on: its lots, silos and records, and the built-in operations that
// change them. Those are given values whose types have been checked.
part proofs/warehouse

import time { Date }
import ./books { Holding, Labels, OriginLabel, Storage }
import ./ledger {
  Certification, DeclaredLot, Ledger, Lot, LotId, Status, can_consume, is_continued, tally,
}
import ./mix { Grams }
import ./operations { Operation }
import ./quantity { show_count, show_number, show_weight }
import ./silo { Silo, SiloKind }
import ./syntax { Name }
import ./value { Value, are_like, lots_in, times_held }

// An operation that can't be done with the coffee that's there.
pub data Refusal { message: Text }

pub type Warehouse {
  pub readonly ledger: Ledger,
  labels: Labels = Labels {},
  bags: Set<LotId> = Set(),
  pub readonly silos: Map<Text, Silo> = Map(),
  pub readonly shipments: List<Holding> = [],
  pub readonly waste: List<(Text, List<LotId>)> = [],  // each with its reason, oldest first
  pub readonly today: Date? = none,
}
  claim every _, silo in @silos { silo.agrees_with(@ledger.lots) }

  // Each layer is in stock, and is in only one silo, once.
  claim every id: LotId { in_silos(@silos, id) <= tally(:in_stock, @ledger.lots, id) }

  // Each lot that has been shipped or wasted is on record once, and no other is.
  claim every id: LotId {
    times_shipped(@shipments, id) == tally(:shipped, @ledger.lots, id)
  }
  claim every shipment in @shipments { shipment.place is :shipment(_, _, _) }
  claim every id: LotId { times_wasted(@waste, id) == tally(:wasted, @ledger.lots, id) }

  claim every method { @continues(old self) }

// Whether this is the earlier warehouse, with all its lots and records, after some more work.
pub spec fn Warehouse.continues(self, earlier: Warehouse) -> Bool {
  is_continued(earlier.ledger.lots, @ledger.lots)
    and earlier.shipments.is_prefix_of(@shipments)
    and earlier.waste.is_prefix_of(@waste)
}

pub spec fn times_shipped(shipments: [Holding], id: LotId) -> Int {
  shipments.sum(shipment => shipment.lots.count_of(id))
}

pub spec fn times_wasted(waste: [(Text, List<LotId>)], id: LotId) -> Int {
  waste.sum(((_, lots)) => lots.count_of(id))
}

// 1 if the lot is in stock and in no silo, so that it's the program's to account for.
pub spec fn Warehouse.outside_silos(self, id: LotId) -> Int {
  tally(:in_stock, @ledger.lots, id) - in_silos(@silos, id)
}

// Whether the values hold only stock that's outside the silos, and no lot twice if they're to be
// consumed.
pub spec fn Warehouse.can_take(self, values: [Value], consumes: Bool) -> Bool {
  every id: LotId {
    if consumes {
      times_held(values, id) <= @outside_silos(id)
    } else {
      times_held(values, id) == 0 or @outside_silos(id) > 0
    }
  }
}

spec fn in_silos(silos: Map<Text, Silo>, id: LotId) -> Int {
  silos.values().sum(silo => silo.layers.items().count_of(id))
}

pub fn Warehouse.new() -> Warehouse {
  claim result.ledger.lots.is_empty() and every id: LotId { result.outside_silos(id) == 0 }

  Warehouse { ledger: Ledger([]) }
}

// Gives up the records that the books keep, which are too large to copy.
pub fn Warehouse.into_records(take self) -> (Ledger, Labels, Storage) {
  claim identical(result.0, old @ledger)

  silo_history = Map.of_pairs(@silos.map((name, silo) => (name, silo.ever_held)))
  (take @ledger, take @labels, Storage { bags: take @bags, silo_history })
}

pub fn Warehouse.add_certification(edit self, name: Str) -> Certification {
  claim identical(@ledger, old @ledger) and identical(@silos, old @silos)

  @labels.certifications.push(name)
  @labels.certifications.size - 1
}

pub fn Warehouse.add_silo(edit self, name: Str, kind: SiloKind) {
  require not @silos.has(name)
  claim every id: LotId { @outside_silos(id) == (old self).outside_silos(id) }

  @silos[name] = Silo(kind)
}

pub fn Warehouse.start_day(edit self, date: Date) {
  claim identical(self, Warehouse { ..old self, today: date })

  @today = date
}

// Takes in an opening lot or a delivery, under the next number.
pub fn Warehouse.receive(edit self, lot: DeclaredLot, take label: OriginLabel) -> LotId {
  claim result == (old @ledger).lots.size and @ledger.lots.size == result + 1
  claim every id: LotId {
    @outside_silos(id) == (old self).outside_silos(id) + [result].count_of(id)
  }

  origin = @ledger.receive(lot)
  @labels.origins[origin] = label
  origin
}

// Remembers what a name stood for, so that a recall can ask for it after it's consumed.
pub fn Warehouse.label(edit self, name: Name, value: Value) {
  claim every id: LotId { @outside_silos(id) == (old self).outside_silos(id) }

  range = value.coffee() else return
  @labels.names.get_or_insert(name.text, Map()).get_or_insert(name.at, []).push(range)
}

// Takes a result that was given to `_`. That's in no report, so it mustn't have any coffee in it.
pub fn Warehouse.discard(edit self, value: Value) {
  proved require @can_take([value], true)
  claim fails == any id, lot in (old @ledger).lots { value.count_of(id) > 0 and lot.mix.weight > 0 }
  claim if succeeds {
    every id: LotId {
      @outside_silos(id) == (old self).outside_silos(id) - value.count_of(id)
    }
  }

  range = value.coffee() else return
  lots = range.ids()
  grams = @ledger.total_weight(lots)
  if grams > 0 {
    fail Refusal {
      message: "{show_weight(grams)} of coffee would disappear into `_`: give it a name, then keep it, ship it, waste it or put it in a silo",
    }
  }

  @ledger.discard(lots)
}

pub fn Warehouse.perform(edit self, operation: Operation, arguments: [Value]) -> List<Value> {
  proved require @can_take(arguments, operation.signature().consumes)
  claim if succeeds { are_like(result, operation.signature().results) }

  // It takes just the lots that it's given, and hands back all that it makes outside a silo.
  claim if succeeds {
    every id: LotId {
      @outside_silos(id) - times_held(result, id)
        == (old self).outside_silos(id)
          - if operation.signature().consumes { times_held(arguments, id) } else { 0 }
    }
  }

  match operation {
    :blend => [:lot(@ledger.blend(lots_in(arguments)))]
    :split => {
      [:lot(id), amount] = arguments else mistyped()
      (part, rest) = @ledger.split(id, portion(amount, @ledger.weight(id), "the lot"))
      [:lot(part), :lot(rest)]
    }
    :sort => {
      [:lot(id), :grade(grade)] = arguments else mistyped()
      (part, rest) = @ledger.sort_out(id, grade)
      [:lot(part), :lot(rest)]
    }
    :bag => {
      [:lot(id), :weight(size)] = arguments else mistyped()
      if size == 0 { fail Refusal { message: "a bag has to hold at least 1 g" } }
      (bags, leftover) = @ledger.bag(id, size)
      @bags.extend(bags.ids())
      [:bags(bags), :lot(leftover)]
    }
    :pick => {
      [:bags(bags), :count(count)] = arguments else mistyped()
      if count > bags.count() {
        fail Refusal {
          message: "can't pick {show_number(count)} from {show_count(bags.count(), "bag")}",
        }
      }

      (first, others) = bags.pick(Size(count))
      [:bags(first), :bags(others)]
    }
    :fill => {
      [:silo(name), ..] = arguments else mistyped()
      @fill(name, lots_in(arguments[1..]))
      []
    }
    :draw => {
      [:silo(name), amount] = arguments else mistyped()
      grams = portion(amount, @silos[name].weight, "silo `{name}`")
      [:lot(@draw(name, grams))]
    }
    :ship => {
      [:text(customer), ..] = arguments else mistyped()
      lots = lots_in(arguments[1..])
      send_off(edit @ledger, lots, :shipped)
      @shipments.push(Holding { place: :shipment(@shipments.size + 1, customer, @today), lots })
      []
    }
    :waste => {
      [:text(reason), ..] = arguments else mistyped()
      lots = lots_in(arguments[1..])
      send_off(edit @ledger, lots, :wasted)
      @waste.push((reason, lots))
      []
    }
    :weight => {
      if arguments is [:silo(name)] { return [:weight(@silos[name].weight)] }
      [:weight(@ledger.total_weight(lots_in(arguments)))]
    }
    :is_certified => {
      [holder, :certification(wanted)] = arguments else mistyped()
      lots = if holder is :silo(name) { @silos[name].lots() } else { lots_in([holder]) }
      [:condition(@ledger.shared_certifications(lots).has(wanted))]
    }
    :plus => {
      (a, b) = two_weights(arguments)
      [:weight(a.checked_add(b) else fail Refusal { message: "this sum is too heavy to count" })]
    }
    :minus => {
      (a, b) = two_weights(arguments)
      if b > a {
        fail Refusal { message: "can't take {show_weight(b)} from {show_weight(a)}" }
      }

      [:weight(a - b)]
    }
    :less => [:condition(difference(arguments) < 0)]
    :at_most => [:condition(difference(arguments) <= 0)]
    :more => [:condition(difference(arguments) > 0)]
    :at_least => [:condition(difference(arguments) >= 0)]
    :equal => [:condition(difference(arguments) == 0)]
    :unequal => [:condition(difference(arguments) != 0)]
  }
}

fn Warehouse.fill(edit self, name: Str, lots: [LotId]) {
  proved require every id: LotId { lots.count_of(id) <= @outside_silos(id) }
  claim every id: LotId {
    @outside_silos(id) == (old self).outside_silos(id) - lots.count_of(id)
  }

  @silos[name].fill(edit @ledger, lots)
  prove every id: LotId {
    @outside_silos(id) == (old self).outside_silos(id) - lots.count_of(id)
  }
}

fn Warehouse.draw(edit self, name: Str, amount: Grams) -> LotId {
  claim every id: LotId {
    @outside_silos(id) == (old self).outside_silos(id) + [result].count_of(id)
  }

  lot = @silos[name].draw(edit @ledger, amount)
  prove every id: LotId {
    @outside_silos(id) == (old self).outside_silos(id) + [lot].count_of(id)
  }

  lot
}

fn send_off(edit ledger: Ledger, lots: [LotId], status: Status) {
  require status is :shipped | :wasted
  proved require can_consume(lots, ledger.lots)
  claim are_sent_off(lots, status, old ledger.lots, ledger.lots)

  for at, id in lots {
    invariant are_sent_off(lots[..at], status, old ledger.lots, ledger.lots)

    if status is :shipped { ledger.ship(id) } else { ledger.waste(id) }
  }
}

fn two_weights(arguments: [Value]) -> (Grams, Grams) {
  [:weight(a), :weight(b)] = arguments else mistyped()
  (a, b)
}

fn difference(arguments: [Value]) -> Int {
  (a, b) = two_weights(arguments)
  a - b
}

fn mistyped() -> never {
  panic("the checker has compared the arguments with the signature")
}

// The grams that a weight or a percentage asks for, out of those available.
fn portion(amount: Value, available: Grams, holder: Str) -> Grams {
  if amount is :percent(percent) { return quantity.percent_of(percent, available) }
  :weight(grams) = amount else mistyped()
  if grams > available {
    fail Refusal {
      message: "this needs {show_weight(grams)}, but {holder} has only {show_weight(available)}",
    }
  }

  grams
}
