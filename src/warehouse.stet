// Carries out the built-in operations, on values whose types have been checked.
import ./books { Books, Holding, Labels }
import ./ledger { Certification, Ledger, LotId, LotRange }
import ./mix { Grade, Grams }
import ./operations { Operation }
import ./quantity { Percent, show_weight }
import ./silo { Silo, SiloKind }

pub type Value =
  | lot(LotId)
  | bags(LotRange)
  | weight(Grams)
  | percent(Percent)
  | count(Int)
  | condition(Bool)
  | text(Text)
  | silo(name: Text)
  | grade(Grade)
  | certification(Certification)

pub fn Value.coffee(self) -> LotRange? {
  if self is :lot(id) { return LotRange { start: id, end: id + 1 } }
  :bags(range) = self else return none
  range
}

fn lots_in(values: [Value]) -> List<LotId> {
  values.flat_map(value => (value.coffee() else panic("the checker saw coffee here")).ids())
}

// An operation that can't be done with the coffee that's there.
pub data Refusal { message: Text }

pub type Warehouse {
  ledger: Ledger,
  labels: Labels,
  silos: Map<Text, Silo> = Map(),
  shipments: List<Holding> = [],
  waste: Map<Text, List<LotId>> = Map(),  // by reason
}
  claim every _, silo in @silos { silo.agrees_with(@ledger.lots) }

pub fn Warehouse.new(take ledger: Ledger, take labels: Labels) -> Warehouse {
  Warehouse { ledger, labels }
}

pub fn Warehouse.add_silo(edit self, name: Str, kind: SiloKind) { @silos[name] = Silo(kind) }

// Remembers what a name stood for, so that a recall can ask for it after it's consumed.
pub fn Warehouse.label(edit self, name: Str, value: Value) {
  if value.coffee() is some(range) { @labels.names.get_or_insert(name, []).push(range) }
}

pub fn Warehouse.perform(edit self, operation: Operation, arguments: [Value]) -> List<Value> {
  match operation {
    :blend => [:lot(@ledger.blend(lots_in(arguments)))]
    :split => {
      [:lot(id), amount] = arguments else mistyped()
      (part, rest) = @ledger.split(id, portion(amount, @ledger.weight(id), "the lot"))
      [:lot(part), :lot(rest)]
    }
    :sort => {
      [:lot(id), :grade(grade)] = arguments else mistyped()
      (part, rest) = @ledger.sort_out(id, grade)
      [:lot(part), :lot(rest)]
    }
    :bag => {
      [:lot(id), :weight(size)] = arguments else mistyped()
      if size == 0 { fail Refusal { message: "a bag has to hold at least 1 g" } }
      (bags, leftover) = @ledger.bag(id, size)
      @labels.bags.extend(bags.ids())
      [:bags(bags), :lot(leftover)]
    }
    :pick => {
      [:bags(bags), :count(count)] = arguments else mistyped()
      if count > bags.count() {
        fail Refusal { message: "can't pick {count} from {bags.count().with_noun("bag", "bags")}" }
      }

      middle = bags.start + count
      [:bags(LotRange { ..bags, end: middle }), :bags(LotRange { ..bags, start: middle })]
    }
    :fill => {
      [:silo(name), ..] = arguments else mistyped()
      @silos[name].fill(edit @ledger, lots_in(arguments[1..]))
      []
    }
    :draw => {
      [:silo(name), amount] = arguments else mistyped()
      grams = portion(amount, @silos[name].weight, "silo `{name}`")
      [:lot(@silos[name].draw(edit @ledger, grams))]
    }
    :ship => {
      [:text(customer), ..] = arguments else mistyped()
      lots = lots_in(arguments[1..])
      for id in lots { @ledger.ship(id) }
      @shipments.push(Holding { place: :shipment(@shipments.size + 1, customer), lots })
      []
    }
    :waste => {
      [:text(reason), ..] = arguments else mistyped()
      lots = lots_in(arguments[1..])
      for id in lots { @ledger.waste(id) }
      @waste.get_or_insert(reason, []).append(lots)
      []
    }
    :weight => {
      if arguments is [:silo(name)] { return [:weight(@silos[name].weight)] }
      [:weight(@ledger.total_weight(lots_in(arguments)))]
    }
    :is_certified => {
      [holder, :certification(wanted)] = arguments else mistyped()
      lots = if holder is :silo(name) { @silos[name].lots() } else { lots_in([holder]) }
      [:condition(@ledger.shared_certifications(lots).has(wanted))]
    }
    :plus => {
      (a, b) = two_weights(arguments)
      [:weight(a.checked_add(b) else fail Refusal { message: "this sum is too heavy to count" })]
    }
    :minus => {
      (a, b) = two_weights(arguments)
      if b > a {
        fail Refusal { message: "can't take {show_weight(b)} from {show_weight(a)}" }
      }

      [:weight(a - b)]
    }
    :less => [:condition(difference(arguments) < 0)]
    :at_most => [:condition(difference(arguments) <= 0)]
    :more => [:condition(difference(arguments) > 0)]
    :at_least => [:condition(difference(arguments) >= 0)]
    :equal => [:condition(difference(arguments) == 0)]
    :unequal => [:condition(difference(arguments) != 0)]
  }
}

fn two_weights(arguments: [Value]) -> (Grams, Grams) {
  [:weight(a), :weight(b)] = arguments else mistyped()
  (a, b)
}

fn difference(arguments: [Value]) -> Int {
  (a, b) = two_weights(arguments)
  a - b
}

fn mistyped() -> never {
  panic("the checker has compared the arguments with the signature")
}

// The grams that a weight or a percentage asks for, out of those available.
fn portion(amount: Value, available: Grams, holder: Str) -> Grams {
  if amount is :percent(percent) { return quantity.percent_of(percent, available) }
  :weight(grams) = amount else mistyped()
  if grams > available {
    fail Refusal {
      message: "this needs {show_weight(grams)}, but {holder} has only {show_weight(available)}",
    }
  }

  grams
}

// `floor` is the coffee that the program still has names for.
pub fn Warehouse.close(take self, floor: [(Text, Value)]) -> Books {
  for name, silo in @silos { @labels.silo_history[name] = silo.ever_held }

  Warehouse { ledger, labels, silos, shipments, waste } = take self
  var holdings = shipments
  for reason, lots in waste { holdings.push(Holding { place: :waste(reason), lots }) }
  for (name, value) in floor {
    holdings.push(Holding { place: :floor(name), lots: lots_in([value]) })
  }

  for name, silo in silos {
    holdings.push(Holding { place: :silo(name, silo.kind), lots: silo.lots() })
  }

  Books { ledger, holdings, labels }
}
