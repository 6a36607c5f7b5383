// Runs generated programs, and compares them with a plain warehouse that shares no code with the
// real one. It has no ledger: each heap of coffee just remembers every name that it has been part
// of, and every silo that it has been in.
import random
import ./balance { Row }
import ./books { Books, Holding, Place }
import ./days { Dates }
import ./fixtures { names_after, next_step, sources }
import ./main { run }
import ./recall { touched_by }
import ./recall_report
import ./report
import ./source { Mistake }

const origins = 4
const silo_names: List<Text> = ["mixing", "fifo"]  // in the order they're declared

// `grams` has each origin's sound beans and then its defects.
data Heap { grams: List<Int>, is_organic: Bool, has_been: Set<Text> }

fn Heap.weight(self) -> Int { @grams.sum() }

fn poured_together(heaps: [Heap]) -> Heap {
  ingredients = heaps.filter(heap => heap.weight() > 0)
  Heap {
    grams: List.filled_by(2 * origins, at => ingredients.sum(heap => heap.grams[at])),
    is_organic: ingredients.all(heap => heap.is_organic),
    has_been: Set.of(ingredients.flat_map(heap => heap.has_been.keys())),
  }
}

// Takes its share of each running total, to the nearest gram.
fn Heap.scoop(edit self, amount: Int) -> Heap {
  whole = @weight()
  due = List.filled_by(2 * origins + 1, at => {
    if whole == 0 { 0 } else { (2 * @grams[..at].sum() * amount + whole) / (2 * whole) }
  })

  grams = List.filled_by(2 * origins, at => due[at + 1] - due[at])
  for at, taken in grams { @grams[at] -= taken }
  Heap { ..self, grams }
}

// Which of the stocks gives the next gram, on the way to `goal` grams in all. No stock may get a
// whole gram ahead of its share of `goal`. Of those that wouldn't, it's the first that would fall a
// whole gram behind if more and more were given.
fn next_gram(held: [Int], given: [Int], goal: Int) -> Int {
  whole = held.sum()
  List
      .filled_by(held.size, at => at)
      .filter(at => given[at] * whole < held[at] * goal)
      .min_by(at => ((given[at] + 1) * whole).ceil_div(held[at]))
    else panic("the shares add up to the goal")
}

// Fills each bag a gram at a time: first by origin, and then each origin's grams by grade.
fn Heap.fill_bags(edit self, size: Int) -> List<Heap> {
  held = copy @grams
  held_by_origin = held.chunks(2).map(grades => grades.sum())
  var given = List.filled(2 * origins, 0), by_origin = List.filled(origins, 0), bags = List<Heap>()
  for count in 1..=@weight() / size {
    for _ in 0..size {
      by_origin[next_gram(held_by_origin, by_origin, count * size)] += 1
    }

    var grams = List.filled(2 * origins, 0)
    for origin, goal in by_origin {
      (from, to) = (2 * origin, 2 * origin + 2)
      while given[from..to].sum() < goal {
        at = from + next_gram(held[from..to], given[from..to], goal)
        given[at] += 1
        grams[at] += 1
        @grams[at] -= 1
      }
    }

    bags.push(Heap { ..self, grams })
  }

  bags
}

data Named { name: Text, heaps: List<Heap>, is_bags: Bool }

fn Named.weight(self) -> Int { @heaps.sum(heap => heap.weight()) }

type Model {
  lines: List<Text> = [
    "grades defects",
    "certifications organic",
    "silo mixing: mixing",
    "silo fifo: fifo",
  ],
  floor: List<Named> = [],
  consumed: List<Text> = [],
  shipments: List<List<Heap>> = [],
  waste: List<Heap> = [],
  mixing: List<Heap> = [],
  fifo: List<Heap> = [],
  declared: List<Heap> = [],
  origin_names: List<Text> = [],
  ever_named: List<Named> = [],
  poured: List<(Text, Heap)> = [],  // all that has gone into a silo, with the silo's name
}

fn Model.put_down(edit self, take heaps: List<Heap>, is_bags: Bool = false) -> Text {
  name = "v{@floor.size + @consumed.size}"
  for edit heap in heaps { heap.has_been.add(name) }
  @floor.push(Named { name, heaps, is_bags })
  @ever_named.push(Named { name, heaps, is_bags })
  name
}

fn Model.pick_up(edit self, choice: u8, suits: fn(Named) -> Bool) -> Named? {
  places = List.filled_by(@floor.size, at => at).filter(at => suits(@floor[at]))
  if places.is_empty() { return none }
  named = @floor.remove(places[Int(choice) % places.size])
  @consumed.push(named.name)
  named
}

type Tenths = Int where 0 <= it <= 10
type Weight = Int where 0 <= it <= 500

type Step =
  | blend(u8, u8)
  | split(u8, Tenths)
  | sort(u8)
  | bag(u8, Weight)
  | pick(u8, u8)
  | fill(u8, is_fifo: Bool)
  | draw(Tenths, is_fifo: Bool)
  | ship(u8)
  | waste(u8)
  | discard(u8)

// Takes the step and writes its line, unless there's no coffee that suits it.
fn Model.follow(edit self, step: Step) {
  match step {
    :blend(first, second) => {
      if @floor.size < 2 { return }
      a = @pick_up(first, _ => true) else return
      b = @pick_up(second, _ => true) else return
      name = @put_down([poured_together(a.heaps + b.heaps)])
      @lines.push("{name} = blend({a.name}, {b.name})")
    }
    :split(choice, tenths) => {
      lot = @pick_up(choice, named => not named.is_bags) else return
      var rest = lot.heaps[0]
      part = rest.scoop((rest.weight() * tenths + 5) / 10)
      @lines.push("{@put_down([part])}, {@put_down([rest])} = split({lot.name}, {tenths * 10}%)")
    }
    :sort(choice) => {
      lot = @pick_up(choice, named => not named.is_bags) else return
      var defects = lot.heaps[0], rest = lot.heaps[0]
      for origin in 0..origins {
        defects.grams[2 * origin] = 0
        rest.grams[2 * origin + 1] = 0
      }

      @lines.push("{@put_down([defects])}, {@put_down([rest])} = sort({lot.name}, defects)")
    }
    :bag(choice, extra) => {
      lot = @pick_up(choice, named => not named.is_bags) else return
      size = 20 + extra
      var rest = lot.heaps[0]
      bags = rest.fill_bags(size)
      @lines.push("{@put_down(bags, true)}, {@put_down([rest])} = bag({lot.name}, {size} g)")
    }
    :pick(choice, wanted) => {
      bags = @pick_up(choice, named => named.is_bags) else return
      count = Int(wanted) % (bags.heaps.size + 1)
      picked = @put_down(bags.heaps[..count], true)
      @lines.push("{picked}, {@put_down(bags.heaps[count..], true)} = pick({bags.name}, {count})")
    }
    :fill(choice, is_fifo) => {
      coffee = @pick_up(choice, _ => true) else return
      silo: Text = if is_fifo { "fifo" } else { "mixing" }
      var heaps = coffee.heaps
      for edit heap in heaps {
        heap.has_been.add(silo)
        if heap.weight() > 0 { @poured.push((silo, heap)) }
      }

      if is_fifo { @fifo += heaps } else { @mixing = [poured_together(@mixing + heaps)] }
      @lines.push("fill({silo}, {coffee.name})")
    }
    :draw(tenths, is_fifo) => {
      edit layers = if is_fifo { @fifo } else { @mixing }
      amount = layers.sum(layer => layer.weight()) * tenths / 10
      var drawn = List<Heap>()
      for edit layer in layers {
        drawn.push(layer.scoop(min(layer.weight(), amount - drawn.sum(heap => heap.weight()))))
      }

      name = @put_down([poured_together(drawn)])
      @lines.push("{name} = draw({if is_fifo { "fifo" } else { "mixing" }}, {amount} g)")
    }
    :ship(choice) => {
      coffee = @pick_up(choice, _ => true) else return
      @shipments.push(coffee.heaps)
      @lines.push("ship(\"X\", {coffee.name})")
    }
    :waste(choice) => {
      coffee = @pick_up(choice, _ => true) else return
      @waste += coffee.heaps
      @lines.push("waste(\"X\", {coffee.name})")
    }
    :discard(choice) => {
      nothing = @pick_up(choice, named => named.weight() == 0) else return
      @lines.push("_ = {nothing.name}")
    }
  }
}

data Opening { weight: Weight, defects: Tenths, is_organic: Bool }

fn Model.declare(edit self, lot: Opening) {
  origin = @declared.size
  var grams = List.filled(2 * origins, 0)
  grams[2 * origin + 1] = (lot.weight * lot.defects + 5) / 10
  grams[2 * origin] = lot.weight - grams[2 * origin + 1]
  heap = Heap { grams, is_organic: lot.is_organic, has_been: Set() }
  @declared.push(heap)
  certified = if lot.is_organic { "certified organic" } else { "" }
  name = @put_down([heap])
  @origin_names.push(name)
  @lines.push(
    "lot {name}: {lot.weight} g from \"P\" {certified} graded {lot.defects * 10}% defects"
  )
}

fn modeled(stock: [Opening; 4], steps: [Step]) -> Model {
  var model = Model {}
  for lot in stock { model.declare(lot) }
  for step in steps { model.follow(step) }
  model
}

// Each real holding's lots, as the model would describe them.
fn observed(books: Books, holdings: [Holding]) -> List<List<Heap>> {
  silos = books.storage.silo_history.map((name, lots) => (name, touched_by(books.ledger, lots)))
  recalls = silos + books.labels.names.map((name, namings) => {
    [ranges] = namings.values() else panic("the model gives each name once")
    (name, touched_by(books.ledger, ranges.flat_map(range => range.ids())))
  })

  holdings.map(holding => holding.lots.map(id => {
    lot = books.ledger.lots[id]
    var grams = List.filled(2 * origins, 0), has_been = Set<Text>()
    for share in lot.mix.shares {
      origin = books.labels.origins.position(share.origin) else panic("it was declared")
      grams[2 * origin + share.grade] = share.grams
    }

    for (name, touched) in recalls {
      if touched[id] { has_been.add(name) }
    }

    Heap { grams, is_organic: lot.certifications.has(0), has_been }
  }))
}

fn with_coffee(holdings: [List<Heap>]) -> List<List<Heap>> {
  holdings.map(heaps => heaps.filter(heap => heap.weight() > 0)).filter(heaps => heaps.size > 0)
}

fn expect_agreement(model: Model) {
  floor = model.floor.map(named => named.heaps)
  expected = model.shipments + [model.waste] + floor + [model.mixing, model.fifo]
  books = run(sources(model.lines))
  expect with_coffee(observed(books, books.holdings)) == with_coffee(expected)

  for named in model.ever_named {
    recall = recall_report.describe(books, named.name, [])
    past = poured_together(named.heaps).has_been
    expect names_after(next_step, recall)
      == model.origin_names.filter(origin => origin != named.name and past.has(origin))

    went_into = model.poured.filter(((_, heap)) => heap.has_been.has(named.name))
    expect names_after("  Silos that it has been in: ", recall)
      == silo_names.filter(silo => past.has(silo) or went_into.any(((name, _)) => name == silo))
  }
}

test "every lot's origins, certification and recalls match the model" (
  stock: [Opening; 4],
  steps: List<Step>,
) {
  expect_agreement(modeled(stock, steps))
}

// Generated lists are short, and tend to ship everything early.
fn long_run(seed: Int) -> List<Step> {
  var rng = random.new(seed), steps = List<Step>()
  for _ in 0..80 {
    (a, b) = (u8(rng.below(256)), u8(rng.below(256)))
    (tenths, is_fifo) = (Tenths(rng.below(11)), rng.below(2) == 0)
    choices: List<Step> = [
      :blend(a, b),
      :split(a, tenths),
      :sort(a),
      :bag(a, Weight(rng.below(60))),
      :pick(a, b),
      :fill(a, is_fifo),
      :fill(b, is_fifo),
      :draw(tenths, is_fifo),
    ]
    steps.push(if rng.below(20) == 0 { :ship(a) } else { choices[rng.below(choices.size)] })
  }

  steps
}

const uneven_stock = [
  Opening { weight: 500, defects: 1, is_organic: true },
  Opening { weight: 499, defects: 0, is_organic: true },
  Opening { weight: 333, defects: 3, is_organic: true },
  Opening { weight: 2, defects: 5, is_organic: false },
]

test "a long run that keeps its coffee moving has the model's origins, certifications and recalls" {
  expect_agreement(modeled(uneven_stock, long_run(each(0..40))))
}

test "after any run, every consumed name is refused" (stock: [Opening; 4], steps: List<Step>) {
  model = modeled(stock, steps)
  for name in model.consumed {
    _ = run(sources(model.lines + ["ship(\"Y\", {name})"])) catch Mistake(e) {
      expect e.message == "`{name}` has been consumed, and can't be used again"
      continue
    }

    expect false
  }
}

// Writes `_` for each result that's still on the floor, one at a time.
fn expect_blanks_to_change_nothing_else(model: Model) {
  named_report = report.describe(run(sources(model.lines)), each_lot: true)
  for named in model.floor {
    name = named.name
    lines = model.lines.map(line => line.replace("{name},", "_,").replace("{name} =", "_ ="))
    if lines == model.lines { continue }  // It's a declared lot.

    if named.weight() > 0 {
      expect run(sources(lines)) fails Mistake { .. }
    } else {
      expect report.describe(run(sources(lines)), each_lot: true)
        == named_report.replace("Stock: {name}\n  empty\n\n", "")
    }
  }
}

test "`_` for an empty result takes only its section out of the report, and for any other is refused" (
  stock: [Opening; 4],
  steps: List<Step>,
) {
  expect_blanks_to_change_nothing_else(modeled(stock, steps))
}

test "in a long run, `_` drops an empty result from the report, and is refused for any other" {
  expect_blanks_to_change_nothing_else(modeled(uneven_stock, long_run(each(0..20))))
}

type Event = work(Step) | delivery | night

fn date(day: Int) -> Text { "2027-01-{(day + 1).zero_pad(2)}" }

// Returns the whole warehouse as each day opens, and then as the last one closes. There are at most
// six days, since each span of them takes a run of its own.
fn modeled_days(stock: [Opening; 4], opening_lots: Int, events: [Event]) -> List<Model> {
  var model = Model {}, mornings = List<Model>()
  for lot in stock[..opening_lots] { model.declare(lot) }
  for event in [Event.night] + events {
    match event {
      :work(step) => model.follow(step)
      :delivery => if stock.get(model.declared.size) is some(lot) { model.declare(lot) }
      :night => if mornings.size < 6 {
        model.lines.push("day {date(mornings.size)}")
        mornings.push(model)
      }
    }
  }

  mornings + [model]
}

fn Model.stock(self) -> List<List<Heap>> { @floor.map(named => named.heaps) + [@mixing, @fifo] }

// A later day may give the same bags another name, which a day's report doesn't show.
fn unnamed(holdings: [List<Heap>]) -> List<List<Heap>> {
  with_coffee(holdings).map(heaps => heaps.map(heap => Heap { ..heap, has_been: Set() }))
}

fn grams_from(origin: Int, holdings: [List<Heap>]) -> Int {
  holdings.sum(heaps => heaps.sum(heap => heap.grams[2 * origin] + heap.grams[2 * origin + 1]))
}

fn expect_agreement_by_day(mornings: [Model]) {
  whole = mornings[mornings.size - 1]
  expect_agreement(whole)
  for first, start in mornings {
    for next in first + 1..mornings.size {
      end = mornings[next]
      books = run(sources(whole.lines), Dates.parse("{date(first)}..{date(next - 1)}"))
      period = books.period
      shipments = end.shipments[start.shipments.size..]
      waste: List<List<Heap>> = [end.waste[start.waste.size..]]
      expect unnamed(observed(books, period.holdings)) == unnamed(shipments + waste + end.stock())
      expect period.holdings.filter(holding => holding.place is :floor(_)).map(each => each.place)
        == end.floor.map(named => Place.floor(named.name))

      for at, origin in books.labels.origins.keys() {
        expect balance.row_for(origin, period.start, period.end) == Row {
          opening: grams_from(at, start.stock()),
          received: grams_from(at, [end.declared[start.declared.size..]]),
          shipped: grams_from(at, shipments),
          waste: grams_from(at, waste),
          stock: grams_from(at, end.stock()),
        }
      }
    }
  }
}

type OpeningLots = Int where 0 <= it <= origins

test "each span of days has the model's shipments, waste, stock and balance" (
  stock: [Opening; 4],
  opening_lots: OpeningLots,
  events: List<Event>,
) {
  expect_agreement_by_day(modeled_days(stock, opening_lots, events))
}

test "each span of days in a long run has the model's shipments, waste, stock and balance" {
  seed = each(0..10)
  var events = List<Event>()
  for at, step in long_run(seed) {
    events.push(:work(step))
    if at % 11 == seed { events.push(:delivery) }
    if at % 17 == seed { events.push(:work(:discard(u8(at)))) }
    if at % 13 == seed {
      events.extend([:work(:waste(u8(at))), :work(:ship(u8(at))), :night])
    }
  }

  expect_agreement_by_day(modeled_days(uneven_stock, seed % 3, events))
}
