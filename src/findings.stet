// Finds all that a recall has to say, by looking up the ledger's searches in the books.
import ./books { Books, Place }
import ./ledger { Ledger, LotId, LotRange }
import ./mix { Grams }
import ./recall { ancestors_of, generations, touched_by }

pub data Findings {
  // The faulty lots. A later round of a `repeat` can draw the same coffee again, so they're in
  // groups that can each be added up.
  generations: List<List<LotId>>,
  reached: List<Reached>,
  silos: List<Text>,  // those that held the faulty coffee, or what it was made from
  used_up: UsedUp,
  origins: List<Text>,  // the opening and received lots that it was made from
}

// A place that holds lots which the faulty coffee went into.
pub data Reached { place: Place, lots: List<LotId>, share: FaultyShare? }

// How much of a faulty origin a place holds. Rounding can make that 0 g.
pub data FaultyShare { origin: Text, grams: Grams }

// The touched lots that have since gone into others, and the names that they had.
pub data UsedUp { count: Size, names: List<Text> }

// Returns none if there's no coffee in those lots.
pub fn find(books: Books, named: [LotId]) -> Findings? {
  faulty = named.filter(id => can_carry_a_fault(books.ledger, id))
  if faulty.is_empty() { return none }

  touched = Touched { ledger: books.ledger, marks: touched_by(books.ledger, faulty) }
  ancestors = ancestors_of(books.ledger, faulty)  // No coffee is ever made from an empty lot.
  Findings {
    generations: generations(books.ledger, faulty),
    reached: places_reached(books, faulty, touched),
    silos: silos_visited(books, touched, ancestors),
    used_up: lots_used_up(books, touched),
    origins: origins_among(books, ancestors),
  }
}

// An empty lot, such as the leftover of an exact bagging, has a parent like any other. But it has
// no beans, so listing it would send staff after a shipment or a silo that the fault never reached.
fn can_carry_a_fault(ledger: Ledger, id: LotId) -> Bool { ledger.weight(id) > 0 }

// The faulty coffee, and all the coffee that was made from it.
type Touched { ledger: read Ledger, marks: List<Bool> }

fn Touched.has(self, id: LotId) -> Bool { @marks[id] and can_carry_a_fault(@ledger, id) }

fn places_reached(books: Books, faulty: [LotId], touched: Touched) -> List<Reached> {
  books.holdings.filter_map(holding => {
    lots = holding.lots.filter(id => touched.has(id))
    if lots.is_empty() { return none }
    share = faulty_share(books, faulty, lots)
    Reached { place: holding.place, lots, share }
  })
}

// Only an origin's grams are followed through a blend, so this is none for any other faulty coffee.
fn faulty_share(books: Books, faulty: [LotId], lots: [LotId]) -> FaultyShare? {
  [origin] = faulty else return none
  label = try books.labels.origins.get(origin)
  FaultyShare { origin: label.name, grams: books.ledger.by_origin(lots).get(origin) else 0 }
}

fn silos_visited(books: Books, touched: Touched, ancestors: [Bool]) -> List<Text> {
  books.storage.silo_history.filter_map((name, lots) => {
    if lots.any(id => touched.has(id) or ancestors[id]) { name } else { none }
  })
}

fn lots_used_up(books: Books, touched: Touched) -> UsedUp {
  var used_up = List<LotId>()
  for id, lot in books.ledger.lots {
    if touched.has(id) and lot.status is :used_up { used_up.push(id) }
  }

  if used_up.is_empty() { return UsedUp { count: 0, names: [] } }

  names = books.labels.names.filter_map((name, namings) => {
    has_one = namings.any((_, ranges) => ranges.any(range => has_any_in(used_up, range)))
    if has_one { Text(name) } else { none }
  })

  UsedUp { count: used_up.size, names }
}

// This is a binary search, because it's asked of every name in the program, and each `pick` can
// give thousands of the same bags another name. Trying each bag would be slow.
fn has_any_in(ascending: [LotId], range: LotRange) -> Bool {
  first = ascending.partition_point(id => id < range.start)
  ascending.get(first) is some(id) and id < range.end
}

fn origins_among(books: Books, ancestors: [Bool]) -> List<Text> {
  books.labels.origins.filter_map((origin, label) => {
    if ancestors[origin] { label.name } else { none }
  })
}
