// Writes out where the coffee went, and whose it is.
import unicode
import ./balance { Row }
import ./books { Books, Holding, Place }
import ./days { Dates }
import ./ledger { LotId }
import ./mix { Grams, Origin }
import ./quantity { show_count, show_share, show_weight }

// With `each_lot`, every bag, loose lot and silo layer also gets a line of its own.
pub fn describe(books: Books, each_lot: Bool) -> Text {
  var sections = List<Text>()
  if books.period.days is some(days) { sections.push("{heading(days)}\n") }
  for holding in books.period.holdings { sections.push(describe_holding(books, holding, each_lot)) }
  sections.push(describe_balance(books))
  sections.join("\n")
}

fn heading(days: Dates) -> Text {
  if days.first == days.last { "Day {days.first}" } else { "Days {days.first} to {days.last}" }
}

pub fn title(place: Place) -> Text {
  match place {
    :shipment(number, customer, none) => "Shipment {number} to {customer}"
    :shipment(number, customer, some(date)) => "Shipment {number} to {customer} on {date}"
    :waste(reason) => "Waste: {reason}"
    :floor(name) => "Stock: {name}"
    :silo(name, kind) => "Silo: {name} ({kind.description})"
  }
}

fn describe_holding(books: Books, holding: Holding, each_lot: Bool) -> Text {
  lots = holding.lots.filter(id => books.ledger.weight(id) > 0)
  if lots.is_empty() { return "{title(holding.place)}\n  empty\n" }

  var text = "{title(holding.place)}\n  {summary(books, lots)}\n{origin_table(books, lots)}"
  if each_lot {
    for id in lots {
      parts = origins(books, [id])
        .map(((origin, grams)) => { "{books.labels.origins[origin].name} {show_weight(grams)}" })
      text.add("  {summary(books, [id])}: {parts.join(", ")}\n")
    }
  }

  text
}

// As in "120 000 g in 2 bags (lots 7-8), certified organic".
pub fn summary(books: Books, lots: [LotId]) -> Text {
  bags = lots.count(id => books.storage.bags.has(id))
  packing = if bags == 0 {
    "loose"
  } else if bags == lots.size {
    "in {show_count(bags, "bag")}"
  } else {
    "in {show_count(bags, "bag")} and loose"
  }

  certifications =
    books.ledger.shared_certifications(lots).map(id => books.labels.certifications[id])
  certified = if certifications.is_empty() {
    "uncertified"
  } else {
    "certified {certifications.join(" + ")}"
  }

  "{show_weight(books.ledger.total_weight(lots))} {packing} ({lot_numbers(lots)}), {certified}"
}

// As in "lots 3, 7-9". People count from 1.
pub fn lot_numbers(lots: [LotId]) -> Text {
  var runs = List<(Int, Int)>()
  for id in lots.sorted() {
    number = id + 1
    if runs.last() is some((_, last)) and last + 1 == number {
      runs[runs.size - 1].1 = number
    } else {
      runs.push((number, number))
    }
  }

  numbers = runs.map(((first, last)) => if first == last { "{first}" } else { "{first}-{last}" })
  "{if lots.size == 1 { "lot" } else { "lots" }} {numbers.join(", ")}"
}

pub fn origin_table(books: Books, lots: [LotId]) -> Text {
  weight = books.ledger.total_weight(lots)
  rows = origins(books, lots).map(((origin, grams)) => {
    label = books.labels.origins[origin]
    row: List<Text> = [label.name, label.producer, show_weight(grams), show_share(grams, weight)]
    row
  })

  indented(unicode.format_table(rows, [:left, :left, :right, :right]), "    ")
}

// The grams of each origin in these lots, in the order they were declared.
fn origins(books: Books, lots: [LotId]) -> List<(Origin, Grams)> {
  books.ledger.by_origin(lots).into_list().sorted()
}

fn describe_balance(books: Books) -> Text {
  period = books.period
  var rows: List<List<Text>> = [["origin", "opening", "received", "shipped", "waste", "stock"]]
  for origin, label in books.labels.origins {
    row = balance.row_for(origin, period.start, period.end)
    if period.days is none or not row.is_all_zero() { rows.push(cells(label.name, row)) }
  }

  rows.push(cells("(all)", balance.row_for_all(period.start, period.end)))

  // Nothing is received in a program without days.
  if not period.is_dated {
    for edit row in rows { _ = row.remove(2) }
  }

  table = unicode.format_table(rows, [:left, :right, :right, :right, :right, :right])
  "Balance\n{indented(table, "  ")}"
}

fn cells(name: Str, row: Row) -> List<Text> {
  weights = [row.opening, row.received, row.shipped, row.waste, row.stock]
  [Text(name)] + weights.map(grams => show_weight(grams))
}

fn indented(text: Str, indent: Str) -> Text {
  text.lines().map(line => "{indent}{line}\n").join("")
}

expect lot_numbers([8, 2, 6, 7]) == "lots 3, 7-9"
expect lot_numbers([0]) == "lot 1"
