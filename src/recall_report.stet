// Writes out everything that a faulty lot has touched, and the origins that it came from.
import unicode
import ./books { Books }
import ./ledger { LotId }
import ./quantity { show_count, show_weight }
import ./recall { ancestors_of, generations, touched_by }
import ./report { origin_table, summary, title }
import ./source { Source }

pub data NoSuchLot { wanted: Text }

// `wanted` is a lot's number in the report, or a name that was given outside any procedure. A name
// that was given in several places gets a recall for each, since only one may be the faulty coffee.
pub fn describe(books: Books, wanted: Str, sources: [Source]) -> Text {
  if wanted.to_int() is some(number) {
    if not 1 <= number <= books.ledger.lots.size { fail NoSuchLot { wanted } }
    return describe_lots(books, "Recall of lot {wanted}", [LotId(number - 1)])
  }

  namings = books.labels.names.get(unicode.nfc(wanted)) else fail NoSuchLot { wanted }
  recalls = namings.map((at, ranges) => {
    place = if namings.size > 1 { " (named at {at.describe(sources)})" } else { "" }
    describe_lots(books, "Recall of {wanted}{place}", ranges.flat_map(range => range.ids()))
  })

  recalls.join("\n")
}

fn describe_lots(books: Books, heading: Str, named: [LotId]) -> Text {
  faulty = named.filter(id => books.ledger.weight(id) > 0)
  if faulty.is_empty() { return "{heading}\n  empty, so it touched nothing\n" }

  // A later round of a `repeat` can draw the same coffee again, so its lots can't just be added up.
  var text = "{heading}\n"
  for at, lots in generations(books.ledger, faulty) {
    again = if at > 0 { "then, reusing some of that: " } else { "" }
    text.add("  {again}{summary(books, lots)}\n{origin_table(books, lots)}")
  }

  touched = touched_by(books.ledger, faulty)
  for holding in books.holdings {
    lots = holding.lots.filter(id => touched[id] and books.ledger.weight(id) > 0)
    if lots.is_empty() { continue }
    text.add("  {title(holding.place)}\n    {summary(books, lots)}\n")
    if faulty is [origin] and books.labels.origins.has(origin) {
      text.add("    {content(books, lots, origin)}\n")
    }
  }

  ancestors = ancestors_of(books.ledger, faulty)
  text.add(silos_visited(books, touched, ancestors))
  text + lots_used_up(books, touched) + next_step(books, ancestors)
}

// Only an origin's grams are followed through a blend.
fn content(books: Books, lots: [LotId], origin: LotId) -> Text {
  name = books.labels.origins[origin].name
  grams = books.ledger.by_origin(lots).get(origin)
    else return "has been in contact with {name}, but has 0 g of it"
  "has {show_weight(grams)} of {name}"
}

fn silos_visited(books: Books, touched: [Bool], ancestors: [Bool]) -> Text {
  names = books.storage.silo_history.filter_map((name, lots) => {
    has_held_it = lots.any(id => (touched[id] or ancestors[id]) and books.ledger.weight(id) > 0)
    if has_held_it { name } else { none }
  })

  if names.is_empty() { "" } else { "  Silos that it has been in: {names.join(", ")}\n" }
}

fn lots_used_up(books: Books, touched: [Bool]) -> Text {
  var used_up = List<LotId>()
  for id, lot in books.ledger.lots {
    if touched[id] and lot.status is :used_up and lot.mix.weight > 0 { used_up.push(id) }
  }

  if used_up.is_empty() { return "" }

  names = books.labels.names.filter_map((name, namings) => {
    has_one = namings.any((_, ranges) => ranges.any(range => {
      used_up.get(used_up.partition_point(id => id < range.start)) is some(id) and id < range.end
    }))

    if has_one { name } else { none }
  })

  including = if names.is_empty() { "" } else { ", including {names.join(", ")}" }
  "  Used up on the way: {show_count(used_up.size, "lot")}{including}\n"
}

// A fault doesn't reach backward, so without this a sample's recall would look like an all-clear.
fn next_step(books: Books, ancestors: [Bool]) -> Text {
  names = books.labels.origins.filter_map((origin, label) => {
    if ancestors[origin] { label.name } else { none }
  })

  if names.is_empty() { return "" }
  "  To find the rest of that coffee, recall its origins: {names.join(", ")}\n"
}
