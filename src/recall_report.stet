// Writes out everything that a faulty lot has touched, and the origins that it came from.
import unicode
import ./books { Books }
import ./findings { FaultyShare, Findings, UsedUp }
import ./ledger { LotId }
import ./quantity { show_count, show_weight }
import ./report { origin_table, summary, title }
import ./source { Source }

pub data NoSuchLot { wanted: Text }

// `wanted` is a lot's number in the report, or a name that was given outside any procedure. A name
// that was given in several places gets a recall for each, since only one may be the faulty coffee.
pub fn describe(books: Books, wanted: Str, sources: [Source]) -> Text {
  if wanted.to_int() is some(number) {
    if not 1 <= number <= books.ledger.lots.size { fail NoSuchLot { wanted } }
    found = findings.find(books, [LotId(number - 1)])
    return "Recall of lot {wanted}\n{describe_findings(books, found)}"
  }

  namings = books.labels.names.get(unicode.nfc(wanted)) else fail NoSuchLot { wanted }
  recalls = namings.map((at, ranges) => {
    place = if namings.size > 1 { " (named at {at.describe(sources)})" } else { "" }
    found = findings.find(books, ranges.flat_map(range => range.ids()))
    "Recall of {wanted}{place}\n{describe_findings(books, found)}"
  })

  recalls.join("\n")
}

fn describe_findings(books: Books, outcome: Findings?) -> Text {
  found = outcome else return "  empty, so it touched nothing\n"

  var text = ""
  for at, lots in found.generations {
    again = if at > 0 { "then, reusing some of that: " } else { "" }
    text.add("  {again}{summary(books, lots)}\n{origin_table(books, lots)}")
  }

  for reached in found.reached {
    text.add("  {title(reached.place)}\n    {summary(books, reached.lots)}\n")
    if reached.share is some(share) { text.add("    {describe_share(share)}\n") }
  }

  text + silos_line(found.silos) + used_up_line(found.used_up) + next_step_line(found.origins)
}

fn describe_share(share: FaultyShare) -> Text {
  if share.grams == 0 {
    return "has been in contact with {share.origin}, but has 0 g of it"
  }

  "has {show_weight(share.grams)} of {share.origin}"
}

fn silos_line(silos: [Text]) -> Text {
  if silos.is_empty() { return "" }
  "  Silos that it has been in: {silos.join(", ")}\n"
}

fn used_up_line(used_up: UsedUp) -> Text {
  if used_up.count == 0 { return "" }
  including = if used_up.names.is_empty() { "" } else { ", including {used_up.names.join(", ")}" }
  "  Used up on the way: {show_count(used_up.count, "lot")}{including}\n"
}

// A fault doesn't reach backward, so without this a sample's recall would look like an all-clear.
fn next_step_line(origins: [Text]) -> Text {
  if origins.is_empty() { return "" }
  "  To find the rest of that coffee, recall its origins: {origins.join(", ")}\n"
}
