// Helpers that several modules' tests share.
import ./ledger { Ledger, LotId, DeclaredLot }
import ./mix { Grams, Origin }
import ./source { Source }

// A program of one file, which has these lines.
pub fn sources(lines: [Text]) -> List<Source> { [Source { name: "test", text: lines.join("\n") }] }

// A ledger whose opening lots have these weights, and no grades or certifications.
pub fn plain_stock(weights: [Grams]) -> Ledger {
  Ledger(weights.map(grams => DeclaredLot { grades: [(0, grams)], certifications: [] }))
}

pub fn origins(ledger: Ledger, id: LotId) -> List<(Origin, Grams)> {
  ledger.lots[id].mix.by_origin().into_list()
}

pub const next_step = "  To find the rest of that coffee, recall its origins: "

// The names on each of the recall's lines that begins like that.
pub fn names_after(start: Str, recall: Str) -> List<Text> {
  recall.lines()
    .filter_map(line => line.strip_prefix(start))
    .flat_map(names => names.split_text(", ").map(name => Text(name)))
}
