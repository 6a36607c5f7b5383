// Helpers that several modules' tests share.
import ./ledger { Ledger, LotId, DeclaredLot }
import ./mix { Grams, Origin }
import ./source { Source }

// A program of one file, which has these lines.
pub fn sources(lines: [Text]) -> List<Source> { [Source { name: "test", text: lines.join("\n") }] }

// A small warehouse, and some work in it that uses `a` and `b`.
pub const stock = Source {
  name: "stock",
  text: """
    grades defects
    certifications organic, fairtrade
    lot a: 100 kg from "Sítio A" certified fairtrade, organic graded 4% defects
    lot b: 50 kg from "Fazenda B" certified organic
    lot c: 10 kg from "C"
    silo s: fifo holding c
    """,
}

pub const work = Source {
  name: "work",
  text: """
    bad, good = sort(blend(a, b), defects)
    waste("defects", bad)
    sacks, leftover = bag(good, 60 kg)
    ship("Hamburg", sacks)
    """,
}

// A ledger whose opening lots have these weights, and no grades or certifications.
pub fn plain_stock(weights: [Grams]) -> Ledger {
  Ledger(weights.map(grams => DeclaredLot { grades: [(0, grams)], certifications: [] }))
}

pub fn origins(ledger: Ledger, id: LotId) -> List<(Origin, Grams)> {
  ledger.lots[id].mix.by_origin().into_list()
}

pub const next_step = "  To find the rest of that coffee, recall its origins: "

// The names on each of the recall's lines that begins like that.
pub fn names_after(start: Str, recall: Str) -> List<Text> {
  recall.lines()
    .filter_map(line => line.strip_prefix(start))
    .flat_map(names => names.split_text(", ").map(name => Text(name)))
}
