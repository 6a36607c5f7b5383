// Helpers for the tests of the ledger and the modules that use it directly.
import ./ledger { Ledger, LotId, DeclaredLot }
import ./mix { Grams, Origin }

// A ledger whose opening lots have these weights, and no grades or certifications.
pub fn plain_stock(weights: [Grams]) -> Ledger {
  Ledger(weights.map(grams => DeclaredLot { grades: [(0, grams)], certifications: [] }))
}

pub fn origins(ledger: Ledger, id: LotId) -> List<(Origin, Grams)> {
  ledger.lots[id].mix.by_origin().into_list()
}
