// How a run ends: the ledger, and where each lot in it is.
import ./ledger { Ledger, LotId, LotRange, Status }
import ./silo { SiloKind }

pub type Place =
  | shipment(number: Int, customer: Text)
  | waste(reason: Text)
  | floor(name: Text)
  | silo(name: Text, kind: SiloKind)

pub fn Place.status(self) -> Status {
  match self {
    :shipment(_, _) => :shipped
    :waste(_) => :wasted
    :floor(_) | :silo(_, _) => :in_stock
  }
}

pub data Holding { place: Place, lots: List<LotId> }

// What the program calls the things that the ledger only numbers.
pub data Labels {
  origins: List<(Text, Text)> = [],  // each opening lot's name and producer
  certifications: List<Text> = [],
  bags: Set<LotId> = Set(),
  names: Map<Text, List<LotRange>> = Map(),      // those given outside any procedure
  silo_history: Map<Text, List<LotId>> = Map(),  // every lot that each silo has held
}

pub data Books { ledger: Ledger, holdings: List<Holding>, labels: Labels }
  where accounts_for_every_lot(ledger, holdings)

// Whether each lot that isn't used up is in exactly one holding, of the kind that the ledger says.
// Only a bug in the checker or the interpreter could make this false.
fn accounts_for_every_lot(ledger: Ledger, holdings: [Holding]) -> Bool {
  var listed = List.filled(ledger.lots.size, false)
  for holding in holdings {
    for id in holding.lots {
      if id >= listed.size or listed[id] or ledger.lots[id].status != holding.place.status() {
        return false
      }

      listed[id] = true
    }
  }

  for id, lot in ledger.lots {
    if not listed[id] and lot.status is not :used_up { return false }
  }

  true
}
