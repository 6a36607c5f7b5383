// Finds what a faulty lot went into.
import ./ledger { Ledger, LotId }

// Says of each lot whether it's the faulty one, or was made from it in any number of steps. This
// follows parents and not grams, so it also finds a lot whose share was rounded to nothing.
pub fn touched_by(ledger: Ledger, faulty: [LotId]) -> List<Bool> {
  claim result.size == ledger.lots.size
  claim every id, lot in ledger.lots {
    result[id] == (faulty.has(id) or any parent in lot.parents { result[parent] })
  }

  // No gram of a faulty opening lot escapes the recall.
  claim every id, lot in ledger.lots {
    every origin in faulty {
      if lot.mix.grams_from(origin) > 0 { result[id] }
    }
  }

  is_faulty = Set.of(faulty)
  var touched = List<Bool>()
  for id, lot in ledger.lots {
    // A lot's parents are older than it, so one pass is enough.
    invariant every done in 0..id {
      touched[done]
        == (faulty.has(done) or any parent in ledger.lots[done].parents { touched[parent] })
    }

    touched.push(is_faulty.has(id) or lot.parents.any(parent => touched[parent]))
  }

  touched
}
