// Finds what faulty lots went into, and what they were made from.
part proofs/recall

import ./ledger { Ledger, Lot, LotId }

// Says of each lot whether it's one of the faulty lots, or was made from any in one step or more.
// This follows parents and not grams, so it also finds a lot whose share was rounded to nothing.
pub fn touched_by(ledger: Ledger, faulty: [LotId]) -> List<Bool> {
  claim result.size == ledger.lots.size
  claim every id, lot in ledger.lots {
    result[id] == (faulty.has(id) or any parent in lot.parents { result[parent] })
  }

  // No gram of a faulty opening or received lot escapes the recall.
  claim every id, lot in ledger.lots {
    every origin in faulty {
      if lot.mix.grams_from(origin) > 0 { result[id] }
    }
  }

  is_faulty = Set.of(faulty)
  var touched = List<Bool>()
  for id, lot in ledger.lots {
    // A lot's parents are older than it, so one pass is enough.
    invariant every done in 0..id {
      touched[done]
        == (faulty.has(done) or any parent in ledger.lots[done].parents { touched[parent] })
    }

    touched.push(is_faulty.has(id) or lot.parents.any(parent => touched[parent]))
  }

  touched
}

// Whether the lot was made from the earlier one, in one step or more.
pub spec fn is_made_from(id: LotId, earlier: LotId, lots: [Lot]) -> Bool {
  decreases id

  id < lots.size and any parent in lots[id].parents {
    parent < id and (parent == earlier or is_made_from(parent, earlier, lots))
  }
}

// Says of each lot whether any of the faulty ones was made from it, in one step or more. This
// follows parents too, so it also finds an origin whose share was rounded to nothing.
pub fn ancestors_of(ledger: Ledger, faulty: [LotId]) -> List<Bool> {
  require every id in faulty { id < ledger.lots.size }
  claim result.size == ledger.lots.size
  claim every earlier in 0..ledger.lots.size {
    result[earlier] == any id in faulty { is_made_from(id, earlier, ledger.lots) }
  }

  var ancestors = List.filled(ledger.lots.size, false)
  for at, id in faulty {
    invariant every earlier in 0..ledger.lots.size {
      ancestors[earlier] == any done in faulty[..at] { ledger.lots[done].parents.has(earlier) }
    }

    mark(edit ancestors, ledger.lots[id].parents)
  }

  for id, lot in reverse ledger.lots {
    // A lot's parents are older than it, so one pass from the newest is enough.
    invariant ancestors.size == ledger.lots.size
    invariant every earlier in 0..ledger.lots.size {
      if ancestors[earlier] {
        any each in faulty { is_made_from(each, earlier, ledger.lots) }
      }
    }

    invariant every each in faulty, parent in ledger.lots[each].parents { ancestors[parent] }
    invariant every done in id..ledger.lots.size, parent in ledger.lots[done].parents {
      if ancestors[done] { ancestors[parent] }
    }

    prove every each in faulty, parent in lot.parents {
      if is_made_from(each, id, ledger.lots) { is_made_from(each, parent, ledger.lots) }
    } by {
      one_step_further(each, id, parent, ledger.lots)
    }

    if ancestors[id] { mark(edit ancestors, lot.parents) }
  }

  prove every id in faulty, earlier in 0..ledger.lots.size {
    if is_made_from(id, earlier, ledger.lots) { ancestors[earlier] }
  } by {
    marks_reach_back(ancestors, id, earlier, ledger.lots)
  }

  ancestors
}

fn mark(edit marks: List<Bool>, ids: [LotId]) {
  claim marks.size == (old marks).size
  claim every id in 0..marks.size { marks[id] == ((old marks)[id] or ids.has(id)) }

  for id in ids { marks[id] = true }
}

// The lots that a recall traces the faulty coffee back to are just those whose own recall reaches
// it. `touched` is what the recall of one of them finds.
pub proof fn leads_back_to_the_faulty_coffee(
  ledger: Ledger,
  faulty: [LotId],
  origin: LotId,
  touched: [Bool],
) {
  require origin < ledger.lots.size, every id in faulty { id < ledger.lots.size }
  require touched == touched_by(ledger, [origin])
  claim ancestors_of(ledger, faulty)[origin] == any id in faulty { id != origin and touched[id] }

  prove every id in faulty {
    is_made_from(id, origin, ledger.lots) == (id != origin and touched[id])
  } by {
    touched_is_made_from(touched, id, origin, ledger.lots)
  }
}

// Divides the lots into groups that can each be weighed without counting any coffee twice. A lot is
// in a later group than any that it was made from.
pub fn generations(ledger: Ledger, ids: [LotId]) -> List<List<LotId>> {
  require every id in ids { id < ledger.lots.size }
  claim every id: LotId { ids.has(id) == result.any(group => group.has(id)) }
  claim every group in result, one in group, other in group {
    not is_made_from(one, other, ledger.lots)
  }

  // For each lot, the most of these that any of its coffee has been in.
  is_listed = Set.of(ids)
  var depths = List<Int>()
  for id, lot in ledger.lots {
    invariant every done in 0..id, earlier: LotId {
      if is_made_from(done, earlier, ledger.lots) {
        earlier < done and depths[earlier] + (if ids.has(done) { 1 } else { 0 }) <= depths[done]
      }
    }

    inherited = lot.parents.map(parent => depths[parent]).max() else 0
    depths.push(if is_listed.has(id) { inherited + 1 } else { inherited })
  }

  ids.group_by(id => depths[id]).values()
}
