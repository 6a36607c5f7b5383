// Why what's true of a silo's layers stays true as the ledger grows.
part of silo

pub proof fn weights_stay(ids: [LotId], earlier: [Lot], later: [Lot]) {
  require is_continued(earlier, later), every id in ids { id < earlier.size }
  claim weight_in(later, ids) == weight_in(earlier, ids)
}

proof fn a_blend_stays(lot: Lot, ingredients: [LotId], earlier: [Lot], later: [Lot]) {
  require is_continued(earlier, later), is_blend_of(lot, ingredients, earlier)
  claim is_blend_of(lot, ingredients, later)
}

proof fn one_layer_gives_its_share(drawn: Lot, contents: LotId, after: [LotId], lots: [Lot]) {
  require contents < lots.size, is_oldest_first(drawn, [contents], after, lots)
  claim mix.is_fair_part(drawn.mix, lots[contents].mix)
  claim mix.has_fair_grades(drawn.mix, lots[contents].mix)
}
