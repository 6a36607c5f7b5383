// Why an operation neither copies a lot nor loses one.
part of warehouse

spec fn are_sent_off(ids: [LotId], status: Status, earlier: [Lot], later: [Lot]) -> Bool {
  is_continued(earlier, later) and every id: LotId {
    tally(:in_stock, later, id) == tally(:in_stock, earlier, id) - ids.count_of(id)
      and tally(:shipped, later, id)
        == tally(:shipped, earlier, id) + (if status is :shipped { ids.count_of(id) } else { 0 })
      and tally(:wasted, later, id)
        == tally(:wasted, earlier, id) + if status is :wasted { ids.count_of(id) } else { 0 }
  }
}
