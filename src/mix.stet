// What some coffee is made of, in whole grams of each origin and grade.

pub type Grams = Int where it >= 0

// An origin is the number of an opening lot, or of one that was received.
pub type Origin = Size
pub type Grade = Size

pub data Share { origin: Origin, grade: Grade, grams: Grams }

pub spec fn total(shares: [Share]) -> Int { shares.sum(share => share.grams) }

pub spec fn total_from(shares: [Share], origin: Origin) -> Int {
  claim 0 <= result <= total(shares)

  shares.sum(share => if share.origin == origin { share.grams } else { 0 })
}

pub spec fn total_of(shares: [Share], origin: Origin, grade: Grade) -> Int {
  shares.sum(share => if share.origin == origin and share.grade == grade { share.grams } else { 0 })
}

spec fn Share.is_before(self, origin: Int, grade: Int) -> Bool {
  @origin < origin or (@origin == origin and @grade < grade)
}

// Keeping an origin's shares together is what lets `split` round it as a whole.
pub type Mix { pub readonly shares: List<Share>, pub readonly weight: Grams }
  claim @weight == total(@shares)
  claim every i in 1..@shares.size {
    @shares[i - 1].is_before(@shares[i].origin, @shares[i].grade)
  }

pub spec fn Mix.grams_from(self, origin: Origin) -> Int { total_from(@shares, origin) }

pub spec fn Mix.grams_of(self, origin: Origin, grade: Grade) -> Int {
  total_of(@shares, origin, grade)
}

// The shares may come in any order, and may repeat an origin and grade.
pub fn Mix.of(take shares: List<Share>) -> Mix {
  claim result.weight == total(old shares)
  claim every origin: Origin { result.grams_from(origin) == total_from(old shares, origin) }
  claim every origin: Origin, grade: Grade {
    result.grams_of(origin, grade) == total_of(old shares, origin, grade)
  }

  shares.sort_by(share => (share.origin, share.grade))
  var merged = List<Share>(), weight = 0
  for at, share in shares {
    invariant weight == total(merged) and weight == total(shares[..at])
    invariant every origin: Origin {
      total_from(merged, origin) == total_from(shares[..at], origin)
    }

    invariant every origin: Origin, grade: Grade {
      total_of(merged, origin, grade) == total_of(shares[..at], origin, grade)
    }

    // Sorting has put repeats side by side, so none is left.
    invariant every i in 1..merged.size {
      merged[i - 1].is_before(merged[i].origin, merged[i].grade)
    }

    invariant merged.is_empty()
      or (at > 0
        and merged[merged.size - 1].is_before(shares[at - 1].origin, shares[at - 1].grade + 1))

    weight += share.grams
    if merged.last() is some(last) and last.origin == share.origin and last.grade == share.grade {
      merged[merged.size - 1].grams += share.grams
    } else if share.grams > 0 {
      merged.push(share)
    }
  }

  Mix { shares: merged, weight }
}

// Whether two parts have all of the whole's coffee between them, and no other.
pub spec fn add_up_to(first: Mix, second: Mix, whole: Mix) -> Bool {
  first.weight + second.weight == whole.weight
    and (every origin: Origin {
      first.grams_from(origin) + second.grams_from(origin) == whole.grams_from(origin)
    })
    and every origin: Origin, grade: Grade {
      first.grams_of(origin, grade) + second.grams_of(origin, grade)
        == whole.grams_of(origin, grade)
    }
}

// Whether the part has all of the whole's beans of that grade, and no others.
pub spec fn is_all_of_grade(part: Mix, grade: Grade, whole: Mix) -> Bool {
  every origin: Origin, each: Grade {
    part.grams_of(origin, each) == if each == grade { whole.grams_of(origin, each) } else { 0 }
  }
}

// How far `part` is from `held * amount / whole`, multiplied by `whole` to keep it exact.
pub spec fn excess(part: Int, held: Int, amount: Int, whole: Int) -> Int {
  part * whole - held * amount
}

// Whether each origin in the part is less than a gram from its proportion of the whole.
pub spec fn is_fair_part(part: Mix, whole: Mix) -> Bool {
  whole.weight == 0 or every origin: Origin {
    -whole.weight
      < excess(part.grams_from(origin), whole.grams_from(origin), part.weight, whole.weight)
      < whole.weight
  }
}

// The same, for each grade of each origin.
pub spec fn has_fair_grades(part: Mix, whole: Mix) -> Bool {
  whole.weight == 0 or every origin: Origin, grade: Grade {
    -whole.weight
      < excess(
        part.grams_of(origin, grade),
        whole.grams_of(origin, grade),
        part.weight,
        whole.weight,
      )
      < whole.weight
  }
}

// Whether the parts together are less than `grams` from their exact share of each origin.
pub spec fn has_origins_within(grams: Int, parts: [Mix], whole: Mix) -> Bool {
  weight = parts.sum(part => part.weight)
  whole.weight == 0 or every origin: Origin {
    found = parts.sum(part => part.grams_from(origin))
    off = excess(found, whole.grams_from(origin), weight, whole.weight)
    -grams * whole.weight < off < grams * whole.weight
  }
}

// The same, for each grade of each origin.
pub spec fn has_grades_within(grams: Int, parts: [Mix], whole: Mix) -> Bool {
  weight = parts.sum(part => part.weight)
  whole.weight == 0 or every origin: Origin, grade: Grade {
    found = parts.sum(part => part.grams_of(origin, grade))
    off = excess(found, whole.grams_of(origin, grade), weight, whole.weight)
    -grams * whole.weight < off < grams * whole.weight
  }
}

// Whether the bags and the leftover add up to the whole, and rounding never piles up in them.
pub spec fn is_fairly_bagged(bags: [Mix], leftover: Mix, whole: Mix) -> Bool {
  (every origin: Origin {
    bags.sum(bag => bag.grams_from(origin)) + leftover.grams_from(origin)
      == whole.grams_from(origin)
  })
    and (every origin: Origin, grade: Grade {
      bags.sum(bag => bag.grams_of(origin, grade)) + leftover.grams_of(origin, grade)
        == whole.grams_of(origin, grade)
    })
    and (every count in 0..=bags.size { has_origins_within(1, bags[..count], whole) })
    and (every count in 0..=bags.size { has_grades_within(2, bags[..count], whole) })
    and is_fair_part(leftover, whole)
}

// Returns `amount` grams in the same proportions, and the rest.
pub fn Mix.split(self, amount: Grams) -> (Mix, Mix) {
  require amount <= @weight
  claim result.0.weight == amount
  claim add_up_to(result.0, result.1, self)
  claim is_fair_part(result.0, self) and has_fair_grades(result.0, self)

  if @weight == 0 { return (self, self) }

  // Each share passes its fraction of a gram on to the next, so that the errors never add up.
  // Starting at half a gram rounds to the nearest.
  var taken = List<Share>(), left = List<Share>(), carry = @weight / 2
  for at, share in @shares {
    invariant 0 <= carry < @weight
    invariant excess(total(taken), total(@shares[..at]), amount, @weight) + carry == @weight / 2
    invariant total(taken) + total(left) == total(@shares[..at])
    invariant every origin: Origin {
      total_from(taken, origin) + total_from(left, origin) == total_from(@shares[..at], origin)
    }

    invariant every origin: Origin, grade: Grade {
      total_of(taken, origin, grade) + total_of(left, origin, grade)
        == total_of(@shares[..at], origin, grade)
    }

    invariant every origin: Origin {
      off = excess(total_from(taken, origin), total_from(@shares[..at], origin), amount, @weight)
      if at == 0 or origin > @shares[at - 1].origin {
        off == 0
      } else if origin == @shares[at - 1].origin {
        0 <= off + carry < @weight
      } else {
        -@weight < off < @weight
      }
    }

    invariant every origin: Origin, grade: Grade {
      held = total_of(@shares[..at], origin, grade)
      off = excess(total_of(taken, origin, grade), held, amount, @weight)
      if at == 0 or @shares[at - 1].is_before(origin, grade) {
        off == 0
      } else {
        -@weight < off < @weight
      }
    }

    due = i128(share.grams) * amount + carry
    grams = Int(due / @weight)
    carry = Int(due % @weight)
    taken.push(Share { ..share, grams })
    left.push(Share { ..share, grams: share.grams - grams })
  }

  (Mix.of(taken), Mix.of(left))
}

// Returns the beans of one grade, and the rest.
pub fn Mix.sort_out(self, grade: Grade) -> (Mix, Mix) {
  claim add_up_to(result.0, result.1, self)
  claim is_all_of_grade(result.0, grade, self)
  claim result.0.weight == total(@shares.filter(share => share.grade == grade))

  (
    Mix.of(@shares.filter(share => share.grade == grade)),
    Mix.of(@shares.filter(share => share.grade != grade)),
  )
}

// Returns the grams of each origin that's present, whatever their grade.
pub fn Mix.by_origin(self) -> Map<Origin, Grams> {
  var totals = Map<Origin, Grams>()
  @add_by_origin(edit totals)
  totals
}

pub fn Mix.add_by_origin(self, edit totals: Map<Origin, Grams>) {
  claim every origin: Origin {
    (totals.get(origin) else 0) == ((old totals).get(origin) else 0) + @grams_from(origin)
  }

  for at, share in @shares {
    invariant every origin: Origin {
      (totals.get(origin) else 0)
        == ((old totals).get(origin) else 0) + total_from(@shares[..at], origin)
    }

    totals.get_or_insert(share.origin, 0) += share.grams
  }
}
