// Fills bags from a mix, so that rounding never piles up however many there are.
part proofs/bagging

import ./dealer { Dealer, Stock }
import ./mix { Grade, Grams, Mix, Origin, Share, excess, total, total_from, total_of }

// The origins are dealt first, and then each origin's grams among its own grades. That rounds an
// origin once, and a grade twice.
type Hopper { origins: Dealer, grades: Map<Origin, Dealer> }
  claim agree(@origins, @grades)

fn Hopper.new(whole: Mix) -> Hopper {
  claim never panics
  claim result.was_filled_with(whole) and result.has_poured([])

  var origins = Dealer(), grades = Map<Origin, Dealer>()
  for at, share in whole.shares {
    invariant agree(origins, grades)
    invariant origins.dealt == 0 and origins.whole == total(whole.shares[..at])
    invariant every _, each in grades { each.dealt == 0 }
    invariant every origin: Origin {
      origins.stock(origin).held == total_from(whole.shares[..at], origin)
    }

    invariant every origin: Origin, grade: Grade {
      stock_of(grades, origin, grade).held == total_of(whole.shares[..at], origin, grade)
    }

    prove total(whole.shares[..at + 1]) <= whole.weight
    prove origins.stock(share.origin).held <= origins.whole
    origins.add(share.origin, share.grams)
    grades.get_or_insert(share.origin, Dealer()).add(share.grade, share.grams)
  }

  Hopper { origins, grades }
}

fn Hopper.pour(edit self, amount: Grams) -> Mix {
  require amount <= @origins.left()
  claim never panics except [Mix.of]
  claim result.weight == amount
  claim @origins.whole == old @origins.whole and @origins.dealt == old @origins.dealt + amount
  claim every origin: Origin {
    @origins.stock(origin).follows((old @origins).stock(origin), result.grams_from(origin))
  }

  claim every origin: Origin, grade: Grade {
    stock_of(@grades, origin, grade)
      .follows(stock_of(old @grades, origin, grade), result.grams_of(origin, grade))
  }

  var shares = List<Share>()
  @origins.deal(amount)
  for origin, stock in @origins.stocks {
    invariant total(shares) + _rest.entry_list().sum(each => each.value.latest) == amount
    invariant every each: Origin {
      total_from(shares, each) == if _rest.has(each) { 0 } else { @origins.stock(each).latest }
    }

    invariant every each: Origin {
      @grades.has(each) == (old @grades).has(each)
        and if @grades.has(each) {
          @grades[each].whole == (old @grades)[each].whole
            and @grades[each].dealt == (old @grades)[each].dealt + total_from(shares, each)
        }
    }

    invariant every each: Origin, grade: Grade {
      stock_of(@grades, each, grade)
        .follows(stock_of(old @grades, each, grade), total_of(shares, each, grade))
    }

    prove @origins.stock(origin).given <= @origins.stock(origin).held
    prove @grades[origin].dealt + stock.latest == stock.given
    if stock.latest > 0 {
      pour_origin(edit @grades[origin], origin, stock.latest, edit shares)
    }
  }

  Mix.of(shares)
}

fn pour_origin(edit grades: Dealer, origin: Origin, amount: Grams, edit shares: List<Share>) {
  require amount <= grades.left()
  claim grades.whole == old grades.whole and grades.dealt == old grades.dealt + amount
  claim total(shares) == total(old shares) + amount
  claim every each: Origin {
    total_from(shares, each)
      == total_from(old shares, each) + if each == origin { amount } else { 0 }
  }

  claim every each: Origin, grade: Grade {
    total_of(shares, each, grade)
      == total_of(old shares, each, grade)
        + if each == origin { grades.stock(grade).latest } else { 0 }
  }

  claim every grade: Grade {
    grades.stock(grade).follows((old grades).stock(grade), grades.stock(grade).latest)
  }

  grades.deal(amount)
  for grade, stock in grades.stocks {
    invariant total(shares) + _rest.entry_list().sum(each => each.value.latest)
      == total(old shares) + amount
    invariant every each: Origin {
      total_from(shares, each)
        == total_from(old shares, each)
          + if each == origin { total(shares) - total(old shares) } else { 0 }
    }

    invariant every each: Origin, kind: Grade {
      total_of(shares, each, kind)
        == total_of(old shares, each, kind)
          + if each == origin and not _rest.has(kind) { grades.stock(kind).latest } else { 0 }
    }

    shares.push(Share { origin, grade, grams: stock.latest })
  }
}

// Returns as many bags of `size` grams as the mix fills, and what's left over.
pub fn fill_bags(whole: Mix, size: Grams) -> (List<Mix>, Mix) {
  require size > 0
  claim never panics except [Mix.of]  // That only overflows if a bag outweighs an Int.
  claim every bag in result.0 { bag.weight == size }
  claim result.1.weight < size
  claim result.0.sum(bag => bag.weight) + result.1.weight == whole.weight
  claim mix.is_fairly_bagged(result.0, result.1, whole)
  claim every bag in result.0, origin: Origin { bag.grams_from(origin) <= whole.grams_from(origin) }
  claim every from in 0..=result.0.size, to in from..=result.0.size {
    mix.has_origins_within(2, result.0[from..to], whole)
  }

  var hopper = Hopper(whole), bags = List<Mix>()
  proof poured_is_fair(hopper, bags, whole)
  while hopper.origins.left() >= size {
    invariant hopper.was_filled_with(whole) and hopper.has_poured(bags)
    invariant every bag in bags { bag.weight == size }
    invariant every count in 0..=bags.size { mix.has_origins_within(1, bags[..count], whole) }
    invariant every count in 0..=bags.size { mix.has_grades_within(2, bags[..count], whole) }

    bags.push(hopper.pour(size))
    proof poured_is_fair(hopper, bags, whole)
  }

  prove bags[..bags.size] == bags
  leftover = hopper.pour(hopper.origins.left())
  prove every origin: Origin {
    hopper.origins.stock(origin).given == hopper.origins.stock(origin).held
  } by {
    all_is_given(hopper.origins, origin)
  }

  prove every origin: Origin {
    bags.sum(bag => bag.grams_from(origin)) + leftover.grams_from(origin)
      == whole.grams_from(origin)
  }

  prove every origin: Origin, grade: Grade {
    stock_of(hopper.grades, origin, grade).given == stock_of(hopper.grades, origin, grade).held
  } by {
    if hopper.grades.has(origin) { all_is_given(hopper.grades[origin], grade) }
  }

  prove every origin: Origin, grade: Grade {
    bags.sum(bag => bag.grams_of(origin, grade)) + leftover.grams_of(origin, grade)
      == whole.grams_of(origin, grade)
  }

  proof the_rest_is_fair(bags, leftover, whole)
  prove every from in 0..=bags.size, to in from..=bags.size {
    mix.has_origins_within(2, bags[from..to], whole)
  } by {
    a_run_is_fair(bags, from, to, whole)
  }

  (bags, leftover)
}
