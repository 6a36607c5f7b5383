// Why bags that a hopper pours are fair.
part of bagging

spec fn agree(origins: Dealer, grades: Map<Origin, Dealer>) -> Bool {
  every origin: Origin {
    grades.has(origin) == origins.stocks.has(origin)
      and if grades.has(origin) {
        grades[origin].whole == origins.stock(origin).held
          and grades[origin].dealt == origins.stock(origin).given
      }
  }
}

spec fn stock_of(grades: Map<Origin, Dealer>, origin: Origin, grade: Grade) -> Stock {
  if grades.has(origin) { grades[origin].stock(grade) } else { Stock {} }
}

spec fn Hopper.was_filled_with(self, whole: Mix) -> Bool {
  @origins.whole == whole.weight
    and (every origin: Origin { @origins.stock(origin).held == whole.grams_from(origin) })
    and every origin: Origin, grade: Grade {
      stock_of(@grades, origin, grade).held == whole.grams_of(origin, grade)
    }
}

spec fn Hopper.has_poured(self, bags: [Mix]) -> Bool {
  @origins.dealt == bags.sum(bag => bag.weight)
    and (every origin: Origin {
      @origins.stock(origin).given == bags.sum(bag => bag.grams_from(origin))
    })
    and every origin: Origin, grade: Grade {
      stock_of(@grades, origin, grade).given == bags.sum(bag => bag.grams_of(origin, grade))
    }
}

proof fn poured_is_fair(hopper: Hopper, bags: [Mix], whole: Mix) {
  require hopper.was_filled_with(whole), hopper.has_poured(bags)
  claim mix.has_origins_within(1, bags, whole)
  claim mix.has_grades_within(2, bags, whole)

  prove every origin: Origin, grade: Grade {
    if whole.weight > 0 {
      stock = stock_of(hopper.grades, origin, grade)
      -2 * whole.weight
        < excess(stock.given, stock.held, hopper.origins.dealt, whole.weight)
        < 2 * whole.weight
    }
  } by {
    if hopper.grades.has(origin) and hopper.grades[origin].stocks.has(grade) {
      rounding_twice(
        stock_of(hopper.grades, origin, grade),
        hopper.origins.stock(origin),
        hopper.origins.dealt,
        whole.weight,
      )
    }
  }
}

proof fn all_is_given(stocks: Dealer, kind: dealer.Kind) {
  require stocks.dealt == stocks.whole
  claim stocks.stock(kind).given == stocks.stock(kind).held
}

proof fn a_run_is_fair(bags: [Mix], from: Int, to: Int, whole: Mix) {
  require 0 <= from <= to <= bags.size
  require mix.has_origins_within(1, bags[..from], whole),
    mix.has_origins_within(1, bags[..to], whole)
  claim mix.has_origins_within(2, bags[from..to], whole)
}

proof fn the_rest_is_fair(bags: [Mix], leftover: Mix, whole: Mix) {
  require mix.has_origins_within(1, bags, whole)
  require bags.sum(bag => bag.weight) + leftover.weight == whole.weight
  require every origin: Origin {
    bags.sum(bag => bag.grams_from(origin)) + leftover.grams_from(origin)
      == whole.grams_from(origin)
  }

  claim mix.is_fair_part(leftover, whole)
}

proof fn rounding_twice(grade: Stock, origin: Stock, dealt: Int, whole: Int) {
  require grade.is_fair(origin.given, origin.held),
    origin.is_fair(dealt, whole),
    grade.held <= origin.held
  claim if whole > 0 {
    -2 * whole < excess(grade.given, grade.held, dealt, whole) < 2 * whole
  }

  prove excess(grade.given, grade.held, dealt, whole) * origin.held
    == excess(grade.given, grade.held, origin.given, origin.held) * whole
      + excess(origin.given, origin.held, dealt, whole) * grade.held
}
