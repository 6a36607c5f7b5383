// Why a dealer never runs into a deal that it can't make fairly.
part of dealer

// The least that the stock can have given by the time that `dealt` grams have gone out.
spec fn Stock.needed(self, dealt: Int, whole: Int) -> Int {
  if whole <= 0 { 0 } else { max(@given, @held * dealt / whole) }
}

spec fn needed(stocks: [Stock], dealt: Int, whole: Int) -> Int {
  stocks.sum(stock => stock.needed(dealt, whole))
}

// Whether, from here on, no more grams will ever be due than will have gone out.
spec fn can_keep_up(stocks: [Stock], dealt: Int, whole: Int) -> Bool {
  every later in dealt..=whole { needed(stocks, later, whole) <= later }
}

spec fn Stock.is_short(self, dealt: Int, whole: Int) -> Bool {
  excess(@given, @held, dealt, whole) < 0
}

spec fn Stock.is_not_ahead(self, dealt: Int, whole: Int) -> Bool {
  @given <= @held and (whole == 0 or excess(@given, @held, dealt, whole) < whole)
}

spec fn Stock.can_wait(self, until: Int, whole: Int) -> Bool {
  until * @held < (@given + 1) * whole
}

spec fn Stock.has_deadline(self, deadline: Int, whole: Int) -> Bool {
  @can_wait(deadline, whole) and not @can_wait(deadline + 1, whole)
}

spec fn is_turn_of(turn: Turn, stocks: Stocks, dealt: Int, whole: Int) -> Bool {
  stocks.has(turn.kind)
    and stocks[turn.kind].is_short(dealt, whole)
    and stocks[turn.kind].has_deadline(turn.deadline, whole)
}

// Whether there's one turn for each stock that's behind, and no other.
spec fn are_the_turns(turns: [Turn], stocks: Stocks, dealt: Int, whole: Int) -> Bool {
  (every turn in turns { is_turn_of(turn, stocks, dealt, whole) })
    and (every j in 0..turns.size, i in 0..j { turns[i].kind != turns[j].kind })
    and every kind, stock in stocks {
      if stock.is_short(dealt, whole) {
        any turn in turns { turn.kind == kind }
      }
    }
}

// Whether the stocks have only added to their latest deal.
spec fn is_same_deal(stocks: Stocks, earlier: Stocks) -> Bool {
  every kind: Kind {
    stocks.has(kind) == earlier.has(kind)
      and if stocks.has(kind) {
        stocks[kind].follows(earlier[kind], stocks[kind].latest - earlier[kind].latest)
      }
  }
}

proof fn some_stock_is_behind(stocks: [Stock], dealt: Int, whole: Int) {
  require total_given(stocks) < dealt <= whole, whole == total_held(stocks)
  claim any stock in stocks { stock.is_short(dealt, whole) }

  if every stock in stocks { not stock.is_short(dealt, whole) } {
    sum_le(stocks, stock => dealt * stock.held, stock => whole * stock.given)
    sum_scaled(stocks, dealt, stock => stock.held, stock => dealt * stock.held)
    sum_scaled(stocks, whole, stock => stock.given, stock => whole * stock.given)
  }
}

// If the stocks that are behind can all wait until `later`, the others come due no faster than
// grams go out.
proof fn there_is_time(stocks: [Stock], dealt: Int, later: Int, whole: Int) {
  require 0 <= dealt <= later, whole == total_held(stocks)
  require every stock in stocks {
    if stock.is_short(dealt, whole) { stock.can_wait(later, whole) }
  }

  claim needed(stocks, later, whole) <= total_given(stocks) + later - dealt

  if whole > 0 { due_in_proportion(stocks, dealt, later, whole) }
}

proof fn due_in_proportion(stocks: [Stock], dealt: Int, later: Int, whole: Int) {
  require 0 <= dealt <= later, whole > 0
  require every stock in stocks {
    if stock.is_short(dealt, whole) { stock.can_wait(later, whole) }
  }

  claim (needed(stocks, later, whole) - total_given(stocks)) * whole
    <= total_held(stocks) * (later - dealt)

  last = stocks.last() else return
  due_in_proportion(stocks[..stocks.size - 1], dealt, later, whole)
  prove (last.needed(later, whole) - last.given) * whole <= last.held * (later - dealt)
}
