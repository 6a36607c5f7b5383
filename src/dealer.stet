// Hands out several stocks a little at a time, so that each is always less than a gram from its
// share of all that has gone out. A gram can't be taken back, so rounding to the nearest won't do:
// many stocks could then come due at once. This is Balinski and Young's quota method, which rounds
// up the stocks that would come due soonest.
part proofs/dealer

import ./mix { Grams, excess }

// Which stock is meant: an origin, or one of an origin's grades.
pub type Kind = Size

// `latest` is the part of `given` that went out in the latest deal.
pub data Stock { held: Grams = 0, given: Grams = 0, latest: Grams = 0 }

pub spec fn Stock.is_fair(self, dealt: Int, whole: Int) -> Bool {
  @given <= @held and (whole == 0 or -whole < excess(@given, @held, dealt, whole) < whole)
}

// Whether this is the earlier stock, once it has given that many more grams.
pub spec fn Stock.follows(self, earlier: Stock, grams: Int) -> Bool {
  @held == earlier.held and @given == earlier.given + grams
}

type Stocks = Map<Kind, Stock>

pub type Dealer {
  pub readonly stocks: Stocks = Map(),
  pub readonly whole: Grams = 0,
  pub readonly dealt: Grams = 0,
}
  claim @dealt == total_given(@stocks.values()) and is_on_course(@stocks, @dealt, @whole)

pub spec fn total_held(stocks: [Stock]) -> Int { stocks.sum(stock => stock.held) }
pub spec fn total_given(stocks: [Stock]) -> Int { stocks.sum(stock => stock.given) }
pub spec fn total_latest(stocks: [Stock]) -> Int { stocks.sum(stock => stock.latest) }

// Whether every stock has given its share of `dealt` grams, and can go on doing so.
spec fn is_on_course(stocks: Stocks, dealt: Int, whole: Int) -> Bool {
  dealt <= whole
    and whole == total_held(stocks.values())
    and (every _, stock in stocks { stock.is_fair(dealt, whole) })
    and can_keep_up(stocks.values(), dealt, whole)
}

// Whether the stocks are the earlier ones, once each has given its `latest`.
pub spec fn is_one_deal_on(stocks: Stocks, earlier: Stocks) -> Bool {
  every kind: Kind {
    stocks.has(kind) == earlier.has(kind)
      and if stocks.has(kind) { stocks[kind].follows(earlier[kind], stocks[kind].latest) }
  }
}

pub spec fn Dealer.stock(self, kind: Kind) -> Stock { @stocks.get(kind) else Stock {} }

pub fn Dealer.new() -> Dealer { Dealer {} }

pub fn Dealer.add(edit self, kind: Kind, grams: Grams) {
  require @dealt == 0, grams <= Int.max_value() - @whole
  claim never panics
  claim @dealt == 0 and @whole == old @whole + grams
  claim every each: Kind {
    @stock(each).held == (old self).stock(each).held + if each == kind { grams } else { 0 }
  }

  @stocks.get_or_insert(kind, Stock {}).held += grams
  @whole += grams
  prove every later in 0..=@whole { needed(@stocks.values(), later, @whole) <= later } by {
    there_is_time(@stocks.values(), 0, later, @whole)
  }
}

pub fn Dealer.left(self) -> Grams { @whole - @dealt }

// Hands out `amount` more grams. Each stock's part of them is then its `latest`.
pub fn Dealer.deal(edit self, amount: Grams) {
  require amount <= @left()
  claim never panics
  claim @dealt == old @dealt + amount and @whole == old @whole
  claim is_one_deal_on(@stocks, old @stocks) and total_latest(@stocks.values()) == amount

  @dealt += amount
  spare = amount - round_down(edit @stocks, @dealt, @whole)
  if spare > 0 { round_up(edit @stocks, spare, @dealt, @whole) }
}

// Each stock gives what it still owes of the whole grams in its share. Returns their total.
fn round_down(edit stocks: Stocks, dealt: Grams, whole: Grams) -> Grams {
  proved require dealt <= whole, whole == total_held(stocks.values())
  proved require can_keep_up(stocks.values(), dealt, whole)
  proved require every _, stock in stocks { stock.is_not_ahead(dealt, whole) }
  claim never panics
  claim is_on_course(stocks, dealt, whole) and is_one_deal_on(stocks, old stocks)
  claim result == total_latest(stocks.values())
  claim total_given((old stocks).values()) + result == total_given(stocks.values()) <= dealt

  for _, edit stock in stocks {
    invariant whole == total_held(stocks.values())
    invariant can_keep_up(stocks.values(), dealt, whole)
    invariant every kind: Kind {
      stocks.has(kind) == (old stocks).has(kind)
        and if stocks.has(kind) {
          if _rest.has(kind) {
            stocks[kind] == (old stocks)[kind]
          } else {
            stocks[kind].is_fair(dealt, whole)
              and stocks[kind].follows((old stocks)[kind], stocks[kind].latest)
          }
        }
    }

    stock.catch_up(dealt, whole)
  }

  prove total_given(stocks.values()) <= needed(stocks.values(), dealt, whole)
  var given = 0
  for _, stock in stocks { given += stock.latest }
  given
}

fn Stock.catch_up(edit self, dealt: Grams, whole: Grams) {
  proved require dealt <= whole, @held <= whole, @is_not_ahead(dealt, whole)
  claim never panics
  claim @follows(old self, @latest) and @is_fair(dealt, whole)
  claim every later in dealt..=whole { @needed(later, whole) == (old self).needed(later, whole) }

  @latest = if @is_behind(dealt, whole) { Int(i128(@held) * dealt / whole) - @given } else { 0 }
  @given += @latest
}

// Whether it has given less than its exact share, by however little.
fn Stock.is_behind(self, dealt: Grams, whole: Grams) -> Bool {
  i128(@given) * whole < i128(@held) * dealt
}

// The most that can go out before this stock has to give another gram.
fn Stock.deadline(self, whole: Grams) -> Grams {
  require @given < @held, whole > 0
  claim @has_deadline(result, whole)

  Int((i128(@given + 1) * whole - 1) / @held)
}

data Turn { deadline: Grams, kind: Kind }

// The stocks that are behind, starting with the one that can wait least.
fn queue(stocks: Stocks, dealt: Grams, whole: Grams) -> List<Turn> {
  proved require dealt <= whole
  claim never panics
  claim are_the_turns(result, stocks, dealt, whole)
  claim every j in 0..result.size, i in 0..j { result[i].deadline <= result[j].deadline }

  var turns = List<Turn>()
  turns.reserve(stocks.size)
  for kind, stock in stocks {
    invariant every turn in turns {
      not _rest.has(turn.kind) and is_turn_of(turn, stocks, dealt, whole)
    }

    if stock.is_behind(dealt, whole) { turns.push(Turn { deadline: stock.deadline(whole), kind }) }
  }

  turns.sort_by_int(turn => turn.deadline)
  turns
}

// Of the stocks that are behind, the `spare` that can wait least give a gram each.
fn round_up(edit stocks: Stocks, spare: Grams, dealt: Grams, whole: Grams) {
  proved require is_on_course(stocks, dealt, whole), total_given(stocks.values()) + spare == dealt
  proved require every _, stock in stocks { stock.latest <= stock.given }
  claim never panics
  claim is_on_course(stocks, dealt, whole) and total_given(stocks.values()) == dealt
  claim is_same_deal(stocks, old stocks)
  claim total_latest(stocks.values()) == total_latest((old stocks).values()) + spare

  turns = queue(stocks, dealt, whole)
  for at in 0..spare {
    invariant is_on_course(stocks, dealt, whole) and is_same_deal(stocks, old stocks)
    invariant total_given(stocks.values()) + spare - at == dealt
    invariant total_latest(stocks.values()) == total_latest((old stocks).values()) + at
    invariant at <= turns.size
    invariant every i in at..turns.size { stocks[turns[i].kind] == (old stocks)[turns[i].kind] }
    invariant every kind, stock in stocks {
      if stock.is_short(dealt, whole) {
        any i in at..turns.size { turns[i].kind == kind }
      }
    }

    proof some_stock_is_behind(stocks.values(), dealt, whole)
    turn = turns[at]
    spec before = stocks
    prove every _, stock in stocks {
      if stock.is_short(dealt, whole) { stock.can_wait(turn.deadline, whole) }
    }

    edit stock = stocks[turn.kind]
    stock.given += 1
    stock.latest += 1

    // Up to this stock's deadline, the others that are behind can wait too. After it, the gram
    // would have been due anyway.
    prove every later in dealt..=whole { needed(stocks.values(), later, whole) <= later } by {
      if later <= turn.deadline {
        prove not stocks[turn.kind].is_short(dealt, whole)
        prove every _, each in stocks {
          if each.is_short(dealt, whole) { each.can_wait(turn.deadline, whole) }
        }

        prove every _, each in stocks {
          if each.is_short(dealt, whole) { each.can_wait(later, whole) }
        }

        there_is_time(stocks.values(), dealt, later, whole)
      } else {
        prove stocks[turn.kind].needed(later, whole) == before[turn.kind].needed(later, whole)
        prove needed(stocks.values(), later, whole) == needed(before.values(), later, whole)
      }
    }
  }
}
