// Silos, which hold lots of the ledger that no name in the program refers to.
part proofs/silo

import ./ledger {
  Ledger, Lot, LotId, changes_only, is_blend_of, is_continued, is_split_into,
  ships_and_wastes_nothing, tally, weight_in,
}
import ./mix { Grams }

pub table SiloKind | description: Str {
  mixing           | "mixes completely"
  fifo             | "empties oldest first"
}

// The oldest layer is first.
pub type Silo {
  pub readonly kind: SiloKind,
  pub readonly layers: Deque<LotId> = Deque(),
  pub readonly weight: Grams = 0,
  pub readonly ever_held: List<LotId> = [],
}
  claim if @kind is :mixing { @layers.size <= 1 }
  claim every layer in @layers { @ever_held.has(layer) }
  claim every method {
    @kind == old @kind and (old @ever_held).is_prefix_of(@ever_held)
  }

// Whether the silo's weight is that of its layers, going by the ledger.
pub spec fn Silo.agrees_with(self, lots: [Lot]) -> Bool {
  (every layer in @layers { layer < lots.size }) and @weight == weight_in(lots, @layers.items())
}

// 1 if the lot is in stock outside this silo, and otherwise 0.
pub spec fn Silo.outside(self, lots: [Lot], id: LotId) -> Int {
  tally(:in_stock, lots, id) - @layers.items().count_of(id)
}

pub fn Silo.new(kind: SiloKind) -> Silo { Silo { kind } }

pub fn Silo.lots(self) -> List<LotId> {
  claim result == @layers.items()

  @layers.map(id => id)
}

// Consumes the lots, which go in one after another. What the silo holds is always a new lot, even
// if nothing was mixed, so that the ledger refuses any later use of the ones that went in.
pub fn Silo.fill(edit self, edit ledger: Ledger, lots: [LotId]) {
  proved require @agrees_with(ledger.lots)
  proved require every id: LotId { lots.count_of(id) <= @outside(ledger.lots, id) }
  claim @agrees_with(ledger.lots) and @weight == old @weight + weight_in(old ledger.lots, lots)
  claim is_continued(old ledger.lots, ledger.lots)
  claim changes_only(lots + (old @layers).items(), old ledger.lots, ledger.lots)
  claim ships_and_wastes_nothing(old ledger.lots, ledger.lots)
  claim every id: LotId {
    @outside(ledger.lots, id) == (old self).outside(old ledger.lots, id) - lots.count_of(id)
  }

  // Each lot becomes a layer of its own, above those that were there.
  claim if @kind is :fifo {
    @layers.items() == (old @layers).items() + range_list(old ledger.lots.size, ledger.lots.size)
      and ledger.lots.size == old ledger.lots.size + lots.size
      and every at, lot in lots {
        is_blend_of(ledger.lots[old ledger.lots.size + at], [lot], old ledger.lots)
      }
  }

  claim if @kind is :mixing {
    @layers.size == 1
      and is_blend_of(ledger.lots[@layers[0]], lots + (old @layers).items(), old ledger.lots)
  }

  @weight += ledger.total_weight(lots)
  match @kind {
    :fifo => for at, lot in lots {
      invariant is_continued(old ledger.lots, ledger.lots)
        and ledger.lots.size == old ledger.lots.size + at
      invariant changes_only(lots, old ledger.lots, ledger.lots)
      invariant ships_and_wastes_nothing(old ledger.lots, ledger.lots)
      invariant every id: LotId {
        @outside(ledger.lots, id)
          == (old self).outside(old ledger.lots, id) - lots[..at].count_of(id)
      }

      invariant @kind is :fifo and (old @ever_held).is_prefix_of(@ever_held)
      invariant @weight == old @weight + weight_in(old ledger.lots, lots)
      invariant @layers.size == old @layers.size + at
      invariant @layers.items()
        == (old @layers).items() + range_list(old ledger.lots.size, ledger.lots.size)
      invariant weight_in(ledger.lots, @layers.items())
        == old @weight + weight_in(old ledger.lots, lots[..at])
      invariant every done in 0..at {
        is_blend_of(ledger.lots[old ledger.lots.size + done], [lots[done]], old ledger.lots)
      }

      spec earlier = ledger.lots
      layer = ledger.blend([lot])
      proof weights_stay(@layers.items(), earlier, ledger.lots)
      spec below = @layers.items()
      @add_layer(layer)
      prove every id: LotId {
        @layers.items().count_of(id) == below.count_of(id) + [layer].count_of(id)
      }

      prove every id: LotId {
        lots[..at + 1].count_of(id) == lots[..at].count_of(id) + [lot].count_of(id)
      }

      prove range_list(old ledger.lots.size, ledger.lots.size)
        == range_list(old ledger.lots.size, layer) + [layer]
    }
    :mixing => {
      var ingredients = copy lots
      if @layers.pop_back() is some(contents) { ingredients.push(contents) }
      @add_layer(ledger.blend(ingredients))
    }
  }
}

fn Silo.add_layer(edit self, layer: LotId) {
  proved require @kind is :fifo or @layers.is_empty()

  @layers.push_back(layer)
  @ever_held.push(layer)
}

// Whether the drawn lot is a blend of the oldest layers, taken whole, and then of a fair part of
// the next one if that's needed. The rest of that layer stays at the bottom, below all the others.
pub spec fn is_oldest_first(drawn: Lot, before: [LotId], after: [LotId], lots: [Lot]) -> Bool {
  if after.size > before.size { return false }

  taken = before.size - after.size
  if after == before[taken..] { return is_blend_of(drawn, before[..taken], lots) }

  after[1..] == before[taken + 1..] and any part: LotId {
    is_split_into(part, after[0], before[taken], lots)
      and is_blend_of(drawn, before[..taken] + [part], lots)
  }
}

// Returns one lot, which is a blend of all the layers that it reaches.
pub fn Silo.draw(edit self, edit ledger: Ledger, amount: Grams) -> LotId {
  require amount <= @weight
  proved require @agrees_with(ledger.lots)
  proved require every id: LotId { @outside(ledger.lots, id) >= 0 }
  claim @agrees_with(ledger.lots) and @weight == old @weight - amount
  claim is_continued(old ledger.lots, ledger.lots)
  claim changes_only((old @layers).items(), old ledger.lots, ledger.lots)
  claim ships_and_wastes_nothing(old ledger.lots, ledger.lots)
  claim every id: LotId {
    @outside(ledger.lots, id) == (old self).outside(old ledger.lots, id) + [result].count_of(id)
  }

  claim result >= old ledger.lots.size and ledger.is_in_stock(result)
  claim ledger.weight(result) == amount
  claim is_oldest_first(ledger.lots[result], (old @layers).items(), @layers.items(), ledger.lots)

  // A mixing silo gives its share of every origin and grade in it.
  claim if @kind is :mixing and (old @layers).items() is [contents] {
    mix.is_fair_part(ledger.lots[result].mix, ledger.lots[contents].mix)
      and mix.has_fair_grades(ledger.lots[result].mix, ledger.lots[contents].mix)
  }

  var drawn = List<LotId>(), wanted = amount
  while wanted > 0 and ledger.weight(@layers[0]) <= wanted {
    invariant drawn + @layers.items() == (old @layers).items()
    invariant wanted >= 0 and weight_in(ledger.lots, drawn) + wanted == amount

    oldest = @layers.pop_front() else panic("the layers add up to the silo's weight")
    drawn.push(oldest)
    wanted -= ledger.weight(oldest)
  }

  spec before = (old @layers).items()
  spec taken = drawn.size
  prove drawn == before[..taken] and @layers.items() == before[taken..]
  prove weight_in(ledger.lots, @layers.items()) == @weight - amount + wanted
  if wanted > 0 {
    (part, rest) = ledger.split(@layers[0], wanted)
    proof weights_stay(drawn, old ledger.lots, ledger.lots)
    proof weights_stay(@layers.items(), old ledger.lots, ledger.lots)
    drawn.push(part)
    @layers[0] = rest
    @ever_held.push(rest)
    prove @layers.items() == [rest] + before[taken + 1..]
  }

  @weight -= amount
  prove @agrees_with(ledger.lots) and weight_in(ledger.lots, drawn) == amount
  prove every id: LotId {
    @outside(ledger.lots, id) == (old self).outside(old ledger.lots, id) + drawn.count_of(id)
  }

  spec earlier = ledger.lots
  lot = ledger.blend(drawn)
  proof weights_stay(@layers.items(), earlier, ledger.lots)
  proof a_blend_stays(ledger.lots[lot], drawn, earlier, ledger.lots)
  prove if wanted > 0 {
    is_split_into(drawn[taken], @layers[0], before[taken], ledger.lots)
      and drawn == before[..taken] + [drawn[taken]]
  }

  prove is_oldest_first(ledger.lots[lot], before, @layers.items(), ledger.lots)
  proof if before is [contents] {
    one_layer_gives_its_share(ledger.lots[lot], contents, @layers.items(), ledger.lots)
  }

  lot
}
