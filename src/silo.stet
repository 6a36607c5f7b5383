// Silos, which hold lots of the ledger that no name in the program refers to.
import ./ledger { Ledger, LotId }
import ./mix { Grams }

pub table SiloKind | description: Str {
  mixing           | "mixes completely"
  fifo             | "empties oldest first"
}

// The oldest layer is first. A mixing silo never has more than one.
pub type Silo {
  pub readonly kind: SiloKind,
  pub readonly layers: Deque<LotId> = Deque(),
  pub readonly weight: Grams = 0,
  pub readonly ever_held: List<LotId> = [],
}

pub fn Silo.new(kind: SiloKind) -> Silo { Silo { kind } }

pub fn Silo.lots(self) -> List<LotId> { @layers.map(id => id) }

// Consumes the lots, which go in one after another. What the silo holds is always a new lot, even
// if nothing was mixed, so that the ledger refuses any later use of the ones that went in.
pub fn Silo.fill(edit self, edit ledger: Ledger, lots: [LotId]) {
  @weight += ledger.total_weight(lots)
  match @kind {
    :fifo => for lot in lots { @add_layer(ledger.blend([lot])) }
    :mixing => {
      var ingredients = copy lots
      if @layers.pop_back() is some(contents) { ingredients.push(contents) }
      @add_layer(ledger.blend(ingredients))
    }
  }
}

fn Silo.add_layer(edit self, layer: LotId) {
  @layers.push_back(layer)
  @ever_held.push(layer)
}

// Returns one lot, which is a blend of all the layers that it reaches.
pub fn Silo.draw(edit self, edit ledger: Ledger, amount: Grams) -> LotId {
  require amount <= @weight

  var drawn = List<LotId>(), wanted = amount
  while wanted > 0 {
    oldest = @layers.pop_front() else panic("the layers add up to the silo's weight")
    if ledger.weight(oldest) <= wanted {
      drawn.push(oldest)
      wanted -= ledger.weight(oldest)
    } else {
      (part, rest) = ledger.split(oldest, wanted)
      drawn.push(part)
      wanted = 0
      @layers.push_front(rest)
      @ever_held.push(rest)
    }
  }

  @weight -= amount
  ledger.blend(drawn)
}
