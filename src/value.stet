// The values that a running program passes around, and the lots that they hold.
import ./ledger { Certification, LotId, LotRange }
import ./mix { Grade, Grams }
import ./operations { Type }
import ./quantity { Percent }

pub type Value =
  | lot(LotId)
  | bags(LotRange)
  | weight(Grams)
  | percent(Percent)
  | count(Int)
  | condition(Bool)
  | text(Text)
  | silo(name: Text)
  | grade(Grade)
  | certification(Certification)

pub fn Value.coffee(self) -> LotRange? {
  if self is :lot(id) { return LotRange { start: id, end: id + 1 } }
  :bags(range) = self else return none
  range
}

pub spec fn Value.is_coffee(self) -> Bool { self is :lot(_) | :bags(_) }

// 1 if the value is that lot or has it among its bags, and otherwise 0.
pub spec fn Value.count_of(self, id: LotId) -> Int {
  match self {
    :lot(lot) => if lot == id { 1 } else { 0 }
    :bags(range) => if range.start <= id < range.end { 1 } else { 0 }
    else => 0
  }
}

pub spec fn times_held(values: [Value], id: LotId) -> Int {
  values.sum(value => value.count_of(id))
}

// Whether the values are coffee just where the types are.
pub spec fn are_like(values: [Value], types: [Type]) -> Bool {
  values.size == types.size
    and every at, value in values { value.is_coffee() == types[at].is_coffee }
}

pub fn lots_in(values: [Value]) -> List<LotId> {
  claim every id: LotId { result.count_of(id) == times_held(values, id) }

  values.flat_map(value => (value.coffee() else panic("the checker saw coffee here")).ids())
}
