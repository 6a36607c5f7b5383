// The language's types, and what its built-in operations take and give.

pub table Type  | description: Str  | is_coffee: Bool {
  lot           | "a lot"           | true
  bags          | "bags"            | true
  weight        | "a weight"        | false
  percent       | "a percentage"    | false
  count         | "a count"         | false
  condition     | "a condition"     | false
  text          | "a text"          | false
  silo          | "a silo"          | false
  grade         | "a grade"         | false
  certification | "a certification" | false
}

pub table Operation | spelling: Str {
  blend             | "blend"
  split             | "split"
  sort              | "sort"
  bag               | "bag"
  pick              | "pick"
  fill              | "fill"
  draw              | "draw"
  ship              | "ship"
  waste             | "waste"
  weight            | "weight"
  is_certified      | "is_certified"
  plus              | "+"
  minus             | "-"
  less              | "<"
  at_most           | "<="
  more              | ">"
  at_least          | ">="
  equal             | "=="
  unequal           | "!="
}

pub fn Operation.spelled(spelling: Str) -> Operation? {
  Operation.all.first_where(operation => operation.spelling == spelling)
}

pub data Signature {
  parameters: List<List<Type>>,  // the types that each accepts
  results: List<Type> = [],
  repeats_last: Bool = false,
  consumes: Bool = true,  // false if it only looks at the coffee that it's given
}

const coffee: List<Type> = [:lot, :bags]
const coffee_or_silo: List<Type> = [:lot, :bags, :silo]
const amount: List<Type> = [:weight, :percent]

pub fn Operation.signature(self) -> Signature {
  match self {
    :blend => Signature { parameters: [coffee], repeats_last: true, results: [:lot] }
    :split => Signature { parameters: [[:lot], amount], results: [:lot, :lot] }
    :sort => Signature { parameters: [[:lot], [:grade]], results: [:lot, :lot] }
    :bag => Signature { parameters: [[:lot], [:weight]], results: [:bags, :lot] }
    :pick => Signature { parameters: [[:bags], [:count]], results: [:bags, :bags] }
    :fill => Signature { parameters: [[:silo], coffee], repeats_last: true }
    :draw => Signature { parameters: [[:silo], amount], results: [:lot] }
    :ship | :waste => Signature { parameters: [[:text], coffee], repeats_last: true }
    :weight => Signature { parameters: [coffee_or_silo], results: [:weight], consumes: false }
    :is_certified => Signature {
      parameters: [coffee_or_silo, [:certification]],
      results: [:condition],
      consumes: false,
    }
    :plus | :minus => Signature { parameters: [[:weight], [:weight]], results: [:weight] }
    :less | :at_most | :more | :at_least | :equal | :unequal => {
      Signature { parameters: [[:weight], [:weight]], results: [:condition] }
    }
  }
}
