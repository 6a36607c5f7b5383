fn mix_of(shares: [(Origin, Grade, Grams)]) -> Mix {
  Mix.of(shares.map(((origin, grade, grams)) => Share { origin, grade, grams }))
}

test "a mix has one share for each origin and grade, in order" {
  mix = mix_of([(1, 0, 5), (0, 1, 2), (2, 0, 0), (1, 0, 3), (0, 0, 1)])
  expect mix.shares.map(share => (share.origin, share.grade, share.grams))
    == [(0, 0, 1), (0, 1, 2), (1, 0, 8)]
  expect mix.weight == 11
  expect mix.by_origin() == Map.of_pairs([(0, 3), (1, 8)])
}

test "a split is in proportion, to the nearest gram" {
  expect mix_of([(0, 0, 600), (1, 0, 400)]).split(100)
    == (mix_of([(0, 0, 60), (1, 0, 40)]), mix_of([(0, 0, 540), (1, 0, 360)]))
  expect mix_of([(0, 0, 200), (1, 0, 100)]).split(100).0 == mix_of([(0, 0, 67), (1, 0, 33)])
}

test "a split may take nothing or everything" {
  mix = mix_of([(0, 0, 7), (1, 0, 2)])
  nothing = mix_of([])
  expect mix.split(0) == (nothing, mix)
  expect mix.split(9) == (mix, nothing)
  expect nothing.split(0) == (nothing, nothing)
}

test "the largest weights don't overflow" {
  half = Int.max_value() / 2
  expect mix_of([(0, 0, half), (1, 0, half)]).split(2 * half - 2).1
    == mix_of([(0, 0, 1), (1, 0, 1)])
}

test "sorting takes each origin's own beans of that grade" {
  expect mix_of([(0, 0, 90), (0, 1, 10), (1, 0, 99), (1, 1, 1), (2, 0, 50)]).sort_out(1)
    == (mix_of([(0, 1, 10), (1, 1, 1)]), mix_of([(0, 0, 90), (1, 0, 99), (2, 0, 50)]))
}

type Few = Int where 0 <= it < 3

test "splitting and blending again restores every grade" (shares: [(Few, Few, u16)], amount: u16) {
  mix = Mix.of(shares.map(((origin, grade, grams)) => Share { origin, grade, grams }))
  (part, rest) = mix.split(Int(amount) % (mix.weight + 1))
  expect Mix.of(rest.shares + part.shares) == mix
}
