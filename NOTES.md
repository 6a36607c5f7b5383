# Notes

## Open questions about the spec

- **How exact is an "exact mix"?** A third of 100 g isn't a whole number of grams. Here a mix is
  whole grams of each origin. A split gives each origin its share to within less than a gram, and
  the other part gets exactly the rest. So an origin can round to 0 g in a bag, and then isn't
  listed there. A recall doesn't depend on that rounding, and still finds the bag.
- **What does sorting know about the beans?** Here an opening lot declares its grades, and sorting
  takes out all of one grade. So a farm with more defects bears more of the waste.
- **Do the layers of an oldest-first silo touch each other?** Here they don't, until one draw takes
  from several. A silo of either kind is clean once it's empty. A recall names every silo that the
  faulty coffee has been in, so that staff can judge that for themselves.
- **Is a lot of 0 g an ingredient?** Here it isn't. It has to be accounted for like any other, but
  it costs a blend no certification, and passes on no fault.
- **Does a fault reach backward?** Here it doesn't. If a blend is found faulty, the recall covers
  what was made from it, and lists its origins so that they can be recalled too.

## Rules that must always hold

1. A lot that has been consumed is never used again.
2. No lot disappears: each is used up by an operation, shipped, recorded as waste or listed as stock.
3. Stock, shipments and waste add up to the starting weight in whole grams, for each origin too.
4. Every bag has its fair share of each origin of the coffee that it was taken from.
5. A blend keeps a certification only if every ingredient has it.
6. A recall finds everything that a faulty lot went into, however little, and nothing else.
7. A mixing silo gives out a share of all that it holds, and the other kind gives out its oldest
   coffee first.

## Other rules that a user would notice

- A weight that isn't whole grams is refused. So is a weight or a count like `1.200`, where the dot
  would mark thousands in Brazil. Digits may be grouped with `_`.
- A percentage has up to 4 decimal places, and is rounded to the nearest gram, halves up.
- Each bag is split from what the earlier bags left, so bags of one lot may differ by a gram or so
  of an origin.
- Only the first mistake is reported. A run that fails, as by drawing more than a silo has, prints
  no report.
- Every `lot` line counts as opening stock, wherever it stands. Silos have no capacity.
- Lots are numbered from 1 in the order they're made, opening stock first. Editing the program can
  change the numbers.
- Waste is reported by reason. A shipment or a stock that weighs nothing is reported as empty.
- A shipment is shown as certified only if all of its coffee is.
- A recall gives the grams of the faulty coffee in each place only for an opening lot. A name that's
  given in a `repeat` stands for its lots of every round.
- A procedure sees the silos, grades and certifications above it, and can't call itself.
- Nesting is limited to protect the stack: about 200 levels of blocks, of parentheses or of terms in
  a sum, 1,000 calls, and 2,000 blocks across those calls.
- Every bag is kept in memory with its origins. 316,000 bags of some 40 origins take about 750 MB.
