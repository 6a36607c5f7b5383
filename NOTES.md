# Notes

## Open questions about the spec

None.

## Rules that must always hold

1. A lot that has been consumed is never used again, on that day or any other.
2. No lot disappears, overnight or otherwise: each is used up by an operation, shipped, recorded as
   waste or listed as stock. Only a lot of 0 g can be used up by giving it to `_`: the run stops
   when `_` is given 1 g or more.
3. Stock, shipments and waste add up to the opening stock and what was received, in whole grams, for
   each origin and grade too. Each day adds up in the same way for each origin, and opens with just
   the stock that the day before closed with.
4. However many bags one `pick` takes from a lot, they have their share of each origin to within
   2 g. Every bag has its stated weight, and the bags and the leftover add up to the lot, origin by
   origin.
5. A blend keeps a certification only if every ingredient has it. The parts of a split, a sort or a
   bagging have just the certifications of the lot that they came from.
6. A recall finds everything that a faulty lot went into, however little, and nothing else. The
   origins that it says to recall next are just those whose own recall reaches the faulty coffee.
7. A mixing silo gives out a share of all that it holds, and the other kind gives out its oldest
   coffee first.
8. Adding later days, or a last file that has a `day` line, never changes an earlier day's report,
   recalls aside. A lot's number, once printed, means that lot for good. Both hold only in a program
   with days, while every earlier file is given unchanged.

## Other rules that a user would notice

### Writing a program

- A weight that isn't whole grams is refused. So is a weight or a count like `1.200`, where the dot
  would mark thousands in Brazil. Digits may be grouped with `_`.
- A percentage has up to 4 decimal places, and is rounded to the nearest gram, halves up. For a
  lot's grades it's their running total that's rounded, so that they never outweigh the lot.
- A line starts a day if it begins with `day` and a number, which has to be a real date, written
  YYYY-MM-DD. Anywhere else, `day` is an ordinary name.
- A line ends with LF or CR LF. Any other line break in a comment is refused if there's text after
  it, since that text would look like code.
- A procedure sees the silos, grades and certifications above it, and can't call itself.
- Nesting is limited to protect the stack: about 200 levels of blocks, of parentheses or of terms in
  a sum, 1,000 calls, and 2,000 blocks across those calls.
- Only the first mistake that's found is reported, which needn't be the earliest in the file. A run
  that fails, as by drawing more than a silo has, prints no report.

### Lots and silos

- Lot numbers start at 1, and the opening stock has the first ones. In a program without days, every
  `lot` line is opening stock, wherever it stands.
- A lot of 0 g has to be accounted for like any other, and keeps its name overnight. But it isn't an
  ingredient, so it costs a blend no certification and passes on no fault. `is_certified` is false of
  it, and of an empty silo. Its recall says that it's empty, even if it was given to `_`.
- A bag's odd grams go to the origins that would soonest fall a whole gram behind their share, and
  not to those that are nearest. So the one gram of a trace tends to be in a late bag, or the
  leftover.
- An origin can round to 0 g in a bag or a draw, and then isn't listed there, though a recall still
  finds that coffee.
- Silos have no capacity, and one of either kind is clean once it's empty. The layers of an
  oldest-first silo don't touch each other, until one draw takes from several.

### Reports and recalls

- Weights, and counts of bags or lots, are printed with spaces between the thousands, as in
  `4 000 bags`, and nothing is printed with commas there. Lot, shipment and line numbers aren't grouped.
- Waste is listed by reason, in the order that the days being reported first gave each one.
- A shipment is shown as certified only if all of its coffee is. A shipment or a stock that weighs
  nothing is shown as empty.
- A bad date after `--day` is refused before the program is read, but a mistake in the program is
  reported before a `--day` that covers no day. If `--day` is given twice, the last one counts.
- A recall gives the grams of the faulty coffee in each place only for an opening or a received lot.
  Another name for that very lot, as after `order = sul`, is recalled as the lot itself is.
- A name that's given in a `repeat` stands for its lots of every round. If one of those was made from
  another, the recall weighs it apart, after "then, reusing some of that", so that no coffee is
  counted twice. It names the origins and silos of every round's lots, and so also those of coffee
  that was mixed in between rounds.
