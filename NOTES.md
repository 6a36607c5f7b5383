# Notes

## Open questions about the spec

None.

## Rules that must always hold

1. A lot that has been consumed is never used again, on that day or any other.
2. No lot disappears, overnight or otherwise: each is used up by an operation, shipped, recorded as
   waste or listed as stock. Only a lot of 0 g can be used up by giving it to `_`: the run stops
   when `_` is given 1 g or more.
3. Stock, shipments and waste add up to the opening stock and what was received, in whole grams, for
   each origin and grade too.
4. However many bags one `pick` takes from a lot, they have their share of each origin to within
   2 g. Every bag has its stated weight, and the bags and the leftover add up to the lot, origin by
   origin.
5. A blend keeps a certification only if every ingredient has it. The parts of a split, a sort or a
   bagging have just the certifications of the lot that they came from.
6. A recall finds everything that a faulty lot went into, however little, and nothing else.
7. A mixing silo gives out a share of all that it holds, and the other kind gives out its oldest
   coffee first.
8. Adding later days, or a file that has a `day` line, never changes an earlier day's report, recalls
   aside. A lot's number, once printed, means that lot for good. Both hold only in a program with days,
   while every earlier file is given unchanged.
9. For each origin, a day opens with just the stock that the day before closed with, and opening
   plus received equals shipped plus waste plus stock.
10. The origins that a recall says to recall next are just those whose own recall reaches the faulty
    coffee.

## Other rules that a user would notice

- A mix is whole grams of each origin. A split gives each origin its share to within less than a
  gram, and the other part gets exactly the rest. Bags are rounded as README.md says. So an origin
  can round to 0 g in a bag, and then isn't listed there. A recall doesn't depend on that rounding,
  and still finds the bag.
- Rule 4 doesn't cover several picks that are shipped together. Bag 998 kg and 2 kg in 250 g bags,
  and send every other bag to Oslo: Oslo gets 0 g of the small lot and Kobe all 2 000 g.
- Each draw from a mixing silo is rounded on its own. Mix 999 kg with 1 kg and draw 250 g 2,000
  times: that half of the coffee gets 0 g of the small lot, and not 500 g. A recall still finds it.
- A lot's name may be given again once its `if` or `repeat` has ended, and `--faulty` gives a
  separate recall for each place that gave it.
- A name given with `=` ends with its day, unless it still holds coffee, even 0 g. Then it ends with
  the day that consumes it. Declared names, those of lots included, stay taken for good.
- A line starts a day if it begins with `day` and a number. Anywhere else, `day` is an ordinary name.
  The date is a real one, written YYYY-MM-DD, and later than the one before. Only declarations may
  stand above the first day.
- A file with no `day` line continues the day of the files before it. So a day's file has to be added
  after any such file, or that file's work moves to the new day.
- `--day` reports the days that it covers: their shipments and waste, and the stock and silos at the
  close of the last. A recall ignores it. A bad date is refused before the program is read, but a
  mistake in the program is reported before a `--day` that covers no day. If `--day` is given twice,
  the last one counts.
- A `--day` report lists its waste in the order that the days covered first gave each reason, so
  earlier days don't affect it.
- Only a `--day` report leaves out an origin whose row is all 0 g. Any other shows it, with days or
  without.
- A declared lot gives its grades, and sorting takes out all of one grade. So a farm with more
  defects bears more of the waste.
- The layers of an oldest-first silo don't touch each other, until one draw takes from several. A
  silo of either kind is clean once it's empty. A recall names every silo that the faulty coffee has
  been in or came from, so that staff can judge that for themselves.
- A lot of 0 g isn't an ingredient. It has to be accounted for like any other, or given to `_`, but
  it costs a blend no certification, and passes on no fault. `is_certified` is false of it, and of
  an empty silo.
- `_` may replace any name to the left of `=`, and stands for one result. It takes any value that
  isn't coffee, a lot of 0 g, or no bags. That's in no report or recall, but a lot keeps its number,
  and `--faulty` with that number says that it's empty. `_ = x` consumes `x`, if that's coffee.
- `_` isn't a name, so it can't be used as a value, declared or recalled. `_spare` and `__` are names.
- A fault doesn't reach backward. If a blend is found faulty, the recall covers what was made from
  it, and ends by naming the origins to recall next. If a name or a number stands for an opening or
  a received lot itself, as after `order = sul`, there's no such line.
- A weight that isn't whole grams is refused. So is a weight or a count like `1.200`, where the dot
  would mark thousands in Brazil. Digits may be grouped with `_`.
- Weights, and counts of bags or lots, are printed with spaces between the thousands, as in
  `4 000 bags`, and nothing is printed with commas there. Lot, shipment and line numbers aren't grouped.
- A percentage has up to 4 decimal places, and is rounded to the nearest gram, halves up. For a
  lot's grades it's their running total that's rounded, so that they never outweigh the lot.
- A bag's odd grams go to the origins that would soonest fall a whole gram behind their share, and
  not to those that are nearest. So the one gram of a trace tends to be in a late bag, or the
  leftover.
- A line ends with LF or CR LF. Any other line break in a comment is refused if there's text after
  it, since that text would look like code.
- Only the first mistake is reported. A run that fails, as by drawing more than a silo has, prints
  no report.
- A `lot` line in a day is received that day. Any other is opening stock, wherever it stands. Silos
  have no capacity.
- Lots are numbered from 1 in the order they're made or received, opening stock first. Editing the
  opening stock, a day or a procedure can change the numbers from there on. So can leaving out a
  file, or adding to a program that has no days.
- Waste is reported by reason. A shipment or a stock that weighs nothing is reported as empty.
- A shipment is shown as certified only if all of its coffee is.
- A recall gives the grams of the faulty coffee in each place only for an opening or a received lot.
  A name that's given in a `repeat` stands for its lots of every round. If one of those was made from
  another, the recall weighs it apart, after "then, reusing some of that", so that no coffee is
  counted twice. It names the origins and silos of every round's lots, and so also those of coffee
  that was mixed in between rounds.
- Each place that gave a name costs its recall a search of every lot. With 312,000 bags, a name
  that's given on 250 days takes about 3 s to recall, and a lot's own name or a number 0.2 s.
- A procedure sees the silos, grades and certifications above it, and can't call itself.
- Nesting is limited to protect the stack: about 200 levels of blocks, of parentheses or of terms in
  a sum, 1,000 calls, and 2,000 blocks across those calls.
- Every bag is kept in memory with its origins. 316,000 bags of some 40 origins take about 750 MB.
  So is each state of a mixing silo: 4,000 lots through one that's never emptied take about 1 GB.
