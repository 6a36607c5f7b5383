# Coffee that can't be copied

A coffee warehouse blends, sorts and rebags its beans until nobody can easily say whose went where.
That matters when a customer asks which farms are in a shipment, or whether it's still organic, and
most of all when a farm's coffee turns out to be faulty.

`coffee` answers those questions. Staff write down the stock and the work that's done on it, as a
program in a small language. The command runs that program, and reports how many grams from each
farm are in every shipment, in the waste and in the stock that's left. It can also list everything
that some faulty coffee has touched.

## A first report

A *lot* is a quantity of coffee that's handled as one, such as a delivery, a blend or a single bag.
This program is examples/first.coffee. It blends two farms' lots, sorts out the defects, ships the
good coffee in 60 kg bags, and saves what's left in a silo.

    grades defects
    certifications organic

    lot boa_vista: 100 kg from "Sítio Boa Vista" certified organic graded 4% defects
    lot cerrado: 50 kg from "Fazenda Chapadão"
    silo remnants: mixing

    procedure clean(raw: lot) -> lot {
      bad, good = sort(raw, defects)
      waste("defects", bad)
      return good
    }

    sacks, leftover = bag(clean(blend(boa_vista, cerrado)), 60 kg)
    ship("Hamburg", sacks)
    fill(remnants, leftover)

Build the command and run it, from the top of this project:

    stet build -o tmp/coffee
    tmp/coffee examples/first.coffee

The second command prints this report:

    Shipment 1 to Hamburg
      120 000 g in 2 bags (lots 6-7), uncertified
        boa_vista  Sítio Boa Vista   78 904 g  65.75%
        cerrado    Fazenda Chapadão  41 096 g  34.25%

    Waste: defects
      4 000 g loose (lot 4), uncertified
        boa_vista  Sítio Boa Vista  4 000 g  100.00%

    Silo: remnants (mixes completely)
      26 000 g loose (lot 9), uncertified
        boa_vista  Sítio Boa Vista   17 096 g  65.75%
        cerrado    Fazenda Chapadão   8 904 g  34.25%

    Balance
      origin       opening    shipped    waste     stock
      boa_vista  100 000 g   78 904 g  4 000 g  17 096 g
      cerrado     50 000 g   41 096 g      0 g   8 904 g
      (all)      150 000 g  120 000 g  4 000 g  26 000 g

The lots that came into the warehouse, `boa_vista` and `cerrado`, are the *origins*. The bags are
uncertified, because only one of those was organic. Every lot gets a *lot number* as it comes in or
is made, so the two bags are lots 6 and 7. Coffee that isn't in a bag is *loose*.

The totals agree because coffee in a program behaves as real coffee does. Passing a lot to an
operation *consumes* it, and gives new lots back. A program that could use a lot twice, or lose one,
is refused before it runs. If you add `ship("Oslo", sacks)` at the end, it's refused because `sacks`
has been consumed. If you leave out the `waste` line, it's refused because `bad` would disappear.

## Recalling faulty coffee

If `cerrado` turns out to be faulty, ask for its *recall*:

    tmp/coffee examples/first.coffee --faulty cerrado

The report is then followed by each shipment, waste and stock that the lot went into:

    Recall of cerrado
      50 000 g loose (lot 2), uncertified
        cerrado  Fazenda Chapadão  50 000 g  100.00%
      Shipment 1 to Hamburg
        120 000 g in 2 bags (lots 6-7), uncertified
        has 41 096 g of cerrado
      Waste: defects
        4 000 g loose (lot 4), uncertified
        has been in contact with cerrado, but has 0 g of it
      Silo: remnants (mixes completely)
        26 000 g loose (lot 9), uncertified
        has 8 904 g of cerrado
      Silos that it has been in: remnants
      Used up on the way: 4 lots, including cerrado, leftover

A fault doesn't reach backward, so the recall of a sample doesn't list the lot that it was taken
from. It ends with the next step instead. With `--faulty 4`, the recall of the defects is this:

    Recall of lot 4
      4 000 g loose (lot 4), uncertified
        boa_vista  Sítio Boa Vista  4 000 g  100.00%
      Waste: defects
        4 000 g loose (lot 4), uncertified
      To find the rest of that coffee, recall its origins: boa_vista, cerrado

- That last line names each opening or received lot that the faulty coffee was made from, in any
  number of steps, even if its share is 0 g. They're in order of lot number. The recall of an opening
  or received lot has no such line, nor does that of empty coffee.
- `Silos that it has been in:` names each silo that the faulty coffee went into, and each that held
  coffee that it was made from, in the order declared. A silo isn't named just because something that
  was later blended with the faulty coffee came from it.

## The command

You can give `coffee` several files, which it reads in order as one program. That lets you keep the
standing procedures apart from the work, as examples/procedures.coffee and examples/monday.coffee do.

- `--faulty LOT` adds a recall, and may be repeated. LOT is a lot number, such as one bag's, or a
  name that was given outside any procedure, even if it has been consumed since. A name that was
  given in several places gets a separate recall for each, headed by that place.
- `--bags` lists the origins of every single bag.
- `--day DATE` reports just that day, and `--day FIRST..LAST` all the days in that span, ends
  included. The ends needn't be days of the program. A recall ignores `--day`: it covers every day,
  and says where the coffee is at the end.

The command exits with 1 for a mistake in the program. It exits with 2 for a bad option, a `--day`
that covers no day or an unreadable file, and with 101 if the report can't be written.

## Day by day

A `day` line divides the work into days, which can be reported apart. This program is
examples/two_days.coffee, though each day could as well have a file of its own.

    lot cerrado: 200 kg from "Chapadão"
    silo tower: mixing

    day 2027-01-11
    sacks, rest = bag(cerrado, 60 kg)
    ship("Kobe", sacks)

    day 2027-01-12
    lot sul: 80 kg from "Sul de Minas"
    fill(tower, rest, sul)
    sacks, leftover = bag(draw(tower, 70 kg), 60 kg)
    ship("Hamburg", sacks)

To report just the second day, run this:

    tmp/coffee examples/two_days.coffee --day 2027-01-12

It prints:

    Day 2027-01-12

    Shipment 2 to Hamburg on 2027-01-12
      60 000 g in 1 bag (lot 11), uncertified
        cerrado  Chapadão      12 000 g  20.00%
        sul      Sul de Minas  48 000 g  80.00%

    Stock: leftover
      10 000 g loose (lot 12), uncertified
        cerrado  Chapadão      2 000 g  20.00%
        sul      Sul de Minas  8 000 g  80.00%

    Silo: tower (mixes completely)
      30 000 g loose (lot 9), uncertified
        cerrado  Chapadão       6 000 g  20.00%
        sul      Sul de Minas  24 000 g  80.00%

    Balance
      origin    opening  received   shipped  waste     stock
      cerrado  20 000 g       0 g  12 000 g    0 g   8 000 g
      sul           0 g  80 000 g  48 000 g    0 g  32 000 g
      (all)    20 000 g  80 000 g  60 000 g    0 g  40 000 g

- A `day` line starts a day, which lasts until the next, across files. Each date is later than the
  one before, and the line can't be inside braces. Only declarations may stand above the first day.
- Once an earlier file has started a day, a file that has a `day` line may have only `grades`,
  `certifications` and `procedure` declarations above its first one. Anything else would be booked on
  the day before, so it's a mistake, and has to move below the `day` line.
- A file with no `day` line continues the day in progress, and so adds to that day's report. A new
  day's file has to come after any such file, or that file's work moves to the new day.
- Lots declared above the first day are opening stock. One that's declared in a day is *received*
  then, and takes the next lot number, so a delivery never renumbers earlier bags.
- A name given with `=` ends with its day, like `sacks`. But coffee keeps its name until the end of
  the day that consumes it, so the second day can use `rest`, and can't give that name again.
  Declared names, those of lots included, stay taken for good.
- A `--day` report has those days' shipments and waste, and the stock and silos at the close of the
  last. Its `opening` is the stock brought forward. Only such a report leaves out an origin whose row
  is all 0 g. The whole program is still checked and run, so a mistake on any day stops every report.

**Keep the earlier files as they are.** Past reports and lot numbers hold only in a program with days,
while every earlier file is given unchanged. If you edit the opening stock, a day or a procedure, or
leave out a day's file, the number on a shipped bag can come to mean other coffee, with no warning.
The same goes for adding to a program that has no days. To change a procedure, add one with a new
name.

## The language

A statement ends with its line, except inside parentheses or after a comma. `#` begins a comment.
Everything is declared above its first use, and a name is given only once. But one that doesn't
outlive its `if`, its `repeat` or its day can be given again below it.

| Declaration | Meaning |
|-|-|
| `grades a, b` | Kinds of bean that sorting can take out |
| `certifications a, b` | Certifications that lots may have |
| `lot x: 1.2 t from "Farm" certified a, b graded 3% c, 8% d` | Opening stock, or a delivery if it's in a day. `certified` and `graded` are optional, and may each begin a line. The rest of the lot has no grade. |
| `silo s: mixing`, `silo s: fifo holding x, y` | A silo that mixes completely, or empties oldest first. Either kind may start by holding lots, oldest first. |
| `procedure p(x: lot, w: weight) -> bags, lot { … }` | A procedure. If it has results, its last line is `return` and their values. |

The types are `lot`, `bags`, `weight` (`300 g`, `60 kg`, `19.2 t`), `percent` (`12.5%`), `count`
(`320`), `text` (`"Kobe"`), `condition`, `silo`, `grade` and `certification`. Below, *coffee* is a
lot or bags, and an *amount* is a weight or a percentage.

| Operation | What it does |
|-|-|
| `x = blend(coffee, …)` | Makes one loose lot. It's also how bags are opened for rebagging. |
| `part, rest = split(lot, amount)` | Takes that much, in the same proportions |
| `matching, rest = sort(lot, grade)` | Takes out the beans of that grade |
| `sacks, leftover = bag(lot, weight)` | Fills as many bags of that weight as it can |
| `first, others = pick(bags, count)` | Sets that many bags apart, unopened |
| `fill(silo, coffee, …)` | Pours the coffee in, in order |
| `x = draw(silo, amount)` | Takes that much out, as one lot |
| `ship(text, coffee, …)` | Makes one shipment to that customer |
| `waste(text, coffee, …)` | Records waste, with its reason |
| `weight(x)`, `is_certified(x, certification)` | Look at coffee or a silo. Only these don't consume it. |
| `+`, `-`, `<`, `<=`, `>`, `>=`, `==`, `!=` | Work on weights |
| `require condition` | Stops the run unless it holds |
| `if condition { … } else { … }` | Both ways have to consume the same coffee, and leave new coffee under the same names. `else` is optional, and `else if` works. |
| `repeat count { … }` | Each round gets its coffee from silos, and has to ship it, waste it or put it in a silo |

Every result needs a name or `_`, or goes straight into another call. A procedure has to consume or
return all the coffee that it holds. Coffee that still has a name at the end of the program is
reported as stock.

### A result that isn't needed

When a draw fills its bags exactly, there's no use for the leftover:

    sacks, _ = bag(draw(tower, 19.2 t), 60 kg)

- `_` may replace any name to the left of `=`, any number of times. Each stands for one result of any
  type, which no later line has to deal with. It's in no report or recall, but a lot still takes its
  number. If `x` is coffee, then `_ = x` consumes it.
- Coffee that's given to `_` has to be empty: a lot of 0 g, or no bags. If it has even a gram, the
  run stops with a mistake there, since that gram would leave the books. Give it a name instead.
- `_` isn't a name, so it can't be used as a value, declared or recalled. `_spare` is an ordinary one.

## Rounding

Every lot holds whole grams of each origin. Its *exact share* of an origin is that origin's
proportion of the lot that it came from, times its own weight.

- For every N, the first N bags filled from a lot together hold less than 1 g more or less than
  their exact share of each origin. So a single bag, or any run of consecutive bags, is less than
  2 g off, and the leftover less than 1 g. Runs that weren't next to each other can each be that far
  off, even if they're shipped together. If you bag 998 kg and 2 kg in 250 g bags, and send every
  other bag to Oslo, then Oslo gets 0 g of the small lot.
- Those first N bags are less than 2 g from their exact share of each grade of each origin.
- A `split` is less than 1 g from its exact share of each origin, and the other part gets the rest.
- Each `split` and each `draw` is rounded on its own, so many small ones can add up to a larger
  difference. If you mix 999 kg with 1 kg and draw 250 g 2,000 times, then that half of the coffee
  gets 0 g of the small lot, and not 500 g.

## Time and memory

Every bag is kept in memory with its origins, so 316,000 bags of some 40 origins take about 750 MB.
So is each state of a mixing silo, and 4,000 lots through one that's never emptied take about 1 GB.

A recall searches every lot once for each place that gave the name. With 312,000 bags, a name that's
given on 250 days takes about 3 s to recall, and a lot's own name or a number takes 0.2 s.

## What's proved, and what's only tested

These are proved of every program that's accepted, whichever way its `if`s go, and however many
rounds, days and procedures it has:

- **No coffee is used twice or lost.** No operation is given a lot that has been consumed. At the
  end, each lot that hasn't been used up is in the books exactly once, as shipped, wasted or in stock.
  `_` refuses just the coffee that weighs something. A lot's contents never change during a run.
- **The weights add up.** Stock, shipments and waste equal the opening stock and what was received,
  for each origin and grade. The books for a span of days have just the lots that left in it and the
  stock at its close, and their balance adds up for each origin.
- **Each operation keeps the mix right.** A blend has exactly its ingredients' grams, and a sort takes
  just the beans of its grade. A split, a draw and a bag have the weight that was asked for, and less
  than a bag is left over. Bags are as close to their shares as "Rounding" says, and a single split
  or a draw from a mixing silo is less than a gram off. A `fifo` silo gives its oldest coffee first.
- **No certification is made up.** A blend has just those that all its ingredients share, not counting
  empty ones. The parts of a split, a sort or a bagging have just those of their lot.
- **A recall's searches are exact.** They find just the lots that were made from the faulty coffee,
  and just those that it was made from. No faulty lot is weighed together with one made from it.

As a second line of defense, every run also checks that no lot is consumed twice, and prints no report
unless every lot is accounted for.

The rest is only tested:

- Reading a program is tested. That covers its weights, grades, dates and types, where a day may
  start, where a name or `_` may be given, and that a correct program is accepted and runs to its end.
- Doing what each line says is tested. That covers which operation runs on which amount, kind of silo
  and customer, the order that a `fill` pours in, which name gets each result, conditions and rounds.
- It's tested that a report opens and closes at the days asked for, and that neither later days nor
  writing `_` for an empty result change a shipment or a lot number.
- Finding the lots that `--faulty` means is tested, and so is listing the places, silos, names and
  origins that a recall's searches lead to.
- The text of every report, recall and mistake is tested, including which column a total is put in.

## Working on the code

`stet prove --thorough` checks the proofs, and `stet test --thorough --scripts` runs the tests.
NOTES.md has the rules that must always hold, and the smaller rules that this page leaves out.

A program passes through src/parser.stet, src/checker.stet and src/interpreter.stet. That last one
works on src/warehouse.stet, which keeps every lot in src/ledger.stet. Then src/bookkeeping.stet draws
up the books, from which the report and the recalls are written. To read the main proof, start at the
`proved require` lines of `Warehouse.perform` and `Books.new`, which rest on src/ownership.stet.

The tests in src/command run the whole command, with a file for each subject. Generated programs are
compared with a plain model in src/model.tests, and tried with nested blocks in src/programs.tests.
The scripts in test/ run the built command on whole seasons.
