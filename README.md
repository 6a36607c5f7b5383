# Coffee that can't be copied

`coffee` runs a small language whose values are physical lots of coffee. Passing a lot to an
operation consumes it, and gives new lots back. A program that could use a lot twice, or lose one,
is refused before it runs, and a run stops if `_` would swallow any coffee. The report gives each
shipment's origins in grams, the waste, the closing stock, and everything that a faulty lot has
touched.

## Running it

    stet build -o tmp/coffee
    tmp/coffee examples/procedures.coffee examples/monday.coffee --faulty cerrado

The files are read in order, as one program, so procedures can be kept apart from each day's work.
But past reports and lot numbers hold only in a program with days, while every earlier file is given
unchanged. If you edit a procedure or leave out a day's file, the number on a shipped bag can come to
mean other coffee, with no warning. To change a procedure, add one with a new name.

- `--day DATE` reports just that day, and `--day FIRST..LAST` all the days in that span, ends
  included. The ends needn't be days of the program.
- `--faulty LOT` adds a recall, and may be repeated. LOT is a name that was given outside any
  procedure, even if it has been consumed since, or a lot's number in the report, such as one bag's.
  A name that was given in several places gets a separate recall for each, headed by that place.
  A recall ignores `--day`: it covers every day, and says where the coffee is at the end.
- `--bags` lists the origins of every single bag.

It exits with 1 for a mistake in the program, with 2 for a bad option, a `--day` that covers no day
or an unreadable file, and with 101 if the report can't be written.

## A program

    grades defects
    certifications organic

    lot boa_vista: 100 kg from "Sítio Boa Vista" certified organic graded 4% defects
    lot cerrado: 50 kg from "Fazenda Chapadão"
    silo remnants: mixing

    procedure clean(raw: lot) -> lot {
      bad, good = sort(raw, defects)
      waste("defects", bad)
      return good
    }

    sacks, leftover = bag(clean(blend(boa_vista, cerrado)), 60 kg)
    ship("Hamburg", sacks)
    fill(remnants, leftover)

Its report begins:

    Shipment 1 to Hamburg
      120 000 g in 2 bags (lots 6-7), uncertified
        boa_vista  Sítio Boa Vista   78 904 g  65.75%
        cerrado    Fazenda Chapadão  41 096 g  34.25%

Add `ship("Oslo", sacks)`, and it's refused, because `sacks` has been consumed. Leave out the
`waste` line, and it's refused because `bad` would disappear.

## Day by day

This is examples/two_days.coffee. Each day could as well have a file of its own.

    lot cerrado: 200 kg from "Chapadão"
    silo tower: mixing

    day 2027-01-11
    sacks, rest = bag(cerrado, 60 kg)
    ship("Kobe", sacks)

    day 2027-01-12
    lot sul: 80 kg from "Sul de Minas"
    fill(tower, rest, sul)
    sacks, leftover = bag(draw(tower, 70 kg), 60 kg)
    ship("Hamburg", sacks)

With `--day 2027-01-12`, it prints:

    Day 2027-01-12

    Shipment 2 to Hamburg on 2027-01-12
      60 000 g in 1 bag (lot 11), uncertified
        cerrado  Chapadão      12 000 g  20.00%
        sul      Sul de Minas  48 000 g  80.00%

    Stock: leftover
      10 000 g loose (lot 12), uncertified
        cerrado  Chapadão      2 000 g  20.00%
        sul      Sul de Minas  8 000 g  80.00%

    Silo: tower (mixes completely)
      30 000 g loose (lot 9), uncertified
        cerrado  Chapadão       6 000 g  20.00%
        sul      Sul de Minas  24 000 g  80.00%

    Balance
      origin    opening  received   shipped  waste     stock
      cerrado  20 000 g       0 g  12 000 g    0 g   8 000 g
      sul           0 g  80 000 g  48 000 g    0 g  32 000 g
      (all)    20 000 g  80 000 g  60 000 g    0 g  40 000 g

- A `day` line starts a day, which lasts until the next, across files. Each date is later than the
  one before, and the line can't be inside braces. Only declarations may stand above the first day.
- Once an earlier file has started a day, a file that has a `day` line may have only `grades`,
  `certifications` and `procedure` declarations above its first one. Anything else would be booked on
  the day before, so it's a mistake, and has to move below the `day` line.
- A file with no `day` line continues the day in progress, and so adds to that day's report. A new
  day's file has to come after any such file, or that file's work moves to the new day.
- Lots declared above the first day are opening stock. One that's declared in a day is *received*
  then, and takes the next lot number, so a delivery never renumbers earlier bags.
- A name given with `=` ends with its day, like `sacks`. But coffee keeps its name until the end of
  the day that consumes it, so the second day can use `rest`, and can't give that name again.
  Declared names, those of lots included, stay taken for good.
- A `--day` report has those days' shipments and waste, and the stock and silos at the close of the
  last. Its `opening` is the stock brought forward. Only such a report leaves out an origin whose row
  is all 0 g. The whole program is still checked and run, so a mistake on any day stops every report.

## Recalls

A recall lists each shipment, waste and stock that the faulty coffee went into. A fault doesn't reach
backward, so the recall of a cupping sample doesn't list the lot that it was taken from. It ends with
the next step instead:

    Recall of sample
      300 g loose (lot 2), uncertified
        a  A  300 g  100.00%
      Waste: cupping
        300 g loose (lot 2), uncertified
      To find the rest of that coffee, recall its origins: a

- That line names each opening or received lot that the faulty coffee was made from, in any number
  of steps, even if its share has rounded to 0 g. They're in order of lot number. The recall of an
  opening or received lot has no such line, nor does that of empty coffee.
- `Silos that it has been in:` names each silo that the faulty coffee went into, and each that held
  coffee that it was made from, in the order declared. A silo isn't named just because something that
  was later blended with the faulty coffee came from it.

## The language

A statement ends with its line, except inside parentheses or after a comma. `#` begins a comment.
Everything is declared above its first use, and a name is given only once. But one that doesn't
outlive its `if`, its `repeat` or its day can be given again below it.

| Declaration | Meaning |
|-|-|
| `grades a, b` | Kinds of bean that sorting can take out |
| `certifications a, b` | Certifications that lots may have |
| `lot x: 1.2 t from "Farm" certified a, b graded 3% c, 8% d` | Opening stock, or a delivery if it's in a day. `certified` and `graded` are optional, and may each begin a line. The rest of the lot has no grade. |
| `silo s: mixing`, `silo s: fifo holding x, y` | A silo that mixes completely, or empties oldest first. Either kind may start by holding lots, oldest first. |
| `procedure p(x: lot, w: weight) -> bags, lot { … }` | A procedure. If it has results, its last line is `return` and their values. |

The types are `lot`, `bags`, `weight` (`300 g`, `60 kg`, `19.2 t`), `percent` (`12.5%`), `count`
(`320`), `text` (`"Kobe"`), `condition`, `silo`, `grade` and `certification`. Below, *coffee* is a
lot or bags, and an *amount* is a weight or a percentage.

| Operation | What it does |
|-|-|
| `x = blend(coffee, …)` | Makes one loose lot. It's also how bags are opened for rebagging. |
| `part, rest = split(lot, amount)` | Takes that much, in the same proportions |
| `matching, rest = sort(lot, grade)` | Takes out the beans of that grade |
| `sacks, leftover = bag(lot, weight)` | Fills as many bags of that weight as it can |
| `first, others = pick(bags, count)` | Sets that many bags apart, unopened |
| `fill(silo, coffee, …)` | Pours the coffee in, in order |
| `x = draw(silo, amount)` | Takes that much out, as one lot |
| `ship(text, coffee, …)` | Makes one shipment to that customer |
| `waste(text, coffee, …)` | Records waste, with its reason |
| `weight(x)`, `is_certified(x, certification)` | Look at coffee or a silo. Only these don't consume it. |
| `+`, `-`, `<`, `<=`, `>`, `>=`, `==`, `!=` | Work on weights |
| `require condition` | Stops the run unless it holds |
| `if condition { … } else { … }` | Both ways have to consume the same coffee, and leave new coffee under the same names. `else` is optional, and `else if` works. |
| `repeat count { … }` | Each round gets its coffee from silos, and has to ship it, waste it or put it in a silo |

Every result needs a name or `_`, or goes straight into another call. A procedure has to consume or
return all the coffee that it holds. Coffee that still has a name at the end of the program is
reported as stock.

### A result that isn't needed

When a draw fills its bags exactly, there's no use for the leftover:

    sacks, _ = bag(draw(tower, 19.2 t), 60 kg)

- `_` may replace any name to the left of `=`, any number of times. Each stands for one result, which
  no later line has to deal with. It's in no report or recall, but a lot still takes its number.
- Coffee that's given to `_` has to be empty: a lot of 0 g, or no bags. If it has even a gram, the
  run stops with a mistake there, since that gram would leave the books. Give it a name instead.
- `_` isn't a name, so it can't be used as a value, declared or recalled. `_spare` is an ordinary one.

## Rounding

Every lot holds whole grams of each origin. Its *exact share* of an origin is that origin's
proportion of the lot that it came from, times its own weight.

- For every N, the first N bags filled from a lot together hold less than 1 g more or less than
  their exact share of each origin. So a single bag, or any run of consecutive bags, is less than
  2 g off, and the leftover less than 1 g. Runs that weren't next to each other can each be that far
  off, even if they're shipped together. If you bag 998 kg and 2 kg in 250 g bags, and send every
  other bag to Oslo, then Oslo gets 0 g of the small lot.
- Those first N bags are less than 2 g from their exact share of each grade of each origin.
- Each `split` and each `draw` is rounded on its own, so many small ones can add up to a larger
  difference. If you mix 999 kg with 1 kg and draw 250 g 2,000 times, then that half of the coffee
  gets 0 g of the small lot, and not 500 g.

## Time and memory

Every bag is kept in memory with its origins, so 316,000 bags of some 40 origins take about 750 MB.
So is each state of a mixing silo, and 4,000 lots through one that's never emptied take about 1 GB.

A recall searches every lot once for each place that gave the name. With 312,000 bags, a name that's
given on 250 days takes about 3 s to recall, and a lot's own name or a number takes 0.2 s.

## What's proved, and what's tested

The proofs are about the *ledger*, which records every lot, and the books that are drawn up from it.
Reading a program's text, and writing the report and recalls from those books, are only tested.

### Proved of every program that's accepted

These hold whichever way each `if` goes, for any number of rounds or days, and through procedures.

- No operation is given a lot that has been used up, shipped, wasted or put in a silo, not even to
  weigh it. None consumes the same lot twice in one call.
- When a run ends, each lot that isn't used up is in the books exactly once: in a shipment if it
  was shipped, under waste if it was wasted, and otherwise in a silo or named stock.
- The books for a span of days have just the lots that were shipped or wasted on those days, and
  those in stock at the close of the last, once each.
- As a run goes on to later days, each lot's number still stands for the same grams and
  certifications.
- For each origin, the balance's opening is the grams in stock when the span starts, and its stock
  is the grams in stock when it ends. Opening plus received equals shipped plus waste plus stock,
  for each origin and in all.

It's only tested that a correct program is accepted and runs to its end, and that a value of the
wrong type is refused, such as a count for a weight, or bags for a lot.

To read the proof, start at the `proved require` lines of the ledger's operations,
`Warehouse.perform` and `Books.new`. They rest on the rules in src/ownership.stet, which every
accepted program is proved to keep.

### Proved of the ledger

Every lot is kept in one ledger (src/ledger.stet), which nothing else can change. For any sequence
of operations:

- Stock, shipments and waste add up to the opening stock and what was received, in grams: in all,
  for each origin, and for each grade of each origin. Only receiving a lot adds coffee, and that lot
  takes the next number.
- A lot that's used up, shipped or wasted stays that way, and no lot's contents ever change.
- Splitting, sorting, bagging, blending, shipping and wasting change only the lots that they're
  given. The lots that they return are new and in stock, and they make no others.
- Only lots of 0 g are discarded, as `_` does. That uses them up, changes no other lot and makes
  none.
- A blend has exactly its ingredients' grams of each origin and grade. It has a certification if,
  and only if, every ingredient that isn't empty has it, and there's at least one such ingredient.
- The parts of a split or a sort, each bag and the leftover have just the certifications of the lot
  that they came from, even where an uncertified origin has rounded to 0 g. Together they have just
  its grams of each origin and grade.
- No lot has a certification that any gram in it started without.
- A split has the weight that was asked for. Each origin, and each grade of each origin, is less
  than a gram from its exact share.
- A sort takes all the beans of its grade, and no others.
- Every bag has its stated weight, and less than a bag is left over. Picking N bags takes the first
  N.
- The first N bags are less than 1 g from their exact share of each origin, and less than 2 g from
  that of each grade of each origin. Any run of consecutive bags is less than 2 g from its share of
  each origin, and the leftover less than 1 g. There's always a way to fill the next bag like that.
- A recall's search finds just the faulty lots and the lots made from them, and so misses no gram
  of a faulty opening or received lot. Listing the shipments and other places that hold those lots
  is only tested.
- Its search backward finds just the lots that the faulty coffee was made from. Those are just the
  other lots whose own search reaches the faulty coffee. Naming the origins among them, and the silos
  that held them, is only tested.
- When a recall weighs several faulty lots, it leaves none out, and never adds a lot to one that it
  was made from.

### Proved of silos

- A silo's weight is that of its layers. Each layer is in stock, and in no other silo.
- A draw has the weight that was asked for, and the silo is that much lighter.
- An oldest-first silo keeps each lot as a layer of its own, in the order they went in. A draw is a
  blend of the oldest layers, taken whole, and then of a split of the next one if that's needed.
  The rest of that layer stays at the bottom.
- A mixing silo holds one blend of what it had and what's added. A single draw is less than a gram
  from its share of each origin, and of each grade of each origin. Many draws together can be much
  further off (see Rounding).

It's only tested that a silo is of the kind that was declared, and that one `fill` or `holding`
pours its lots in the order they're written.

### Checked on every run

The ledger stops the program if it's asked to consume a lot twice, and no report is printed unless
every lot is accounted for. Both are proved too, so these are a second line of defense. An operation
also stops the program if an argument has the wrong type, which the checker is tested to prevent.

Coffee that's given to `_` is weighed as the program runs. That test is proved to refuse all coffee
that weighs anything, and nothing else.

### Only tested

- Parsing, including dates, their order, where a day may start and what may stand above it, and that
  lots get the weights, grades and certifications that were written.
- Which names a new day may give again, and the date on a shipment.
- That a report starts and closes at the days that `--day` asks for, and so that a day opens where
  the one before closed. Finding those days is proved, given that their dates are in order.
- That adding later days, or a last file that has a `day` line, leaves the whole text of an earlier
  day's report as it was.
- That each word of the language leads to the right operation, with the right amount, silo and
  customer, and that each result goes to the right name.
- Where `_` may be written, and that writing it for a name changes no shipment and no lot's number.
- Conditions, which branch of an `if` is taken, and how many rounds a `repeat` has.
- Finding the lots that `--faulty` names, and the places and names that a recall says they reached.
- The silos that a recall names, and the origins that it says to recall next.
- The text of the report, the recall and each mistake, including which column a total is put in.

Generated programs are compared with a plain model of the warehouse (src/model.tests), as a whole,
for each span of their days and for the recall of each name. Others, with nested blocks and
procedures, have to be accepted, and then refused once they waste a lot twice or lose one. Their
recalls mustn't depend on what other coffee was called, or count any twice, and their days' reports
mustn't depend on later days or on what stands above a later file's `day` line (src/programs.tests).
test/season.py runs 5,000 lots into 1,000 containers, test/days.py times a season of 250 days against
the same one undivided, and test/bags.py checks 100,000 bags of one blend.
