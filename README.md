# Coffee that can't be copied

`coffee` runs a small language whose values are physical lots of coffee. Passing a lot to an
operation consumes it, and gives new lots back. A program that could use a lot twice, or lose one,
is refused before it runs. The report gives each shipment's origins in grams, the waste, the closing
stock, and everything that a faulty lot has touched.

## Running it

    stet build -o tmp/coffee
    tmp/coffee examples/procedures.coffee examples/monday.coffee --faulty cerrado

The files are read in order, as one program, so procedures can be kept apart from each day's work.

- `--faulty LOT` adds a recall, and may be repeated. LOT is a name that was given outside any
  procedure, even if it has been consumed since, or a lot's number in the report, such as one bag's.
- `--bags` lists the origins of every single bag.

It exits with 1 for a mistake in the program, and with 2 for a bad option or an unreadable file.

## A program

    grades defects
    certifications organic

    lot boa_vista: 100 kg from "Sítio Boa Vista" certified organic graded 4% defects
    lot cerrado: 50 kg from "Fazenda Chapadão"
    silo remnants: mixing

    procedure clean(raw: lot) -> lot {
      bad, good = sort(raw, defects)
      waste("defects", bad)
      return good
    }

    sacks, leftover = bag(clean(blend(boa_vista, cerrado)), 60 kg)
    ship("Hamburg", sacks)
    fill(remnants, leftover)

Its report begins:

    Shipment 1 to Hamburg
      120 000 g in 2 bags (lots 6-7), uncertified
        boa_vista  Sítio Boa Vista   78 904 g  65.75%
        cerrado    Fazenda Chapadão  41 096 g  34.25%

Add `ship("Oslo", sacks)`, and it's refused, because `sacks` has been consumed. Leave out the
`waste` line, and it's refused because `bad` would disappear.

## The language

A statement ends with its line, except inside parentheses or after a comma. `#` begins a comment.
Everything is declared above its first use, and a name is given only once.

| Declaration | Meaning |
|-|-|
| `grades a, b` | Kinds of bean that sorting can take out |
| `certifications a, b` | Certifications that lots may have |
| `lot x: 1.2 t from "Farm" certified a, b graded 3% c, 8% d` | Opening stock. `certified` and `graded` are optional, and may each begin a line. The rest of the lot has no grade. |
| `silo s: mixing`, `silo s: fifo holding x, y` | A silo that mixes completely, or empties oldest first. Either kind may start by holding lots, oldest first. |
| `procedure p(x: lot, w: weight) -> bags, lot { … }` | A procedure. If it has results, its last line is `return` and their values. |

The types are `lot`, `bags`, `weight` (`300 g`, `60 kg`, `19.2 t`), `percent` (`12.5%`), `count`
(`320`), `text` (`"Kobe"`), `condition`, `silo`, `grade` and `certification`. Below, *coffee* is a
lot or bags, and an *amount* is a weight or a percentage.

| Operation | What it does |
|-|-|
| `x = blend(coffee, …)` | Makes one loose lot. It's also how bags are opened for rebagging. |
| `part, rest = split(lot, amount)` | Takes that much, in the same proportions |
| `matching, rest = sort(lot, grade)` | Takes out the beans of that grade |
| `sacks, leftover = bag(lot, weight)` | Fills as many bags of that weight as it can |
| `first, others = pick(bags, count)` | Sets that many bags apart, unopened |
| `fill(silo, coffee, …)` | Pours the coffee in, in order |
| `x = draw(silo, amount)` | Takes that much out, as one lot |
| `ship(text, coffee, …)` | Makes one shipment to that customer |
| `waste(text, coffee, …)` | Records waste, with its reason |
| `weight(x)`, `is_certified(x, certification)` | Look at coffee or a silo. Only these don't consume it. |
| `+`, `-`, `<`, `<=`, `>`, `>=`, `==`, `!=` | Work on weights |
| `require condition` | Stops the run unless it holds |
| `if condition { … } else { … }` | Both ways have to consume the same coffee, and leave new coffee under the same names. `else` is optional, and `else if` works. |
| `repeat count { … }` | Each round gets its coffee from silos, and has to ship it, waste it or put it in a silo |

Every result needs a name, or goes straight into another call. A procedure has to consume or return
all the coffee that it holds. Coffee that still has a name at the end of the program is reported as
stock.

## Rounding

Every lot holds whole grams of each origin. Its *exact share* of an origin is that origin's
proportion of the lot that it came from, times its own weight.

- For every N, the first N bags filled from a lot together hold less than 1 g more or less than
  their exact share of each origin. So a single bag, or any run of consecutive bags, is less than
  2 g off, and the leftover less than 1 g. Runs that weren't next to each other can each be that far
  off, even if they're shipped together.
- Those first N bags are less than 2 g from their exact share of each grade of each origin.
- Each `split` and each `draw` is rounded on its own, so many small ones can add up to a larger
  difference.

## What's proved, and what's tested

Every lot is kept in one ledger (src/ledger.stet), which nothing else can change. These are proved
of it, for any sequence of operations:

- Stock, shipments and waste add up to the starting weight in grams, in all and for each origin.
- A lot that's used up, shipped or wasted stays that way, and no lot's contents ever change.
- A blend has exactly its ingredients' grams of each origin. It has a certification if, and only
  if, every ingredient that isn't empty has it, and there's at least one such ingredient.
- No lot has a certification that any gram in it started without.
- A split has the weight that was asked for, and each origin is less than a gram from its exact
  share.
- Every bag has its stated weight, less than a bag is left over, and the bags and the leftover add
  up to the lot, origin by origin.
- The first N bags are less than 1 g from their exact share of each origin, and less than 2 g from
  that of each grade of each origin. Any run of consecutive bags is less than 2 g from its share of
  each origin, and the leftover less than 1 g. There's always a way to fill the next bag like that.
- The search behind a recall marks just the faulty lots and the lots made from them, and so misses
  no gram of a faulty opening lot.

These are checked on every run: the ledger stops the program if it's asked to consume a lot twice, and
no report is printed unless each lot that isn't used up is in exactly one shipment, kind of waste,
silo or named stock.

The rest is only tested: parsing, the check that refuses a program before it runs, which ledger
operations a program leads to, the order in which silos empty, which beans a sort takes, that `pick`
takes consecutive bags, finding the lot that `--faulty` names, and the report's text. Generated
programs are compared with a plain model of the warehouse (src/model.tests). test/season.py runs
5,000 lots into 1,000 containers, and test/bags.py checks 100,000 bags of one blend.
