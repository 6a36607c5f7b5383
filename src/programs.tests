// Writes programs that account for all their coffee, through nested blocks and procedures. The
// proofs would also hold of a checker that refused everything, so this is what shows that it
// doesn't.
import random
import ./books { Books }
import ./checker
import ./days { Dates }
import ./fixtures { names_after, next_step, sources }
import ./interpreter
import ./ledger { LotId }
import ./main { run }
import ./parser
import ./recall { touched_by }
import ./recall_report { NoSuchLot }
import ./report
import ./source { Mistake, Position, Source }

// Each procedure takes two lots and returns two.
type Author { rng: random.Rng, lines: List<Text> = [], names: Int = 0, procedures: Int = 0 }

fn Author.new_name(edit self) -> Text {
  @names += 1
  "v{@names}"
}

// Returns an expression that gives a lot, and may consume some of those that are held.
fn Author.lot(edit self, edit held: List<Text>) -> Text {
  if held.is_empty() { return "draw(s, 10%)" }
  if @rng.below(4) == 0 { return "blend({@lot(edit held)}, {@lot(edit held)})" }
  held.remove(@rng.below(held.size))
}

// Returns an expression that gives two lots.
fn Author.two_lots(edit self, edit held: List<Text>) -> Text {
  if @procedures > 0 and @rng.below(2) == 0 {
    return "p{@rng.below(@procedures)}({@lot(edit held)}, {@lot(edit held)})"
  }

  name = held.pop() else return "split(draw(s, 10%), 30%)"
  "split({name}, weight({name}))"
}

fn Author.statements(edit self, edit held: List<Text>, depth: Int) {
  for _ in 0..@rng.below(5) {
    match @rng.below(if depth > 0 { 6 } else { 3 }) {
      0 => @lines.push("ship(\"X\", {@lot(edit held)})")
      1 => @lines.push("fill(s, {@lot(edit held)})")
      2 => {
        (first, second) = (@new_name(), @new_name())
        @lines.push("{first}, {second} = {@two_lots(edit held)}")
        held.extend([first, second])
      }
      3 => {
        @lines.push("repeat {@rng.below(3)} \{")
        @block([], [], depth - 1)
        @lines.push("}")
      }
      else => {
        @lines.push("if weight({held.last() else "s"}) > {@rng.below(200)} g \{")
        given = held.split_off(@rng.below(held.size + 1))
        left = List.filled_by(@rng.below(3), _ => @new_name())
        @block(given, left, depth - 1)
        @lines.push("} else \{")
        @block(given, left, depth - 1)
        @lines.push("}")
        held.append(left)
      }
    }
  }
}

// Writes statements that consume the given lots, and leave coffee under just those other names.
fn Author.block(edit self, given: [Text], left: [Text], depth: Int) {
  var held = copy given
  @statements(edit held, depth)
  for name in left { @lines.push("{name} = {@lot(edit held)}") }
  for name in held { @lines.push("waste(\"X\", {name})") }
}

// Starts with a lot called `a`, a silo called `s` and two procedures.
fn Author.new(seed: Int) -> Author {
  var author = Author { rng: random.new(seed) }
  author.lines.push(`lot a: 900 g from "A"`)
  author.lines.push(`lot b: 500 g from "B"`)
  author.lines.push("silo s: {if seed % 2 == 0 { "fifo" } else { "mixing" }} holding b")
  for number in 0..2 {
    author.lines.push("procedure p{number}(a: lot, b: lot) -> lot, lot \{")
    author.block(["a", "b"], ["c", "d"], 2)
    author.lines.push("return d, c }")
    author.procedures += 1
  }

  author
}

// Returns the lines of a program that leaves only `kept` in stock, apart from the silo.
fn program(seed: Int) -> List<Text> {
  var author = Author(seed)
  author.block(["a"], ["kept"], 3)
  author.lines
}

fn checked(lines: [Text]) -> checker.Program { checker.check(parser.parse(sources(lines))) }

fn left_in_stock(lines: [Text]) -> List<Text> {
  checked(lines).left_in_stock.map(name => name.text)
}

test "a program that accounts for its coffee is accepted, and its report has every gram" {
  lines = program(each(0..200))
  expect left_in_stock(lines) == ["kept"]

  books = run(sources(lines))
  expect books.holdings.sum(holding => books.ledger.total_weight(holding.lots)) == 1400
}

test "a program is refused if it wastes a lot twice, or leaves out a waste that can't become stock" {
  lines = program(each(0..40))
  for at, line in lines {
    name = line.strip_prefix(`waste("X", `)?.trim_suffix(")") else continue
    expect checked(lines[..at] + [line] + lines[at..]) fails Mistake { .. }

    is_outermost = not lines[at..].any(later => later.contains("}"))
    without = lines[..at] + lines[at + 1..]
    if is_outermost {
      expect left_in_stock(without) == [name, "kept"]
    } else {
      expect checked(without) fails Mistake { .. }
    }
  }
}

test "giving a lot to `_` and not to waste stops the run, or changes no shipment and no lot" {
  var accepted = 0, refused = 0
  for seed in 0..60 {
    lines = program(seed)
    named = run(sources(lines))
    for at, line in lines {
      name = line.strip_prefix(`waste("X", `)?.trim_suffix(")") else continue
      changed = checked(lines[..at] + ["_ = {name}"] + lines[at + 1..])
      books = interpreter.run(changed) catch Mistake(e) {
        expect e.message.contains("would disappear into `_`") and not e.message.starts_with("0 g")
        refused += 1
        continue
      }

      expect books.holdings.sum(holding => books.ledger.total_weight(holding.lots)) == 1400
      expect books.holdings.filter(holding => holding.place is not :waste(_))
        == named.holdings.filter(holding => holding.place is not :waste(_))
      expect books.ledger.lots.map(lot => lot.mix) == named.ledger.lots.map(lot => lot.mix)
      if books.holdings != named.holdings { accepted += 1 }
    }
  }

  expect accepted >= 20 and refused >= 20
}

// The recall of that name, which is empty if no coffee had it outside a procedure.
fn recall_of(lines: [Text], name: Str) -> Text {
  recall_report.describe(run(sources(lines)), name, sources(lines)) catch NoSuchLot(_) { "" }
}

// The lines that say what's faulty and where it went, without those that name other variables.
fn findings(recall: Str) -> List<Text> {
  recall.lines()
    .filter(line => line.starts_with(" "))
    .map(line => Text(line.cut_text(", including").0))
    .sorted()
}

fn renamed(lines: [Text], from: Str, to: Str) -> List<Text> {
  lines.map(line => {
    line.replace("{from},", "{to},").replace("{from} ", "{to} ").replace("{from})", "{to})")
  })
}

test "what a recall says of some coffee doesn't depend on what other coffee was called" {
  var compared = 0
  for seed in 0..40 {
    lines = program(seed)
    names = List.filled_by(60, n => "v{n}").filter(name => recall_of(lines, name) != "")
    for at, first in names {
      for second in names[at + 1..] {
        shared = renamed(lines, second, first)
        _ = checked(shared) catch Mistake(_) { continue }  // The first name is still in use there.

        expect findings(recall_of(shared, first))
          == findings(recall_of(lines, first) + recall_of(lines, second))
        compared += 1
      }
    }
  }

  expect compared >= 100
}

// The lots that a line of a report adds up, as in "120 000 g in 2 bags (lots 3, 7-9), uncertified".
fn lots_weighed(line: Str) -> List<LotId> {
  (_, some(rest)) = line.cut_text(" (lot") else return []
  rest.trim_prefix("s").cut(')').0.split(',').list().flat_map(run => {
    numbers = run.trim().split('-').map(number => number.to_int() else panic("it's a lot's number"))
    List.filled_by(numbers[numbers.size - 1] - numbers[0] + 1, at => LotId(numbers[0] - 1 + at))
  })
}

test "a recall weighs every faulty lot, and never together with coffee that was made from it" {
  var came_round_again = 0
  for seed in 0..200 {
    lines = program(seed)
    books = run(sources(lines))
    for name, namings in books.labels.names {
      recall = recall_report.describe(books, name, sources(lines))
      for line in recall.lines() {
        lots = lots_weighed(line)
        for lot in lots {
          touched = touched_by(books.ledger, [lot])
          expect lots.filter(other => touched[other]) == [lot]
        }
      }

      // The places that it went to are indented further.
      weighed = recall.lines().filter(line => not line.starts_with("    ")).flat_map(lots_weighed)
      named = namings.values().flat_map(ranges => ranges.flat_map(range => range.ids()))
      expect weighed.sorted() == named.filter(id => books.ledger.weight(id) > 0).sorted()
      if recall.contains("reusing") { came_round_again += 1 }
    }
  }

  expect came_round_again >= 10
}

// Each day gives the same names again, declares more, and leaves one lot for the next.
fn season(seed: Int, day_count: Int) -> List<Text> {
  var author = Author(seed), kept = "a"
  for day in 1..=day_count {
    author.names = 0
    author.lines.push("day 2027-01-0{day}")
    author.lines.push("certifications c{day}")
    author.lines.push("silo s{day}: fifo")
    author.lines.push("lot new{day}: 300 g from \"N\" certified c{day}")
    author.lines.push("sacks, rest = bag(new{day}, 70 g)")
    author.lines.push("sold, stored = pick(sacks, 2)")
    author.lines.push("ship(\"X\", sold)")
    author.lines.push("fill(s{1 + author.rng.below(day)}, stored)")
    author.block([kept, "rest"], ["kept{day % 2}"], 2)
    kept = "kept{day % 2}"
  }

  author.lines
}

fn report_of(files: [Source], dates: Str) -> Text {
  wanted = Dates.parse(dates) else panic("those are real dates")
  report.describe(run(files, wanted), each_lot: true)
}

test "adding later days never changes an earlier day's report" {
  seed = each(0..30)
  for last in 1..5 {
    for first in 1..=last {
      dates = "2027-01-0{first}..2027-01-0{last}"
      expect report_of(sources(season(seed, 5)), dates)
        == report_of(sources(season(seed, last)), dates)
    }
  }
}

// Each kind of line, as it could stand on any day of a season. `@` is for a number of its own.
table Line       | text: Str                                  | belongs_to_a_day: Bool {
  blank          | ""                                         | false
  comment        | "# day 2027-01-09"                         | false
  grades         | "grades g@"                                | false
  certifications | "certifications e@"                        | false
  procedure      | `procedure q@() { fill(s, draw(s, 1%)) }`  | false
  lot            | `lot l@: 80 g from "L"`                    | true
  silo           | "silo t@: mixing"                          | true
  ship           | `ship("X", draw(s, 10%))`                  | true
  assign         | "w@ = weight(s)"                           | true
  requirement    | "require weight(s) >= 0 g"                 | true
  choice         | `if 1 g > 0 g { waste("X", draw(s, 1%)) }` | true
  repeat         | `repeat 2 { fill(s, draw(s, 10%)) }`       | true
}

type Seed = Int where 0 <= it < 30

test "a file with a `day` line is refused or changes no earlier day, whatever else is in it" (
  seed: Seed,
  above: List<Line>,
  below: List<Line>,
) {
  var lines = List<Text>()
  for at, line in above + below { lines.push(line.text.replace("@", "{at}")) }
  lines.insert(above.size, "day 2027-01-03")

  earlier = sources(season(seed, 2))
  dates = "2027-01-01..2027-01-02"
  misplaced = above.find_where(line => line.belongs_to_a_day)
  later = report_of(earlier + sources(lines), dates) catch Mistake(e) {
    expect misplaced is some(at)
      and e.at == Position { file: 1, offset: lines[..at].sum(line => line.size + 1) }
    expect e.message.ends_with("move it below the `day` line")
    return
  }

  expect later == report_of(earlier, dates)
  expect misplaced is none
}

test "a lot's number stands for the same coffee once later days are added" {
  seed = each(0..30)
  later = run(sources(season(seed, 5))).ledger.lots
  for id, lot in run(sources(season(seed, each(1..5)))).ledger.lots {
    expect later[id] == ledger.Lot { ..lot, status: later[id].status }
  }
}

// The other declared lots whose own recall reaches some of that coffee, by their numbers.
fn origins_that_reach(books: Books, lots: [LotId]) -> List<Text> {
  books.labels.origins.keys().sorted().filter_map(origin => {
    touched = touched_by(books.ledger, [origin])
    is_reached = lots.any(id => id != origin and touched[id] and books.ledger.weight(id) > 0)
    if is_reached { books.labels.origins[origin].name } else { none }
  })
}

test "the origins to recall next are just those whose own recall reaches the faulty coffee" {
  lines = season(each(0..30), 3)
  books = run(sources(lines))
  for id in 0..books.ledger.lots.size {
    recall = recall_report.describe(books, "{id + 1}", sources(lines))
    expect names_after(next_step, recall) == origins_that_reach(books, [id])
  }

  for name, namings in books.labels.names {
    recall = recall_report.describe(books, name, sources(lines))
    expect names_after(next_step, recall) == namings.values().flat_map(ranges => {
      origins_that_reach(books, ranges.flat_map(range => range.ids()))
    })
  }
}
