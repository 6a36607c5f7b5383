import ./parser
import ./source { Source }

const stock = """
  grades defects
  certifications organic
  lot a: 100 g from "A"
  lot b: 100 g from "B"
  silo s: mixing
  """

// The mistake in these lines, or else the names that they leave in stock.
fn verdict(lines: [Str]) -> Text {
  text = "{stock}\n{lines.join("\n")}"
  program = check(parser.parse([Source { name: "test", text }])) catch e { return e.message }
  program.left_in_stock.map(name => name.text).join(" ")
}

const a_is_consumed = "`a` has been consumed, and can't be used again"

test "what isn't consumed is left in stock" {
  expect verdict([]) == "a b"
  expect verdict(["c, d = split(a, weight(a))", "w = weight(b)", `ship("X", c)`]) == "b d"
}

const uses_of_a: List<Text> = [
  "x = a",
  "x = blend(b, blend(a))",
  "x, y = split(a, 1 g)",
  "x, y = sort(a, defects)",
  "x, y = bag(a, 1 g)",
  "fill(s, a)",
  "silo x: fifo holding a",
  `ship("X", a)`,
  `waste("X", a)`,
]

test "no use of a lot can follow any other" {
  first = each(uses_of_a).replace("x", "p").replace("y", "q")
  expect not verdict([first]).words().has("a")
  second = each(uses_of_a + ["w = weight(a)"]).replace("b, ", "")
  expect verdict([first, second]) == a_is_consumed
}

test "one call can't use a lot twice" {
  expect verdict([each("x = blend(a, a)", "x = blend(a, blend(a))", "x = blend(blend(a), a)")])
    == a_is_consumed
}

test "no result can be dropped" {
  expect verdict(["blend(a, b)"]) == "this gives a lot, so it needs 1 name and has 0"
  expect verdict(["x = bag(a, 60 g)"]) == "this gives bags and a lot, so it needs 2 names and has 1"
  expect verdict([`ship("X", split(a, 1 g))`])
    == "this gives a lot and a lot, where one value is needed"
  expect verdict(["w = weight(draw(s, 1 g))"])
    == "this coffee would disappear once it's looked at, so name it first"
  expect verdict(["b = blend(a)"]) == "the name `b` is taken"
  expect verdict(["x, x = split(a, 1 g)"]) == "the name `x` is taken"
}

test "names and types are checked" {
  expect verdict(["x = roast(a)"]) == "no operation, and no procedure above this, is called `roast`"
  expect verdict(["x, y = sort(a, defect)"]) == "nothing here is called `defect`"
  expect verdict(["x, y = split(a, 5)"]) == "expected a weight or a percentage, but found a count"
  expect verdict(["x, y = split(a)"]) == "`split` takes 2 arguments, not 1"
  expect verdict(["fill(s)"]) == "`fill` takes at least 2 arguments, not 1"
  expect verdict([`lot c: 1 g from "C" certified defects`])
    == "expected a certification, but found a grade"
  expect verdict([`lot c: 1 g from "C" certified organic, organic`]) == "`organic` is listed twice"
}

test "the opening stock has to be countable" {
  expect verdict([`lot c: 9223372036854775607 g from "C"`]) == "a b c"
  expect verdict([`lot c: 9223372036854775608 g from "C"`])
    == "with this lot, the opening stock is too heavy to count"
}

fn lost_in_p(name: Str) -> Text {
  "`{name}` would disappear when `p` ends: return it, ship it, waste it or put it in a silo"
}

test "a procedure consumes what it's given, and gives what it returns" {
  keep = "procedure p(x: lot) -> lot, weight \{ return x, weight(x) }"
  expect verdict([keep, "y, w = p(a)"]) == "b y"
  expect verdict([keep, "y, w = p(a)", "z, v = p(a)"]) == a_is_consumed
  expect verdict([keep, "p(a)"]) == "this gives a lot and a weight, so it needs 2 names and has 0"
  expect verdict(["procedure p(x: lot) -> bags, lot \{ return bag(x, 1 g) }"]) == "a b"
}

test "a procedure can't lose, copy or make up coffee, even if it's never called" {
  expect verdict(["procedure p(x: bags) \{}"]) == lost_in_p("x")
  expect verdict(["procedure p() \{ x = draw(s, 1 g) }"]) == lost_in_p("x")
  expect verdict(["procedure p(x: lot) -> lot \{", "y, z = split(x, 1 g)", "return y }"])
    == lost_in_p("z")
  expect verdict(["procedure p(a: lot) -> lot, lot \{ return a, a }"]) == a_is_consumed
  expect verdict(["procedure p() -> lot \{ return a }"]) == "nothing here is called `a`"
  expect verdict(["procedure p(x: lot) \{ return x }"])
    == "`p` has to return nothing, but returns a lot"
  expect verdict(["procedure p() -> lot \{}"]) == "`p` has to return a lot, but returns nothing"
  expect verdict(["procedure p() \{", `lot x: 1 g from "X"`, "}"])
    == "`lot` begins a declaration, which can't be inside braces"
}

test "a procedure can't call itself, or take another's name" {
  expect verdict(["procedure p() \{ p() }"])
    == "no operation, and no procedure above this, is called `p`"
  expect verdict(["procedure blend() \{}"])
    == "there's already an operation or a procedure called `blend`"
}
