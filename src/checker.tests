import ./parser
import ./source { Source }

const stock = """
  grades defects
  certifications organic
  lot a: 100 g from "A"
  lot b: 100 g from "B"
  silo s: mixing
  """

// The mistake in these lines, or else the names that they leave in stock.
fn verdict(lines: [Str]) -> Text {
  text = "{stock}\n{lines.join("\n")}"
  program = check(parser.parse([Source { name: "test", text }])) catch e { return e.message }
  program.left_in_stock.map(name => name.text).join(" ")
}

const a_is_consumed = "`a` has been consumed, and can't be used again"

test "what isn't consumed is left in stock" {
  expect verdict([]) == "a b"
  expect verdict(["c, d = split(a, weight(a))", "w = weight(b)", `ship("X", c)`]) == "b d"
}

const uses_of_a: List<Text> = [
  "x = a",
  "x = blend(b, blend(a))",
  "x, y = split(a, 1 g)",
  "x, y = sort(a, defects)",
  "x, y = bag(a, 1 g)",
  "fill(s, a)",
  "silo x: fifo holding a",
  `ship("X", a)`,
  `waste("X", a)`,
]

test "no use of a lot can follow any other" {
  first = each(uses_of_a).replace("x", "p").replace("y", "q")
  expect not verdict([first]).words().has("a")
  second = each(uses_of_a + ["w = weight(a)"]).replace("b, ", "")
  expect verdict([first, second]) == a_is_consumed
}

test "one call can't use a lot twice" {
  expect verdict([each("x = blend(a, a)", "x = blend(a, blend(a))", "x = blend(blend(a), a)")])
    == a_is_consumed
}

test "no result can be dropped" {
  expect verdict(["blend(a, b)"]) == "this gives a lot, so it needs 1 name and has 0"
  expect verdict(["x = bag(a, 60 g)"]) == "this gives bags and a lot, so it needs 2 names and has 1"
  expect verdict([`ship("X", split(a, 1 g))`])
    == "this gives a lot and a lot, where one value is needed"
  expect verdict(["w = weight(draw(s, 1 g))"])
    == "this coffee would disappear once it's looked at, so name it first"
  expect verdict(["b = blend(a)"]) == "the name `b` is taken"
  expect verdict(["x, x = split(a, 1 g)"]) == "the name `x` is taken"
}

test "names and types are checked" {
  expect verdict(["x = roast(a)"]) == "no operation, and no procedure above this, is called `roast`"
  expect verdict(["x, y = sort(a, defect)"]) == "nothing here is called `defect`"
  expect verdict(["x, y = split(a, 5)"]) == "expected a weight or a percentage, but found a count"
  expect verdict(["x, y = split(a)"]) == "`split` takes 2 arguments, not 1"
  expect verdict(["fill(s)"]) == "`fill` takes at least 2 arguments, not 1"
  expect verdict([`lot c: 1 g from "C" certified defects`])
    == "expected a certification, but found a grade"
  expect verdict([`lot c: 1 g from "C" certified organic, organic`]) == "`organic` is listed twice"
}

test "the opening stock has to be countable" {
  expect verdict([`lot c: 9223372036854775607 g from "C"`]) == "a b c"
  expect verdict([`lot c: 9223372036854775608 g from "C"`])
    == "with this lot, the opening stock is too heavy to count"
}

test "all the coffee that has come in has to be countable, even if some has left" {
  days = "day 2027-01-11\nship(\"X\", a, b)\nday 2027-01-12"
  expect verdict([days, `lot c: 9223372036854775607 g from "C"`]) == "c"
  expect verdict([days, `lot c: 9223372036854775608 g from "C"`])
    == "with this lot, the coffee that has come in is too heavy to count"
}

fn lost_in_p(name: Str) -> Text {
  "`{name}` would disappear when `p` ends: return it, ship it, waste it or put it in a silo"
}

test "a procedure consumes what it's given, and gives what it returns" {
  keep = "procedure p(x: lot) -> lot, weight \{ return x, weight(x) }"
  expect verdict([keep, "y, w = p(a)"]) == "b y"
  expect verdict([keep, "y, w = p(a)", "z, v = p(a)"]) == a_is_consumed
  expect verdict([keep, "p(a)"]) == "this gives a lot and a weight, so it needs 2 names and has 0"
  expect verdict(["procedure p(x: lot) -> bags, lot \{ return bag(x, 1 g) }"]) == "a b"
}

test "a procedure can't lose, copy or make up coffee, even if it's never called" {
  expect verdict(["procedure p(x: bags) \{}"]) == lost_in_p("x")
  expect verdict(["procedure p() \{ x = draw(s, 1 g) }"]) == lost_in_p("x")
  expect verdict(["procedure p(x: lot) -> lot \{", "y, z = split(x, 1 g)", "return y }"])
    == lost_in_p("z")
  expect verdict(["procedure p(a: lot) -> lot, lot \{ return a, a }"]) == a_is_consumed
  expect verdict(["procedure p() -> lot \{ return a }"]) == "nothing here is called `a`"
  expect verdict(["procedure p(x: lot) \{ return x }"])
    == "`p` has to return nothing, but returns a lot"
  expect verdict(["procedure p() -> lot \{}"]) == "`p` has to return a lot, but returns nothing"
  expect verdict(["procedure p() \{", `lot x: 1 g from "X"`, "}"])
    == "`lot` begins a declaration, which can't be inside braces"
}

test "a procedure can't call itself, or take another's name" {
  expect verdict(["procedure p() \{ p() }"])
    == "no operation, and no procedure above this, is called `p`"
  expect verdict(["procedure blend() \{}"])
    == "there's already an operation or a procedure called `blend`"
}

fn either(if_so: Str, if_not: Str) -> Text { "if 1 g < 2 g \{\n{if_so}\n} else \{\n{if_not}\n}" }

test "both branches have to consume the same coffee" {
  ship_a = `ship("X", a)`
  one_sided = "`a` is consumed here, but not if the `if` goes the other way"
  expect verdict([either(ship_a, "fill(s, a)")]) == "b"
  expect verdict([either(ship_a, "fill(s, a)"), ship_a]) == a_is_consumed
  expect verdict([either(ship_a, "")]) == one_sided
  expect verdict([either("", ship_a)]) == one_sided
  expect verdict([either(either(ship_a, ship_a), "")]) == one_sided
  expect verdict(["if 1 g < 2 g \{ {ship_a} }"]) == one_sided
}

test "both branches have to leave coffee under the same names" {
  expect verdict([either("x, y = split(a, 1 g)", "y, x = sort(a, defects)")]) == "b x y"
  expect verdict([either("x = a\nfill(s, x)", "fill(s, a)"), "x = b"]) == "x"

  other = each("fill(s, a)", "x = a\nfill(s, x)", "x, y = bag(a, 1 g)\nfill(s, y)")
  expect verdict([either("x = a", other)]).starts_with("`x` would disappear after this branch")
  expect verdict([either(other, "x = a")]).starts_with("`x` would disappear after this branch")
}

test "a value that only one branch gives can't be used after it" {
  expect verdict([either("w = 1 g", "w = 2 g"), "v = w"]) == "a b"
  expect verdict([either("w = 1 g", each("", "w = 2%")), "v = w"]) == "nothing here is called `w`"
}

test "each round of a repeat has to account for its own coffee" {
  expect verdict([`repeat 2 { ship("X", draw(s, weight(a))) }`]) == "a b"
  expect verdict([`repeat 2 { ship("X", a) }`])
    == "`a` comes from outside the `repeat`, so each round would consume it again"
  expect verdict(["repeat 2 \{ x = draw(s, 1 g) }"])
    == "`x` would disappear when the round ends: ship it, waste it or put it in a silo"
}

test "long sums inside long sums don't overflow the stack" {
  terms = " + 1 g".repeat(190)
  expect verdict(["w = {"(".repeat(190)}1 g{"{terms})".repeat(190)}"])
    == "this is nested too deeply"
}

const monday = "day 2027-01-11"
const tuesday = "day 2027-01-12"
const wednesday = "day 2027-01-13"

test "a name given with = ends with its day, and can be given again" {
  given = each("x = 1 g", "x = s", "x = a\nfill(s, x)", either("x = 1 g", "x = 2 g"))
  expect verdict([monday, given, "x = b"]) == "the name `x` is taken"
  expect verdict([monday, given, tuesday, "y = x"]) == "nothing here is called `x`"
  expect verdict([monday, given, tuesday, "x = b"]).ends_with("x")
  expect verdict([monday, given, tuesday, `lot x: 1 g from "X"`]).ends_with("b x")
  expect verdict([monday, given, tuesday, "silo x: fifo holding b"]) is "a" | ""
}

test "coffee keeps its name until the end of the day that consumes it" {
  taken = "the name `x` is taken"
  expect verdict([monday, "x, y = split(a, 0 g)", tuesday, wednesday]) == "b x y"
  expect verdict([monday, "x, y = split(a, 0 g)", tuesday, wednesday, "x = b"]) == taken
  expect verdict([monday, "x = a", tuesday, "fill(s, x)", "x = b"]) == taken
  expect verdict([monday, "x = a", tuesday, "x = blend(x)"]) == taken
  expect verdict([monday, "x = a", tuesday, "fill(s, x)", wednesday, "x = b"]) == "x"
}

test "stock stays in the order that it was named, as other names end" {
  expect verdict([
    monday,
    "w = 1 g",
    "x, y = split(a, w)",
    "p, q = split(x, w)",
    tuesday,
    "x = p",
    wednesday,
  ]) == "b y q x"
}

test "a declared name stays taken for good, and a consumed lot stays consumed" {
  days = [monday, `lot c: 1 g from "C"`, "fill(s, a, c)", tuesday, wednesday].join("\n")
  name = each("a", "c", "s", "defects", "organic")
  again = each("{name} = 1 g", "lot {name}: 1 g from \"X\"", "silo {name}: fifo")
  expect verdict([days, again]) == "the name `{name}` is taken"
  expect verdict([days, `ship("X", a)`]) == a_is_consumed
}

test "`_` stands for one result, and can be written any number of times" {
  expect verdict(["_, _ = split(a, 1 g)", "x, _ = bag(b, 1 g)", "_ = weight(x)"]) == "x"
  expect verdict([monday, "_ = a", tuesday, "_ = b"]) == ""
  expect verdict(["_ = bag(a, 60 g)"]) == "this gives bags and a lot, so it needs 2 names and has 1"
  expect verdict([`_ = ship("X", a)`]) == "this gives nothing, so it needs 0 names and has 1"
}

test "`_` consumes coffee, and leaves nothing for a block or a procedure to deal with" {
  expect verdict(["_ = a", "w = weight(a)"]) == a_is_consumed
  expect verdict(["procedure p(x: lot) \{ _ = x }", "p(a)"]) == "b"
  expect verdict(["repeat 2 \{ _ = draw(s, 0 g) }"]) == "a b"
  expect verdict([either("x, _ = split(a, 1 g)", "x = a")]) == "b x"
  expect verdict([either("_ = a", "")])
    == "`a` is consumed here, but not if the `if` goes the other way"
}
