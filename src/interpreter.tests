import ./fixtures { sources }
import ./main

const stock = """
  grades defects
  certifications organic
  lot a: 600 g from "A" certified organic graded 10% defects
  lot b: 400 g from "B"
  """

// The mistake in these lines, or else where they leave each origin's grams.
fn outcome(lines: [Str]) -> Text {
  books = main.run(sources([stock, lines.join("\n")])) catch e { return e.message }
  books.holdings
    .map(holding => {
      label = match holding.place {
        :shipment(_, name, _) | :waste(name) | :floor(name) | :silo(name, _) => name
      }

      lots = holding.lots.map(id => {
        books.ledger.lots[id].mix.by_origin()
          .map((origin, grams) => "{books.labels.origins[origin].name}{grams}")
          .join("+")
      })

      "{label}({lots.join(" ")})"
    })
    .join(" ")
}

test "lots are blended, split, sorted, shipped and wasted" {
  expect outcome([]) == "a(a600) b(b400)"
  expect outcome(["x, y = split(blend(a, b), 25%)", `ship("X", x)`]) == "X(a150+b100) y(a450+b300)"
  expect outcome(["x, y = sort(blend(a, b), defects)", `waste("bad", x)`])
    == "bad(a60) y(a540+b400)"
}

test "bags are filled, picked and opened again" {
  expect outcome([
    "all, left = bag(blend(a, b), 300 g)",
    "x, y = pick(all, 2)",
    "z = blend(y, left)",
  ]) == "x(a180+b120 a180+b120) z(a240+b160)"
}

test "silos start with stock, and end with what wasn't drawn" {
  expect outcome(["silo s: fifo holding b, a", "x = draw(s, 50%)"]) == "x(a100+b400) s(a500)"
  expect outcome(["silo s: mixing holding b, a", "x = draw(s, 500 g)"])
    == "x(a300+b200) s(a300+b200)"
  expect outcome(["silo s: mixing holding b", "x, y = split(a, weight(s))"])
    == "x(a400) y(a200) s(b400)"
}

test "an operation can't take more than there is" {
  expect outcome(["x, y = split(a, 601 g)"]) == "this needs 601 g, but the lot has only 600 g"
  expect outcome(["silo s: fifo", "x = draw(s, 1 g)"])
    == "this needs 1 g, but silo `s` has only 0 g"
  expect outcome(["x, y = bag(a, 0 g)"]) == "a bag has to hold at least 1 g"
  expect outcome(["x, y = bag(a, 400 g)", "p, q = pick(x, 2)"]) == "can't pick 2 from 1 bag"
}

const sampling = """
  procedure sample(a: lot, size: weight) -> lot \{
    taken, rest = split(a, size)
    waste("sample", taken)
    return rest
  }
  procedure sample_twice(x: lot) -> lot \{ return sample(sample(x, 100 g), 200 g) }
  """

test "a procedure can be used again, and by another" {
  expect outcome([sampling, "x = sample(b, 1 g)", "y = sample_twice(a)"])
    == "sample(b1 a100 a200) x(b399) y(a300)"
}

test "a failure in a procedure names the calls that led to it" {
  _ = main.run(sources([stock, sampling, "x = sample_twice(sample(b, 150 g))"])) catch e {
    expect e.message == "this needs 200 g, but the lot has only 150 g"
    expect e.notes.map(note => note.message)
      == ["in this call of `sample`", "in this call of `sample_twice`"]
    return
  }

  expect false
}

test "a chain of calls that would overflow the stack is a mistake" {
  chain = List.filled_by(1100, n => "procedure p{n + 1}() \{ p{n}() }").join("\n")
  expect outcome(["procedure p0() \{}", chain, "p900()"]) == "a(a600) b(b400)"
  expect outcome(["procedure p0() \{}", chain, "p1100()"]) == "calls are nested too deeply here"
}

fn is_so(condition: Str) -> Bool {
  result = outcome(["silo s: fifo", "require {condition}"])
  expect result == "a(a600) b(b400) s()" or result == "this is required, but isn't so"
  result.starts_with("a(")
}

test "weights are compared" {
  grams = each(399, 400, 401)
  expect is_so("weight(b) < {grams} g") == (400 < grams)
  expect is_so("weight(b) <= {grams} g") == (400 <= grams)
  expect is_so("weight(b) > {grams} g") == (400 > grams)
  expect is_so("weight(b) >= {grams} g") == (400 >= grams)
  expect is_so("weight(b) == {grams} g") == (400 == grams)
  expect is_so("weight(b) != {grams} g") == (400 != grams)
}

test "weights are added and subtracted, and stay in range" {
  expect is_so("1 kg - weight(a) - 100 g + 1 g == 301 g")
  expect is_so("1 kg - (weight(a) - 100 g) == 500 g")
  expect outcome(["w = weight(b) - weight(a)"]) == "can't take 600 g from 400 g"
  expect outcome(["w = 9223372036854775807 g + 1 g"]) == "this sum is too heavy to count"
  expect outcome(["w = 1 g{" + 1 g".repeat(1000)}"]) == "this is nested too deeply"
  expect outcome(["w = a + b"]) == "expected a weight, but found a lot"
}

test "a program can insist on a certification" {
  expect is_so("is_certified(a, organic)")
  expect not is_so("is_certified(b, organic)")
  expect not is_so("is_certified(s, organic)")
  expect outcome(["silo s: fifo holding a", "require is_certified(s, organic)"])
    == "b(b400) s(a600)"
  expect outcome(["silo s: fifo holding a, b", "require is_certified(s, organic)"])
    == "this is required, but isn't so"
  expect outcome(["require a"]) == "expected a condition, but found a lot"
}

test "the first branch whose condition holds is taken" {
  route = [
    "procedure route(x: lot) \{",
    `  if is_certified(x, organic) { ship("organic", x) }`,
    `  else if weight(x) > 100 g { ship("plain", x) } else { waste("small", x) }`,
    "}",
  ].join("\n")
  expect outcome([route, "p, q = split(b, 100 g)", "route(a)", "route(p)", "route(q)"])
    == "organic(a600) plain(b300) small(b100)"
}

test "a repeat runs that many times" {
  expect outcome(["silo s: fifo holding b, a", `repeat 3 { ship("X", draw(s, 300 g)) }`])
    == "X(b300) X(a200+b100) X(a300) s(a100)"
  expect outcome([`repeat 0 { require 1 g > 2 g }`]) == "a(a600) b(b400)"
}

test "a name from a finished block doesn't hide a later silo" {
  expect outcome([`repeat 1 { s = 1 g }`, "silo s: fifo holding a"]) == "b(b400) s(a600)"
}

test "a name that's given again on a later day stands for its new value" {
  expect outcome([
    "day 2027-01-11",
    "s = 100 g",
    "x, y = split(a, s)",
    `ship("X", x)`,
    "day 2027-01-12",
    "silo s: fifo holding b",
    "x = draw(s, 1 g)",
  ]) == "X(a100) y(a500) x(b1) s(b399)"
}

test "`_` takes an empty lot, no bags, or any value that isn't coffee" {
  expect outcome(["x, _ = bag(a, 300 g)", "_, y = bag(b, 401 g)"]) == "x(a300 a300) y(b400)"

  value = each("weight(a)", "5%", "3", `"X"`, "1 g < 2 g", "s", "defects", "organic")
  expect outcome(["silo s: fifo holding b", "_ = {value}"]) == "a(a600) s(b400)"
}

test "`_` takes no coffee that weighs anything" {
  (line, grams) = each(
    ("x, _ = bag(a, 599 g)", 1),
    ("_, x = bag(a, 250 g)", 500),
    ("_, x = sort(a, defects)", 60),
    ("_, _ = split(a, 0 g)", 600),
    ("_ = b", 400),
    ("procedure p(x: lot) \{ _ = x }\np(b)", 400),
    ("silo s: fifo holding b\nrepeat 2 \{ x, _ = bag(draw(s, 50%), 200 g)\nship(\"X\", x) }", 100),
  )
  expect outcome([line]).starts_with("{grams} g of coffee would disappear into `_`")
}
