// Checks a program before any of it runs: that its names and types are right, and that it neither
// uses coffee twice nor loses any.
part proofs/checker

import ./mix { Grams }
import ./operations { Operation, Signature, Type }
import ./ownership { Known, assigned, count_names, known_after }
import ./quantity { show_count }
import ./scope { Effect, Scope }
import ./source { mistake }
import ./syntax { Call, Expression, Item, LotDeclaration, Name, Procedure, Statement, Target }

// Only `check` can make one, so the interpreter never sees a program that hasn't passed.
pub type Program {
  pub readonly items: List<Item>,
  pub readonly left_in_stock: List<Name>,  // the names that still hold coffee at the end
}
  claim ownership.keeps_the_rules(@items)
  claim known_after(@items).has_coffee_in(@left_in_stock)

pub fn check(take items: List<Item>) -> Program {
  claim if succeeds { result.items == old items }

  left_in_stock = check_items(items)
  Program { items, left_in_stock }
}

// The names that hold coffee after that many items. Keeping them for each day would cost more than
// checking those items again.
pub fn Program.stock_after(self, count: Size) -> List<Name> {
  require count <= @items.size
  claim known_after(@items[..count]).has_coffee_in(result)

  if count == @items.size { return @left_in_stock }
  check_items(@items[..count]) catch _ { panic("these items have passed already") }
}

// Returns the names that still hold coffee.
fn check_items(items: [Item]) -> List<Name> {
  claim if succeeds {
    ownership.keeps_the_rules(items) and known_after(items).has_coffee_in(result)
  }

  var checker = Checker { scope: Scope() }
  for at, item in items {
    invariant checker.knows_outermost(known_after(items[..at]))
      and ownership.keeps_the_rules(items[..at])

    checker.item(item)
  }

  checker.scope.unconsumed()
}

type Checker {
  scope: Scope,
  procedures: Map<Text, Signature> = Map(),
  intake: Grams = 0,
  has_days: Bool = false,
}

fn Checker.item(edit self, item: Item) {
  claim every known: Known {
    if succeeds and (old self).knows_outermost(known) {
      known.allows_item(item) and @knows_outermost(known.after_item(item))
    }
  }

  match item {
    :grades(names) => @declare(names, :grade)
    :certifications(names) => @declare(names, :certification)
    :silo(name, _) => @scope.declare(name, :silo)
    :lot(lot) => @lot(lot)
    :procedure(procedure) => @procedure(procedure)
    :statement(statement) => @statement(statement)
    :day(_) => {
      @scope.end_day()
      @has_days = true
    }
  }
}

fn Checker.declare(edit self, names: [Name], type: Type) {
  require not type.is_coffee
  claim every known: Known {
    if succeeds and (old self).knows(known) {
      @has_given(known, ownership.all_as(names, type), names.size)
    }
  }

  claim if succeeds {
    every text: Text {
      @scope.is_declared(text)
        == ((old @scope).is_declared(text) or names.any(name => name.text == text))
    }
  }

  for at, name in names {
    invariant every known: Known {
      if (old self).knows(known) { @has_given(known, ownership.all_as(names, type), at) }
    }

    @scope.declare(name, type)
  }
}

fn Checker.lot(edit self, lot: LotDeclaration) {
  @distinct_names(lot.certifications, :certification)
  @distinct_names(lot.grades.map(((name, _)) => name), :grade)

  // No lot outweighs all that has come in, so this one test keeps every later sum of lots in range.
  coffee = if @has_days { "the coffee that has come in" } else { "the opening stock" }
  @intake = @intake.checked_add(lot.weight)
    else fail mistake(lot.name.at, "with this lot, {coffee} is too heavy to count")
  @scope.bind(lot.name, :lot, is_for_good: true)
}

fn Checker.distinct_names(self, names: [Name], type: Type) {
  var seen = Set<Text>()
  for name in names {
    expect_type(:name(name), @scope.look_at(name), [type])
    if not seen.add(name.text) { fail mistake(name.at, "`{name.text}` is listed twice") }
  }
}

// A procedure is checked once, for any arguments, and whether or not it's called. It can only call
// those above it, so none can call itself and every run ends.
fn Checker.procedure(edit self, procedure: Procedure) {
  claim if succeeds { identical(@scope, old @scope) }
  claim every known: Known {
    if succeeds and (old self).knows_outermost(known) {
      known.allows_item(:procedure(procedure))
        and are_signatures_of(@procedures, known.above + [:procedure(procedure)])
    }
  }

  name = procedure.name
  if @signature(name.text) is not none {
    fail mistake(name.at, "there's already an operation or a procedure called `{name.text}`")
  }

  outer = replace(edit @scope, @scope.for_procedure())
  for at, (parameter, type) in procedure.parameters {
    invariant every known: Known {
      if (old self).knows_outermost(known) {
        @has_given(known.for_procedure(), procedure.parameters, at)
      }
    }

    @scope.bind(parameter, type)
  }

  @block(procedure.body)

  returned = @returned(procedure.returned)
  if returned != procedure.results {
    fail mistake(
      procedure.end,
      "`{name.text}` has to return {listed(procedure.results)}, but returns {listed(returned)}",
    )
  }

  if @scope.unconsumed().first() is some(lost) {
    fail mistake(
      lost.at,
      "`{lost.text}` would disappear when `{name.text}` ends: return it, ship it, waste it or put it in a silo",
    )
  }

  @scope = outer
  @procedures[name.text] = Signature {
    parameters: procedure.parameters.map(((_, type)) => List.filled(1, type)),
    results: procedure.results,
  }

  prove every known: Known {
    if (old self).knows(known) {
      ownership.procedure_in(known.above, name.text) is none
        and are_signatures_of(@procedures, known.above + [:procedure(procedure)])
    }
  } by {
    one_more_signature(old @procedures, @procedures, known.above, procedure)
  }
}

fn Checker.returned(edit self, returned: [Expression]) -> List<Type> {
  claim if succeeds { @continues(old self) }
  claim every known: Known {
    if succeeds and (old self).knows(known) {
      known.allows_return(returned, result) and @knows(known.after_return(returned))
    }
  }

  if returned is [only] { @results(only) } else { @operands(returned, true) }
}

fn Checker.signature(self, name: Str) -> Signature? {
  if Operation.spelled(name) is some(operation) {
    operation.signature()
  } else {
    @procedures.get(name)
  }
}

fn Checker.statement(edit self, statement: Statement) {
  claim if succeeds { @continues(old self) }
  claim every known: Known {
    if succeeds and (old self).knows(known) {
      known.allows_statement(statement) and @knows(known.after_statement(statement))
    }
  }

  match statement {
    :assign(targets, value) => @assignment(targets, value)
    :requirement(condition) => expect_type(condition, @one_result(condition), [:condition])
    :choice(condition, if_so, if_not) => @choice(condition, if_so, if_not)
    :repeat(times, body) => @repeat(times, body)
  }
}

fn Checker.effect_of(edit self, block: [Statement]) -> Effect {
  claim if succeeds { @continues(old self) and fits(result, @scope) }
  claim if succeeds {
    every text: Text { @scope.usable(text) == (old @scope).usable(text) }
  }

  claim every known: Known {
    if succeeds and (old self).knows(known) {
      known.allows_block(block)
        and @knows(known)
        and leads_to(result, known, known.after_block(block, block.size))
    }
  }

  mark = @scope.mark()
  @block(block)
  @scope.rewind(mark)
}

fn Checker.block(edit self, block: [Statement]) {
  claim if succeeds { @continues(old self) }
  claim every known: Known {
    if succeeds and (old self).knows(known) {
      known.allows_block(block) and @knows(known.after_block(block, block.size))
    }
  }

  for at, statement in block {
    invariant every known: Known {
      if (old self).knows(known) {
        @knows(known.after_block(block, at))
          and every done in 0..at { known.after_block(block, done).allows_statement(block[done]) }
      }
    }

    @statement(statement)
  }
}

// Either branch has to leave coffee under the same names. Other names outlive the `if` when both
// branches give them a value of one type.
fn Checker.choice(edit self, condition: Expression, if_so: [Statement], if_not: [Statement]) {
  claim if succeeds { @continues(old self) }
  claim every known: Known {
    if succeeds and (old self).knows(known) {
      known.allows_statement(:choice(condition, if_so, if_not))
        and @knows(known.after_statement(:choice(condition, if_so, if_not)))
    }
  }

  expect_type(condition, @one_result(condition), [:condition])
  spec start = self
  first = @effect_of(if_so)
  second = @effect_of(if_not)
  join(edit @scope, first, second)
  prove every known: Known {
    if start.knows(known) {
      known.allows_either(if_so, if_not) and @knows(known.after_either(if_so, if_not))
    }
  }
}

fn join(edit scope: Scope, first: Effect, second: Effect) {
  proved require fits(first, scope), fits(second, scope)
  claim if succeeds { scope.continues(old scope) }
  claim if succeeds {
    every text: Text {
      are_matched(first, second, text, (old scope).usable(text))
        and scope.usable(text) == left_by_both(first, second, text, (old scope).usable(text))
    }
  }

  expect_matched(first, second)
  expect_matched(second, first)

  for _, name in first.consumed {
    invariant scope.continues(old scope)
    invariant every text: Text {
      scope.usable(text)
        == if first.consumed.has(text) and not _rest.has(text) {
          none
        } else {
          (old scope).usable(text)
        }
    }

    _ = scope.hand_over(name)
  }

  for _, binding in first.bound {
    invariant scope.continues(old scope)
    invariant every text: Text {
      scope.usable(text)
        == if _rest.has(text) {
          none
        } else {
          left_by_both(first, second, text, (old scope).usable(text))
        }
    }

    if second.also_leaves(binding) { scope.bind(binding.name, binding.type) }
  }
}

fn expect_matched(branch: Effect, other: Effect) {
  claim if succeeds {
    every text, _ in branch.consumed { other.consumed.has(text) }
  }

  claim if succeeds {
    every _, binding in branch.bound {
      if binding.holds_coffee() { other.also_leaves(binding) }
    }
  }

  for text, name in branch.consumed {
    if not other.consumed.has(text) {
      fail mistake(name.at, "`{text}` is consumed here, but not if the `if` goes the other way")
    }
  }

  for text, binding in branch.bound {
    if binding.holds_coffee() and not other.also_leaves(binding) {
      fail mistake(
        binding.name.at,
        "`{text}` would disappear after this branch: consume it, or have the other branch leave {binding.type.description} called `{text}` too",
      )
    }
  }
}

fn Checker.repeat(edit self, times: Expression, body: [Statement]) {
  claim if succeeds { @continues(old self) }
  claim every known: Known {
    if succeeds and (old self).knows(known) {
      known.allows_statement(:repeat(times, body))
        and @knows(known.after_statement(:repeat(times, body)))
    }
  }

  expect_type(times, @one_result(times), [:count])
  effect = @effect_of(body)
  for text, name in effect.consumed {
    fail mistake(
      name.at,
      "`{text}` comes from outside the `repeat`, so each round would consume it again",
    )
  }

  for text, binding in effect.bound {
    if binding.holds_coffee() {
      fail mistake(
        binding.name.at,
        "`{text}` would disappear when the round ends: ship it, waste it or put it in a silo",
      )
    }
  }
}

fn Checker.assignment(edit self, targets: [Target], value: Expression) {
  claim if succeeds { @continues(old self) }
  claim every known: Known {
    if succeeds and (old self).knows(known) {
      known.allows_statement(:assign(targets, value))
        and @knows(known.after_statement(:assign(targets, value)))
    }
  }

  types = @results(value)
  if targets.size != types.size {
    fail mistake(
      value.at(),
      "this gives {listed(types)}, so it needs {show_count(types.size, "name")} and has {targets.size}",
    )
  }

  spec start = self
  for at, target in targets {
    invariant every known: Known {
      if start.knows(known) {
        @has_given(known, assigned(targets, types), count_names(targets[..at]))
      }
    }

    if target is :name(name) { @scope.bind(name, types[at]) }
  }
}

// Returns the types of all that the expression gives. A name that holds coffee is consumed.
fn Checker.results(edit self, expression: Expression) -> List<Type> {
  claim if succeeds { @continues(old self) }
  claim every known: Known {
    if succeeds and (old self).knows(known) {
      known.allows(expression)
        and result == known.results(expression)
        and @knows(known.after(expression))
    }
  }

  match expression {
    :name(name) => [@scope.hand_over(name)]
    :literal(literal, _) => [literal.type()]
    :call(call) => @call(call) catch TooDeep(_) {
      fail mistake(call.callee.at, "this is nested too deeply")
    }
  }
}

fn Checker.one_result(edit self, expression: Expression) -> Type {
  claim if succeeds { @continues(old self) }
  claim every known: Known {
    if succeeds and (old self).knows(known) {
      known.allows(expression)
        and [result] == known.results(expression)
        and @knows(known.after(expression))
    }
  }

  types = @results(expression)
  [type] = types
    else fail mistake(expression.at(), "this gives {listed(types)}, where one value is needed")

  type
}

fn Checker.call(edit self, call: Call) -> List<Type> {
  max_depth 1000
  claim if succeeds { @continues(old self) }
  claim every known: Known {
    if succeeds and (old self).knows(known) {
      known.allows(:call(call))
        and result == known.results_of(call)
        and @knows(known.after(:call(call)))
    }
  }

  callee = call.callee
  signature = @signature(callee.text) else fail mistake(
    callee.at,
    "no operation, and no procedure above this, is called `{callee.text}`",
  )
  expect_argument_count(call, signature)

  types = @operands(call.arguments, signature.consumes)
  for at, argument in call.arguments {
    expect_type(argument, types[at], signature.parameters[min(at, signature.parameters.size - 1)])
  }

  signature.results
}

// Names are handed over last, when the call itself happens, so that another argument can still
// weigh them, as in `split(a, weight(a))`.
fn Checker.operands(edit self, operands: [Expression], consumes: Bool) -> List<Type> {
  claim if succeeds { @continues(old self) }
  claim every known: Known {
    if succeeds and (old self).knows(known) {
      known.allows_operands(operands, consumes)
        and known.has_types(operands, result)
        and @knows(known.at_turn(operands, operands.size, consumes))
    }
  }

  var types = List<Type>()
  for at, operand in operands {
    invariant @continues(old self) and types.size == at
    invariant every known: Known {
      if (old self).knows(known) {
        @knows(known.after_nested(operands, at)) and every done in 0..at {
          known.results(operands[done]) == [types[done]]
            and (operands[done] is :name(_) or known.allows_nested(operands, done, consumes))
        }
      }
    }

    type = if operand is :name(name) { @scope.look_at(name) } else { @one_result(operand) }
    if type.is_coffee and not consumes and operand is not :name(_) {
      fail mistake(
        operand.at(),
        "this coffee would disappear once it's looked at, so name it first",
      )
    }

    types.push(type)
  }

  for at, operand in operands {
    invariant @continues(old self)
    invariant every known: Known {
      if (old self).knows(known) {
        @knows(known.at_turn(operands, at, consumes)) and every done in 0..at {
          if operands[done] is :name(name) {
            known.at_turn(operands, done, consumes).types.has(name.text)
          }
        }
      }
    }

    if operand is :name(name) {
      _ = if consumes { @scope.hand_over(name) } else { @scope.look_at(name) }
    }
  }

  types
}

fn expect_argument_count(call: Call, signature: Signature) {
  wanted = signature.parameters.size
  given = call.arguments.size
  if given == wanted or (given > wanted and signature.repeats_last) { return }

  least = if signature.repeats_last { "at least " } else { "" }
  fail mistake(
    call.callee.at,
    "`{call.callee.text}` takes {least}{show_count(wanted, "argument")}, not {given}",
  )
}

fn expect_type(expression: Expression, found: Type, accepted: [Type]) {
  if accepted.has(found) { return }
  wanted = accepted.map(type => type.description).join(" or ")
  fail mistake(expression.at(), "expected {wanted}, but found {found.description}")
}

fn listed(types: [Type]) -> Text {
  if types.is_empty() { "nothing" } else { types.map(type => type.description).join(" and ") }
}
