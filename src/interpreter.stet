// Runs a checked program over its opening stock.
part proofs/interpreter

import ./bookkeeping { Mark, times_on_floor }
import ./books { Books, OriginLabel }
import ./checker { Program }
import ./days { Span }
import ./ledger { DeclaredLot, LotId, LotRange }
import ./mix { Grade }
import ./operations { Operation, Type }
import ./ownership { Known, assigned, count_names, known_after }
import ./source { Mistake, mistake }
import ./syntax { Call, Expression, Item, Literal, LotDeclaration, Name, Procedure, Statement }
import ./value { Value, are_like, times_held }
import ./warehouse { Warehouse }

// Beans that their lot's declaration gives no grade. Declared grades are numbered from 1.
const ungraded: Grade = 0

// Runs the whole program. The books' period is that span of its days, or else all of it.
pub fn run(program: Program, span: Span? = none) -> Books {
  items = program.items
  (start, end) = (span?.start else 0, span?.end else items.size)
  if not days.is_between_days(items, end) { panic("a span is made of whole days") }

  // The period's report needs the warehouse as it stood at both ends, so the run pauses at each to
  // take stock. Then it goes on, since a recall covers every day, and a mistake on any day counts.
  var interpreter = open(items), frame = Frame { is_outermost: true }
  interpreter.execute_items(edit frame, program, 0, start)
  mark = Mark(interpreter.warehouse)

  interpreter.execute_items(edit frame, program, start, end)
  period = bookkeeping.period(interpreter.warehouse, mark, frame.floor(program, end), span?.dates)

  interpreter.execute_items(edit frame, program, end, items.size)
  bookkeeping.close(take interpreter.warehouse, frame.floor(program, items.size), period)
}

fn Interpreter.execute_items(edit self, edit frame: Frame, program: Program, from: Size, to: Size) {
  require from <= to <= program.items.size
  proved require @has_reached(from, frame, program.items)
  claim if succeeds { @has_reached(to, frame, program.items) }

  items = program.items
  for at in from..to {
    invariant @has_reached(at, frame, items)

    spec procedures = @procedures
    @execute_item(edit frame, items[at], proof_only(known_after(items[..at])))
    proof one_more_item(procedures, @procedures, items[..at], items[at])
  }
}

// The coffee that has a name once that many items have been executed.
fn Frame.floor(self, program: Program, count: Size) -> List<(Text, Value)> {
  require count <= program.items.size
  proved require @fits(known_after(program.items[..count]))
  claim every id: LotId {
    times_on_floor(result, id) == @count_of(known_after(program.items[..count]), id)
  }

  names = program.stock_after(count)
  floor = names.map(name => (name.text, @values[name.text]))
  proof the_floor_has_it_all(self, known_after(program.items[..count]), names, floor)
  floor
}

type Interpreter {
  warehouse: Warehouse,
  declared: Map<Text, Value> = Map(),
  procedures: Map<Text, Frozen<Procedure>> = Map(),

  // The opening lots whose `lot` line the run hasn't reached yet.
  unnamed: LotRange = LotRange { start: 0, end: 0 },
}
  claim every _, value in @declared { not value.is_coffee() }
  claim every method { @warehouse.continues(old @warehouse) }

type Frame { values: Map<Text, Value> = Map(), is_outermost: Bool = false }

// The opening stock is the lots that are declared above the first day, or all if there are no days.
fn before_the_first_day(items: [Item]) -> [Item] {
  items[..items.find_where(item => item is :day(_)) else items.size]
}

// Takes in the whole opening stock before any work is done, so that it has the first lot numbers
// wherever its lines stand.
fn open(items: [Item]) -> Interpreter {
  claim result.unnamed.start == 0 and result.unnamed.end == count_opening_lots(items)
  claim every id: LotId {
    result.warehouse.outside_silos(id) == result.count_unnamed(id)
  }

  var interpreter = Interpreter { warehouse: Warehouse() }
  interpreter.declare(items)

  opening = before_the_first_day(items)
  for at, item in opening {
    invariant interpreter.warehouse.ledger.lots.size == count_lots(opening[..at])

    if item is :lot(lot) { _ = interpreter.receive(lot) }
  }

  interpreter.unnamed = LotRange { start: 0, end: interpreter.warehouse.ledger.lots.size }
  interpreter
}

// Gives every grade, certification and silo its value, since the opening stock may need them.
fn Interpreter.declare(edit self, items: [Item]) {
  claim identical(@warehouse.ledger, old @warehouse.ledger)
    and identical(@warehouse.silos, old @warehouse.silos)

  var last_grade = ungraded
  for item in items {
    match item {
      :grades(names) => for name in names {
        last_grade += 1
        @declared[name.text] = :grade(last_grade)
      }
      :certifications(names) => for name in names {
        @declared[name.text] = :certification(@warehouse.add_certification(name.text))
      }
      :silo(name, _) => @declared[name.text] = :silo(name.text)
      :lot(_) | :procedure(_) | :statement(_) | :day(_) => {}
    }
  }
}

fn Interpreter.receive(edit self, lot: LotDeclaration) -> LotId {
  label = OriginLabel { name: lot.name.text, producer: lot.producer }
  @warehouse.receive(declared_lot(lot, @declared), label)
}

// The lot that a `lot` line stands for. The opening lots' lines come first, and in the order of
// their numbers. Any line after those is a delivery.
fn Interpreter.lot_for(edit self, line: LotDeclaration) -> LotId {
  if @unnamed.count() == 0 { return @receive(line) }
  (next, others) = @unnamed.pick(1)
  @unnamed = others
  next.start
}

fn declared_lot(lot: LotDeclaration, declared: Map<Text, Value>) -> DeclaredLot {
  var numbered = DeclaredLot { grades: [(ungraded, lot.ungraded)], certifications: [] }
  for (name, grams) in lot.grades {
    :grade(grade) = declared[name.text] else panic("the checker saw a grade here")
    numbered.grades.push((grade, grams))
  }

  for name in lot.certifications {
    :certification(id) = declared[name.text] else panic("the checker saw a certification here")
    numbered.certifications.push(id)
  }

  numbered.certifications.sort()
  numbered
}

fn Interpreter.execute_item(edit self, edit frame: Frame, item: Item, known: ProofOnly<Known>) {
  proved require @is_ready(frame, known), known.allows_item(item)
  claim if succeeds {
    frame.fits(known.after_item(item)) and has_added(item, old @procedures, @procedures)
  }

  // Only a `lot` line names an opening lot, and it takes the first that's left.
  claim if succeeds {
    @unnamed.end == old @unnamed.end
      and @unnamed.start == min(old @unnamed.start + count_lots([item]), @unnamed.end)
  }

  claim if succeeds {
    every id: LotId {
      @spare(frame, known.after_item(item), id) - @count_unnamed(id)
        == (old self).spare(old frame, known, id) - (old self).count_unnamed(id)
    }
  }

  match item {
    :grades(names) => frame.forget(names, known, proof_only(Type.grade))
    :certifications(names) => frame.forget(names, known, proof_only(Type.certification))
    :silo(name, kind) => {
      frame.forget([name], known, proof_only(Type.silo))
      @warehouse.add_silo(name.text, kind)
    }
    :lot(lot) => {
      id = @lot_for(lot)
      @bind(edit frame, lot.name, :lot(id), known, proof_only(Type.lot))
    }
    :procedure(procedure) => @procedures[procedure.name.text] = Frozen.of(procedure)
    :statement(statement) => @execute(edit frame, statement, known) catch TooDeep(_) {
      panic("the parser limits how deep blocks go, outside a call")
    }
    :day(day) => @warehouse.start_day(day.date)
  }
}

// A block above may have left a value under the same name, which would hide the declaration.
fn Frame.forget(edit self, names: [Name], known: ProofOnly<Known>, type: ProofOnly<Type>) {
  proved require @fits(known), known.can_give(ownership.all_as(names, type)), not type.is_coffee
  claim @holds_the_same(known.giving(ownership.all_as(names, type), names.size), old self, known)

  for at, name in names {
    invariant @holds_the_same(known.giving(ownership.all_as(names, type), at), old self, known)

    @values.swap_remove(name.text)
  }
}

// Gives the value a name that isn't in use, which then holds its lots.
fn Interpreter.bind(
  edit self,
  edit frame: Frame,
  name: Name,
  take value: Value,
  known: ProofOnly<Known>,
  type: ProofOnly<Type>,
) {
  proved require frame.fits(known), not known.types.has(name.text)
  proved require type.is_coffee == value.is_coffee()
  claim identical(@procedures, old @procedures)
  claim every id: LotId {
    @warehouse.outside_silos(id) == (old @warehouse).outside_silos(id)
  }

  claim frame.has_put(name.text, old value, old frame)
  claim frame.fits(known.with_name(name.text, type)) and every id: LotId {
    frame.count_of(known.with_name(name.text, type), id)
      == (old frame).count_of(known, id) + (old value).count_of(id)
  }

  if frame.is_outermost { @warehouse.label(name, value) }
  frame.values[name.text] = value
  proof a_name_holds_it(old frame, frame, known, (name, type), old value)
}

fn Interpreter.execute(
  edit self,
  edit frame: Frame,
  statement: Statement,
  known: ProofOnly<Known>,
) {
  max_depth 2000
  proved require @is_ready(frame, known), known.allows_statement(statement)
  claim if succeeds {
    @has_stepped(frame, known.after_statement(statement), old self, old frame, known)
  }

  match statement {
    :assign(targets, expression) => {
      values = @evaluate(frame, expression, known)
      spec start = known.after(expression)
      spec types = known.results(expression)
      spec names = assigned(targets, types)
      for at, value in values {
        invariant identical(@procedures, old @procedures)
          and frame.fits(start.giving(names, count_names(targets[..at])))
        invariant every id: LotId {
          @spare(frame, start.giving(names, count_names(targets[..at])), id)
              - times_held(values[at..], id)
            == (old self).spare(old frame, known, id)
        }

        spec so_far = start.giving(names, count_names(targets[..at]))
        match targets[at] {
          :name(name) => @bind(edit frame, name, value, proof_only(so_far), proof_only(types[at]))
          :blank(position) => @warehouse.discard(value) catch e {
            fail mistake(position, e.message)
          }
        }
      }
    }
    :requirement(condition) => if not @evaluate_condition(frame, condition, known) {
      fail mistake(condition.at(), "this is required, but isn't so")
    }
    :choice(condition, if_so, if_not) => {
      branch = if @evaluate_condition(frame, condition, known) { if_so[..] } else { if_not[..] }
      @execute_block(edit frame, branch, proof_only(known.after(condition)))
      proof same_coffee_is_held(
        frame,
        known.after(condition).after_block(branch, branch.size),
        known.after_statement(statement),
      )
    }
    :repeat(times, body) => {
      values = @evaluate(frame, times, known)
      [:count(count)] = values else panic("the checker saw a count here")
      for _ in 0..count {
        invariant @has_stepped(frame, known.after(times), old self, old frame, known)

        @execute_block(edit frame, body, proof_only(known.after(times)))
        proof same_coffee_is_held(
          frame,
          known.after(times).after_block(body, body.size),
          known.after(times),
        )
      }
    }
  }
}

fn Interpreter.execute_block(
  edit self,
  edit frame: Frame,
  block: [Statement],
  known: ProofOnly<Known>,
) {
  proved require @is_ready(frame, known), known.allows_block(block)
  claim if succeeds {
    @has_stepped(frame, known.after_block(block, block.size), old self, old frame, known)
  }

  for at, statement in block {
    invariant @has_stepped(frame, known.after_block(block, at), old self, old frame, known)

    @execute(edit frame, statement, proof_only(known.after_block(block, at)))
  }
}

fn Interpreter.evaluate_condition(
  edit self,
  frame: Frame,
  condition: Expression,
  known: ProofOnly<Known>,
) -> Bool {
  proved require @is_ready(frame, known), known.allows(condition)
  claim if succeeds {
    @has_stepped(frame, known.after(condition), old self, frame, known)
  }

  values = @evaluate(frame, condition, known)
  [:condition(is_true)] = values else panic("the checker saw a condition here")
  is_true
}

fn Interpreter.evaluate(
  edit self,
  frame: Frame,
  expression: Expression,
  known: ProofOnly<Known>,
) -> List<Value> {
  proved require @is_ready(frame, known), known.allows(expression)
  claim if succeeds { are_like(result, known.results(expression)) }
  claim if succeeds {
    @has_given(result, frame, known.after(expression), old self, known)
  }

  match expression {
    :name(name) => {
      proof handing_over_takes_it(frame, known, name.text)
      [@look_up(frame, name)]
    }
    :literal(literal, _) => [value_of(literal)]
    :call(call) => @call(frame, call, known) catch TooDeep(_) {
      fail mistake(call.callee.at, "calls are nested too deeply here")
    }
  }
}

fn Interpreter.look_up(self, frame: Frame, name: Name) -> Value {
  frame.values.get(name.text) else @declared[name.text]
}

fn Interpreter.call(edit self, frame: Frame, call: Call, known: ProofOnly<Known>) -> List<Value> {
  max_depth 1000
  proved require @is_ready(frame, known), known.allows(:call(call))
  claim if succeeds { are_like(result, known.results_of(call)) }
  claim if succeeds {
    @has_given(result, frame, known.after(:call(call)), old self, known)
  }

  callee = call.callee
  arguments = @evaluate_all(frame, call.arguments, known, proof_only(ownership.consumes(call)))
  if Operation.spelled(callee.text) is some(operation) {
    return @warehouse.perform(operation, arguments) catch e { fail mistake(callee.at, e.message) }
  }

  proof a_callee_keeps_the_rules(@procedures, known.above, callee.text)
  @execute_procedure(
    @procedures[callee.text],
    arguments,
    proof_only(known_at(callee.text, known.above)),
  ) catch Mistake(problem) {
    fail problem.noting(callee.at, "in this call of `{callee.text}`")
  }
}

fn Interpreter.evaluate_all(
  edit self,
  frame: Frame,
  operands: [Expression],
  known: ProofOnly<Known>,
  consumes: ProofOnly<Bool>,
) -> List<Value> {
  proved require @is_ready(frame, known), known.allows_operands(operands, consumes)
  claim if succeeds {
    result.size == operands.size and @warehouse.can_take(result, consumes)
  }

  claim if succeeds {
    every at, value in result { are_like([value], known.results(operands[at])) }
  }

  claim if succeeds {
    @has_given(
      if consumes { result[..] } else { [] },
      frame,
      known.at_turn(operands, operands.size, consumes),
      old self,
      known,
    )
  }

  var values = List<Value>()
  for at, operand in operands {
    invariant identical(@procedures, old @procedures) and values.size == at
    invariant every id: LotId {
      times_held(values, id) >= frame.count_in_names(operands[..at], id)
    }

    invariant consumes or every id: LotId {
      times_held(values, id) == frame.count_in_names(operands[..at], id)
    }

    invariant every id: LotId {
      @spare(frame, known.after_nested(operands, at), id)
          - times_held(values, id)
          + frame.count_in_names(operands[..at], id)
        == (old self).spare(frame, known, id)
    }

    if operand is :name(name) {
      values.push(@look_up(frame, name))
    } else {
      prove known.allows_nested(operands, at, consumes)
      given = @evaluate(frame, operand, proof_only(known.after_nested(operands, at)))
      prove given.size == 1 and (consumes or not given[0].is_coffee())
      values.append(given)
    }
  }

  spec nested = known.after_nested(operands, operands.size)
  proof if consumes {
    names_are_handed_over(frame, nested, operands, operands.size)
  } else {
    names_are_held(frame, nested, operands)
  }

  values
}

// `known` is what's known where the procedure was declared.
fn Interpreter.execute_procedure(
  edit self,
  procedure: Frozen<Procedure>,
  arguments: [Value],
  known: ProofOnly<Known>,
) -> List<Value> {
  proved require known.allows_procedure(procedure), are_procedures_of(@procedures, known.above)
  proved require are_like(arguments, procedure.parameters.map(((_, type)) => type)),
    @warehouse.can_take(arguments, true)
  claim if succeeds {
    are_like(result, procedure.results) and identical(@procedures, old @procedures)
  }

  claim if succeeds {
    every id: LotId {
      @warehouse.outside_silos(id) - times_held(result, id)
        == (old @warehouse).outside_silos(id) - times_held(arguments, id)
    }
  }

  var frame = Frame {}
  for at, (name, type) in procedure.parameters {
    invariant identical(@procedures, old @procedures)
      and frame.fits(known.for_procedure().giving(procedure.parameters, at))
    invariant every id: LotId {
      @spare(frame, known.for_procedure().giving(procedure.parameters, at), id)
          - times_held(arguments[at..], id)
        == (old @warehouse).outside_silos(id) - times_held(arguments, id)
    }

    spec so_far = known.for_procedure().giving(procedure.parameters, at)
    @bind(edit frame, name, arguments[at], proof_only(so_far), proof_only(type))
  }

  spec start = known.for_procedure().giving(procedure.parameters, procedure.parameters.size)
  spec end = start.after_block(procedure.body, procedure.body.size)
  @execute_block(edit frame, procedure.body, proof_only(start))
  proof nothing_is_held(frame, end.after_return(procedure.returned))
  if procedure.returned is [only] { return @evaluate(frame, only, proof_only(end)) }
  @evaluate_all(frame, procedure.returned, proof_only(end), proof_only(true))
}

fn value_of(literal: Literal) -> Value {
  match literal {
    :weight(grams) => :weight(grams)
    :percent(percent) => :percent(percent)
    :count(count) => :count(count)
    :text(text) => :text(text)
  }
}
