// Runs a checked program over its opening stock.
import ./books { Books, Labels }
import ./checker { Program }
import ./ledger { Ledger, LotId, OpeningLot }
import ./mix { Grade }
import ./operations { Operation }
import ./silo { SiloKind }
import ./source { Mistake, mistake }
import ./syntax { Call, Expression, Item, Literal, LotDeclaration, Name, Procedure, Statement }
import ./warehouse { Value, Warehouse }

// Beans that the opening stock gives no grade. Declared grades are numbered from 1.
const ungraded: Grade = 0

pub fn run(program: Program) -> Books {
  var interpreter = open(program.items)
  var frame = Frame { is_outermost: true }
  var next_origin: LotId = 0
  for item in program.items {
    match item {
      // A block above may have left a value under the same name, which would hide the declaration.
      :grades(names) | :certifications(names) => for name in names {
        frame.values.swap_remove(name.text)
      }
      :silo(name, _) => frame.values.swap_remove(name.text)
      :lot(lot) => {
        interpreter.bind(edit frame, lot.name, :lot(next_origin))
        next_origin += 1
      }
      :procedure(procedure) => interpreter.procedures[procedure.name.text] = Frozen.of(procedure)
      :statement(statement) => interpreter.execute(edit frame, statement) catch TooDeep(_) {
        panic("the parser limits how deep blocks go, outside a call")
      }
    }
  }

  floor = program.left_in_stock.map(name => (name.text, frame.values[name.text]))
  (take interpreter.warehouse).close(floor)
}

type Interpreter {
  warehouse: Warehouse,
  declared: Map<Text, Value>,
  procedures: Map<Text, Frozen<Procedure>> = Map(),
}

type Frame { values: Map<Text, Value> = Map(), is_outermost: Bool = false }

// Takes in all the declarations first, since the ledger has to start with the whole opening stock.
fn open(items: [Item]) -> Interpreter {
  var declared = Map<Text, Value>(), labels = Labels {}, last_grade = ungraded
  var stock = List<OpeningLot>(), silos = Map<Text, SiloKind>()
  for item in items {
    match item {
      :grades(names) => for name in names {
        last_grade += 1
        declared[name.text] = :grade(last_grade)
      }
      :certifications(names) => for name in names {
        declared[name.text] = :certification(labels.certifications.size)
        labels.certifications.push(name.text)
      }
      :silo(name, kind) => {
        declared[name.text] = :silo(name.text)
        silos[name.text] = kind
      }
      :lot(lot) => {
        stock.push(opening_lot(lot, declared))
        labels.origins.push((lot.name.text, lot.producer))
      }
      :procedure(_) | :statement(_) => {}
    }
  }

  Interpreter { warehouse: Warehouse(Ledger(stock), labels, silos), declared }
}

fn opening_lot(lot: LotDeclaration, declared: Map<Text, Value>) -> OpeningLot {
  var opening = OpeningLot { grades: [(ungraded, lot.ungraded)], certifications: [] }
  for (name, grams) in lot.grades {
    :grade(grade) = declared[name.text] else panic("the checker saw a grade here")
    opening.grades.push((grade, grams))
  }

  for name in lot.certifications {
    :certification(id) = declared[name.text] else panic("the checker saw a certification here")
    opening.certifications.push(id)
  }

  opening.certifications.sort()
  opening
}

fn Interpreter.bind(edit self, edit frame: Frame, name: Name, take value: Value) {
  if frame.is_outermost { @warehouse.label(name.text, value) }
  frame.values[name.text] = value
}

fn Interpreter.execute(edit self, edit frame: Frame, statement: Statement) {
  max_depth 2000

  match statement {
    :assign(names, expression) => for at, value in @evaluate(frame, expression) {
      @bind(edit frame, names[at], value)
    }
    :requirement(condition) => if not @holds(frame, condition) {
      fail mistake(condition.at(), "this is required, but isn't so")
    }
    :choice(condition, if_so, if_not) => {
      branch = if @holds(frame, condition) { if_so[..] } else { if_not[..] }
      for step in branch { @execute(edit frame, step) }
    }
    :repeat(times, body) => {
      values = @evaluate(frame, times)
      [:count(count)] = values else panic("the checker saw a count here")
      for _ in 0..count {
        for step in body { @execute(edit frame, step) }
      }
    }
  }
}

fn Interpreter.holds(edit self, frame: Frame, condition: Expression) -> Bool {
  values = @evaluate(frame, condition)
  [:condition(holds)] = values else panic("the checker saw a condition here")
  holds
}

fn Interpreter.evaluate(edit self, frame: Frame, expression: Expression) -> List<Value> {
  match expression {
    :name(name) => [frame.values.get(name.text) else @declared[name.text]]
    :literal(literal, _) => [value_of(literal)]
    :call(call) => @call(frame, call) catch TooDeep(_) {
      fail mistake(call.callee.at, "calls are nested too deeply here")
    }
  }
}

fn Interpreter.call(edit self, frame: Frame, call: Call) -> List<Value> {
  max_depth 1000

  callee = call.callee
  arguments = @evaluate_all(frame, call.arguments)
  if Operation.spelled(callee.text) is some(operation) {
    return @warehouse.perform(operation, arguments) catch e { fail mistake(callee.at, e.message) }
  }

  @follow(@procedures[callee.text], arguments) catch Mistake(problem) {
    fail problem.noting(callee.at, "in this call of `{callee.text}`")
  }
}

fn Interpreter.evaluate_all(edit self, frame: Frame, expressions: [Expression]) -> List<Value> {
  var values = List<Value>()
  for expression in expressions { values.append(@evaluate(frame, expression)) }
  values
}

fn Interpreter.follow(edit self, procedure: Frozen<Procedure>, arguments: [Value]) -> List<Value> {
  var frame = Frame {}
  for at, (name, _) in procedure.parameters { @bind(edit frame, name, arguments[at]) }
  for statement in procedure.body { @execute(edit frame, statement) }
  @evaluate_all(frame, procedure.returned)
}

fn value_of(literal: Literal) -> Value {
  match literal {
    :weight(grams) => :weight(grams)
    :percent(percent) => :percent(percent)
    :count(count) => :count(count)
    :text(text) => :text(text)
  }
}
