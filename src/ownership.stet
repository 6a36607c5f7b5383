// The rules that keep a program from using coffee twice or losing any. They're only for proofs: the
// checker is proved to enforce them, and the interpreter to be safe with any program that keeps
// them.
import ./operations { Operation, Type }
import ./syntax { Call, Expression, Item, Name, Procedure, Statement, Target }

// What's known at some point in a program: the type of each name that can be used there, and the
// items above it. A name is taken out once its coffee has been handed over.
pub spec data Known { types: SpecMap<Text, Type>, above: List<Item> }

pub spec fn Known.has_coffee(self, name: Text) -> Bool {
  @types.get(name) is some(type) and type.is_coffee
}

pub spec fn Known.handing_over(self, name: Text) -> Known {
  if @has_coffee(name) { Known { ..self, types: @types.without(name) } } else { self }
}

// Whether this is the earlier knowledge, less some names that held coffee.
pub spec fn Known.is_left_of(self, earlier: Known) -> Bool {
  @above == earlier.above and every name: Text {
    @types.get(name) == earlier.types.get(name)
      or (earlier.has_coffee(name) and not @types.has(name))
  }
}

pub spec fn find_procedure(items: [Item], name: Text) -> Int? {
  items.find_where(item => item is :procedure(procedure) and procedure.name.text == name)
}

pub spec fn procedure_in(items: [Item], name: Text) -> Procedure? {
  :procedure(procedure) = items[try find_procedure(items, name)] else return none
  procedure
}

pub spec fn consumes(call: Call) -> Bool {
  operation = Operation.spelled(call.callee.text) else return true
  operation.signature().consumes
}

// The types of all that the expression gives.
pub spec fn Known.results(self, expression: Expression) -> [Type] {
  match expression {
    :name(name) => if @types.get(name.text) is some(type) { [type] } else { [] }
    :literal(literal, _) => [literal.type()]
    :call(call) => @results_of(call)
  }
}

pub spec fn Known.results_of(self, call: Call) -> [Type] {
  if Operation.spelled(call.callee.text) is some(operation) { return operation.signature().results }
  procedure = procedure_in(@above, call.callee.text) else return []
  procedure.results
}

// Whether the operands give one value each, of these types.
pub spec fn Known.has_types(self, operands: [Expression], types: [Type]) -> Bool {
  operands.size == types.size and every at, operand in operands { @results(operand) == [types[at]] }
}

pub spec fn Known.after(self, expression: Expression) -> Known {
  claim result.is_left_of(self)

  match expression {
    :name(name) => @handing_over(name.text)
    :literal(_, _) => self
    :call(call) => @at_turn(call.arguments, call.arguments.size, consumes(call))
  }
}

// Nested calls are made first, in order, and the operands that are names take their turns last.
// This is what's known at that operand's turn.
pub spec fn Known.at_turn(self, operands: [Expression], at: Int, consumes: Bool) -> Known {
  claim result.is_left_of(self)

  nested = @after_nested(operands, operands.size)
  if consumes { nested.after_named(operands, at) } else { nested }
}

pub spec fn Known.after_nested(self, operands: [Expression], count: Int) -> Known {
  claim result.is_left_of(self)

  if not 0 < count <= operands.size { return self }
  earlier = @after_nested(operands, count - 1)
  if operands[count - 1] is :name(_) { earlier } else { earlier.after(operands[count - 1]) }
}

pub spec fn Known.after_named(self, operands: [Expression], count: Int) -> Known {
  claim result.is_left_of(self)

  if not 0 < count <= operands.size { return self }
  earlier = @after_named(operands, count - 1)
  if operands[count - 1] is :name(name) { earlier.handing_over(name.text) } else { earlier }
}

// Whether each name in the expression can still be used when its turn comes, and all the coffee
// that a nested call gives is passed on.
pub spec fn Known.allows(self, expression: Expression) -> Bool {
  match expression {
    :name(name) => @types.has(name.text)
    :literal(_, _) => true
    :call(call) => @allows_operands(call.arguments, consumes(call)) and @suits_callee(call)
  }
}

pub spec fn Known.allows_operands(self, operands: [Expression], consumes: Bool) -> Bool {
  every at, operand in operands {
    if operand is :name(name) {
      @at_turn(operands, at, consumes).types.has(name.text)
    } else {
      @allows_nested(operands, at, consumes)
    }
  }
}

pub spec fn Known.allows_nested(self, operands: [Expression], at: Int, consumes: Bool) -> Bool {
  0 <= at < operands.size
    and @after_nested(operands, at).allows(operands[at])
    and @results(operands[at]) is [type]
    and (consumes or not type.is_coffee)
}

// An operation tests its own arguments, but a procedure relies on getting what it asks for.
pub spec fn Known.suits_callee(self, call: Call) -> Bool {
  if Operation.spelled(call.callee.text) is not none { return true }
  procedure = procedure_in(@above, call.callee.text) else return false
  @has_types(call.arguments, procedure.parameters.map(((_, type)) => type))
}

pub spec fn Known.with_name(self, name: Text, type: Type) -> Known {
  Known { ..self, types: @types.with_entry(name, type) }
}

// What's known once the first `count` of these names have been given.
pub spec fn Known.giving(self, names: [(Name, Type)], count: Int) -> Known {
  claim result.above == @above

  if not 0 < count <= names.size { return self }
  (name, type) = names[count - 1]
  @giving(names, count - 1).with_name(name.text, type)
}

// A name that's in use can't be given again, since its coffee would be lost. That's so for a
// declaration, a parameter and an assignment alike.
pub spec fn Known.can_give(self, names: [(Name, Type)]) -> Bool {
  every at, (name, _) in names { not @giving(names, at).types.has(name.text) }
}

// The names that an assignment gives, each with its result's type. A blank gives no name.
pub spec fn assigned(targets: [Target], types: [Type]) -> [(Name, Type)] {
  // A target's place among the names is the number of names before it.
  claim if targets.size <= types.size {
    result.size == count_names(targets) and every at, target in targets {
      if target is :name(name) { result.get(count_names(targets[..at])) == (name, types[at]) }
    }
  }

  if not 0 < targets.size <= types.size { return [] }
  last = targets.size - 1
  earlier = assigned(targets[..last], types)
  if targets[last] is :name(name) { earlier + [(name, types[last])] } else { earlier }
}

pub spec fn count_names(targets: [Target]) -> Int { targets.count(target => target is :name(_)) }

pub spec fn Known.has_same_coffee(self, other: Known) -> Bool {
  every name: Text {
    if @has_coffee(name) or other.has_coffee(name) { @types.get(name) == other.types.get(name) }
  }
}

pub spec fn Known.after_statement(self, statement: Statement) -> Known {
  claim result.above == @above

  match statement {
    :assign(targets, value) =>
      @after(value).giving(assigned(targets, @results(value)), count_names(targets))
    :requirement(condition) => @after(condition)
    :choice(condition, if_so, if_not) => @after(condition).after_either(if_so, if_not)
    :repeat(times, _) => @after(times)
  }
}

// A name outlives an `if` when both branches leave it with the same type.
pub spec fn Known.after_either(self, if_so: [Statement], if_not: [Statement]) -> Known {
  first = @after_block(if_so, if_so.size).types
  second = @after_block(if_not, if_not.size).types
  Known { ..self, types: first.filter((name, type) => second.get(name) == type) }
}

pub spec fn Known.after_block(self, block: [Statement], count: Int) -> Known {
  claim result.above == @above

  if not 0 < count <= block.size { return self }
  @after_block(block, count - 1).after_statement(block[count - 1])
}

pub spec fn Known.allows_statement(self, statement: Statement) -> Bool {
  match statement {
    // Every result gets a name or a blank. Only the run can tell that a blank's coffee is empty.
    :assign(targets, value) => @allows(value)
      and targets.size == @results(value).size
      and @after(value).can_give(assigned(targets, @results(value)))
    :requirement(condition) => @allows(condition)
    :choice(condition, if_so, if_not) =>
      @allows(condition) and @after(condition).allows_either(if_so, if_not)
    :repeat(times, body) => @allows(times) and @after(times).allows_rounds(body)
  }
}

// Whichever way an `if` goes, the same names are left holding coffee.
pub spec fn Known.allows_either(self, if_so: [Statement], if_not: [Statement]) -> Bool {
  @allows_block(if_so)
    and @allows_block(if_not)
    and @after_block(if_so, if_so.size).has_same_coffee(@after_block(if_not, if_not.size))
}

// A round leaves things as it found them, so there can be any number.
pub spec fn Known.allows_rounds(self, body: [Statement]) -> Bool {
  end = @after_block(body, body.size)
  @allows_block(body) and @has_same_coffee(end) and every name: Text {
    if @types.has(name) { end.types.get(name) == @types.get(name) }
  }
}

pub spec fn Known.allows_block(self, block: [Statement]) -> Bool {
  every at, statement in block { @after_block(block, at).allows_statement(statement) }
}

pub spec fn given_by(item: Item) -> [(Name, Type)] {
  match item {
    :grades(names) => all_as(names, :grade)
    :certifications(names) => all_as(names, :certification)
    :silo(name, _) => [(name, :silo)]
    :lot(lot) => [(lot.name, :lot)]
    :procedure(_) | :statement(_) | :day(_) => []
  }
}

pub spec fn all_as(names: [Name], type: Type) -> [(Name, Type)] { names.map(name => (name, type)) }

pub spec fn declares(item: Item, text: Text) -> Bool {
  match item {
    :grades(names) | :certifications(names) => names.any(name => name.text == text)
    :silo(name, _) => name.text == text
    :lot(_) | :procedure(_) | :statement(_) | :day(_) => false
  }
}

// A procedure sees what has been declared, but no coffee.
pub spec fn Known.for_procedure(self) -> Known {
  types =
    @types.filter((name, type) => not type.is_coffee and @above.any(item => declares(item, name)))
  Known { ..self, types }
}

// A procedure has to consume or return all the coffee that it holds.
pub spec fn Known.allows_procedure(self, procedure: Procedure) -> Bool {
  (parameters, body) = (procedure.parameters, procedure.body)
  start = @for_procedure().giving(parameters, parameters.size)
  end = start.after_block(body, body.size)
  @for_procedure().can_give(parameters)
    and start.allows_block(body)
    and end.allows_return(procedure.returned, procedure.results)
    and every name: Text { not end.after_return(procedure.returned).has_coffee(name) }
}

// A lone expression may give several results.
pub spec fn Known.allows_return(self, returned: [Expression], results: [Type]) -> Bool {
  if returned is [only] { return @allows(only) and @results(only) == results }
  @allows_operands(returned, true) and @has_types(returned, results)
}

pub spec fn Known.after_return(self, returned: [Expression]) -> Known {
  if returned is [only] { @after(only) } else { @at_turn(returned, returned.size, true) }
}

pub spec fn Known.allows_item(self, item: Item) -> Bool {
  match item {
    :procedure(procedure) =>
      procedure_in(@above, procedure.name.text) is none and @allows_procedure(procedure)
    :statement(statement) => @allows_statement(statement)
    :grades(_) | :certifications(_) | :silo(_, _) | :lot(_) => @can_give(given_by(item))
    :day(_) => true
  }
}

// A new day has all the coffee that the last one left, and what has been declared.
pub spec fn Known.overnight(self) -> Known {
  types = @types.filter((name, type) => type.is_coffee or @above.any(item => declares(item, name)))
  Known { ..self, types }
}

pub spec fn Known.after_item(self, item: Item) -> Known {
  later = match item {
    :statement(statement) => @after_statement(statement)
    :day(_) => @overnight()
    else => @giving(given_by(item), given_by(item).size)
  }

  Known { ..later, above: @above + [item] }
}

// What's known at the end of these items.
pub spec fn known_after(items: [Item]) -> Known {
  claim result.above == items

  last = items.last() else return Known { types: SpecMap<Text, Type>(), above: [] }
  known_after(items[..items.size - 1]).after_item(last)
}

pub spec fn keeps_the_rules(items: [Item]) -> Bool {
  every at, item in items { known_after(items[..at]).allows_item(item) }
}

// Whether these are just the names that hold coffee, once each.
pub spec fn Known.has_coffee_in(self, names: [Name]) -> Bool {
  every text: Text {
    names.count(name => name.text == text) == if @has_coffee(text) { 1 } else { 0 }
  }
}
