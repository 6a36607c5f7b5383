// Why a program that keeps the rules of ownership never copies a lot or loses one. Each lot that's
// in stock outside the silos is held just once: under a usable name, in a value that's being
// passed, or by a caller. Every step leaves the callers' part as it was.
part of interpreter

// Whether the usable names hold coffee just where the rules think so.
spec fn Frame.fits(self, known: Known) -> Bool {
  every name: Text {
    if known.types.has(name) {
      known.has_coffee(name) == (@values.get(name) is some(value) and value.is_coffee())
    }
  }
}

// How many usable names hold the lot. A consumed name keeps its value, but doesn't count.
spec fn Frame.count_of(self, known: Known, id: LotId) -> Int {
  claim result >= 0

  @values.entry_list()
    .sum(entry => if known.has_coffee(entry.key) { entry.value.count_of(id) } else { 0 })
}

spec fn Frame.count_under(self, name: Text, id: LotId) -> Int {
  if @values.get(name) is some(value) { value.count_of(id) } else { 0 }
}

spec fn Frame.count_in_names(self, operands: [Expression], id: LotId) -> Int {
  operands.sum(operand => if operand is :name(name) { @count_under(name.text, id) } else { 0 })
}

// 1 if the lot is in stock outside the silos, and no usable name holds it.
spec fn Interpreter.spare(self, frame: Frame, known: Known, id: LotId) -> Int {
  @warehouse.outside_silos(id) - frame.count_of(known, id)
}

spec fn Interpreter.count_unnamed(self, id: LotId) -> Int {
  if @unnamed.start <= id < @unnamed.end { 1 } else { 0 }
}

spec fn Interpreter.is_ready(self, frame: Frame, known: Known) -> Bool {
  frame.fits(known)
    and are_procedures_of(@procedures, known.above)
    and every id: LotId { @spare(frame, known, id) >= 0 }
}

// Whether that many of the program's items have been executed.
spec fn Interpreter.has_reached(self, count: Int, frame: Frame, items: [Item]) -> Bool {
  0 <= count <= items.size
    and frame.fits(known_after(items[..count]))
    and are_procedures_of(@procedures, items[..count])
    // Only the opening lots that are yet to be declared have no name.
    and @unnamed.end == count_opening_lots(items)
    and @unnamed.start == min(count_lots(items[..count]), @unnamed.end)
    and every id: LotId {
      @spare(frame, known_after(items[..count]), id) == @count_unnamed(id)
    }
}

// Whether a step has left the callers' lots alone, and has a usable name for all the others.
spec fn Interpreter.has_stepped(
  self,
  frame: Frame,
  known: Known,
  earlier: Interpreter,
  earlier_frame: Frame,
  earlier_known: Known,
) -> Bool {
  identical(@procedures, earlier.procedures) and frame.fits(known) and every id: LotId {
    @spare(frame, known, id) == earlier.spare(earlier_frame, earlier_known, id)
  }
}

// The same for a step that gives values, which hold some of those others.
spec fn Interpreter.has_given(
  self,
  values: [Value],
  frame: Frame,
  known: Known,
  earlier: Interpreter,
  earlier_known: Known,
) -> Bool {
  identical(@procedures, earlier.procedures) and every id: LotId {
    @spare(frame, known, id) - times_held(values, id) == earlier.spare(frame, earlier_known, id)
  }
}

spec fn are_procedures_of(procedures: Map<Text, Frozen<Procedure>>, items: [Item]) -> Bool {
  opaque

  ownership.keeps_the_rules(items) and every name: Text {
    if ownership.procedure_in(items, name) is some(procedure) {
      procedures.has(name) and procedures[name] == procedure
    }
  }
}

// What's known where the procedure with that name was declared.
spec fn known_at(name: Text, items: [Item]) -> Known {
  known_after(items[..ownership.find_procedure(items, name) else 0])
}

proof fn a_callee_keeps_the_rules(
  procedures: Map<Text, Frozen<Procedure>>,
  items: [Item],
  name: Text,
) {
  require are_procedures_of(procedures, items), ownership.procedure_in(items, name) is not none
  claim procedures.has(name) and ownership.procedure_in(items, name) == procedures[name]
  claim known_at(name, items).allows_procedure(procedures[name])
  claim are_procedures_of(procedures, known_at(name, items).above)
}

proof fn same_coffee_is_held(frame: Frame, known: Known, other: Known) {
  require every name: Text { known.has_coffee(name) == other.has_coffee(name) }
  claim every id: LotId { frame.count_of(known, id) == frame.count_of(other, id) }
}

proof fn handing_over_takes_it(frame: Frame, known: Known, name: Text) {
  require frame.fits(known), known.types.has(name)
  claim every id: LotId {
    frame.count_of(known.handing_over(name), id)
      == frame.count_of(known, id) - frame.count_under(name, id)
  }
}

proof fn names_are_handed_over(frame: Frame, known: Known, operands: [Expression], count: Int) {
  require frame.fits(known), 0 <= count <= operands.size
  require every at in 0..count {
    if operands[at] is :name(name) { known.after_named(operands, at).types.has(name.text) }
  }

  claim every id: LotId {
    frame.count_of(known.after_named(operands, count), id)
      == frame.count_of(known, id) - frame.count_in_names(operands[..count], id)
  }

  if count == 0 { return }
  names_are_handed_over(frame, known, operands, count - 1)
  if operands[count - 1] is :name(name) {
    handing_over_takes_it(frame, known.after_named(operands, count - 1), name.text)
  }
}

proof fn names_are_held(frame: Frame, known: Known, operands: [Expression]) {
  require frame.fits(known)
  require every operand in operands {
    if operand is :name(name) { known.types.has(name.text) }
  }

  claim every id: LotId {
    if frame.count_in_names(operands, id) > 0 { frame.count_of(known, id) > 0 }
  }

  last = operands.last() else return
  names_are_held(frame, known, operands[..operands.size - 1])
  if last is :name(name) { handing_over_takes_it(frame, known, name.text) }
}

proof fn nothing_is_held(frame: Frame, known: Known) {
  require every name: Text { not known.has_coffee(name) }
  claim every id: LotId { frame.count_of(known, id) == 0 }
}

spec fn count_lots(items: [Item]) -> Int { items.count(item => item is :lot(_)) }

spec fn count_opening_lots(items: [Item]) -> Int {
  first_day = items.find_where(item => item is :day(_)) else items.size
  count_lots(items[..first_day])
}

spec fn Frame.has_put(self, name: Text, value: Value, earlier: Frame) -> Bool {
  SpecMap.of(@values).entry_list()
    == SpecMap.of(earlier.values).with_entry(name, value).entry_list()
}

spec fn Frame.holds_the_same(self, known: Known, earlier: Frame, earlier_known: Known) -> Bool {
  @fits(known) and every id: LotId { @count_of(known, id) == earlier.count_of(earlier_known, id) }
}

proof fn a_name_holds_it(
  earlier: Frame,
  frame: Frame,
  known: Known,
  given: (Name, Type),
  value: Value,
) {
  require earlier.fits(known), not known.types.has(given.0.text)
  require frame.has_put(given.0.text, value, earlier), given.1.is_coffee == value.is_coffee()
  claim frame.fits(known.with_name(given.0.text, given.1))
  claim every id: LotId {
    frame.count_of(known.with_name(given.0.text, given.1), id)
      == earlier.count_of(known, id) + value.count_of(id)
  }
}

spec fn has_added(
  item: Item,
  earlier: Map<Text, Frozen<Procedure>>,
  later: Map<Text, Frozen<Procedure>>,
) -> Bool {
  every name: Text {
    if item is :procedure(procedure) and procedure.name.text == name {
      later.has(name) and later[name] == procedure
    } else {
      later.get(name) == earlier.get(name)
    }
  }
}

proof fn one_more_item(
  earlier: Map<Text, Frozen<Procedure>>,
  later: Map<Text, Frozen<Procedure>>,
  items: [Item],
  item: Item,
) {
  require are_procedures_of(earlier, items),
    has_added(item, earlier, later),
    known_after(items).allows_item(item)
  claim are_procedures_of(later, items + [item])
}

proof fn the_floor_has_it_all(frame: Frame, known: Known, names: [Name], floor: [(Text, Value)]) {
  require frame.fits(known), known.has_coffee_in(names), floor.size == names.size
  require every at, name in names { frame.values.get(name.text) == floor[at].1 }
  claim every id: LotId { times_on_floor(floor, id) == frame.count_of(known, id) }

  if names.last() is some(last) {
    // Handing over the names one at a time leaves nothing held.
    handing_over_takes_it(frame, known, last.text)
    the_floor_has_it_all(
      frame,
      known.handing_over(last.text),
      names[..names.size - 1],
      floor[..floor.size - 1],
    )
  }
}
