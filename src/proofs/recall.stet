// Why searching backward from a lot and forward from its origins find the same steps.
part of recall

proof fn one_step_further(id: LotId, earlier: LotId, parent: LotId, lots: [Lot]) {
  decreases id
  require id < lots.size, parent < earlier < lots.size, lots[earlier].parents.has(parent)
  claim if is_made_from(id, earlier, lots) { is_made_from(id, parent, lots) }

  prove every each in lots[id].parents {
    if each < id and is_made_from(each, earlier, lots) { is_made_from(each, parent, lots) }
  } by {
    one_step_further(each, earlier, parent, lots)
  }
}

proof fn marks_reach_back(marks: [Bool], id: LotId, earlier: LotId, lots: [Lot]) {
  decreases id
  require marks.size == lots.size, id < lots.size, earlier < lots.size
  require every each in 0..lots.size, parent in lots[each].parents {
    parent < each and if each == id or marks[each] { marks[parent] }
  }

  claim if is_made_from(id, earlier, lots) { marks[earlier] }

  prove every parent in lots[id].parents {
    if is_made_from(parent, earlier, lots) { marks[earlier] }
  } by {
    marks_reach_back(marks, parent, earlier, lots)
  }
}

proof fn touched_is_made_from(touched: [Bool], id: LotId, origin: LotId, lots: [Lot]) {
  decreases id
  require touched.size == lots.size, id < lots.size
  require every each in 0..lots.size, parent in lots[each].parents { parent < each }
  require every each, lot in lots {
    touched[each] == (each == origin or any parent in lot.parents { touched[parent] })
  }

  claim touched[id] == (id == origin or is_made_from(id, origin, lots))
  claim if is_made_from(id, origin, lots) { origin < id }

  prove every parent in lots[id].parents {
    touched[parent] == (parent == origin or is_made_from(parent, origin, lots))
      and if is_made_from(parent, origin, lots) { origin < parent }
  } by {
    touched_is_made_from(touched, parent, origin, lots)
  }
}
