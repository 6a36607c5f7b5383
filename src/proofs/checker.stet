// How the checker's state stands for what the rules of ownership know.
part of checker

spec fn Checker.continues(self, earlier: Checker) -> Bool {
  @scope.continues(earlier.scope) and identical(@procedures, earlier.procedures)
}

spec fn Checker.knows(self, known: Known) -> Bool {
  (every name: Text { @scope.usable(name) == known.types.get(name) })
    and are_signatures_of(@procedures, known.above)
}

spec fn Checker.knows_outermost(self, known: Known) -> Bool {
  @knows(known) and every name: Text {
    @scope.is_declared(name) == known.above.any(item => ownership.declares(item, name))
  }
}

spec fn are_signatures_of(signatures: Map<Text, Signature>, items: [Item]) -> Bool {
  opaque

  every name: Text {
    if ownership.procedure_in(items, name) is some(procedure) {
      signatures.get(name) is some(signature) and is_signature_of(signature, procedure)
    } else {
      not signatures.has(name)
    }
  }
}

spec fn is_signature_of(signature: Signature, procedure: Procedure) -> Bool {
  signature.consumes
    and not signature.repeats_last
    and signature.results == procedure.results
    and signature.parameters.size == procedure.parameters.size
    and every at, accepted in signature.parameters { accepted == [procedure.parameters[at].1] }
}

proof fn one_more_signature(
  earlier: Map<Text, Signature>,
  later: Map<Text, Signature>,
  items: [Item],
  procedure: Procedure,
) {
  require are_signatures_of(earlier, items), not earlier.has(procedure.name.text)
  require later.get(procedure.name.text) is some(signature)
    and is_signature_of(signature, procedure)
  require every name: Text {
    name == procedure.name.text or later.get(name) == earlier.get(name)
  }

  claim ownership.procedure_in(items, procedure.name.text) is none
  claim are_signatures_of(later, items + [:procedure(procedure)])
}

spec fn Checker.has_given(self, known: Known, names: [(Name, Type)], count: Int) -> Bool {
  count <= names.size
    and @knows(known.giving(names, count))
    and every at in 0..count { not known.giving(names, at).types.has(names[at].0.text) }
}

spec fn leads_to(effect: Effect, start: Known, end: Known) -> Bool {
  every name: Text {
    end.types.get(name) == effect.leaves(name, start.types.get(name))
  }
}

spec fn left_by_both(first: Effect, second: Effect, name: Text, before: Type?) -> Type? {
  if first.leaves(name, before) == second.leaves(name, before) {
    first.leaves(name, before)
  } else {
    none
  }
}

spec fn fits(effect: Effect, scope: Scope) -> Bool {
  every name: Text { effect.fits(name, scope.usable(name)) }
}

spec fn are_matched(first: Effect, second: Effect, name: Text, before: Type?) -> Bool {
  (one, other) = (first.leaves(name, before), second.leaves(name, before))
  one == other or not ((one?.is_coffee else false) or (other?.is_coffee else false))
}
