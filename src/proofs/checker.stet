// How the checker's state stands for what the rules of ownership know.
part of checker

spec fn Checker.continues(self, earlier: Checker) -> Bool {
  @scope.continues(earlier.scope) and identical(@procedures, earlier.procedures)
}

spec fn Checker.knows(self, known: Known) -> Bool {
  (every name: Text { @scope.usable(name) == known.types.get(name) })
    and are_signatures_of(@procedures, known.above)
}

spec fn are_signatures_of(signatures: Map<Text, Signature>, items: [Item]) -> Bool {
  opaque

  every name: Text {
    if ownership.procedure_in(items, name) is some(procedure) {
      signatures.get(name) is some(signature) and is_signature_of(signature, procedure)
    } else {
      not signatures.has(name)
    }
  }
}

spec fn is_signature_of(signature: Signature, procedure: Procedure) -> Bool {
  signature.consumes
    and not signature.repeats_last
    and signature.results == procedure.results
    and signature.parameters.size == procedure.parameters.size
    and every at, accepted in signature.parameters { accepted == [procedure.parameters[at].1] }
}
