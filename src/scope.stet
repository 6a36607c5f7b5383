// The names that the checker knows, and which of them still hold coffee.
import ./operations { Type }
import ./source { Position, mistake }
import ./syntax { Name }

pub data Binding {
  name: Name,
  type: Type,
  is_for_good: Bool = false,  // true of a declared lot, whose name no later day can give again
  consumed_at: Position? = none,
}

pub fn Binding.holds_coffee(self) -> Bool { @type.is_coffee and @consumed_at is none }

// Silos, grades and certifications are declared for the whole warehouse. Coffee is always local.
pub type Scope {
  declared: Map<Text, Binding> = Map(),
  locals: Map<Text, Binding> = Map(),
  consumed: List<Name> = [],
}
  claim every _, binding in @declared { not binding.type.is_coffee and binding.consumed_at is none }
  claim every text, binding in @locals {
    binding.name.text == text
      and not @declared.has(text)
      and (binding.type.is_coffee or (binding.consumed_at is none and not binding.is_for_good))
  }

// The name's type, unless it hasn't been given or has been consumed.
pub spec fn Scope.usable(self, text: Text) -> Type? {
  binding = try (@locals.get(text) else @declared.get(text))
  if binding.consumed_at is none { binding.type } else { none }
}

pub spec fn Scope.is_declared(self, text: Text) -> Bool { @declared.has(text) }

// Whether this is the earlier scope, after giving some names and consuming some.
pub spec fn Scope.continues(self, earlier: Scope) -> Bool {
  identical(@declared, earlier.declared)
    and earlier.consumed.is_prefix_of(@consumed)
    and earlier.locals.size <= @locals.size
    and (every at in 0..earlier.locals.size { @locals.key_at(at) == earlier.locals.key_at(at) })
    and every text, was in earlier.locals {
      @locals.get(text) is some(now)
        and now.name == was.name
        and now.type == was.type
        and now.is_for_good == was.is_for_good
        and if @has_consumed(text, earlier.consumed.size) {
          was.holds_coffee() and not now.holds_coffee()
        } else {
          now == was
        }
    }
}

spec fn Scope.has_consumed(self, text: Text, since: Int) -> Bool {
  any at in since..@consumed.size { at >= 0 and @consumed[at].text == text }
}

pub proof fn still_continues(first: Scope, second: Scope, third: Scope) {
  about second.continues(first), third.continues(second)

  require second.continues(first), third.continues(second)

  claim third.continues(first)
}

pub fn Scope.new() -> Scope {
  claim every text: Text { result.usable(text) is none and not result.is_declared(text) }

  Scope {}
}

// A procedure sees what has been declared, but no coffee except what it's given.
pub fn Scope.for_procedure(self) -> Scope {
  claim every text: Text {
    result.usable(text) == if @is_declared(text) { @usable(text) } else { none }
  }

  Scope { declared: @declared }
}

// Whether this is the earlier scope with one more name, which stood for nothing there.
pub spec fn Scope.has_added(self, name: Text, type: Type, earlier: Scope) -> Bool {
  earlier.usable(name) is none and every text: Text {
    @usable(text) == if text == name { type } else { earlier.usable(text) }
  }
}

pub fn Scope.declare(edit self, name: Name, type: Type) {
  require not type.is_coffee
  claim if succeeds { @has_added(name.text, type, old self) }
  claim every text: Text {
    @is_declared(text) == ((old self).is_declared(text) or (succeeds and text == name.text))
  }

  @refuse_if_taken(name)
  @declared[name.text] = Binding { name, type }
}

pub fn Scope.bind(edit self, name: Name, type: Type, is_for_good: Bool = false) {
  require type.is_coffee or not is_for_good
  claim if succeeds {
    @has_added(name.text, type, old self) and @continues(old self)
  }

  @refuse_if_taken(name)
  @locals[name.text] = Binding { name, type, is_for_good }
}

// Frees the names that were given with `=`, except those that still hold coffee.
pub fn Scope.end_day(edit self) {
  claim every text: Text {
    @is_declared(text) == (old self).is_declared(text)
      and @usable(text)
        == if (old self).usable(text) is some(type) and (type.is_coffee or @is_declared(text)) {
          type
        } else {
          none
        }
  }

  @locals.retain((_, binding) => binding.is_for_good or binding.holds_coffee())
}

// Not even a consumed lot's name is free until its block or its day ends.
fn Scope.refuse_if_taken(self, name: Name) {
  earlier = @locals.get(name.text) else @declared.get(name.text) else return
  fail mistake(name.at, "the name `{name.text}` is taken")
    .noting(earlier.name.at, "it was given here")
}

// Returns the name's type, without consuming it.
pub fn Scope.look_at(self, name: Name) -> Type {
  claim if @usable(name.text) is some(type) { succeeds and result == type } else { fails }

  binding = @locals.get(name.text)
    else @declared.get(name.text)
    else fail mistake(name.at, "nothing here is called `{name.text}`")
  if binding.consumed_at is some(at) {
    fail mistake(name.at, "`{name.text}` has been consumed, and can't be used again")
      .noting(at, "it was consumed here")
  }

  binding.type
}

// Returns the name's type, and consumes it if it's coffee.
pub fn Scope.hand_over(edit self, name: Name) -> Type {
  claim if (old self).usable(name.text) is some(type) { succeeds and result == type } else { fails }
  claim @continues(old self)
  claim if succeeds {
    every text: Text {
      @usable(text)
        == if text == name.text and result.is_coffee { none } else { (old self).usable(text) }
    }
  }

  type = @look_at(name)
  if type.is_coffee {
    @locals[name.text].consumed_at = name.at
    @consumed.push(name)
  }

  type
}

// The names that still hold coffee, in the order they were given.
pub fn Scope.unconsumed(self) -> List<Name> {
  claim every text: Text {
    result.count(name => name.text == text)
      == if @usable(text) is some(type) and type.is_coffee { 1 } else { 0 }
  }

  @locals.filter_map((_, binding) => if binding.holds_coffee() { binding.name } else { none })
}

// How far a scope had got when a block began.
pub type Mark { locals: Size, consumed: Size, pub readonly scope: ProofOnly<Scope> }
  claim @locals == @scope.locals.size and @consumed == @scope.consumed.size

// What a block did: the names from outside it that it consumed, and the names that it gave.
pub data Effect { consumed: Map<Text, Name>, bound: Map<Text, Binding> }

// Whether the binding is still usable after its own block, and one like it is after this block.
pub fn Effect.also_leaves(self, binding: Binding) -> Bool {
  twin = @bound.get(binding.name.text) else return false
  twin.type == binding.type and twin.consumed_at is none and binding.consumed_at is none
}

// Whether it could have happened to a name that stood for this before the block.
pub spec fn Effect.fits(self, text: Text, before: Type?) -> Bool {
  (if @consumed.get(text) is some(name) {
    name.text == text and before is some(type) and type.is_coffee
  } else {
    true
  })
    and if @bound.get(text) is some(binding) {
      binding.name.text == text
        and before is none
        and (binding.type.is_coffee or binding.consumed_at is none)
    } else {
      true
    }
}

// What the name stands for after the block, given what it stood for before.
pub spec fn Effect.leaves(self, text: Text, before: Type?) -> Type? {
  if @consumed.has(text) { return none }
  binding = @bound.get(text) else return before
  if binding.consumed_at is none { binding.type } else { none }
}

pub fn Scope.mark(self) -> Mark {
  claim identical(result.scope, self)

  Mark { locals: @locals.size, consumed: @consumed.size, scope: proof_only(self) }
}

// Undoes everything since the mark, and returns what that was.
pub fn Scope.rewind(edit self, mark: Mark) -> Effect {
  proved require @continues(mark.scope)
  claim @continues(mark.scope) and every text: Text { @usable(text) == mark.scope.usable(text) }

  // The effect has just what the block changed.
  claim every text: Text {
    result.fits(text, mark.scope.usable(text))
      and (old self).usable(text) == result.leaves(text, mark.scope.usable(text))
  }

  var effect = Effect { consumed: Map(), bound: Map() }
  for at in mark.locals..@locals.size {
    invariant every text: Text {
      effect.bound.get(text)
        == if @locals.position(text) is some(place) and mark.locals <= place < at {
          @locals.get(text)
        } else {
          none
        }
    }

    effect.bound[@locals.key_at(at)] = @locals.value_at(at)
  }

  prove every text: Text {
    effect.bound.get(text) == if mark.scope.locals.has(text) { none } else { @locals.get(text) }
  }

  for name, _ in effect.bound {
    invariant mark.locals <= @locals.size
    invariant every at in 0..mark.locals { @locals.key_at(at) == mark.scope.locals.key_at(at) }
    invariant every text: Text {
      @locals.get(text)
        == if effect.bound.has(text) and not _rest.has(text) {
          none
        } else {
          (old @locals).get(text)
        }
    }

    @locals.swap_remove(name)
  }

  for done, name in @consumed.split_off(mark.consumed) {
    invariant mark.locals <= @locals.size
    invariant every at in 0..mark.locals { @locals.key_at(at) == mark.scope.locals.key_at(at) }
    invariant every text, each in effect.consumed { each.text == text }
    invariant every text: Text {
      effect.consumed.has(text)
        == (mark.scope.locals.has(text)
          and any at in mark.consumed..mark.consumed + done { (old @consumed)[at].text == text })
    }

    invariant every text: Text {
      @locals.get(text)
        == if effect.consumed.has(text) or not mark.scope.locals.has(text) {
          mark.scope.locals.get(text)
        } else {
          (old @locals).get(text)
        }
    }

    edit binding = @locals.get(name.text) else continue
    binding.consumed_at = none
    effect.consumed[name.text] = name
  }

  effect
}
