// The names that the checker knows, and which of them still hold coffee.
import ./operations { Type }
import ./source { Position, mistake }
import ./syntax { Name }

pub data Binding { name: Name, type: Type, consumed_at: Position? = none }

pub fn Binding.holds_coffee(self) -> Bool { @type.is_coffee and @consumed_at is none }

// Silos, grades and certifications are declared for the whole warehouse. Coffee is always local.
pub type Scope {
  declared: Map<Text, Binding> = Map(),
  locals: Map<Text, Binding> = Map(),
  consumed: List<Name> = [],
}

pub fn Scope.new() -> Scope { Scope {} }

// A procedure sees what has been declared, but no coffee except what it's given.
pub fn Scope.for_procedure(self) -> Scope { Scope { declared: @declared } }

pub fn Scope.declare(edit self, name: Name, type: Type) {
  require not type.is_coffee

  @refuse_if_taken(name)
  @declared[name.text] = Binding { name, type }
}

pub fn Scope.bind(edit self, name: Name, type: Type) {
  @refuse_if_taken(name)
  @locals[name.text] = Binding { name, type }
}

// Not even a consumed lot's name is free, so that a name means one thing in a recall.
fn Scope.refuse_if_taken(self, name: Name) {
  earlier = @locals.get(name.text) else @declared.get(name.text) else return
  fail mistake(name.at, "the name `{name.text}` is taken")
    .noting(earlier.name.at, "it was given here")
}

// Returns the name's type, without consuming it.
pub fn Scope.look_at(self, name: Name) -> Type {
  binding = @locals.get(name.text)
    else @declared.get(name.text)
    else fail mistake(name.at, "nothing here is called `{name.text}`")
  if binding.consumed_at is some(at) {
    fail mistake(name.at, "`{name.text}` has been consumed, and can't be used again")
      .noting(at, "it was consumed here")
  }

  binding.type
}

// Returns the name's type, and consumes it if it's coffee.
pub fn Scope.hand_over(edit self, name: Name) -> Type {
  type = @look_at(name)
  if type.is_coffee {
    @locals[name.text].consumed_at = name.at
    @consumed.push(name)
  }

  type
}

// The names that still hold coffee, in the order they were given.
pub fn Scope.unconsumed(self) -> List<Name> {
  @locals.filter_map((_, binding) => if binding.holds_coffee() { binding.name } else { none })
}

// How far a scope had got when a block began.
pub type Mark { locals: Size, consumed: Size }

// What a block did: the names from outside it that it consumed, and the names that it gave.
pub data Effect { consumed: Map<Text, Name>, bound: Map<Text, Binding> }

// Whether the binding is still usable after its own block, and one like it is after this block.
pub fn Effect.also_leaves(self, binding: Binding) -> Bool {
  twin = @bound.get(binding.name.text) else return false
  twin.type == binding.type and twin.consumed_at is none and binding.consumed_at is none
}

pub fn Scope.mark(self) -> Mark { Mark { locals: @locals.size, consumed: @consumed.size } }

// Undoes everything since the mark, and returns what that was.
pub fn Scope.rewind(edit self, mark: Mark) -> Effect {
  var effect = Effect { consumed: Map(), bound: Map() }
  for at in mark.locals..@locals.size { effect.bound[@locals.key_at(at)] = @locals.value_at(at) }
  for name, _ in effect.bound { @locals.swap_remove(name) }

  for name in @consumed.split_off(mark.consumed) {
    edit binding = @locals.get(name.text) else continue
    binding.consumed_at = none
    effect.consumed[name.text] = name
  }

  effect
}
