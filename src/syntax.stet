// A program, as it's written.
import time { Date }
import ./mix { Grams }
import ./operations { Type }
import ./quantity { Percent }
import ./silo { SiloKind }
import ./source { Position }

pub data Name { text: Text, at: Position }

pub type Literal = weight(Grams) | percent(Percent) | count(Int) | text(Text)

pub fn Literal.type(self) -> Type {
  match self {
    :weight(_) => :weight
    :percent(_) => :percent
    :count(_) => :count
    :text(_) => :text
  }
}

// An operator is a call too, of the operation that's spelled like it.
pub data Call { callee: Name, arguments: List<Expression> }

pub type Expression = name(Name) | literal(Literal, Position) | call(Call)

pub fn Expression.at(self) -> Position {
  match self {
    :name(name) => name.at
    :literal(_, at) => at
    :call(call) => call.callee.at
  }
}

// What a result is given to. A blank is written `_`.
pub type Target = name(Name) | blank(Position)

pub type Statement =
  | assign(List<Target>, Expression)  // A call on a line of its own has no targets.
  | requirement(Expression)
  | choice(condition: Expression, if_so: List<Statement>, if_not: List<Statement>)
  | repeat(times: Expression, body: List<Statement>)

pub data LotDeclaration {
  name: Name,
  weight: Grams,
  producer: Text,
  certifications: List<Name>,
  grades: List<(Name, Grams)>,
  ungraded: Grams,
}

pub data Procedure {
  name: Name,
  parameters: List<(Name, Type)>,
  results: List<Type>,
  body: List<Statement>,
  returned: List<Expression>,
  end: Position,  // of its `return`, or else its closing brace
}

// The line that starts a day, which lasts until the next one.
pub data Day { date: Date, at: Position }

// What may be written at the top of a file.
pub type Item =
  | grades(List<Name>)
  | certifications(List<Name>)
  | lot(LotDeclaration)
  | silo(Name, SiloKind)
  | procedure(Procedure)
  | statement(Statement)
  | day(Day)
