// Parses files into a program. README.md describes the language.
import time { Date }
import ./calendar { Calendar }
import ./lexer { Token, tokenize }
import ./mix { Grams }
import ./operations { Type }
import ./quantity { Percent, Unit }
import ./silo { SiloKind }
import ./source { Mistake, Position, Source, mistake }
import ./syntax {
  Call, Day, Expression, Item, Literal, LotDeclaration, Name, Procedure, Statement, Target,
}

const declarations: List<Text> = ["certifications", "grades", "lot", "procedure", "silo"]

const keywords: List<Text> =
  declarations + ["certified", "else", "graded", "if", "repeat", "require", "return"]

const comparisons: List<Text> = ["<", "<=", ">", ">=", "==", "!="]

// The files are one program, in the order given.
pub fn parse(sources: [Source]) -> List<Item> {
  var items = List<Item>(), calendar = Calendar()
  for file, source in sources {
    var parser = Parser { tokens: tokenize(file, source.text) }
    while parser.peek().kind is not :file_end {
      Line { at, item, holding } = parser.line()
      calendar.admit(item, at)
      items.push(item)
      if holding is some(fill) { items.push(:statement(fill)) }
    }
  }

  items
}

// A line at the top of a file, with any others that it runs on into.
type Line {
  at: Position,
  item: Item,

  // The `fill` that a silo's `holding` is short for. It's written as part of a declaration, so the
  // calendar doesn't count it as a statement, and it may stand above the first day.
  holding: Statement?,
}

type Parser { tokens: List<Token>, next: Size = 0 }

fn Parser.peek(self) -> read Token { @tokens[@next] }

fn Parser.unexpected(self, wanted: Str) -> Mistake {
  token = @peek()
  found = match token.kind {
    :word | :number | :symbol => "`{token.text}`"
    :quoted => "a text"
    :line_end => "the end of the line"
    :file_end => "the end of the file"
  }

  mistake(token.at, "expected {wanted}, but found {found}")
}

fn Parser.sees(self, spelling: Str, ahead: Size = 0) -> Bool {
  @tokens.get(@next + ahead) is some(token)
    and token.kind is :word | :symbol
    and token.text == spelling
}

fn Parser.eat(edit self, spelling: Str) -> Bool {
  if not @sees(spelling) { return false }
  @next += 1
  true
}

// Eats a keyword that may also begin the next line.
fn Parser.eat_clause(edit self, keyword: Str) -> Bool {
  if @peek().kind is :line_end and @sees(keyword, ahead: 1) { @next += 1 }
  @eat(keyword)
}

fn Parser.need(edit self, spelling: Str) {
  if not @eat(spelling) { fail @unexpected("`{spelling}`") }
}

fn Parser.skip_line_end(edit self) {
  if @peek().kind is :line_end { @next += 1 }
}

fn Parser.expect_line_end(edit self) {
  if @peek().kind is :file_end { return }
  if @peek().kind is not :line_end { fail @unexpected("the end of the line") }
  @next += 1
}

fn Parser.take_token(edit self, kind: lexer.TokenKind, wanted: Str) -> Token {
  if @peek().kind != kind { fail @unexpected(wanted) }
  @next += 1
  @tokens[@next - 1]
}

fn Parser.name(edit self) -> Name {
  token = @take_token(:word, "a name")
  if keywords.has(token.text) {
    fail mistake(token.at, "`{token.text}` is a keyword, and can't be used here")
  }

  if token.text == "_" {
    fail mistake(token.at, "`_` isn't a name, and can only stand to the left of `=`")
  }

  Name { text: token.text, at: token.at }
}

fn Parser.names(edit self) -> List<Name> {
  var names: List<Name> = [@name()]
  while @eat(",") { names.push(@name()) }
  names
}

fn Parser.line(edit self) -> Line {
  at = @peek().at
  item = @item() catch TooDeep(_) { fail mistake(@peek().at, "this is nested too deeply") }
  holding = if item is :silo(name, _) { @holding(name) } else { none }
  @expect_line_end()
  Line { at, item, holding }
}

fn Parser.item(edit self) -> Item {
  if @eat("grades") { return :grades(@names()) }
  if @eat("certifications") { return :certifications(@names()) }
  if @eat("lot") { return :lot(@lot()) }
  if @eat("silo") { return @silo() }
  if @eat("procedure") { return :procedure(@procedure()) }
  if @sees_day() { return :day(@day()) }
  :statement(@statement())
}

// `day` isn't a keyword, since programs use it as a name. No statement has a number after a name.
fn Parser.sees_day(self) -> Bool { @sees("day") and @tokens[@next + 1].kind is :number }

// The lexer takes a date for a subtraction, so this joins the tokens that touch each other.
fn Parser.day(edit self) -> Day {
  @need("day")
  at = @peek().at
  var written = ""
  while (@peek().kind is :number or @sees("-")) and @peek().at.offset == at.offset + written.size {
    written.add(@peek().text)
    @next += 1
  }

  date = Date.parse(written) else fail mistake(at, "this isn't a real date, written YYYY-MM-DD")
  Day { date, at }
}

fn Parser.lot(edit self) -> LotDeclaration {
  name = @name()
  @need(":")
  weight = @weight()
  @need("from")
  producer = @take_token(:quoted, "the producer's name in quotes").text
  certifications = if @eat_clause("certified") { @names() } else { List<Name>() }

  var percents = List<Percent>(), grade_names = List<Name>()
  var has_more = @eat_clause("graded")
  while has_more {
    percents.push(@percent())
    grade_names.push(@name())
    has_more = @eat(",")
  }

  (parts, ungraded) = quantity.portions(percents, weight)
    else fail mistake(name.at, "the grades of `{name.text}` add up to more than 100%")
  grades = List.filled_by(parts.size, at => (grade_names[at], parts[at]))
  LotDeclaration { name, weight, producer, certifications, grades, ungraded }
}

fn Parser.silo(edit self) -> Item {
  name = @name()
  @need(":")
  kind =
    SiloKind.all.first_where(kind => @sees(kind.name)) else fail @unexpected("`mixing` or `fifo`")
  @next += 1
  :silo(name, kind)
}

fn Parser.holding(edit self, silo: Name) -> Statement? {
  callee = Name { text: "fill", at: @peek().at }
  if not @eat("holding") { return none }
  arguments = ([silo] + @names()).map(argument => Expression.name(argument))
  :assign([], :call(Call { callee, arguments }))
}

fn Parser.procedure(edit self) -> Procedure {
  name = @name()
  var parameters = List<(Name, Type)>(), results = List<Type>(), returned = List<Expression>()
  @need("(")
  while not @eat(")") {
    parameter = @name()
    @need(":")
    parameters.push((parameter, @type()))
    if not @sees(")") and not @eat(",") { fail @unexpected("`,` or `)`") }
  }

  if @eat("->") {
    results.push(@type())
    while @eat(",") { results.push(@type()) }
  }

  @need("\{")
  body = @statements(until: ["return", "}"])
  end = @peek().at
  if @eat("return") {
    returned.push(@expression())
    while @eat(",") { returned.push(@expression()) }
    @skip_line_end()
  }

  @need("}")
  Procedure { name, parameters, results, body, returned, end }
}

fn Parser.type(edit self) -> Type {
  type = Type.all.first_where(type => @sees(type.name))
    else fail @unexpected("a type ({Type.all.map(type => type.name).join(", ")})")
  @next += 1
  type
}

fn Parser.statements(edit self, until: [Str]) -> List<Statement> {
  var statements = List<Statement>()
  @skip_line_end()
  while not until.any(spelling => @sees(spelling)) {
    if @peek().kind is :file_end { fail @unexpected("`}`") }
    statements.push(@statement())
    if not @sees("}") { @expect_line_end() }
  }

  statements
}

fn Parser.block(edit self) -> List<Statement> {
  @need("\{")
  statements = @statements(until: ["}"])
  @need("}")
  statements
}

fn Parser.choice(edit self) -> Statement {
  condition = @expression()
  if_so = @block()
  if not @eat_clause("else") { return :choice(condition, if_so, []) }
  if @sees("if") { return :choice(condition, if_so, [@statement()]) }
  :choice(condition, if_so, @block())
}

fn Parser.statement(edit self) -> Statement {
  max_depth 200

  at = @peek().at
  if @sees("return") {
    fail mistake(at, "`return` can only be the last line of a procedure")
  }

  if declarations.any(keyword => @sees(keyword)) {
    fail mistake(at, "`{@peek().text}` begins a declaration, which can't be inside braces")
  }

  if @sees_day() { fail mistake(at, "a day can't start inside braces") }
  if @eat("if") { return @choice() }
  if @eat("repeat") { return :repeat(@expression(), @block()) }
  if @eat("require") { return :requirement(@expression()) }
  if @sees("(", ahead: 1) { return :assign([], @expression()) }

  var targets: List<Target> = [@target()]
  while @eat(",") { targets.push(@target()) }
  @need("=")
  :assign(targets, @expression())
}

fn Parser.target(edit self) -> Target {
  at = @peek().at
  if @eat("_") { :blank(at) } else { :name(@name()) }
}

fn Parser.expression(edit self) -> Expression {
  left = @sum(@operand())
  if not comparisons.any(symbol => @sees(symbol)) { return left }
  callee = @operator()
  :call(Call { callee, arguments: [left, @sum(@operand())] })
}

// Each term makes the tree deeper, so this recurses in order to count toward the limit.
fn Parser.sum(edit self, take left: Expression) -> Expression {
  max_depth 200

  if not @sees("+") and not @sees("-") { return left }
  callee = @operator()
  @sum(:call(Call { callee, arguments: [left, @operand()] }))
}

fn Parser.operator(edit self) -> Name {
  token = @take_token(:symbol, "an operator")
  Name { text: token.text, at: token.at }
}

fn Parser.operand(edit self) -> Expression {
  max_depth 200

  if @eat("(") {
    inner = @expression()
    @need(")")
    return inner
  }

  at = @peek().at
  match @peek().kind {
    :number => :literal(@quantity(), at)
    :quoted => :literal(:text(@take_token(:quoted, "a text").text), at)
    :word => {
      name = @name()
      if not @eat("(") { return :name(name) }

      var arguments = List<Expression>()
      while not @eat(")") {
        arguments.push(@expression())
        if not @sees(")") and not @eat(",") { fail @unexpected("`,` or `)`") }
      }

      :call(Call { callee: name, arguments })
    }
    :symbol | :line_end | :file_end => fail @unexpected("a value")
  }
}

fn Parser.quantity(edit self) -> Literal {
  if @sees("%", ahead: 1) { return :percent(@percent()) }
  if @tokens[@next + 1].kind is :word { return :weight(@weight()) }

  number = @take_token(:number, "a number")
  :count(quantity.read_count(number.text) catch e { fail mistake(number.at, e.message) })
}

fn Parser.weight(edit self) -> Grams {
  number = @take_token(:number, "a weight, such as `60 kg`")
  unit = Unit.all.first_where(unit => @sees(unit.name)) else fail @unexpected("`g`, `kg` or `t`")
  @next += 1
  quantity.read_weight(number.text, unit) catch e { fail mistake(number.at, e.message) }
}

fn Parser.percent(edit self) -> Percent {
  number = @take_token(:number, "a percentage, such as `4%`")
  @need("%")
  quantity.read_percent(number.text) catch e { fail mistake(number.at, e.message) }
}
