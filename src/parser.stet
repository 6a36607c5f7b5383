// Parses files into a program. README.md describes the language.
import time { Date }
import ./lexer { Token, tokenize }
import ./mix { Grams }
import ./operations { Type }
import ./quantity { Percent, Unit }
import ./silo { SiloKind }
import ./source { Mistake, Position, Source, mistake }
import ./syntax {
  Call, Day, Expression, Item, Literal, LotDeclaration, Name, Procedure, Statement, Target,
}

const declarations: List<Text> = ["certifications", "grades", "lot", "procedure", "silo"]

const keywords: List<Text> =
  declarations + ["certified", "else", "graded", "if", "repeat", "require", "return"]

const comparisons: List<Text> = ["<", "<=", ">", ">=", "==", "!="]

// The files are one program, in the order given.
pub fn parse(sources: [Source]) -> List<Item> {
  var items = List<Item>(), calendar = Calendar {}
  for file, source in sources {
    var parser = Parser { tokens: tokenize(file, source.text) }
    calendar.first_addition = none
    while parser.peek().kind is not :file_end {
      at = parser.peek().at
      line = parser.items() catch TooDeep(_) {
        fail mistake(parser.peek().at, "this is nested too deeply")
      }

      parser.expect_line_end()
      calendar.admit(line[0], at)
      items.append(line)
    }
  }

  items
}

// What decides whether a day may start here.
type Calendar {
  today: Day? = none,
  first_statement: Position? = none,
  first_addition: Position? = none,  // this file's first line that adds to an earlier file's day
}

// `item` is the first of its line, so the `fill` that `holding` stands for isn't a statement here.
fn Calendar.admit(edit self, item: Item, at: Position) {
  if item is :statement(_) and @first_statement is none { @first_statement = at }
  if @first_addition is none and belongs_to_a_day(item) {
    if @today is some(today) and today.at.file != at.file { @first_addition = at }
  }

  :day(day) = item else return
  if @today is some(previous) {
    if @first_addition is some(line) {
      fail mistake(line, "this would be booked on {previous.date}, so move it below the `day` line")
        .noting(day.at, "this file's first day starts here")
    }

    if day.date <= previous.date {
      fail mistake(day.at, "{day.date} isn't later than the day before it, {previous.date}")
        .noting(previous.at, "that day starts here")
    }
  } else if @first_statement is some(statement) {
    fail mistake(statement, "only declarations may stand above the first day")
      .noting(day.at, "the first day starts here")
  }

  @today = day
}

// Whether the item is part of the day in progress, and so could change that day's report.
fn belongs_to_a_day(item: Item) -> Bool {
  match item {
    :lot(_) | :silo(_, _) | :statement(_) => true
    :grades(_) | :certifications(_) | :procedure(_) | :day(_) => false
  }
}

type Parser { tokens: List<Token>, next: Size = 0 }

fn Parser.peek(self) -> read Token { @tokens[@next] }

fn Parser.unexpected(self, wanted: Str) -> Mistake {
  token = @peek()
  found = match token.kind {
    :word | :number | :symbol => "`{token.text}`"
    :quoted => "a text"
    :line_end => "the end of the line"
    :file_end => "the end of the file"
  }

  mistake(token.at, "expected {wanted}, but found {found}")
}

fn Parser.sees(self, spelling: Str, ahead: Size = 0) -> Bool {
  @tokens.get(@next + ahead) is some(token)
    and token.kind is :word | :symbol
    and token.text == spelling
}

fn Parser.eat(edit self, spelling: Str) -> Bool {
  if not @sees(spelling) { return false }
  @next += 1
  true
}

// Eats a keyword that may also begin the next line.
fn Parser.eat_clause(edit self, keyword: Str) -> Bool {
  if @peek().kind is :line_end and @sees(keyword, ahead: 1) { @next += 1 }
  @eat(keyword)
}

fn Parser.need(edit self, spelling: Str) {
  if not @eat(spelling) { fail @unexpected("`{spelling}`") }
}

fn Parser.skip_line_end(edit self) {
  if @peek().kind is :line_end { @next += 1 }
}

fn Parser.expect_line_end(edit self) {
  if @peek().kind is :file_end { return }
  if @peek().kind is not :line_end { fail @unexpected("the end of the line") }
  @next += 1
}

fn Parser.take_token(edit self, kind: lexer.TokenKind, wanted: Str) -> Token {
  if @peek().kind != kind { fail @unexpected(wanted) }
  @next += 1
  @tokens[@next - 1]
}

fn Parser.name(edit self) -> Name {
  token = @take_token(:word, "a name")
  if keywords.has(token.text) {
    fail mistake(token.at, "`{token.text}` is a keyword, and can't be used here")
  }

  if token.text == "_" {
    fail mistake(token.at, "`_` isn't a name, and can only stand to the left of `=`")
  }

  Name { text: token.text, at: token.at }
}

fn Parser.names(edit self) -> List<Name> {
  var names: List<Name> = [@name()]
  while @eat(",") { names.push(@name()) }
  names
}

fn Parser.items(edit self) -> List<Item> {
  if @eat("grades") { return [:grades(@names())] }
  if @eat("certifications") { return [:certifications(@names())] }
  if @eat("lot") { return [:lot(@lot())] }
  if @eat("silo") { return @silo() }
  if @eat("procedure") { return [:procedure(@procedure())] }
  if @sees_day() { return [:day(@day())] }
  [:statement(@statement())]
}

// `day` isn't a keyword, since programs use it as a name. No statement has a number after a name.
fn Parser.sees_day(self) -> Bool { @sees("day") and @tokens[@next + 1].kind is :number }

// The lexer takes a date for a subtraction, so this joins the tokens that touch each other.
fn Parser.day(edit self) -> Day {
  @need("day")
  at = @peek().at
  var written = ""
  while (@peek().kind is :number or @sees("-")) and @peek().at.offset == at.offset + written.size {
    written.add(@peek().text)
    @next += 1
  }

  date = Date.parse(written) else fail mistake(at, "this isn't a real date, written YYYY-MM-DD")
  Day { date, at }
}

fn Parser.lot(edit self) -> LotDeclaration {
  name = @name()
  @need(":")
  weight = @weight()
  @need("from")
  producer = @take_token(:quoted, "the producer's name in quotes").text
  certifications = if @eat_clause("certified") { @names() } else { List<Name>() }

  var percents = List<Percent>(), grade_names = List<Name>()
  var has_more = @eat_clause("graded")
  while has_more {
    percents.push(@percent())
    grade_names.push(@name())
    has_more = @eat(",")
  }

  (parts, ungraded) = quantity.portions(percents, weight)
    else fail mistake(name.at, "the grades of `{name.text}` add up to more than 100%")
  grades = List.filled_by(parts.size, at => (grade_names[at], parts[at]))
  LotDeclaration { name, weight, producer, certifications, grades, ungraded }
}

// `holding` is short for a `fill` on the next line.
fn Parser.silo(edit self) -> List<Item> {
  name = @name()
  @need(":")
  kind =
    SiloKind.all.first_where(kind => @sees(kind.name)) else fail @unexpected("`mixing` or `fifo`")
  @next += 1

  callee = Name { text: "fill", at: @peek().at }
  if not @eat("holding") { return [:silo(name, kind)] }
  arguments = ([name] + @names()).map(argument => Expression.name(argument))
  [:silo(name, kind), :statement(:assign([], :call(Call { callee, arguments })))]
}

fn Parser.procedure(edit self) -> Procedure {
  name = @name()
  var parameters = List<(Name, Type)>(), results = List<Type>(), returned = List<Expression>()
  @need("(")
  while not @eat(")") {
    parameter = @name()
    @need(":")
    parameters.push((parameter, @type()))
    if not @sees(")") and not @eat(",") { fail @unexpected("`,` or `)`") }
  }

  if @eat("->") {
    results.push(@type())
    while @eat(",") { results.push(@type()) }
  }

  @need("\{")
  body = @statements(until: ["return", "}"])
  end = @peek().at
  if @eat("return") {
    returned.push(@expression())
    while @eat(",") { returned.push(@expression()) }
    @skip_line_end()
  }

  @need("}")
  Procedure { name, parameters, results, body, returned, end }
}

fn Parser.type(edit self) -> Type {
  type = Type.all.first_where(type => @sees(type.name))
    else fail @unexpected("a type ({Type.all.map(type => type.name).join(", ")})")
  @next += 1
  type
}

fn Parser.statements(edit self, until: [Str]) -> List<Statement> {
  var statements = List<Statement>()
  @skip_line_end()
  while not until.any(spelling => @sees(spelling)) {
    if @peek().kind is :file_end { fail @unexpected("`}`") }
    statements.push(@statement())
    if not @sees("}") { @expect_line_end() }
  }

  statements
}

fn Parser.block(edit self) -> List<Statement> {
  @need("\{")
  statements = @statements(until: ["}"])
  @need("}")
  statements
}

fn Parser.choice(edit self) -> Statement {
  condition = @expression()
  if_so = @block()
  if not @eat_clause("else") { return :choice(condition, if_so, []) }
  if @sees("if") { return :choice(condition, if_so, [@statement()]) }
  :choice(condition, if_so, @block())
}

fn Parser.statement(edit self) -> Statement {
  max_depth 200

  at = @peek().at
  if @sees("return") {
    fail mistake(at, "`return` can only be the last line of a procedure")
  }

  if declarations.any(keyword => @sees(keyword)) {
    fail mistake(at, "`{@peek().text}` begins a declaration, which can't be inside braces")
  }

  if @sees_day() { fail mistake(at, "a day can't start inside braces") }
  if @eat("if") { return @choice() }
  if @eat("repeat") { return :repeat(@expression(), @block()) }
  if @eat("require") { return :requirement(@expression()) }
  if @sees("(", ahead: 1) { return :assign([], @expression()) }

  var targets: List<Target> = [@target()]
  while @eat(",") { targets.push(@target()) }
  @need("=")
  :assign(targets, @expression())
}

fn Parser.target(edit self) -> Target {
  at = @peek().at
  if @eat("_") { :blank(at) } else { :name(@name()) }
}

fn Parser.expression(edit self) -> Expression {
  left = @sum(@operand())
  if not comparisons.any(symbol => @sees(symbol)) { return left }
  callee = @operator()
  :call(Call { callee, arguments: [left, @sum(@operand())] })
}

// Each term makes the tree deeper, so this recurses in order to count toward the limit.
fn Parser.sum(edit self, take left: Expression) -> Expression {
  max_depth 200

  if not @sees("+") and not @sees("-") { return left }
  callee = @operator()
  @sum(:call(Call { callee, arguments: [left, @operand()] }))
}

fn Parser.operator(edit self) -> Name {
  token = @take_token(:symbol, "an operator")
  Name { text: token.text, at: token.at }
}

fn Parser.operand(edit self) -> Expression {
  max_depth 200

  if @eat("(") {
    inner = @expression()
    @need(")")
    return inner
  }

  at = @peek().at
  match @peek().kind {
    :number => :literal(@quantity(), at)
    :quoted => :literal(:text(@take_token(:quoted, "a text").text), at)
    :word => {
      name = @name()
      if not @eat("(") { return :name(name) }

      var arguments = List<Expression>()
      while not @eat(")") {
        arguments.push(@expression())
        if not @sees(")") and not @eat(",") { fail @unexpected("`,` or `)`") }
      }

      :call(Call { callee: name, arguments })
    }
    :symbol | :line_end | :file_end => fail @unexpected("a value")
  }
}

fn Parser.quantity(edit self) -> Literal {
  if @sees("%", ahead: 1) { return :percent(@percent()) }
  if @tokens[@next + 1].kind is :word { return :weight(@weight()) }

  number = @take_token(:number, "a number")
  :count(quantity.read_count(number.text) catch e { fail mistake(number.at, e.message) })
}

fn Parser.weight(edit self) -> Grams {
  number = @take_token(:number, "a weight, such as `60 kg`")
  unit = Unit.all.first_where(unit => @sees(unit.name)) else fail @unexpected("`g`, `kg` or `t`")
  @next += 1
  quantity.read_weight(number.text, unit) catch e { fail mistake(number.at, e.message) }
}

fn Parser.percent(edit self) -> Percent {
  number = @take_token(:number, "a percentage, such as `4%`")
  @need("%")
  quantity.read_percent(number.text) catch e { fail mistake(number.at, e.message) }
}
