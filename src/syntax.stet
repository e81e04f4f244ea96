// The language of commands, rules and expressions, and its parser. README.md describes it for
// users.
import json
import scan
import ./values { Value }

part named_tables

pub table Operator | symbol: Str {
  add              | "+"
  subtract         | "-"
  multiply         | "*"
  divide           | "/"
  remainder        | "%"
}

// A longer symbol comes before one that it starts with, as the parser tries them in order.
pub table Comparison | symbol: Str {
  equal              | "=="
  unequal            | "!="
  at_most            | "<="
  at_least           | ">="
  less               | "<"
  greater            | ">"
}

// A run of operators is a list and not a nest, so a long one can't exhaust the stack.
pub type Expression =
  | literal(Value)
  | field(Reference, name: Text)
  | exists(Reference, field: Text?)
  | arithmetic(first: Expression, rest: List<(Operator, Expression)>)
  | compare(left: Expression, Comparison, right: Expression)
  | negation(Expression)
  | conjunction(List<Expression>)
  | disjunction(List<Expression>)
  | aggregate(Aggregate, Selection, Expression)

pub type Aggregate = sum | min | max | all | any

// One record: `order[17]`, or a variable. Variables are numbered from the outermost.
pub type Reference = keyed(Address) | variable(Size)

pub data Address { table_name: Text, id: Expression }

// `o in order where …`, which binds the next variable to each record that passes.
pub data Selection { table_name: Text, filter: Expression }

pub type Command =
  | insert(Address, List<Assignment>)
  | put(Address, List<Assignment>)
  | update(Target, List<Assignment>)
  | delete(Target)
  | assume(Expression)

// Either way, the record that's being changed is the only variable.
pub type Target = one(Address) | selected(Selection)

pub data Assignment { field: Text, value: Expression }

// An editing command or an assumption, with the line that it was written as.
pub type Step { pub readonly text: Text, pub readonly command: Command }

// A step is saved as its text.
pub Step is StandIn {
  fn stand_in(self) -> Text { @text }

  fn from_stand_in(take text: Text) -> Step? {
    step_from(text, :saved) catch _ { return none }
  }
}

// What goes inside `all(…)`, with the line that it was written as. Each record that's selected has
// to pass the test, whose only outer variable is that record.
pub type Rule {
  pub readonly text: Text,
  pub readonly selection: Selection,
  pub readonly test: Expression,
}

// A rule is saved as its text too.
pub Rule is StandIn {
  fn stand_in(self) -> Text { @text }

  fn from_stand_in(take text: Text) -> Rule? {
    rule_from(text, :saved) catch _ { return none }
  }
}

pub data SyntaxError { message: Text, column: Int }

pub SyntaxError is Shown {
  fn text(self) -> Text { "column {@column}: {@message}" }
}

// A saved step or rule has to parse as it did when it was accepted, so a stricter check is only for
// new input.
type Origin = input | saved

pub fn parse_step(line: Str) -> Step { step_from(line, :input) }

fn step_from(line: Str, origin: Origin) -> Step {
  Step { text: line.trim(), command: parse_whole(line, origin, (edit parser) => parser.command()) }
}

pub fn parse_rule(line: Str) -> Rule { rule_from(line, :input) }

fn rule_from(line: Str, origin: Origin) -> Rule {
  parse_whole(line, origin, (edit parser) => {
    selection = parser.selection(parser.name("a variable"))
    parser.input.expect_token(":")
    Rule { text: line.trim(), selection, test: parser.expression() }
  })
}

pub fn parse_expression(text: Str) -> Expression {
  parse_whole(text, :input, (edit parser) => parser.expression())
}

fn parse_whole<T: Owned>(
  text: Str,
  origin: Origin,
  parse: fn(edit Parser) -> T fails scan.ParseError | TooDeep,
) -> T {
  var parser = Parser { input: scan.new(text, scan.Comments { line: "#" }), origin }
  {
    parsed = parse(edit parser)
    parser.input.expect_end()
    parsed
  } catch e {
    error = match e {
      scan.ParseError(found) => found
      TooDeep(_) => parser.input.error("this is nested too deeply")
    }

    fail SyntaxError { message: error.message, column: error.column }
  }
}

const digits = ascii_set("0123456789")
const name_bytes = ascii_set_where(c => c is 'a'..='z' | 'A'..='Z' | '0'..='9' | '_')
const keywords: List<Text> = ["and", "or", "not", "true", "false", "in", "where"]

type Parser { input: scan.Scanner, origin: Origin, variables: List<Text> = [] }

fn Parser.eat_keyword(edit self, keyword: Str) -> Bool { @input.eat_keyword(keyword, name_bytes) }

fn Parser.name(edit self, expected: Str) -> Text {
  _ = @input.skip_to_token()
  start = @input.offset()
  name = @input.eat_word(name_bytes)
  if name.is_empty() or name[0].is_digit() or keywords.any(keyword => keyword == name) {
    fail @input.error_at(start, "expected {expected}")
  }

  name
}

fn Parser.command(edit self) -> Command {
  if @eat_keyword("insert") {
    return :insert(@address(@name("a table's name")), @assignments())
  }

  if @eat_keyword("put") {
    return :put(@address(@name("a table's name")), @assignments())
  }

  if @eat_keyword("update") { return :update(@target(), @assignments()) }
  if @eat_keyword("delete") { return :delete(@target()) }
  if @eat_keyword("assume") { return :assume(@expression()) }
  fail @input.error("expected insert, put, update, delete or assume")
}

// Leaves the record's variable in scope, which is `it` for a single record.
fn Parser.target(edit self) -> Target {
  name = @name("a record or a variable")
  if @input.skip_to_token() != '[' { return :selected(@selection(name)) }
  address = @address(name)
  @variables.push("it")
  :one(address)
}

fn Parser.assignments(edit self) -> List<Assignment> {
  @input.expect_token("\{")
  var assignments = List<Assignment>()
  while not @input.eat_token("}") {
    if not assignments.is_empty() and not @input.eat_token(",") {
      fail @input.error("expected `,` or `}`")
    }

    field = @name("a field's name")
    if field == "id" { fail @input.error("a record's id can't be set as a field") }
    if assignments.any(other => other.field == field) { fail @input.error("{field} is set twice") }
    @input.expect_token(":")
    assignments.push(Assignment { field, value: @expression() })
  }

  assignments
}

fn Parser.expression(edit self) -> Expression {
  // Every kind of nesting comes back through here, so this also bounds the depth of evaluation.
  max_depth 100

  var choices: List<Expression> = [@conjunction()]
  while @eat_keyword("or") { choices.push(@conjunction()) }
  if choices.size == 1 { choices.remove(0) } else { :disjunction(choices) }
}

fn Parser.conjunction(edit self) -> Expression {
  var parts: List<Expression> = [@negation()]
  while @eat_keyword("and") { parts.push(@negation()) }
  if parts.size == 1 { parts.remove(0) } else { :conjunction(parts) }
}

fn Parser.negation(edit self) -> Expression {
  if @eat_keyword("not") { :negation(@comparison()) } else { @comparison() }
}

fn Parser.comparison(edit self) -> Expression {
  left = @terms()
  for comparison in Comparison.all {
    if @input.eat_token(comparison.symbol) { return :compare(left, comparison, @terms()) }
  }

  left
}

fn Parser.terms(edit self) -> Expression {
  first = @factors()
  var rest = List<(Operator, Expression)>()
  while @eat_operator([:add, :subtract]) is some(operator) { rest.push((operator, @factors())) }
  if rest.is_empty() { first } else { :arithmetic(first, rest) }
}

fn Parser.factors(edit self) -> Expression {
  first = @signed()
  var rest = List<(Operator, Expression)>()
  while @eat_operator([:multiply, :divide, :remainder]) is some(operator) {
    rest.push((operator, @signed()))
  }

  if rest.is_empty() { first } else { :arithmetic(first, rest) }
}

fn Parser.eat_operator(edit self, operators: [Operator]) -> Operator? {
  for operator in operators {
    if @input.eat_token(operator.symbol) { return operator }
  }

  none
}

fn Parser.signed(edit self) -> Expression {
  _ = @input.skip_to_token()
  start = @input.offset()
  is_negative = @input.eat("-")

  // The sign is read with the digits, since the lowest number has no positive twin.
  if not @input.eat_while(digits).is_empty() {
    if @origin == :input and continues_date(@input.rest) {
      fail @input.error_at(
        start,
        `this looks like a date or a code. Use "quotes" for a text, or blanks for arithmetic`,
      )
    }

    number = @input.text_since(start).to_int()
      else fail @input.error_at(start, "this number is out of range")
    return :literal(:number(number))
  }

  if is_negative { :arithmetic(:literal(:number(0)), [(:subtract, @atom())]) } else { @atom() }
}

// Says whether what follows a number joins it to others, as in 2027-03-31, 2027-001 or 15/01/2027.
fn continues_date(rest: Str) -> Bool {
  after_number(rest, "-") is not none
    or (after_number(rest, "/") is some(later) and after_number(later, "/") is not none)
}

// Returns the rest of a text that starts with this symbol and then digits.
fn after_number(text: Str, symbol: Str) -> Str? {
  number = try text.strip_prefix(symbol)
  end = number.bytes.skip(0, digits)
  if end == 0 { none } else { number[end..] }
}

fn Parser.atom(edit self) -> Expression {
  if @input.skip_to_token() == '"' { return :literal(:text(@quoted_text())) }
  if @eat_keyword("true") { return :literal(:truth(true)) }
  if @eat_keyword("false") { return :literal(:truth(false)) }
  if @input.eat_token("(") {
    inner = @expression()
    @input.expect_token(")")
    return inner
  }

  name = @name("a value")
  if @input.eat_token("(") {
    call = @arguments_of(name)
    @input.expect_token(")")
    return call
  }

  record = @reference(name)
  @input.expect_token(".")
  :field(record, @name("a field's name"))
}

fn Parser.quoted_text(edit self) -> Text {
  start = @input.offset()
  _ = @input.next()
  while @input.next() is some(c) and c != '"' {
    if c == '\\' { _ = @input.next() }
  }

  quoted = @input.text_since(start)
  text = json.try_decode<Text>(quoted)
    else fail @input.error_at(start, "expected a text, quoted as in JSON")

  // Every half is decoded as U+FFFD, so different texts would be taken for the same one.
  if @origin == :input and json.has_lone_surrogate(quoted) {
    fail @input.error_at(start, "this text has half a surrogate pair")
  }

  text
}

fn Parser.arguments_of(edit self, function: Str) -> Expression {
  if function == "exists" {
    record = @reference(@name("a record"))
    return :exists(record, if @input.eat_token(".") { @name("a field's name") } else { none })
  }

  is_count = function == "count"
  aggregate = Aggregate.from_name(if is_count { "sum" } else { function })
    else fail @input.error("there's no function {function}")
  selection = @selection(@name("a variable"))
  var body = Expression.literal(:number(1))
  if not is_count {
    @input.expect_token(":")
    body = @expression()
  }

  _ = @variables.pop()
  :aggregate(aggregate, selection, body)
}

// Parses what follows a record's first word, which is the name of a table or of a variable.
fn Parser.reference(edit self, take name: Text) -> Reference {
  if @input.skip_to_token() == '[' { return :keyed(@address(name)) }
  :variable(@variables.find(name) else fail @input.error("there's no variable {name}"))
}

fn Parser.address(edit self, take table_name: Text) -> Address {
  @input.expect_token("[")
  id = @expression()
  @input.expect_token("]")
  Address { table_name, id }
}

// Parses what follows a selection's variable, and leaves that variable in scope.
fn Parser.selection(edit self, take variable: Text) -> Selection {
  if @variables.has(variable) { fail @input.error("there's already a variable {variable}") }
  if not @eat_keyword("in") { fail @input.error("expected `in`") }
  table_name = @name("a table's name")
  @variables.push(variable)
  Selection {
    table_name,
    filter: if @eat_keyword("where") { @expression() } else { :literal(:truth(true)) },
  }
}
