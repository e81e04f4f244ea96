// Works out expressions. Nothing here guesses: a missing record or field, a value of the wrong kind
// and an overflow are all problems, so that an assumption can't hold by accident.
import ./meaning { Context }
import ./records { Record, View }
import ./syntax { Address, Aggregate, Comparison, Expression, Operator, Reference, Selection }
import ./values { Id, Key, Row, Value }

pub type Problem =
  | no_record(Key)
  | already_exists(Key)
  | no_field(Key, name: Text)
  | wrong_kind(expected: Text, found: Value)
  | incomparable(Value, Value)
  | overflow
  | division_by_zero
  | nothing_selected(table_name: Text)
  | false_assumption
  | false_comparison(Value, Comparison, Value)

pub Problem is Shown {
  fn text(self) -> Text {
    match self {
      :no_record(key) => "there's no {key}"
      :already_exists(key) => "{key} already exists"
      :no_field(key, name) => "{key} has no field {name}"
      :wrong_kind(expected, found) => "expected {expected}, but found {found}"
      :incomparable(left, right) => "{left} can't be compared with {right}"
      :overflow => "a number is out of range"
      :division_by_zero => "division by zero"
      :nothing_selected(table_name) => "no record of {table_name} is selected"
      :false_assumption => "it's false"
      :false_comparison(left, comparison, right) => "{left} {comparison.symbol} {right} is false"
    }
  }
}

// The records that an expression reads, and those that its variables stand for.
pub data Scope { view: View, variables: List<Record> = [] }

pub spec fn Scope.context(self) -> Context {
  Context { records: @view.records(), variables: @variables }
}

pub fn Scope.value(self, expression: Expression) -> Value {
  spec meant = @context().value(expression)
  claim if succeeds { result == meant }
  claim if fails problem { meant fails problem }

  match expression {
    :literal(value) => value
    :field(reference, name) => @with_record(reference, (key, row) => {
      field_of(key, row else fail Problem.no_record(key), name)
        else fail Problem.no_field(key, name)
    })
    :exists(reference, field) => :truth(@with_record(reference, (key, row) => {
      found = row else return false
      if field is some(name) { field_of(key, found, name) is not none } else { true }
    }))
    :arithmetic(first, rest) => :number(@calculated(@number(first), rest))
    :compare(left, comparison, right) => :truth(compare(@value(left), comparison, @value(right)))
    :negation(inner) => :truth(not @truth(inner))
    :conjunction(parts) => :truth(not @has(parts, false))
    :disjunction(choices) => :truth(@has(choices, true))
    :aggregate(aggregate, selection, body) => @aggregate(aggregate, selection, body)
  }
}

fn Scope.calculated(self, first: Int, operations: [(Operator, Expression)]) -> Int {
  spec meant = @context().calculated(first, operations)
  claim if succeeds { result == meant }
  claim if fails problem { meant fails problem }

  var total = first
  for at, (operator, operand) in operations {
    spec rest = @context().calculated(total, operations[at..])

    invariant if rest returns answer { meant returns answer }
    invariant if rest fails problem { meant fails problem }

    total = calculate(total, operator, @number(operand))
  }

  total
}

// Returns whether one of the tests has the wanted answer, and stops at the first.
fn Scope.has(self, tests: [Expression], wanted: Bool) -> Bool {
  spec meant = @context().has(tests, wanted)
  claim if succeeds { result == meant }
  claim if fails problem { meant fails problem }

  for at, test in tests {
    spec rest = @context().has(tests[at..], wanted)

    invariant if rest returns answer { meant returns answer }
    invariant if rest fails problem { meant fails problem }

    if @truth(test) == wanted { return true }
  }

  false
}

// Fails unless the assumption is true.
pub fn Scope.check(self, assumption: Expression) {
  if @why_false(assumption) is some(problem) { fail problem }
}

// Returns none if the test is true, and fails if it can't be worked out. For a comparison, the
// problem has both of its sides.
pub fn Scope.why_false(self, test: Expression) -> Problem? {
  :compare(left, comparison, right) = test else {
    return if @truth(test) { none } else { Problem.false_assumption }
  }

  a = @value(left)
  b = @value(right)
  if compare(a, comparison, b) { none } else { Problem.false_comparison(a, comparison, b) }
}

pub fn Scope.truth(self, expression: Expression) -> Bool {
  spec meant = @context().truth(expression)
  claim if succeeds { result == meant }
  claim if fails problem { meant fails problem }

  match take @value(expression) {
    :truth(truth) => truth
    other => fail Problem.wrong_kind("true or false", other)
  }
}

fn Scope.number(self, expression: Expression) -> Int {
  spec meant = @context().number(expression)
  claim if succeeds { result == meant }
  claim if fails problem { meant fails problem }

  match take @value(expression) {
    :number(number) => number
    other => fail Problem.wrong_kind("a number", other)
  }
}

pub fn Scope.key(self, address: Address) -> Key {
  spec meant = @context().key(address)
  claim if succeeds { result == meant }
  claim if fails problem { meant fails problem }

  value = @value(address.id)
  id = Id.of_value(value) else fail Problem.wrong_kind("a number or a text as an id", value)
  Key { table_name: address.table_name, id }
}

fn Scope.with_record<T: Owned>(
  self,
  reference: Reference,
  use: fn(Key, read Row?) -> T fails Problem,
) -> T {
  match reference {
    :variable(index) => use(@variables[index].key, @variables[index].row)
    :keyed(address) => {
      key = @key(address)
      use(key, @view.get(key))
    }
  }
}

fn field_of(key: Key, row: Row, name: Str) -> Value? {
  if name == "id" { key.id.to_value() } else { copy try row.get(name) }
}

// Makes this copy of `outer` a scope in which `record` is the last variable. A loop over a table
// reuses one copy, so that it doesn't allocate for each record.
pub fn Scope.bind(edit self, outer: Scope, record: Record) {
  from record

  proved require @is_inside(outer)
  claim @is_inside(outer) and @context() == outer.context().binding(record)

  @variables.truncate(outer.variables.size)
  @variables.push(record)
}

pub spec fn Scope.is_inside(self, outer: Scope) -> Bool {
  identical(@view, outer.view) and outer.variables.is_prefix_of(@variables)
}

fn Scope.aggregate(self, aggregate: Aggregate, selection: Selection, body: Expression) -> Value {
  match aggregate {
    :sum => :number(Int.of(@total(selection, body)) else fail Problem.overflow)
    :min | :max => {
      beats = if aggregate == :min { Comparison.less } else { Comparison.greater }
      @best(selection, body, beats) else fail Problem.nothing_selected(selection.table_name)
    }
    :all => :truth(not @finds(selection, body, false))
    :any => :truth(@finds(selection, body, true))
  }
}

// This is wide, so that only the answer has to be in range, whatever the order of the ids.
fn Scope.total(self, selection: Selection, body: Expression) -> i128 {
  spec meant = @context().total(@context().candidates(selection), selection.filter, body, 0)
  claim if succeeds { result == meant }
  claim if fails problem { meant fails problem }

  var total: i128 = 0, inner = copy self
  for record in @view.scan(selection.table_name) {
    spec rest = @context().total(_rest.remaining(), selection.filter, body, total)

    invariant if rest returns answer { meant returns answer }
    invariant if rest fails problem { meant fails problem }

    inner.bind(self, record)
    if inner.truth(selection.filter) { total += i128(inner.number(body)) }
  }

  total
}

fn Scope.best(self, selection: Selection, body: Expression, beats: Comparison) -> Value? {
  spec meant =
    @context().best(@context().candidates(selection), selection.filter, body, beats, none)
  claim if succeeds { result == meant }
  claim if fails problem { meant fails problem }

  var best: Value? = none, inner = copy self
  for record in @view.scan(selection.table_name) {
    spec rest = @context().best(_rest.remaining(), selection.filter, body, beats, best)

    invariant if rest returns answer { meant returns answer }
    invariant if rest fails problem { meant fails problem }

    inner.bind(self, record)
    if not inner.truth(selection.filter) { continue }
    value = inner.value(body)
    if best is not some(so_far) or compare(value, beats, so_far) { best = value }
  }

  best
}

// Returns whether `test` has the wanted answer for a selected record, and stops at the first.
fn Scope.finds(self, selection: Selection, test: Expression, wanted: Bool) -> Bool {
  spec meant = @context().finds(@context().candidates(selection), selection.filter, test, wanted)
  claim if succeeds { result == meant }
  claim if fails problem { meant fails problem }

  var inner = copy self
  for record in @view.scan(selection.table_name) {
    spec rest = @context().finds(_rest.remaining(), selection.filter, test, wanted)

    invariant if rest returns answer { meant returns answer }
    invariant if rest fails problem { meant fails problem }

    inner.bind(self, record)
    if inner.truth(selection.filter) and inner.truth(test) == wanted { return true }
  }

  false
}

pub fn calculate(left: Int, operator: Operator, right: Int) -> Int {
  if operator is :divide | :remainder and right == 0 { fail Problem.division_by_zero }
  a = i128(left)
  b = i128(right)
  exact = match operator {
    :add => a + b
    :subtract => a - b
    :multiply => a * b
    :divide => a / b
    :remainder => a % b
  }

  Int.of(exact) else fail Problem.overflow
}

pub fn compare(left: Value, comparison: Comparison, right: Value) -> Bool {
  match (left, right) {
    (:number(a), :number(b)) => is_ordered(a, comparison, b)
    (:text(a), :text(b)) => is_ordered(a, comparison, b)
    (:truth(a), :truth(b)) => is_ordered(a, comparison, b)
    else => fail Problem.incomparable(left, right)
  }
}

fn is_ordered<T: Ordered>(left: T, comparison: Comparison, right: T) -> Bool {
  match comparison {
    :equal => left == right
    :unequal => left != right
    :at_most => left <= right
    :at_least => left >= right
    :less => left < right
    :greater => left > right
  }
}
