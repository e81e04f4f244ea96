// Works out expressions. Nothing here guesses: a missing record or field, a value of the wrong kind
// and an overflow are all problems, so that an assumption can't hold by accident.
import ./records { Record, View }
import ./syntax { Address, Aggregate, Comparison, Expression, Operator, Reference, Selection }
import ./values { Id, Key, Row, Value }

pub type Problem =
  | no_record(Key)
  | already_exists(Key)
  | no_field(Key, name: Text)
  | wrong_kind(expected: Text, found: Value)
  | incomparable(Value, Value)
  | overflow
  | division_by_zero
  | nothing_selected(table_name: Text)
  | false_assumption
  | false_comparison(Value, Comparison, Value)

pub Problem is Shown {
  fn text(self) -> Text {
    match self {
      :no_record(key) => "there's no {key}"
      :already_exists(key) => "{key} already exists"
      :no_field(key, name) => "{key} has no field {name}"
      :wrong_kind(expected, found) => "expected {expected}, but found {found}"
      :incomparable(left, right) => "{left} can't be compared with {right}"
      :overflow => "a number is out of range"
      :division_by_zero => "division by zero"
      :nothing_selected(table_name) => "no record of {table_name} is selected"
      :false_assumption => "it's false"
      :false_comparison(left, comparison, right) => "{left} {comparison.symbol} {right} is false"
    }
  }
}

// The records that an expression reads, and those that its variables stand for.
pub data Scope { view: View, variables: List<Record> = [] }

pub fn Scope.value(self, expression: Expression) -> Value {
  match expression {
    :literal(value) => value
    :field(reference, name) => @with_record(reference, (key, row) => {
      field_of(key, row else fail Problem.no_record(key), name)
        else fail Problem.no_field(key, name)
    })
    :exists(reference, field) => :truth(@with_record(reference, (key, row) => {
      found = row else return false
      if field is some(name) { field_of(key, found, name) is not none } else { true }
    }))
    :arithmetic(first, rest) => {
      var total = @number(first)
      for (operator, operand) in rest { total = calculate(total, operator, @number(operand)) }
      :number(total)
    }
    :compare(left, comparison, right) => :truth(compare(@value(left), comparison, @value(right)))
    :negation(inner) => :truth(not @truth(inner))
    :conjunction(parts) => :truth(parts.all(part => @truth(part)))
    :disjunction(choices) => :truth(choices.any(choice => @truth(choice)))
    :aggregate(aggregate, selection, body) => @aggregate(aggregate, selection, body)
  }
}

// Fails unless the assumption is true. For a comparison, the problem has both of its sides.
pub fn Scope.check(self, assumption: Expression) {
  if @truth(assumption) { return }
  :compare(left, comparison, right) = assumption else fail Problem.false_assumption
  fail Problem.false_comparison(@value(left), comparison, @value(right))
}

pub fn Scope.truth(self, expression: Expression) -> Bool {
  match take @value(expression) {
    :truth(truth) => truth
    other => fail Problem.wrong_kind("true or false", other)
  }
}

fn Scope.number(self, expression: Expression) -> Int {
  match take @value(expression) {
    :number(number) => number
    other => fail Problem.wrong_kind("a number", other)
  }
}

pub fn Scope.key(self, address: Address) -> Key {
  value = @value(address.id)
  id = Id.of_value(value) else fail Problem.wrong_kind("a number or a text as an id", value)
  Key { table_name: address.table_name, id }
}

fn Scope.with_record<T: Owned>(
  self,
  reference: Reference,
  use: fn(Key, read Row?) -> T fails Problem,
) -> T {
  match reference {
    :variable(index) => use(@variables[index].key, @variables[index].row)
    :keyed(address) => {
      key = @key(address)
      use(key, @view.get(key))
    }
  }
}

fn field_of(key: Key, row: Row, name: Str) -> Value? {
  if name == "id" { key.id.to_value() } else { copy try row.get(name) }
}

// Visits the selected records in order of id, each with a scope in which it's the last variable,
// for as long as `visit` returns true.
pub fn Scope.each_selected(
  self,
  selection: Selection,
  visit: fn(Record, Scope) -> Bool fails Problem,
) {
  var inner = copy self
  for record in @view.scan(selection.table_name) {
    inner.variables.push(record)
    if inner.truth(selection.filter) and not visit(record, inner) { return }
    _ = inner.variables.pop()
  }
}

fn Scope.aggregate(self, aggregate: Aggregate, selection: Selection, body: Expression) -> Value {
  match aggregate {
    :sum => {
      // This is wide, so that only the answer has to be in range, whatever the order of the ids.
      var total: i128 = 0
      @each_selected(selection, (_, inner) => {
        total += i128(inner.number(body))
        true
      })

      :number(Int.of(total) else fail Problem.overflow)
    }
    :min | :max => {
      beats = if aggregate == :min { Comparison.less } else { Comparison.greater }
      var best: Value? = none
      @each_selected(selection, (_, inner) => {
        value = inner.value(body)
        if best is not some(so_far) or compare(value, beats, so_far) { best = value }
        true
      })

      best else fail Problem.nothing_selected(selection.table_name)
    }
    :all => :truth(not @finds(selection, body, false))
    :any => :truth(@finds(selection, body, true))
  }
}

// Returns whether `test` has the wanted answer for a selected record, and stops at the first.
fn Scope.finds(self, selection: Selection, test: Expression, wanted: Bool) -> Bool {
  var is_found = false
  @each_selected(selection, (_, inner) => {
    is_found = inner.truth(test) == wanted
    not is_found
  })

  is_found
}

fn calculate(left: Int, operator: Operator, right: Int) -> Int {
  if operator is :divide | :remainder and right == 0 { fail Problem.division_by_zero }
  a = i128(left)
  b = i128(right)
  exact = match operator {
    :add => a + b
    :subtract => a - b
    :multiply => a * b
    :divide => a / b
    :remainder => a % b
  }

  Int.of(exact) else fail Problem.overflow
}

fn compare(left: Value, comparison: Comparison, right: Value) -> Bool {
  match (left, right) {
    (:number(a), :number(b)) => is_ordered(a, comparison, b)
    (:text(a), :text(b)) => is_ordered(a, comparison, b)
    (:truth(a), :truth(b)) => is_ordered(a, comparison, b)
    else => fail Problem.incomparable(left, right)
  }
}

fn is_ordered<T: Ordered>(left: T, comparison: Comparison, right: T) -> Bool {
  match comparison {
    :equal => left == right
    :unequal => left != right
    :at_most => left <= right
    :at_least => left >= right
    :less => left < right
    :greater => left > right
  }
}
