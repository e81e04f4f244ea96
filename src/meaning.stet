// What steps, rules and expressions mean, on a plain list of records. None of this runs. The
// evaluator is proved to agree with it, so an answer can't depend on how the records are split
// between a patch and the live ones.
import ./evaluate { Problem, calculate, compare }
import ./records { Change, Record, row_in, table_in, with_change }
import ./steps { describe }
import ./syntax {
  Address, Aggregate, Assignment, Command, Comparison, Expression, Operator, Reference, Rule,
  Selection, Step, Target,
}
import ./values { Field, Id, Key, Row, Value }

// The records after some steps, and for each step why it failed.
pub spec data Played { records: [Record], flags: [Text?] }

// Runs steps in order. One that fails is flagged and changes nothing.
pub spec fn played(steps: [Step], base: [Record]) -> Played {
  claim result.flags.size == steps.size

  last = steps.last() else return Played { records: base, flags: [] }
  before = played(steps[..steps.size - 1], base)
  Played {
    records: performed(last.command, before.records),
    flags: before.flags + [none],
  } catch problem {
    Played { records: before.records, flags: before.flags + [some(describe(problem))] }
  }
}

pub proof fn plays_on(first: [Step], later: [Step], base: [Record]) {
  decreases later.size

  before = played(first, base)
  claim played(first + later, base).records == played(later, before.records).records
  claim played(first + later, base).flags == before.flags + played(later, before.records).flags

  if later.size > 0 { plays_on(first, later[..later.size - 1], base) }
}

// The records after one command.
pub spec fn performed(command: Command, records: [Record]) -> [Record] fails Problem {
  opaque
  context = Context { records }
  match command {
    :insert(address, fields) => {
      key = context.key(address)
      if row_in(records, key) is not none { fail Problem.already_exists(key) }
      with_change(records, key, :written(context.assigned(Row.empty(), fields, [])))
    }
    :put(address, fields) => {
      with_change(
        records,
        context.key(address),
        :written(context.assigned(Row.empty(), fields, [])),
      )
    }
    :update(target, fields) => context.edited(target, fields)
    :delete(target) => context.edited(target, none)
    :assume(assumption) => {
      if context.truth(assumption) { return records }
      :compare(left, comparison, right) = assumption else fail Problem.false_assumption
      fail Problem.false_comparison(context.value(left), comparison, context.value(right))
    }
  }
}

// How a record stands with a mill rule.
pub spec type Standing = kept | unworkable | untrue(miss: Int?)

// A record that's missing, or in another table, breaches nothing.
pub spec fn standing(rule: Rule, records: [Record], key: Key) -> Standing {
  opaque
  if key.table_name != rule.selection.table_name { return :kept }
  row = row_in(records, key) else return :kept
  context = Context { records }.binding(Record { key, row })
  {
    if not context.truth(rule.selection.filter) or context.truth(rule.test) { return :kept }
    Standing.untrue(context.miss(rule.test))
  } catch _ {
    Standing.unworkable
  }
}

// The distance between the two numbers that a test compares by size.
pub spec fn Context.miss(self, test: Expression) -> Int? fails Problem {
  :compare(left, :less | :at_most | :greater | :at_least, right) = test else return none
  (:number(a), :number(b)) = (@value(left), @value(right)) else return none
  max(a, b) - min(a, b)
}

// Says that a change from one list of records to another gives this one a new breach, or a worse.
pub spec fn worsens(rule: Rule, before: [Record], after: [Record], key: Key) -> Bool {
  match (standing(rule, before, key), standing(rule, after, key)) {
    (_, :kept) | (:unworkable, :unworkable) => false
    (:untrue(some(was)), :untrue(some(now))) => now > was
    (:untrue(_), :untrue(_)) => false
    else => true
  }
}

// The records that an expression reads, and those that its variables stand for.
pub spec data Context { records: [Record], variables: [Record] = [] }

pub spec fn Context.binding(self, record: Record) -> Context {
  Context { records: @records, variables: @variables + [record] }
}

pub spec fn Context.candidates(self, selection: Selection) -> [Record] {
  table_in(@records, selection.table_name)
}

// The records once these fields are set in each that's targeted, or else once each is deleted.
pub spec fn Context.edited(self, target: Target, fields: [Assignment]?) -> [Record] fails Problem {
  match target {
    :one(address) => {
      key = @key(address)
      row = row_in(@records, key) else fail Problem.no_record(key)
      with_change(@records, key, @binding(Record { key, row }).change_to(row, fields))
    }
    :selected(selection) => @edited_each(@candidates(selection), selection.filter, fields, @records)
  }
}

pub spec fn Context.edited_each(
  self,
  candidates: [Record],
  filter: Expression,
  fields: [Assignment]?,
  so_far: [Record],
) -> [Record] fails Problem {
  record = candidates.first() else return so_far
  inner = @binding(record)
  next = if inner.truth(filter) {
    with_change(so_far, record.key, inner.change_to(record.row, fields))
  } else {
    so_far
  }

  @edited_each(candidates[1..], filter, fields, next)
}

spec fn Context.change_to(self, row: Row, fields: [Assignment]?) -> Change fails Problem {
  if fields is some(list) { :written(@assigned(row, list, [])) } else { :deleted }
}

pub spec fn Context.assigned(self, row: Row, fields: [Assignment], so_far: [Field]) -> Row
    fails Problem {
  if so_far.size > Size.max_items() { fail Problem.overflow }  // No real list is this long.
  first = fields.first() else return row.with_fields(so_far)
  @assigned(row, fields[1..], so_far + [Field { name: first.field, value: @value(first.value) }])
}

pub spec fn Context.value(self, expression: Expression) -> Value fails Problem {
  match expression {
    :literal(value) => value
    :field(reference, name) => {
      (key, found) = @record(reference)
      row = found else fail Problem.no_record(key)
      if name == "id" {
        key.id.to_value()
      } else {
        row.get(name) else fail Problem.no_field(key, name)
      }
    }
    :exists(reference, field) => {
      (_, found) = @record(reference)
      row = found else return :truth(false)
      :truth(field is not some(name) or name == "id" or row.get(name) is not none)
    }
    :arithmetic(first, rest) => :number(@calculated(@number(first), rest))
    :compare(left, comparison, right) => :truth(compare(@value(left), comparison, @value(right)))
    :negation(inner) => :truth(not @truth(inner))
    :conjunction(parts) => :truth(not @has(parts, false))
    :disjunction(choices) => :truth(@has(choices, true))
    :aggregate(aggregate, selection, body) => {
      candidates = @candidates(selection)
      match aggregate {
        :sum =>
          :number(Int.of(@total(candidates, selection.filter, body, 0)) else fail Problem.overflow)
        :min => @best(candidates, selection.filter, body, :less, none)
          else fail Problem.nothing_selected(selection.table_name)
        :max => @best(candidates, selection.filter, body, :greater, none)
          else fail Problem.nothing_selected(selection.table_name)
        :all => :truth(not @finds(candidates, selection.filter, body, false))
        :any => :truth(@finds(candidates, selection.filter, body, true))
      }
    }
  }
}

pub spec fn Context.truth(self, expression: Expression) -> Bool fails Problem {
  value = @value(expression)
  :truth(truth) = value else fail Problem.wrong_kind("true or false", value)
  truth
}

pub spec fn Context.number(self, expression: Expression) -> Int fails Problem {
  claim if succeeds { is_in_range(result) }

  value = @value(expression)
  :number(number) = value else fail Problem.wrong_kind("a number", value)
  number
}

pub spec fn Context.key(self, address: Address) -> Key fails Problem {
  value = @value(address.id)
  id = Id.of_value(value) else fail Problem.wrong_kind("a number or a text as an id", value)
  Key { table_name: address.table_name, id }
}

pub spec fn Context.record(self, reference: Reference) -> (Key, Row?) fails Problem {
  match reference {
    :keyed(address) => (@key(address), row_in(@records, @key(address)))
    :variable(index) => {
      // The parser lets no unbound variable through, so any problem will do.
      record = @variables.get(index) else fail Problem.false_assumption
      (record.key, record.row)
    }
  }
}

// Each of the rest goes through a list in order, and stops at a problem or once it has its answer.
pub spec fn Context.calculated(self, so_far: Int, rest: [(Operator, Expression)]) -> Int
    fails Problem {
  require is_in_range(so_far)
  claim if succeeds { is_in_range(result) }

  if rest.size == 0 { return so_far }
  @calculated(calculate(so_far, rest[0].0, @number(rest[0].1)), rest[1..])
}

pub spec fn Context.has(self, tests: [Expression], wanted: Bool) -> Bool fails Problem {
  tests.size > 0 and (@truth(tests[0]) == wanted or @has(tests[1..], wanted))
}

pub spec fn Context.total(
  self,
  candidates: [Record],
  filter: Expression,
  body: Expression,
  so_far: Int,
) -> Int fails Problem {
  record = candidates.first() else return so_far
  inner = @binding(record)
  added = if inner.truth(filter) { inner.number(body) } else { 0 }
  @total(candidates[1..], filter, body, so_far + added)
}

pub spec fn Context.best(
  self,
  candidates: [Record],
  filter: Expression,
  body: Expression,
  beats: Comparison,
  so_far: Value?,
) -> Value? fails Problem {
  record = candidates.first() else return so_far
  inner = @binding(record)
  is_better =
    inner.truth(filter) and (so_far is not some(best) or compare(inner.value(body), beats, best))
  @best(candidates[1..], filter, body, beats, if is_better { inner.value(body) } else { so_far })
}

pub spec fn Context.finds(
  self,
  candidates: [Record],
  filter: Expression,
  test: Expression,
  wanted: Bool,
) -> Bool fails Problem {
  record = candidates.first() else return false
  inner = @binding(record)
  (inner.truth(filter) and inner.truth(test) == wanted)
    or @finds(candidates[1..], filter, test, wanted)
}

spec fn is_in_range(number: Int) -> Bool { Int.min_value() <= number <= Int.max_value() }
