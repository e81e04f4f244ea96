// Tests the mill rules on the records that a view shows.
import ./database { Name }
import ./evaluate { Problem, Scope }
import ./records { Record, View }
import ./syntax { Rule }
import ./values { Key }

// How a record breaches a rule. Either way, the problem is what an assumption's flag would say.
pub type Fault = unworkable(Problem) | untrue(Problem)

pub fn Fault.problem(self) -> read Problem {
  match self {
    :unworkable(problem) | :untrue(problem) => problem
  }
}

// How far apart the numbers are, if the test is a false `<`, `<=`, `>` or `>=` of two.
fn Fault.miss(self) -> i128? {
  :untrue(:false_comparison(:number(left), comparison, :number(right))) = self else return none
  match comparison {
    :less | :at_most => i128(left) - i128(right)
    :greater | :at_least => i128(right) - i128(left)
    :equal | :unequal => none
  }
}

// `was` is how the same record breached the same rule before, if it did.
fn Fault.is_no_worse_than(self, was: Fault?) -> Bool {
  match (self, was) {
    (:unworkable(_), some(:unworkable(_))) => true
    (:untrue(_), some(:untrue(_))) => {
      not (@miss() is some(now) and was?.miss() is some(before) and now > before)
    }
    else => false
  }
}

pub data Breach { rule: Name, key: Key, fault: Fault }

// Returns the breaches of every rule, by the rule's name and then by id.
pub fn of_all(rules: Map<Name, Rule>, view: View) -> List<Breach> {
  var found = List<Breach>()
  for name in rules.keys().sorted() { found.append(of_rule(name, rules[name], view)) }
  found
}

pub fn of_rule(name: Name, rule: Rule, view: View) -> List<Breach> {
  var found = List<Breach>()
  for record in view.scan(rule.selection.table_name) {
    if fault_of(record, rule, view) is some(fault) {
      found.push(Breach { rule: name, key: record.key, fault })
    }
  }

  found
}

// Returns the breaches in `after` that are new, or worse than they were in `before`.
pub fn worsened(rules: Map<Name, Rule>, before: View, after: View) -> List<Breach> {
  of_all(rules, after).filter(breach => {
    row = before.get(breach.key) else return true
    was = fault_of(Record { key: breach.key, row }, rules[breach.rule], before)
    not breach.fault.is_no_worse_than(was)
  })
}

fn fault_of(record: Record, rule: Rule, view: View) -> Fault? {
  scope = Scope { view, variables: [record] }
  {
    if not scope.truth(rule.selection.filter) { return none }
    Fault.untrue(try scope.why_false(rule.test))
  } catch problem {
    Fault.unworkable(problem)
  }
}
