// Tests the mill rules on the records that a view shows.
import ./database { Name }
import ./evaluate { Problem, Scope }
import ./records { Record, View }
import ./syntax { Rule }
import ./values { Key }

// How a record breaches a rule. Either way, the problem is what an assumption's flag would say.
pub type Fault = unworkable(Problem) | untrue(Problem)

pub fn Fault.problem(self) -> read Problem {
  match self {
    :unworkable(problem) | :untrue(problem) => problem
  }
}

pub data Breach { rule: Name, key: Key, fault: Fault }

// Returns the breaches of every rule, by the rule's name and then by id.
pub fn of_all(rules: Map<Name, Rule>, view: View) -> List<Breach> {
  var found = List<Breach>()
  for name in rules.keys().sorted() { found.append(of_rule(name, rules[name], view)) }
  found
}

pub fn of_rule(name: Name, rule: Rule, view: View) -> List<Breach> {
  var found = List<Breach>()
  for record in view.scan(rule.selection.table_name) {
    if fault_of(record, rule, view) is some(fault) {
      found.push(Breach { rule: name, key: record.key, fault })
    }
  }

  found
}

fn fault_of(record: Record, rule: Rule, view: View) -> Fault? {
  scope = Scope { view, variables: [record] }
  {
    if not scope.truth(rule.selection.filter) { return none }
    Fault.untrue(try scope.why_false(rule.test))
  } catch problem {
    Fault.unworkable(problem)
  }
}
