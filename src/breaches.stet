// Tests the mill rules on the records that a view shows.
import ./database { Name }
import ./evaluate { Problem, Scope }
import ./meaning { Standing, standing, worsens }
import ./records { Record, View }
import ./syntax { Rule }
import ./values { Key }

// How a record breaches a rule. Either way, the problem is what an assumption's flag would say.
pub type Fault = unworkable(Problem) | untrue(Problem)

pub fn Fault.problem(self) -> read Problem {
  match self {
    :unworkable(problem) | :untrue(problem) => problem
  }
}

// How far apart the numbers are, if the test is a false `<`, `<=`, `>` or `>=` of two.
fn Fault.miss(self) -> i128? {
  :untrue(:false_comparison(:number(left), comparison, :number(right))) = self else return none
  match comparison {
    :less | :at_most => i128(left) - i128(right)
    :greater | :at_least => i128(right) - i128(left)
    :equal | :unequal => none
  }
}

spec fn Fault.stands_for(self, meant: Standing) -> Bool {
  match meant {
    :kept => false
    :unworkable => self is :unworkable(_)
    :untrue(none) => self is :untrue(_) and @miss() is none
    :untrue(some(distance)) => @miss() is some(miss) and miss == distance
  }
}

// `was` is how the same record breached the same rule before, if it did.
fn Fault.is_no_worse_than(self, was: Fault?) -> Bool {
  match (self, was) {
    (:unworkable(_), some(:unworkable(_))) => true
    (:untrue(_), some(:untrue(_))) => {
      not (@miss() is some(now) and was?.miss() is some(before) and now > before)
    }
    else => false
  }
}

pub data Breach { rule: Name, key: Key, fault: Fault }

pub spec fn lists(found: [Breach], name: Name, key: Key) -> Bool {
  any breach in found { breach.rule == name and breach.key == key }
}

// Says that a list has every breach of these rules by these records, and no other.
pub spec fn are_all(found: [Breach], rules: Map<Name, Rule>, records: [Record]) -> Bool {
  (every breach in found {
    rules.get(breach.rule) is some(rule)
      and breach.fault.stands_for(standing(rule, records, breach.key))
  })
    and every name, rule in rules {
      every key: Key {
        standing(rule, records, key) is :kept or lists(found, name, key)
      }
    }
}

// Returns the breaches of every rule, by the rule's name and then by id.
pub fn of_all(rules: Map<Name, Rule>, view: View) -> List<Breach> {
  claim are_all(result, rules, view.records())

  var found = List<Breach>()
  names = rules.keys().sorted()
  for at, name in names {
    invariant every done in names[..at] {
      rules.get(done) is some(rule) and every key: Key {
        standing(rule, view.records(), key) is :kept or lists(found, done, key)
      }
    }

    found.append(of_rule(name, rules[name], view))
  }

  found
}

pub fn of_rule(name: Name, rule: Rule, view: View) -> List<Breach> {
  claim every breach in result {
    breach.rule == name and breach.fault.stands_for(standing(rule, view.records(), breach.key))
  }

  claim every key: Key {
    standing(rule, view.records(), key) is :kept or lists(result, name, key)
  }

  proof records.has_own_rows(view.records())
  var found = List<Breach>()
  for record in view.scan(rule.selection.table_name) {
    invariant every waiting in _rest.remaining() {
      waiting.key.table_name == rule.selection.table_name
        and records.row_in(view.records(), waiting.key) == waiting.row
    }

    invariant every key: Key {
      standing(rule, view.records(), key) is :kept
        or lists(found, name, key)
        or any waiting in _rest.remaining() { waiting.key == key }
    }

    if fault_of(record, rule, view) is some(fault) {
      found.push(Breach { rule: name, key: record.key, fault })
    }
  }

  found
}

// What a change to the records does to the mill rules. Each list is by rule and then by id.
pub data Verdict {
  worse: List<Breach>,       // These are new, or worse than they were.
  unmeasured: List<Breach>,  // These have no miss, so they could have grown unseen.
}

// Says that a list has just those breaches of these rules by these records that have no miss.
pub spec fn are_unmeasured(found: [Breach], rules: Map<Name, Rule>, records: [Record]) -> Bool {
  (every breach in found { rules.has(breach.rule) }) and every name, rule in rules {
    every key: Key {
      lists(found, name, key) == (standing(rule, records, key) is :unworkable | :untrue(none))
    }
  }
}

pub fn judge(rules: Map<Name, Rule>, before: View, after: View) -> Verdict {
  claim every breach in result.worse {
    rules.get(breach.rule) is some(rule)
      and worsens(rule, before.records(), after.records(), breach.key)
  }

  claim every name, rule in rules {
    every key: Key {
      if worsens(rule, before.records(), after.records(), key) { lists(result.worse, name, key) }
    }
  }

  claim are_unmeasured(result.unmeasured, rules, after.records())

  var found = of_all(rules, after), worse = List<Breach>()
  for at, breach in found {
    invariant every done in found[..at] {
      if rules.get(done.rule) is some(rule)
          and worsens(rule, before.records(), after.records(), done.key) {
        lists(worse, done.rule, done.key)
      }
    }

    was = if before.get(breach.key) is some(row) {
      fault_of(Record { key: breach.key, row }, rules[breach.rule], before)
    } else {
      none
    }

    if not breach.fault.is_no_worse_than(was) { worse.push(breach) }
  }

  found.retain(breach => breach.fault.miss() is none)
  Verdict { worse, unmeasured: found }
}

fn fault_of(record: Record, rule: Rule, view: View) -> Fault? {
  spec meant = standing(rule, view.records(), record.key)
  proved require record.key.table_name == rule.selection.table_name
  proved require records.row_in(view.records(), record.key) == record.row
  claim if result is some(fault) { fault.stands_for(meant) } else { meant is :kept }

  scope = Scope { view, variables: [record] }
  {
    if not scope.truth(rule.selection.filter) { return none }
    Fault.untrue(try scope.why_false(rule.test))
  } catch problem {
    Fault.unworkable(problem)
  }
}
