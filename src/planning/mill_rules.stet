// Saves and removes the mill rules. breaches.stet tests them.
import ../database { Commit, Database }
import ../guarantees { only_sets_rule, spares_all_but }
import ../syntax { Rule }
import ./lookups { is_name, live_name }
import ./refusals { Refusal }

// Replaces any rule of that name. A rule is saved whether or not the records keep it.
pub fn save_rule(name: Str, rule: Rule) -> Commit {
  claim succeeds == (is_name(name) and name != live_name)
  claim if succeeds { only_sets_rule(result, name, rule) }
  claim every database: Database {
    if succeeds and database.is_sound() { spares_all_but(database, result, _ => false) }
  } by {
    guarantees.saves_no_scenario(database, result)
  }

  if not is_name(name) { fail Refusal.bad_name(name) }
  if name == live_name { fail Refusal.name_taken(name) }

  var commit = Commit {}
  commit.rules[name] = rule
  commit
}

pub fn remove_rule(database: Database, name: Str) -> Commit {
  claim succeeds == database.rules.has(name)
  claim if succeeds { only_sets_rule(result, name, none) }
  claim if succeeds and database.is_sound() { spares_all_but(database, result, _ => false) } by {
    guarantees.saves_no_scenario(database, result)
  }

  if not database.rules.has(name) { fail Refusal.no_rule(name) }

  var commit = Commit {}
  commit.rules[name] = none
  commit
}
