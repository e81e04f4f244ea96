// Questions about what a view shows.
import ../breaches { Breach }
import ../database { Database }
import ../evaluate { Scope }
import ../meaning { Context }
import ../records { Patch }
import ../syntax { Expression }
import ../values { Value }
import ./lookups { is_view, live_name, patch_named, records_named }
import ./refusals { Refusal }

pub fn value_in(database: Database, name: Str, expression: Expression) -> Value {
  spec meant = Context { records: records_named(database, name) }.value(expression)
  claim if database.is_stacked() and is_view(database, name) {
    succeeds == (meant succeeds) and if succeeds { result == meant }
  }

  patch = patch_named(database, name)
  Scope { view: database.view(patch) }.value(expression) catch problem {
    fail Refusal.no_value(name, problem)
  }
}

// Returns those of these tables that have no record in a view. They aren't declared, so a step or a
// rule that misspells one could pass for ever.
pub fn empty_tables(database: Database, name: Str, tables: [Text]) -> List<Text> {
  require name == live_name or database.scenarios.has(name)

  tables.filter(table_name => if name == live_name {
    database.view(Patch.new()).scan(table_name).first() is none
  } else {
    not database.shows_table(name, table_name)
  })
}

// A scenario is tested as it stands, however far behind it is.
pub fn breaches_in(database: Database, name: Str) -> List<Breach> {
  claim succeeds == is_view(database, name)
  claim if succeeds and database.is_stacked() {
    breaches.are_all(result, database.rules, records_named(database, name))
  }

  patch = patch_named(database, name)
  breaches.of_all(database.rules, database.view(patch))
}
