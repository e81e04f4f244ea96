// Which names are allowed, and what each stands for: a scenario, or the live records.
import ../database { Base, Database, Name, Scenario }
import ../records { Patch, Record }
import ./refusals { Refusal }

// Commands take this in place of a scenario's name, to mean the live records.
pub const live_name = "live"

const name_bytes = ascii_set_where(c => c is 'a'..='z' | 'A'..='Z' | '0'..='9' | '_' | '-' | '.')

// A name has to be safe as a column of output and as an argument.
pub fn is_name(name: Str) -> Bool {
  not name.is_empty() and not name.starts_with("-") and name.bytes.all(c => name_bytes.has(c))
}

pub fn find(database: Database, name: Str) -> read Scenario {
  database.scenarios.get(name) else fail Refusal.no_scenario(name)
}

pub spec fn is_view(database: Database, name: Name) -> Bool {
  name == live_name or database.scenarios.has(name)
}

pub spec fn records_named(database: Database, name: Name) -> [Record] {
  if name == live_name { database.live.listed() } else { database.records_of(name) }
}

// Returns the patch that shows a scenario's records, or the live ones.
pub fn patch_named(database: Database, name: Str) -> Patch {
  claim succeeds == is_view(database, name)
  claim if succeeds and database.is_stacked() {
    database.view(result).records() == records_named(database, name)
  }

  if name == live_name { return Patch.new() }
  _ = find(database, name)
  database.patch_of(name)
}

// Returns the base of a scenario that's put on this parent now, or on the live records.
pub fn base_named(database: Database, name: Str) -> Base {
  if name == live_name { return Base.current() }
  _ = find(database, name)
  :parent(name)
}
