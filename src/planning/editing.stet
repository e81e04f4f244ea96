// Edits the live records, and opens, edits and discards scenarios. Like every action in this
// folder, each only reads the database and returns the commit that would carry it out, so one
// that's refused has changed nothing.
import ../database { Base, Commit, Database, Name, Scenario }
import ../guarantees {
  commands_ran, is_replanned, keeps_base, spares_all_but, stays_within, will_show,
}
import ../meaning { played }
import ../records { Patch }
import ../steps { Outcome }
import ../syntax { Step }
import ./lookups { base_named, find, is_name, is_view, live_name, records_named }
import ./refusals { Refusal }
import ./rerunning { save_and_rerun_above }

// Here an assumption is a precondition: if it fails, so does the whole edit.
pub fn edit_live(database: Database, added: [Step]) -> Commit {
  spec edited = played(added, database.live.listed())
  claim succeeds == edited.flags.all(flag => flag is none)
  claim if succeeds {
    result.changes_only(:records) and database.view(result.records).records() == edited.records
  }

  claim if succeeds and database.is_sound() { spares_all_but(database, result, _ => false) } by {
    guarantees.saves_no_scenario(database, result)
  }

  outcome = steps.run(added, database.view(Patch.new()))
  for at, flag in outcome.flags {
    if flag is some(reason) { fail Refusal.step_failed(added[at].text, reason) }
  }

  Commit { records: outcome.changes }
}

// `on` names the parent, or the live records.
pub fn open(database: Database, name: Str, on: Str) -> Commit {
  claim succeeds == (is_name(name) and not is_view(database, name) and is_view(database, on))
  claim if succeeds {
    result.changes_only(:scenarios) and not database.scenarios.has(name)
  }

  claim if succeeds {
    every changed, _ in result.scenarios { changed == name }
  }

  claim if succeeds {
    result.scenarios.get(name) is some(some(opened))
      and opened.steps.size == 0
      and if on == live_name { opened.base is :snapshot(_) } else { opened.sits_on(on) }
  }

  claim if succeeds and database.is_sound() {
    spares_all_but(database, result, _ => false)
      and will_show(database, result, name, records_named(database, on))
  } by {
    guarantees.only_opens(
      database,
      result,
      name,
      if on == live_name { Base.current() } else { :parent(on) },
    )
  }

  if not is_name(name) { fail Refusal.bad_name(name) }
  if name == live_name or database.scenarios.has(name) { fail Refusal.name_taken(name) }

  base = base_named(database, on)
  var commit = Commit {}
  commit.scenarios[name] = Scenario { base, steps: [], outcome: Outcome.empty() }
  commit
}

// Adds steps at a scenario's end. The earlier ones don't have to run again.
pub fn append(database: Database, name: Str, added: [Step]) -> Commit {
  claim if succeeds {
    stays_within(database, name, result) and keeps_base(database, name, result)
  }

  claim if database.is_sound() {
    succeeds
      == (database.scenarios.has(name)
        and commands_ran(added, played(added, database.records_of(name)).flags))
  }

  claim if succeeds and database.is_sound() and database.scenarios.get(name) is some(before) {
    is_replanned(
      database,
      result,
      name,
      before.steps + added,
      database.records_of_base(before.base),
    )
  }

  var scenario = copy find(database, name)
  spec before = scenario
  base = database.patch_of_base(scenario.base)
  shown = base.merged(scenario.outcome.changes)
  proof records.merges(base, scenario.outcome.changes, shown, database.live.listed())
  outcome = steps.run(added, database.view(shown))
  check_commands_ran(added, outcome.flags)

  scenario.steps.extend(added)
  scenario.outcome.flags.extend(outcome.flags)
  scenario.outcome.changes.merge(outcome.changes)
  proof meaning.plays_on(before.steps, added, database.view(base).records())
  save_and_rerun_above(database, name, scenario, base)
}

// Puts steps before the one with this number, or in its place, and reruns the scenario on the base
// that it has. Steps are numbered from 1.
pub fn revise(database: Database, name: Str, number: Int, added: [Step], replaces: Bool) -> Commit {
  claim if succeeds {
    stays_within(database, name, result) and keeps_base(database, name, result)
  }

  claim if database.is_sound()
      and database.scenarios.get(name) is some(before)
      and 1 <= number <= before.steps.size {
    earlier = before.steps[..number - 1]
    later = before.steps[if replaces { number } else { number - 1 }..]
    base = database.records_of_base(before.base)
    succeeds == commands_ran(
      added,
      played(earlier + added + later, base).flags[earlier.size..earlier.size + added.size],
    )
      and if succeeds {
        is_replanned(database, result, name, earlier + added + later, base)
      }
  }

  claim if succeeds {
    database.scenarios.get(name) is some(before) and 1 <= number <= before.steps.size
  }

  scenario = find(database, name)
  if number < 1 or number > scenario.steps.size { fail Refusal.no_step(name, number) }

  at = number - 1
  revised = scenario.steps[..at] + added + scenario.steps[if replaces { at + 1 } else { at }..]
  base = database.patch_of_base(scenario.base)
  outcome = steps.run(revised, database.view(base))
  check_commands_ran(added, outcome.flags[at..at + added.size])
  save_and_rerun_above(database, name, Scenario { ..scenario, steps: revised, outcome }, base)
}

// A new command that can't run is a mistake. A new assumption may be one that's yet to come true.
fn check_commands_ran(added: [Step], flags: [Text?]) {
  proved require flags.size == added.size
  claim succeeds == commands_ran(added, flags)

  for at, step in added {
    if flags[at] is some(reason) and step.command is not :assume(_) {
      fail Refusal.step_failed(step.text, reason)
    }
  }
}

// Those on top of a scenario may be someone else's work, so they only go if that's asked for.
pub fn discard(database: Database, name: Str, recursive: Bool) -> Commit {
  claim if succeeds { stays_within(database, name, result) }

  claim if succeeds and database.is_sound() {
    spares_all_but(database, result, other => database.is_within(other, name))
      and every other: Name {
        (result.scenarios.get(other) is some(none)) == database.is_within(other, name)
      }
  } by {
    guarantees.only_discards(database, result, name)
  }

  claim if database.is_stacked() {
    succeeds
      == (database.scenarios.has(name)
        and (recursive
          or every other, _ in database.scenarios { not database.is_child(other, name) }))
  }

  claim if succeeds and not recursive {
    every changed, _ in result.scenarios { changed == name }
  }

  _ = find(database, name)
  family = database.family(name)
  if family.size > 1 and not recursive { fail Refusal.has_child(name, family[1]) }

  var commit = Commit {}
  for member in family { commit.scenarios[member] = none }
  commit
}
