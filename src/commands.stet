// The work of each command, which joins its input, the store, a decision and a report. The text
// that each returns is what to print.
part of main

// Only `perform` should call this, since it has the claims.
fn dispatch(store: Store, action: Action) -> Text {
  match action {
    :init => init(store)
    :open(name, opening) => replan(store, database => editing.open(database, name, opening.on))
    :change(name, commands, placing) => edit_view(store, name, commands, placing)
    :drop(name, number) => {
      replan(store, database => editing.revise(database, name, number, [], replaces: true))
    }
    :refresh(some(name)) => replan(store, database => rerunning.refresh(database, name))
    :refresh(none) => replan(store, database => rerunning.refresh_all(database))
    :restack(name, parent) => replan(store, database => rerunning.restack(database, name, parent))
    :promote(name, promoting) if promoting.dry_run => preview_promotion(store.read(), name)
    :promote(name, _) => promote(store, name)
    :discard(name, discarding) => {
      replan(store, database => editing.discard(database, name, discarding.recursive))
    }
    :list => report.scenarios(store.read())
    :steps(name) => report.steps(name, lookups.find(store.read(), name))
    :show(name, table_name) => show(store.read(), name, table_name)
    :get(name, expression) => get(store, name, expression)
    :compare(expression, names) => compare(store, expression, names)
    :diff(name, none) => diff_from_base(store.read(), name)
    :diff(name, some(other)) => diff_views(store.read(), name, other)
    :rule(name, rule) => set_rule(store, name, rule)
    :unrule(name) => replan(store, database => mill_rules.remove_rule(database, name))
    :rules => report.mill_rules(store.read())
    :check(name) => report.broken(name, queries.breaches_in(store.read(), name))
  }
}

fn init(store: Store) -> Text {
  store.create()
  ""
}

// Saves a commit, and returns the flags of the scenarios that it changed.
fn replan(store: Store, decide: fn(Database) -> Commit fails Refusal) -> Text {
  (flags, _) = store.change(database => {
    commit = decide(database)
    answer = report.flags(commit)
    (commit, answer)
  })

  flags
}

fn edit_view(store: Store, name: Str, commands: [Text], placing: Placing) -> Text {
  added = read_steps(commands)
  if added.is_empty() and placing.instead_of is not none {
    fail BadInput { message: "--instead-of was given no steps. To remove a step, use drop" }
  }

  // An edit may well fill a new table, or empty an old one. Only a table that's empty both before
  // and after it is likely to be misspelled.
  named = syntax.tables_of(added)
  ((flags, empty_before), edited) = store.change(database => {
    commit = add_steps(database, name, added, placing)
    answer = (report.flags(commit), queries.empty_tables(database, name, named))
    (commit, answer)
  })

  empty_throughout = queries.empty_tables(edited, name, empty_before)
  warn(report.empty_for_edit(name, empty_throughout))
  flags
}

fn add_steps(database: Database, name: Str, added: [Step], placing: Placing) -> Commit {
  if (placing.before else placing.instead_of) is some(number) {
    editing.revise(database, name, number, added, replaces: placing.instead_of is not none)
  } else if name == lookups.live_name {
    editing.edit_live(database, added)
  } else {
    editing.append(database, name, added)
  }
}

fn preview_promotion(database: Database, name: Str) -> Text {
  promotion = promotions.promote(database, name)
  warn(report.unmeasured(promotion.unmeasured))
  report.differences(database.view(Patch.new()), database.view(promotion.commit.records))
}

fn promote(store: Store, name: Str) -> Text {
  ((promoted, warnings), _) = store.change(database => {
    promotion = promotions.promote(database, name)
    answer = (report.promoted(database.lineage(name)), report.unmeasured(promotion.unmeasured))
    (promotion.commit, answer)
  })

  warn(warnings)
  promoted
}

fn show(database: Database, name: Str, table_name: Text?) -> Text {
  report.records(database.view(lookups.patch_named(database, name)), table_name)
}

fn get(store: Store, name: Str, text: Str) -> Text {
  expression = read_expression(text)
  "{queries.value_in(store.read(), name, expression)}\n"
}

fn compare(store: Store, text: Str, names: List<Text>) -> Text {
  expression = read_expression(text)
  database = store.read()
  every_name = database.scenarios.keys().sorted()
  report.comparison(database, expression, if names.is_empty() { every_name } else { names })
}

fn diff_from_base(database: Database, name: Str) -> Text {
  base = database.patch_of_base(lookups.find(database, name).base)
  report.differences(database.view(base), database.view(database.patch_of(name)))
}

fn diff_views(database: Database, name: Str, other: Str) -> Text {
  report.differences(
    database.view(lookups.patch_named(database, name)),
    database.view(lookups.patch_named(database, other)),
  )
}

// The records are tested once the store is unlocked, so that a slow rule holds up no edit.
fn set_rule(store: Store, name: Text, text: Str) -> Text {
  rule = read_rule(text)
  (_, database) = store.change(_ => (mill_rules.save_rule(name, rule), ()))
  warn(report.empty_for_rule(queries.empty_tables(database, lookups.live_name, rule.tables())))
  report.broken(lookups.live_name, breaches.of_rule(name, rule, database.view(Patch.new())))
}
