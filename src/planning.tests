// Tries the actions in planning/ together: against the model, and for what they cost.
import bytes
import tasks
import ./breaches { Breach }
import ./database { Commit, Database, Replay, Scenario }
import ./helpers { printed_records, read_back, rule_of, step_of }
import ./model { Law, Line, Mill, World }
import ./planning/editing { append, discard, edit_live, open, revise }
import ./planning/lookups { patch_named }
import ./planning/mill_rules { remove_rule, save_rule }
import ./planning/promotions { promote }
import ./planning/queries { breaches_in }
import ./planning/refusals { Refusal }
import ./planning/rerunning { refresh, refresh_all, restack }
import ./steps { Outcome }
import ./syntax { Step }

// Chooses among the open scenarios, or among a scenario's steps.
type Pick = Int where 0 <= it <= 5

type Move =
  | edit_live(Line, Line)
  | open(name: Pick, parent: Pick?)
  | append(Pick, Line, Line?)
  | revise(Pick, at: Pick, Line?, replaces: Bool)
  | refresh(Pick)
  | refresh_all
  | restack(Pick, parent: Pick?)
  | promote(Pick)
  | discard(Pick, recursive: Bool)
  | rule(name: Pick, Law)
  | unrule(name: Pick)
  | checkpoint

fn steps_of(lines: [Line]) -> List<Step> { lines.map(line => step_of(line.source())) }

fn one_or_none(line: Line?) -> List<Line> {
  if line is some(one) { [one] } else { [] }
}

// Expects the program to allow just what the model allowed, and applies that.
fn follow(edit database: Database, is_allowed: Bool, act: fn(Database) -> Commit fails Refusal) {
  commit = act(database) catch _ {
    expect not is_allowed
    return
  }

  expect is_allowed
  database.apply(read_back(commit))
}

fn play(edit database: Database, edit mill: Mill, move: Move) {
  names = mill.plans.keys()
  match move {
    :edit_live(first, second) => {
      lines = [first, second]
      follow(edit database, mill.edit_live(lines), db => edit_live(db, steps_of(lines)))
    }
    :open(number, pick) => {
      parent = names.get(pick else -1).map(name => copy name)
      name = "s{number}"
      follow(edit database, mill.open(name, parent), db => open(db, name, parent else "live"))
    }
    :refresh_all => {
      for name in names { _ = mill.refresh(name) }
      follow(edit database, true, db => refresh_all(db))
    }
    :rule(number, law) => {
      mill.laws["s{number}"] = law
      rule = rule_of(law.source())
      follow(edit database, true, _ => save_rule("s{number}", rule))
    }
    :unrule(number) => {
      name = "s{number}"
      follow(edit database, mill.laws.swap_remove(name) is not none, db => remove_rule(db, name))
    }
    :checkpoint => {
      var rebuilt = Database.new()
      database.dump(commit => rebuilt.apply(read_back(commit)))
      database = rebuilt
    }
    _ if names.is_empty() => {}
    :append(pick, first, second) => {
      name = names[pick % names.size]
      lines = [first] + one_or_none(second)
      is_allowed = mill.splice(name, mill.plans[name].lines.size, 0, lines)
      follow(edit database, is_allowed, db => append(db, name, steps_of(lines)))
    }
    :revise(pick, at, line, replaces) => {
      name = names[pick % names.size]
      is_allowed = at < mill.plans[name].lines.size
        and mill.splice(name, at, if replaces { 1 } else { 0 }, one_or_none(line))
      follow(
        edit database,
        is_allowed,
        db => revise(db, name, at + 1, steps_of(one_or_none(line)), replaces),
      )
    }
    :refresh(pick) => {
      name = names[pick % names.size]
      follow(edit database, mill.refresh(name), db => refresh(db, name))
    }
    :restack(pick, onto) => {
      name = names[pick % names.size]
      parent = onto.map(at => copy names[at % names.size])
      follow(edit database, mill.restack(name, parent), db => restack(db, name, parent else "live"))
    }
    :promote(pick) => {
      name = names[pick % names.size]
      follow(edit database, mill.promote(name), db => promote(db, name).commit)
    }
    :discard(pick, recursive) => {
      name = names[pick % names.size]
      follow(edit database, mill.discard(name, recursive), db => discard(db, name, recursive))
    }
  }
}

fn expect_shows(database: Database, name: Str, world: World) {
  patch = patch_named(database, name) catch e { panic("{e}") }
  var expected = List<Text>()
  for slot, number in world {
    if number is some(n) { expected.push("t[{slot}] \{ n: {n} }") }
  }

  expect printed_records(database.view(patch)) == expected
}

fn named(found: [Breach]) -> List<Text> { found.map(breach => "{breach.rule} {breach.key}") }

fn objections(database: Database, name: Str) -> List<Text> {
  _ = promote(database, name) catch e {
    return if e is :plan_breaches(_, worse) { named(worse) } else { [] }
  }

  []
}

fn expect_breaches(database: Database, name: Str, expected: [Text]) {
  expect named(breaches_in(database, name) catch e { panic("{e}") }) == expected
}

fn expect_agreement(database: Database, mill: Mill) {
  expect_shows(database, "live", mill.live)
  expect_breaches(database, "live", mill.breaches(mill.live))
  expect database.rules.map((name, rule) => (name, rule.text)).sorted()
    == mill.laws.map((name, law) => (name, law.source())).sorted()
  expect database.scenarios.keys().sorted() == mill.plans.keys().sorted()
  for name, scenario in database.scenarios {
    run = mill.look(name)
    expect_shows(database, name, run.world)
    expect scenario.steps.map(step => step.text)
      == mill.plans[name].lines.map(line => line.source())
    expect scenario.outcome.flags.map(flag => flag is not none) == run.failed
    expect database.lineage(name) == mill.stack(name)
    expect database.behind(name) == mill.behind(name)
    expect_breaches(database, name, mill.breaches(run.world))
    expect objections(database, name) == mill.objections(name)
  }
}

// A short run starts with a stack that has three levels and a fork, so that it has some to act on.
const opening: List<Move> = [
  :open(0, none),
  :open(1, 0),
  :open(2, 1),
  :open(3, 0),
  :append(0, :mix(0, 1), :assume_exists(1)),
  :append(1, :mix(1, 0), none),
  :append(2, :raise_below(4), none),
  :append(3, :insert(2, 1), none),
]

test "every record, flag, breach and refusal matches the model's" (
  early: List<Move>,
  late: List<Move>,
) {
  var database = Database.new(), mill = Mill {}
  follow(edit database, true, db => edit_live(db, steps_of([:put(0, 1), :put(1, 2)])))
  for move in opening + early + opening + late {
    play(edit database, edit mill, move)
    expect_agreement(database, mill)
  }
}

// No command makes such a database, but a slip in saving one could.
test "a scenario changes only those on top of it, beside a lost parent and a cycle" {
  var database = Database.new(), damage = Commit {}
  follow(edit database, true, db => open(db, "rush", "live"))
  for (name, parent) in [("night", "rush"), ("orphan", "lost"), ("hen", "egg"), ("egg", "hen")] {
    damage.scenarios[name] = Scenario { base: :parent(parent), steps: [], outcome: Outcome.empty() }
  }

  database.apply(damage)
  added = steps_of([:put(0, 1)])
  follow(edit database, true, db => append(db, "rush", added))
  for commit in [
    append(database, "rush", added),
    revise(database, "rush", 1, added, replaces: true),
    refresh(database, "rush"),
    restack(database, "rush", "live"),
    discard(database, "rush", recursive: true),
  ] {
    expect commit.records.is_empty() and commit.scenarios.keys() == ["rush", "night"]
  }

  expect discard(database, "orphan", recursive: true).scenarios.keys() == ["orphan"]
}

// Opens `s0` on 5,000 orders, and then `s1` and so on, each on the scenario that's given for it.
fn tree_over_orders(parents: [Int]) -> Database {
  var database = Database.new()
  orders = List.filled_by(5000, n => step_of("put order[{n}] \{}"))
  follow(edit database, true, db => edit_live(db, orders))
  follow(edit database, true, db => open(db, "s0", "live"))
  for at, parent in parents {
    follow(edit database, true, db => open(db, "s{at + 1}", "s{parent}"))
  }

  database
}

// The changes take under 1 MB, so the limit has room for a few copies, but not one per scenario.
fn expect_edit_fits(database: Database) {
  step = step_of("update o in order \{ loom: 1 }")
  rerun = tasks.isolated(
    limits: tasks.Limits { memory: 8 << 20 },
    () => append(database, "s0", [step]).scenarios.size,
  )
  expect rerun == database.scenarios.size
}

test "an edit under a deep stack doesn't keep a copy of its changes for each level" {
  expect_edit_fits(tree_over_orders(List.filled_by(200, level => level)))
}

// Each scenario sits on the one that's so many before it. That makes chains, fans and combs.
type Reach = Int where 1 <= it <= 100

test "an edit needs no more room for the scenarios on top, whatever tree they make" (
  odd: Reach,
  even: Reach,
) {
  parents = List.filled_by(200, at => max(at + 1 - if at % 2 == 0 { odd } else { even }, 0))
  expect_edit_fits(tree_over_orders(parents))
}

// Promotes a scenario, and then loads the store again, in the room that a few copies of the changes
// take. Returns the size of the log's new entry.
fn promotion_bytes(database: Database, name: Str) -> Size {
  tasks.isolated(limits: tasks.Limits { memory: 16 << 20 }, () => {
    commit = promote(database, name).commit catch e { panic("{e}") }
    var applied = copy database, loading = Replay.new()
    applied.apply(commit)
    database.dump(part => loading.add(part))
    loading.add(read_back(commit))
    if loading.finish().scenarios != applied.scenarios { panic("it doesn't load as it was left") }
    bytes.encode(commit).size
  })
}

fn add_step(edit database: Database, name: Str, line: Str) {
  follow(edit database, true, db => append(db, name, [step_of(line)]))
}

test "a promotion doesn't copy a parent's changes for each alternative that stays open" {
  sizes = [1, 200].map(count => {
    var database = tree_over_orders(List.filled(count, 0))
    add_step(edit database, "s0", "update o in order \{ loom: 1 }")
    promotion_bytes(database, "s1")
  })

  expect sizes[1] < sizes[0] + 200 * 100
}

type Branch = Int where 1 <= it <= 60

test "whatever tree is left open adds only how far it's behind to a promotion" (
  odd: Branch,
  even: Branch,
  promoted: Branch,
  is_stale: Bool,
) {
  parents = List.filled_by(60, at => max(at + 1 - if at % 2 == 0 { odd } else { even }, 0))
  var database = tree_over_orders(parents)
  for n in 1..=60 { add_step(edit database, "s{n}", "put shift[{n}] \{}") }
  add_step(edit database, "s0", "update o in order \{ loom: 1 }")
  if is_stale {
    follow(edit database, true, db => edit_live(db, steps_of([:put(0, 1)])))
  }

  name = "s{promoted}"
  written = promotion_bytes(database, name)
  commit = promote(database, name).commit
  database.apply(commit)
  left_behind = database.scenarios.keys().sum(other => 1 + database.behind(other))
  expect written < bytes.encode(Commit { records: commit.records }).size + 100 * (left_behind + 60)
}
