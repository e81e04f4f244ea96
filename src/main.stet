// The command line. Each run does one command, which happens completely or not at all.
import cli
import error
import io
import system
import server/wal
import ./breaches
import ./database { Commit, Database }
import ./guarantees {
  changes_no_step, harms_no_record, keeps_sound, shortens_no_plan, stays_within, will_show,
}
import ./input { BadInput, read_expression, read_rule, read_steps }
import ./meaning { played }
import ./planning/editing
import ./planning/lookups
import ./planning/mill_rules
import ./planning/promotions
import ./planning/queries
import ./planning/refusals { Refusal }
import ./planning/rerunning
import ./records { Patch }
import ./report
import ./store { Allowances, NoStore, Store }
import ./syntax { Step }

part commands

// Whatever any command saves keeps the database sound, and there's no other way to add to the log.
claim before Store.save(_, _, database, commit) {
  if database.is_sound() { keeps_sound(database, commit) }
}

claim never uses wal.BlockingLog.append except [Store.save]
claim never uses wal.write
claim never uses files except [Store.create, Store.read, Store.change]

// Any other way to print ends the program if the reader has gone, and hides how the command ended.
// `cli` only prints the help.
claim never uses Console except [io.write_stdout, cli.read, cli.report]

// No output gets past the escaping.
claim never uses io.write_stdout except [print]

// Keeps live records, and what-if scenarios over them, in the folder STORE.
data Options { store: cli.File, action: Action }

type Action =
  | init                       // make an empty store
  | open(name: Text, Opening)  // start a scenario
  // run commands, or else standard input, in NAME or live
  | change(name: Text, commands: List<Text>, Placing)
  | drop(name: Text, number: Int)  // remove one of a scenario's steps
  | refresh(name: Text?)  // rerun a scenario, or all of them, on the current records
  | restack(name: Text, parent: Text)  // move a scenario onto PARENT or live, and rerun it
  | promote(name: Text, Promoting)  // make a scenario live, if assumptions and mill rules allow
  | discard(name: Text, Discarding)  // close a scenario without promoting it
  | list  // print the open scenarios
  | steps(name: Text)  // print a scenario's commands and assumptions
  | show(name: Text, table_name: Text?)  // print the records of NAME or live
  | get(name: Text, expression: Text)  // print an expression's value in NAME or live
  | compare(expression: Text, names: List<Text>)  // print it for several scenarios, or for all
  | diff(name: Text, other: Text?)  // print what NAME changes, or how OTHER differs from it
  | rule(name: Text, rule: Text)  // save a mill rule, which every promotion has to keep
  | unrule(name: Text)  // remove a mill rule
  | rules  // print the mill rules
  | check(name: Text)  // print the records of NAME or live that breach a mill rule

data Opening {
  on: Text = lookups.live_name,  // the scenario to stack it on
}

data Placing {
  before: Int?,      // put them before step N, and not at the end
  instead_of: Int?,  // put them in the place of step N
} where before is none or instead_of is none, "--before and --instead-of can't be used together"

data Promoting {
  dry_run: Bool,  // only print what it would change
}

data Discarding {
  recursive: Bool,  // close the scenarios on top of it too
}

Options is cli.Cli { store as "STORE", action as "COMMAND" }
Action is cli.Cli { change as "edit" }
Opening is cli.Cli { on as "--on PARENT" }

table Exit    | code: u8 {
  refused     | 1
  bad_input   | 2
  store_error | 3
  output_lost | 4
}

spec fn may_change_live(action: Action) -> Bool {
  action is :promote(_, _) or (action is :change(name, _, _) and name == lookups.live_name)
}

spec fn is_query(action: Action) -> Bool {
  action is :list | :steps(_) | :show(_, _) | :get(_, _) | :compare(_, _) | :diff(_, _)
    or action is :rules | :check(_)
    or (action is :promote(_, promoting) and promoting.dry_run)
}

// Does a command, and returns what to print. These claims cover all of commands.stet.
fn perform(store: Store, action: Action) -> Text {
  // Only a promotion, or an edit of the live records, changes them.
  claim before Store.save(_, _, _, commit) { commit.records.is_empty() or may_change_live(action) }

  // Only a promotion takes a scenario off its parent without saving it.
  claim before Store.save(_, _, _, commit) {
    commit.handed_down.is_empty() or action is :promote(_, _)
  }

  // Whatever a promotion saves has kept the mill rules.
  claim before Store.save(_, _, database, commit) {
    if action is :promote(_, _) { harms_no_record(database, commit) }
  }

  // Only `rule` and `unrule` change the rules, and they change nothing else.
  claim before Store.save(_, _, _, commit) {
    if action is :rule(_, _) | :unrule(_) {
      commit.changes_only(:rules)
    } else {
      commit.rules.is_empty()
    }
  }

  // A step only goes, with none in its place, if that's what the command is for.
  claim before Store.save(_, _, database, commit) {
    if database.is_sound() and action is not :drop(_, _) | :promote(_, _) | :discard(_, _) {
      shortens_no_plan(database, commit)
    }
  }

  // A restack changes no step and nothing outside NAME's branch, and NAME then shows its steps run
  // on what PARENT shows.
  claim before Store.save(_, _, database, commit) {
    if database.is_sound() and action is :restack(name, parent) {
      changes_no_step(database, commit)
        and stays_within(database, name, commit)
        and database.scenarios.get(name) is some(moved)
        and will_show(
          database,
          commit,
          name,
          played(moved.steps, lookups.records_named(database, parent)).records,
        )
    }
  }

  // A command is saved in one piece, and isn't confirmed unless that worked.
  claim wal.BlockingLog.append.calls.size <= 1
  claim if succeeds { wal.BlockingLog.append never failed }
  claim if succeeds and not is_query(action) and action is not :init { Store.change returned _ }

  // A query, a dry run, a refusal and a mistake in the input save nothing.
  claim if is_query(action) { Store.change never called and Store.save never called }
  claim if fails Refusal(_) | BadInput(_) { Store.save never called }

  dispatch(store, action)
}

fn print(take output: Text) { io.write_stdout(report.escaped(output)) }

// Call this once the command is done, and the store is unlocked. A warning that's lost changes no
// exit code. `io.print_error` would write some of a text's characters in a way that `edit` can't
// read.
fn warn(warnings: [Text]) {
  for warning in warnings {
    _ = Stderr.write("trials: warning: {report.escaped(warning)}\n")
  }
}

fn stop(exit: Exit, message: Str) -> u8 {
  io.report(exit.code, "trials: {system.unquoted_line(message)}")
}

fn run(allowances: Allowances) -> u8 {
  options = cli.read<Options>("trials") catch e { return cli.report(e) }
  store = Store { folder: options.store.path(), allowances }
  output = perform(store, options.action) catch e {
    return match e {
      Refusal(refusal) => {
        // The exit code has to say that nothing changed, whether or not this is read.
        if refusal is :plan_fails(_, flagged) {
          print(report.obstacles(flagged)) catch _ {}
        } else if refusal is :plan_breaches(name, worse) {
          print(report.broken(name, worse)) catch _ {}
        }

        stop(:refused, "{refusal}")
      }
      BadInput(bad) => stop(:bad_input, bad.message)
      NoStore(_) => stop(:store_error, "there's no store at {options.store.text()}")
      io.Error(error) => stop(:store_error, "{error}")
      error.Error(error) => stop(:store_error, error.operator_message())
    }
  }

  if output.is_empty() { return 0 }
  print(output) catch e {
    // A reader that stops early, as `head` does, needs no message.
    if e.reason is :closed { return Exit.output_lost.code }
    return stop(:output_lost, "the command was done, but its output was lost: {e}")
  }

  0
}

fn main() -> u8 { run(Allowances {}) }
