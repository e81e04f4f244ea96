// The command line. Each run does one command, which happens completely or not at all.
import cli
import error
import io
import system
import ./evaluate { Problem, Scope }
import ./planning { Refusal }
import ./records { Patch, View }
import ./report
import ./store { NoStore, Store }
import ./syntax { Expression, Step }

// Keeps live records, and what-if scenarios over them, in the folder STORE.
data Options { store: cli.File, action: Action }

type Action =
  | init                          // make an empty store
  | change(commands: List<Text>)  // run commands, or else standard input's lines
  | show(table_name: Text?)       // print the records
  | get(expression: Text)         // print an expression's value

Options is cli.Cli { store as "STORE", action as "COMMAND" }
Action is cli.Cli { change as "edit" }

table Exit    | code: u8 {
  refused     | 1
  bad_input   | 2
  store_error | 3
  output_lost | 4
}

data BadInput { message: Text }

// Returns what to print.
fn perform(store: Store, action: Action) -> Text {
  match action {
    :init => {
      store.create()
      ""
    }
    :change(commands) => {
      added = read_steps(commands)
      _ = store.change(database => planning.edit_live(database, added))
      ""
    }
    :show(table_name) => {
      database = store.read()
      report.records(View { live: database.live, patch: Patch.new() }, table_name)
    }
    :get(text) => {
      expression = read_expression(text)
      database = store.read()
      "{Scope { view: View { live: database.live, patch: Patch.new() } }.value(expression)}\n"
    }
  }
}

// Call this before the store is locked, since standard input may be slow.
fn read_steps(commands: [Text]) -> List<Step> {
  script = if commands.is_empty() { read_input() } else { commands.join("\n") }
  var parsed = List<Step>()
  for at, line in script.lines() {
    if line.is_blank() or line.trim_start().starts_with("#") { continue }
    step = syntax.parse_step(line) catch e { fail BadInput { message: "line {at + 1}, {e}" } }
    parsed.push(step)
  }

  parsed
}

fn read_input() -> Text {
  input = io.read_stdin() catch e { fail BadInput { message: "{e}" } }
  input.into_text() else fail BadInput { message: "the input isn't UTF-8" }
}

fn read_expression(text: Str) -> Expression {
  syntax.parse_expression(text) catch e { fail BadInput { message: "{e}" } }
}

fn stop(exit: Exit, message: Str) -> u8 {
  io.report(exit.code, "trials: {system.unquoted_line(message)}")
}

fn run(checkpoint_bytes: Size) -> u8 {
  options = cli.read<Options>("trials") catch e { return cli.report(e) }
  store = Store { folder: options.store.path(), checkpoint_bytes }
  output = perform(store, options.action) catch e {
    return match e {
      Refusal(refusal) => stop(:refused, "{refusal}")
      Problem(problem) => stop(:refused, "{problem}")
      BadInput(bad) => stop(:bad_input, bad.message)
      NoStore(_) => stop(:store_error, "there's no store at {options.store.text()}")
      io.Error(error) => stop(:store_error, "{error}")
      error.Error(error) => stop(:store_error, error.operator_message())
    }
  }

  io.with_stdout(print => print(output)) catch e {
    return stop(:output_lost, "the command was done, but its output was lost: {e}")
  }

  0
}

fn main() -> u8 { run(checkpoint_bytes: 1 << 20) }
