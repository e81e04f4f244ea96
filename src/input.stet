// Reads and checks the steps, rules and expressions that a command is given.
import io
import system
import ./syntax { Expression, Rule, Step }

pub data BadInput { message: Text }

// Call this before the store is locked, since standard input may be slow.
pub fn read_steps(commands: [Text]) -> List<Step> {
  script = if commands.is_empty() { read_input() } else { read_argument(commands.join("\n")) }
  var parsed = List<Step>()
  for at, line in script.lines() {
    if line.is_blank() or line.trim_start().starts_with("#") { continue }
    step = syntax.parse_step(line) catch e { fail BadInput { message: "line {at + 1}, {e}" } }
    parsed.push(step)
  }

  parsed
}

fn read_input() -> Text {
  as_text(io.read_stdin() catch e { fail BadInput { message: "{e}" } })
}

// An argument comes with its stray bytes escaped, as characters that nobody typed.
fn read_argument(argument: Str) -> Text { as_text(system.raw_name_bytes(argument)) }

// All new steps, rules and expressions come through here, and saved ones don't.
fn as_text(take input: List<u8>) -> Text {
  text = input.into_text() else fail BadInput { message: "the input isn't UTF-8" }

  // A carriage return looks like the end of a line, but a comment would run on past it.
  var number = 1
  for line in text.split('\n') {
    if line.trim_suffix("\r").has('\r') {
      fail BadInput { message: "line {number} has a carriage return with no line feed after it" }
    }

    number += 1
  }

  text
}

pub fn read_expression(argument: Str) -> Expression {
  text = read_argument(argument)
  syntax.parse_expression(text) catch e { fail BadInput { message: "{e}" } }
}

// The parser would take a line feed for a blank, but `rules` has to print each rule on one line.
pub fn read_rule(argument: Str) -> Rule {
  text = read_argument(argument)
  [line] = text.lines() else fail BadInput { message: "a rule takes one line" }
  syntax.parse_rule(line) catch e { fail BadInput { message: "{e}" } }
}
