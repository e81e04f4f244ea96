// However the lines of the input end, no part of it is hidden in a comment.
import shlex
import server/scenarios { CommandResult, run_command }
import ../main { orders, trials, with_mill }

fn stray_return_on(line: Int) -> CommandResult {
  CommandResult {
    exit_code: 2,
    stderr: "trials: line {line} has a carriage return with no line feed after it\n",
  }
}

test "a carriage return can't hide a step in a comment" with scenarios {
  with_mill(() => {
    _ = trials("open rush")
    hidden = "put order[3] \{ meters: 900 } # rush\rassume order[3].meters <= 500\r"
    expect run_command("mill edit rush", input: "put order[2] \{ meters: 1 }\n{hidden}")
      == stray_return_on(2)
    expect run_command(shlex.join(["mill", "edit", "live", hidden])) == stray_return_on(1)
    expect run_command("mill get live 'true # so far\rand false'") == stray_return_on(1)
    expect trials("steps rush") == "" and trials("show live") == orders

    _ = trials("edit rush", "# Monday\r\nassume true\r\nassume 1 < 2\r")
    expect trials("steps rush") == "rush\t1\tassume true\tok\nrush\t2\tassume 1 < 2\tok\n"
  })
}

table Ending  | written: Text | feeds: Int | is_allowed: Bool {
  feed        | "\n"          | 1          | true
  return_feed | "\r\n"        | 1          | true
  lone_return | "\r"          | 0          | false
  two_returns | "\r\r\n"      | 1          | false
}

type Content = bare | commented | only_comment | blank

// The text ends with `last`, which adds nothing to it.
data Script { lines: List<(Content, Ending)>, last: LastLine }

table LastLine | written: Text {
  absent       | ""
  unended      | "# end"
  with_return  | "# end\r"
}

// `code` gives what a line with this number holds. No line is empty, so no two endings meet.
fn Script.written(self, code: fn(Int) -> Text) -> Text {
  var text = ""
  for at, (content, ending) in @lines {
    text.add(match content {
      :bare => code(at)
      :commented => "{code(at)} # why"
      :only_comment => "# why"
      :blank => " "
    })

    text.add(ending.written)
  }

  text + @last.written
}

fn Script.lines_with_code(self) -> List<Int> {
  List.filled_by(@lines.size, at => at).filter(at => @lines[at].0 is :bare | :commented)
}

fn Script.first_bad_line(self) -> Int? {
  var number = 1
  for at, (_, ending) in @lines {
    is_last_byte = ending == :lone_return and at == @lines.size - 1 and @last == :absent
    if not ending.is_allowed and not is_last_byte { return number }
    number += ending.feeds
  }

  none
}

type Route = input | one_argument | an_argument_for_each_line

test "however its lines end, an edit records every step or names the line that it refuses" (
  script: Script,
  route: Route,
) with scenarios {
  text = script.written(at => "assume {at} >= 0")
  arguments: List<Text> = match route {
    :input => []
    :one_argument => [text]
    :an_argument_for_each_line => text.split('\n').map(line => copy line)
  }

  with_mill(() => {
    _ = trials("open rush")
    ran = run_command(
      "mill edit rush {shlex.join(arguments)}",
      input: if route == :input { text } else { "" },
    )
    recorded = trials("steps rush").lines().map(row => row.words().get(3)?.to_int() else -1)
    if script.first_bad_line() is some(line) {
      expect ran == stray_return_on(line) and recorded.is_empty()
    } else {
      expect ran == CommandResult { exit_code: 0 } and recorded == script.lines_with_code()
    }
  })
}

test "however its lines end, an expression counts every term or names the line that it refuses" (
  script: Script,
) with scenarios {
  expression = shlex.join(["0 " + script.written(_ => "+ 1")])
  terms = script.lines_with_code().size
  with_mill(() => {
    for (command, printed) in [
      ("get live {expression}", "{terms}\n"),
      ("compare {expression} live", "live\t{terms}\tflagged=0\tbehind=0\n"),
    ] {
      expect run_command("mill {command}")
        == if script.first_bad_line() is some(line) {
          stray_return_on(line)
        } else {
          CommandResult { exit_code: 0, stdout: printed }
        }
    }
  })
}
