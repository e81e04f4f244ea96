// A text is stored just as it was spelled, and is printed so that it can't mislead a terminal.
import json
import shlex
import system
import server/scenarios { run_command }
import ../main { expect_error, no_miss, orders, trials, with_mill }
import ../values { Value }

test "a step can't break a row of output, or reach the terminal" with scenarios {
  with_mill(() => {
    _ = trials("open rush") + trials("edit rush", "assume true # a\tb\u{c}c\u{1b}[2J")
    row = trials("steps rush")
    expect row.count("\t") == 3 and not row.contains("\u{c}") and not row.contains("\u{1b}")
  })
}

test "what show prints makes the same records" (id: Value, value: Value) with scenarios {
  with_mill(() => {
    key = if id is :truth(_) { "a[0]" } else { "a[{id}]" }
    _ = trials("edit live", "put {key} \{ n: {value} }")
    shown = trials("show live")
    _ = trials("edit live 'delete x in a' 'delete x in order'") + trials("edit live", shown)
    expect trials("show live") == shown
    _ = trials("edit live", "assume {key}.n == {value}")
  })
}

test "a direction mark or a control is printed as an escape" with scenarios {
  with_mill(() => {
    _ = trials("open rush")
    _ = trials("edit rush", "put a[1] \{ customer: \"Café\u{200f} \u{9b}1\u{202e}\" }")
    step = `put a[1] { customer: "Café\u200f \u009b1\u202e" }`
    expect trials("steps rush") == "rush\t1\t{step}\tok\n"
    expect trials("show rush a") == "{step}\n"
    expect trials("diff rush") == "+ {step.trim_prefix("put ")}\n"
    expect trials("get rush a[1].customer") == `"Café\u200f \u009b1\u202e"` + "\n"
  })
}

// The owner's list, with the first and last of each range.
const escaped_ranges: List<(Int, Int)> = [
  (0x7f, 0x9f),
  (0x61c, 0x61c),
  (0x200e, 0x200f),
  (0x2028, 0x202e),
  (0x2066, 0x2069),
]

fn as_printed(text: Str) -> Text {
  var printed = ""
  for c in json.quote(text).chars {
    if escaped_ranges.any(((first, last)) => first <= Int(c) <= last) {
      printed.add("\\u{Int(c).hex(4)}")
    } else {
      printed.push_char(c)
    }
  }

  printed
}

// Puts a text in an id, a value, a step and a flag, and tries each command that prints one.
fn expect_printed_exactly(text: Str) {
  given = json.quote(text)
  printed = as_printed(text)
  record = "a[{printed}] \{ n: {printed} }"
  flag = "rush\t2\tassume {printed} == 0\tFLAGGED: {printed} can't be compared with 0\n"
  with_mill(() => {
    _ = trials("open rush") + trials("open twin")
    _ = trials("edit rush", "put a[{given}] \{ n: {given} }")
    for (command, expected) in [
      ("show rush a", "put {record}\n"),
      ("get rush 'min(x in a: x.id)'", "{printed}\n"),
      ("compare 'min(x in a: x.n)' rush", "rush\t{printed}\tflagged=0\tbehind=0\n"),
      ("diff rush", "+ {record}\n"),
      ("diff rush live", "- {record}\n"),
      ("promote rush --dry-run", "+ {record}\n"),
    ] {
      expect trials(command) == expected
    }

    expect trials("edit rush", "assume {given} == 0") == flag and trials("refresh") == flag
    expect trials("steps rush") == "rush\t1\tput {record}\tok\n{flag}"
    expect run_command("mill promote rush").stdout == flag

    // What was printed is the same text when it's given back.
    expect trials("edit twin", "put {record}\nassume a[{given}].n == {given}") == ""
    expect trials("diff rush twin") == ""

    _ = trials("edit live", "put {record}")
    breach = "live\tr\ta[{printed}]\tBROKEN: {printed} != {printed} is false\n"
    rule = system.decode_file_name("x in a: x.n != {given}")
    expect trials(shlex.join(["rule", "r", rule])) == breach
    expect trials("check live") == breach and trials("rules") == "r\tx in a: x.n != {printed}\n"
    expect run_command("mill promote twin").stderr
      == no_miss("r", 1, "a[{printed}]: {printed} != {printed} is false")
  })
}

test "every character is printed as itself or as its escape, by every command" with scenarios {
  var text = ""
  for number in 0..=0x10ffff {
    if Char.of(u32(number)) is some(c) { text.push_char(c) }
  }

  expect_printed_exactly(text)
}

// These could run together with an escape, or pass for the end of a text.
table Piece | written: Text {
  backslash | "\\"
  quote     | "\""
  hash      | "#"
  unescaped | "u200f"
  mark      | "\u{200f}"
  delete    | "\u{7f}"
}

test "a text is printed exactly, whatever is beside its escapes" (pieces: List<Piece>)
    with scenarios {
  expect_printed_exactly(pieces.map(piece => piece.written).join(""))
}

// `\u{10fee9}` is how an argument holds the byte E9, which is é in Latin-1.
test "an argument that isn't UTF-8 is refused, as standard input is" with scenarios {
  with_mill(() => {
    for arguments in [
      "edit live 'put a[\"d\u{10fee9}nim\"] \{}'",
      "get live 'exists(a[\"d\u{10fee9}nim\"])'",
      "compare '\"d\u{10fee9}nim\"' live",
    ] {
      expect_error(arguments, 2, "the input isn't UTF-8")
    }

    expect trials("show live") == orders
  })
}

test "half a surrogate pair is refused, so that two ids can't become one" with scenarios {
  with_mill(() => {
    expect_error(
      `edit live 'put a["d\udce9nim"] { n: 1 }' 'put a["d\udce8nim"] { n: 2 }'`,
      2,
      "line 1, column 7: this text has half a surrogate pair",
    )
    expect trials("show live") == orders
  })
}

// A part of a text, as a script may write it between quotes. Two halves are U+1F000 and up.
type Spelling = plain(Char) | stray_byte(HighByte) | escape(u8) | first_half | second_half(u8)
type HighByte = u8 where it >= 0xc0

fn Spelling.written(self) -> List<u8> {
  match self {
    :plain(c) => copy json.quote("{c}").trim_prefix("\"").trim_suffix("\"").bytes
    :stray_byte(byte) => [byte]
    :escape(low) => copy "\\u00{Int(low).hex(2)}".bytes
    :first_half => copy `\ud83c`.bytes
    :second_half(low) => copy "\\udc{Int(low).hex(2)}".bytes
  }
}

// Returns none if the parts spell no text.
fn spelled(parts: [Spelling]) -> Text? {
  match parts {
    [] => ""
    [:plain(c), ..] => "{c}" + try spelled(parts[1..])
    [:escape(low), ..] => "{Char(low)}" + try spelled(parts[1..])
    [:first_half, :second_half(low), ..] => {
      "{try Char.of(0x1f000 + u32(low))}" + try spelled(parts[2..])
    }
    else => none
  }
}

test "a text is taken just as it's spelled or else refused, whichever way it comes" (
  first: Spelling,
  second: Spelling?,
) with scenarios {
  parts: List<Spelling> = if second is some(next) { [first, next] } else { [first] }
  quoted = concat(["\"", parts.flat_map(part => part.written()), "\""])
  step = concat(["put a[1] \{ n: ", quoted, " }"])
  meant = spelled(parts).map(text => as_printed(text))
  with_mill(() => {
    for (arguments, input) in [
      (shlex.join(["edit", "live", system.decode_file_name(step)]), List<u8>()),
      ("edit live", step),
    ] {
      expect run_command("mill {arguments}", input: input).exit_code
        == if meant is none { 2 } else { 0 }
      expect trials("show live a")
        == if meant is some(text) { "put a[1] \{ n: {text} }\n" } else { "" }
      if meant is not none { _ = trials("edit live 'delete x in a'") }
    }

    got = run_command(shlex.join(["mill", "get", "live", system.decode_file_name(quoted)]))
    expect (got.exit_code, got.stdout)
      == if meant is some(text) { (0, "{text}\n") } else { (2, "") }
  })
}
