// Stores that earlier releases wrote still open, and mean what they did.
import server/scenarios { write_file }
import ../main { meters, trials, with_empty_disk, with_frequent_checkpoints }

// The first release wrote these files. Steps are saved as text, so a change to the parser could
// make a store unreadable, or change what its steps do, and leave the saved types as they were.
const first_release_log = embed "../golden/"

test "a store from the first release opens, and its steps still do the same" with scenarios {
  with_empty_disk(() => {
    restore(first_release_log)
    night = [
      `put loom["A"] { capacity: 1000, idle: false }`,
      `put order[3] { loom: "A", low: 3, meters: 14, rank: 2 }`,
      `put shift["n"] { ok: true, top: 601 }`,
    ]
    expect trials("show night").lines() == night and trials("rules") == ""
    expect trials("get live order[2].loom") == "\"é\"\n"
    expect trials("list").lines() == [
      "night\ton=rush\tsteps=4\tflagged=0\tbehind=1", "rush\ton=live\tsteps=4\tflagged=1\tbehind=1",
    ]

    _ = trials("edit live 'delete order[4]'")
    expect trials("refresh")
      == "rush\t4\tassume sum(o in order: o.meters) < 100\tFLAGGED: 612 < 100 is false\n"
    expect trials("show night").lines() == night
  })
}

// A release that took any carriage return wrote these. Its texts and flags also hold raw controls.
const log_with_controls = embed "../golden_controls/"

test "a saved carriage return is still a blank, or a part of its comment" with scenarios {
  with_empty_disk(() => {
    restore(log_with_controls)
    for command in ["list", "refresh"] {
      _ = trials(command)
      expect trials("list") == "rush\ton=live\tsteps=3\tflagged=1\tbehind=0\n"
      expect trials("steps rush").lines()[..2] == [
        "rush\t1\tput order[1] \{ meters: 600 } # rush\u{fffd}assume order[1].meters <= 500\tok",
        "rush\t2\tassume\u{fffd}exists(order[1])\tok",
      ]
      expect trials("get rush order[1].meters") == "600\n"
    }
  })
}

test "a control that was saved in a record, a step or a flag is printed as an escape"
    with scenarios {
  with_empty_disk(() => {
    restore(log_with_controls)
    expect trials("show live").lines() == [`put order["a\u200f"] { customer: "b\u009b" }`]
    expect trials("steps rush").lines()[2].split('\t').list() == [
      "rush",
      "3",
      `assume order["a\u200f"].customer == "b\u202e"`,
      `FLAGGED: "b\u009b" == "b\u202e" is false`,
    ]
  })
}

// A release that took any date for arithmetic wrote these.
const log_with_dates = embed "../golden_dates/"

test "a date that was saved in a step or a rule is still arithmetic, and prints as it did"
    with scenarios {
  with_empty_disk(() => {
    restore(log_with_dates)
    for command in ["list", "refresh"] {
      _ = trials(command)
      expect trials("steps rush").lines() == [
        "rush\t1\tupdate order[1] \{ due: 2027-03-31, week: 30/3/2 }\tok",
        "rush\t2\tassume order[1].due <= 2027-01-31\tok",
      ]
      expect trials("show rush") == "put order[1] \{ due: 1993, week: 5 }\n"
      expect trials("rules") == "due\to in order: o.due <= 2027-01-31\n"
      expect trials("check live") == "live\tdue\torder[1]\tBROKEN: 2011 <= 1995 is false\n"
    }
  })
}

// A release that gave each scenario left by a promotion a whole snapshot wrote these. `rush` was
// behind when `night` was promoted, and `day` and `late` sat on them.
const log_with_promotion = embed "../golden_promotion/"

test "those that an earlier release's promotion left open still show what they did" with scenarios {
  with_frequent_checkpoints(() => {
    restore(log_with_promotion)
    for command in ["list", "edit live 'put a[1] \{}'", "edit live 'delete a[1]'"] {
      _ = trials(command)
      expect meters("live late day") == "912 500123 50014"
    }

    expect trials("list").lines() == [
      "day\ton=live\tsteps=1\tflagged=0\tbehind=1", "late\ton=live\tsteps=1\tflagged=0\tbehind=1",
    ]
    expect trials("refresh") == "" and meters("live late day") == "912 9123 9124"
  })
}

fn restore(files: [(Str, [u8])]) {
  for (name, contents) in files { write_file("mill/{name}", contents) }
}
