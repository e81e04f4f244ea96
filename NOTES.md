# Notes

## Open questions
None.

## Rules that must always hold
1. **Trying a plan harms nobody.** Until it's promoted, a scenario changes nothing but itself and
   the scenarios on top of it. Restacking it changes no step, even its own.
2. **My plan doesn't shift under me.** However the live records change, a scenario shows the same
   records until it, or one beneath it, is edited, refreshed or restacked.
3. **A scenario is exactly its steps, run in order on its base,** and every assumption that fails
   there is flagged. A refresh puts its stack on the current records, and a restack puts it on what
   its new parent shows. Its parent is open and isn't on top of it, and `behind` counts only real
   differences.
4. **No plan goes live on a false assumption.** Promotion is refused if any assumption fails, or any
   command can't run, on the current records.
5. **A plan goes live whole, and once.** No command of a promoted scenario runs again, even for the
   scenarios that were on top of it.
6. **Nothing that was confirmed is lost, and nothing is half done,** whether the program is killed,
   the power fails, or several people use the store at once.
7. **An edit loses no step.** One that succeeds never hides a step that it was given, and never
   removes a step without putting another in its place.
8. **What's printed is what's stored.** A text that's printed, given back to `edit`, is the same
   text.
9. **No promotion breaks a mill rule.** It never makes a record breach a rule that it kept, or makes
   a breach worse.
10. **Mill rules and plans stay apart.** Saving or removing a rule changes no record, step or flag,
    and only `rule` and `unrule` change the rules.
11. **A warning only tells.** It changes no standard output, no exit code and nothing that's stored,
    even if it can't be written.
12. **A scenario costs only what's its own, and only while it's open.** One that stays open adds to
    a promotion only the cost of its own changes and of how far it's left behind, however much its
    parent changed. Once it's discarded or promoted, commands cost about what they would in a new
    store with the same contents, and the disk space comes back.

## Other rules

### Scenarios
- An `edit` is refused whole if one of its own commands can't run. An assumption that's false is
  recorded and flagged, since it may yet come true.
- When a scenario is rerun, a command that can't run is flagged and changes nothing. Later steps
  still run.
- A scenario's flags are printed first, and then each child's whole branch, in order of name.
- A scenario that's restacked on another loses any snapshot that it had, and restacking it back
  doesn't restore that.
- With `--instead-of`, input that's empty or has only blanks and comments exits with 2, whatever the
  store holds, and the message points to `drop`. Any other edit may have no steps.
- `edit` judges an empty table by all that the view shows, even if the steps go before others. So it
  warns of one that it both fills and empties. Steps that were there already aren't looked at.

### Mill rules
- A record that a plan deletes and puts back under its id is the same record, so its old breach
  still excuses it.
- A promotion warns of breaches with no miss even if it changed nothing that they read. A tie, as in
  `5 < 5`, has a miss of 0, and isn't warned of.
- A mill rule is read as a step is, and keeps its comment. It may end with a line ending, but any
  second line, even a blank one, exits with 2. That's checked before its name.
- `rule` warns once of each empty table, in the order in which the rule names them.

### Names and expressions
- A scenario's name has ASCII letters, digits, `_`, `-` and `.`, doesn't start with `-`, and isn't
  `live`. It's free again once the scenario closes. A mill rule's name has the same form, and a rule
  and a scenario may share one.
- Tables, fields and variables have ASCII letters, digits and `_`. No field can be called `id`.
- `order[1]` and `order["1"]` are different records. Numbers sort before texts, and texts by bytes.
- A command reads the records as they were before it, and never its own changes.
- `/` rounds toward zero. `and`, `or`, `all` and `any` stop once they know their answer, and a
  selection goes in order of id. `min` and `max` of no records fail.
- An expression can nest 100 deep, which keeps it within the stack.

### Input and output
- Steps and expressions have to be UTF-8, and a text can't have half a surrogate pair, such as
  `\udce9`. In a step that's already saved, a half means U+FFFD.
- A stray carriage return is refused even in a comment. The message names its line, counted by line
  feeds, and each argument of `edit` starts a new line. In a step that's already saved, it's a blank
  or a part of the comment.
- A saved step or rule is printed as it was written. So one that has half a surrogate pair or an
  unquoted date is refused with 2 if it's given back.
- A step's comment is printed with the same escapes as a text. Outside its texts, a step's tabs are
  printed as spaces, and its other characters below U+0020 as U+FFFD.

### The store
- A damaged store is left as it is. If a log ends in a part of a command, that part is saved in
  trials.torn.
- Any command may rewrite the log, if that holds over twice the records, steps and scenarios that
  the store needs, plus 16,384. Once a scenario in it has closed, a quarter more is enough. A
  snapshot's records count double.
