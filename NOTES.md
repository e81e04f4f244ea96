# Notes

## Open questions
None.

## Rules that must always hold
1. **Trying a plan harms nobody.** Until it's promoted, a scenario changes nothing but itself and
   the scenarios on top of it.
2. **My plan doesn't shift under me.** However the live records change, a scenario shows the same
   records until it, or one beneath it, is edited, refreshed or restacked.
3. **A refreshed scenario is exactly its commands, run in order on its new base,** and so is each
   scenario on top of it. Every assumption that fails there is flagged.
4. **No plan goes live on a false assumption.** Promotion is refused if any assumption fails, or any
   command can't run, on the current records.
5. **A plan goes live whole, and once.** No command of a promoted scenario runs again, even for the
   scenarios that were on top of it.
6. **Nothing that was confirmed is lost, and nothing is half done,** whether the program is killed,
   the power fails, or several people use the store at once.
7. **A scenario is never out of step with itself.** Its parent is open and isn't on top of it, its
   records and flags are what its steps give on its base, and `behind` counts only real differences.
8. **An edit loses no step.** One that succeeds never hides a step that it was given, and never
   removes a step without putting another in its place.
9. **What's printed is what's stored.** A text that's printed, given back to `edit`, is the same
   text.
10. **No promotion breaks a mill rule.** It never makes a record breach a rule that it kept, or
    makes a breach worse.
11. **Mill rules and plans stay apart.** Saving or removing a rule changes no record, step or flag,
    and only `rule` and `unrule` change the rules.
12. **A restack moves a plan, and nothing else.** It changes no step, no live record, and no
    scenario but that one and those on top of it.
13. **A restacked scenario is exactly its steps, run in order on what its new parent shows.**
14. **A warning only tells.** It changes no standard output, no exit code and nothing that's stored,
    even if it can't be written.
15. **A closed scenario costs nothing.** Once it's discarded or promoted, commands cost about what
    they would in a new store with the same contents, and the disk space comes back.
16. **An alternative costs only what's its own.** One that stays open adds to a promotion only the
    cost of its own changes and of how far it's left behind, however much its parent changed.

## Other rules
- A stack is promoted whole. Promoting a scenario promotes those beneath it, so all of their
  assumptions have to hold, and they close with it.
- A promotion needs no refresh first. It reruns the steps on the current records, so it may write
  something other than what the planner last saw. Only assumptions say which differences matter.
- A stacked scenario isn't refreshed to newer records by itself, since that would change those
  beneath it. While its stack is behind, that's refused, and the message names the one to refresh.
- A scenario can't be restacked on itself, or on one that's anywhere on top of it, by rule 7. That
  exits with 1. To swap two, first restack the upper one elsewhere.
- A scenario that's restacked on another is as far behind as that one, even if its own records were
  newer. Any snapshot that it had is gone, and restacking it back doesn't restore that.
- A restack on the parent that a scenario already has is allowed while the stack is behind, and
  leaves it behind.
- Only the stack that a scenario is in now counts for it. The assumptions of one that it has left
  don't bind it, and promoting or discarding that one doesn't touch it.
- An assumption is tested at its own place, and doesn't bind later steps or children. So a child can
  undo what its parent assumed, and still be promoted. To forbid that, repeat the assumption at the
  end of the child, or make it a mill rule.
- A promotion is tested against the mill rules as they are then, and only on its finished result. A
  breach refuses it, unless the same record breaches that rule in the current live records, and it's
  no worse. A record that's deleted and put back under its id is the same record.
- A breach is no worse if neither it nor the live one can be worked out, or if both are false and
  the miss hasn't grown. So going from one kind to the other is worse, in either direction.
- A promotion warns of breaches with no miss even if it changed nothing that they read. A tie, as in
  `5 < 5`, has a miss of 0, and isn't warned of. A promotion that fails warns of nothing.
- A mill rule refuses nothing but a promotion. Edits, `restack`, `refresh` and `list` don't test the
  rules.
- A mill rule is read as a step is, and keeps its comment. It may end with a line ending, but any
  second line, even a blank one, exits with 2. That's checked before its name.
- `rule` warns once of each table with no live record, in the order in which the rule names them.
- `edit` judges an empty table by all that the view shows, even if the steps go before others. So it
  warns of one that it both fills and empties. Steps that were there already aren't looked at.
- `edit` needs no end marker. If the program that feeds it dies, the steps so far are saved.
- With `--instead-of`, input that's empty or has only blanks and comments exits with 2, whatever the
  store holds, and the message points to `drop`. Any other edit may have no steps.
- An edit or a restack reruns those on top of the scenario at once, on the snapshot that its stack
  then has. Its flags are printed first, and then each child's whole branch, in order of name.
- A scenario whose parent is promoted stays open, and keeps what it sat on as its snapshot. The
  parent's assumptions no longer bind it.
- When a scenario is rerun, a command that can't run is flagged and changes nothing. Later steps
  still run.
- An `edit` is refused whole if one of its own commands can't run. An assumption that's false is
  recorded and flagged, since it may yet come true. In `edit live`, it refuses the edit.
- A command reads the records as they were before it, and never its own changes.
- A scenario's name has ASCII letters, digits, `_`, `-` and `.`, doesn't start with `-`, and isn't
  `live`. It's free again once the scenario closes. A mill rule's name has the same form, and a rule
  and a scenario may share one.
- Tables, fields and variables have ASCII letters, digits and `_`. Tables needn't be declared, so a
  misspelled one is just empty. No field can be called `id`.
- Steps and expressions have to be UTF-8, and a text can't have half a surrogate pair, such as
  `\udce9`. In a step that's already saved, a half means U+FFFD. That step is printed as it was
  written, so `edit` refuses it with 2 if it's given back.
- In steps and expressions, a carriage return has to come straight before a line feed, or last. Any
  other, even in a comment, exits with 2 and names its line, counted by line feeds. Each argument of
  `edit` starts a new line. In a step that's already saved, it's a blank or a part of the comment.
- An unquoted date is a `-` straight between the digits of two numbers, or a `/` twice so. `10 -3`,
  `10- 3`, `10--3` and `15/01` are arithmetic. A saved step or rule that has such a date is printed
  as it was written, so it's refused with 2 if it's given back.
- Only a line feed ends a line. Whatever follows a form feed, a vertical tab, U+0085, U+2028 or
  U+2029 in a comment is a part of that comment.
- A step's comment is printed with the same escapes as a text. Outside its texts, a step's tabs are
  printed as spaces, and its other characters below U+0020 as U+FFFD.
- `order[1]` and `order["1"]` are different records. Numbers sort before texts, and texts by bytes.
- `/` rounds toward zero. `and`, `or`, `all` and `any` stop once they know their answer, and a
  selection goes in order of id. `min` and `max` of no records fail.
- An expression can nest 100 deep, which keeps it within the stack.
- A damaged store is refused and left as it is. But a log that has lost its end looks like one whose
  last write was interrupted, so it opens without its last commands. A part of one is saved in
  trials.torn, with a warning.
- Any command may rewrite the log, if that holds over twice the records, steps and scenarios that
  the store needs, plus 16,384. Once a scenario in it has closed, a quarter more is enough. A
  snapshot's records count double. Only a discard or a promotion goes by bytes as well.
- If neither trials.0 nor trials.1 holds a byte, there's no store. Every command but `init` exits
  with 3 and writes nothing, and `init` makes a new store there.
