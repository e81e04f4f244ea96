# Notes

## Open questions
SPEC.md is a short brief. These are the choices that its owner is likeliest to want changed.

- **Does promoting a stacked scenario promote those beneath it?** Here it does, since its plan
  includes theirs. All of their assumptions have to hold, and they close with it.
- **Does an assumption cover the commands that come after it?** Here it doesn't. It's tested at its
  own place among the commands, so one at the start is about the base, and one at the end is about
  the finished plan. A child can therefore undo something that its parent assumed, and still be
  promoted. To forbid that, repeat the assumption at the end of the child.
- **Must a scenario be refreshed before it's promoted?** Here it needn't be. Promotion reruns it on
  the current records, so it may write something other than what the planner last saw. Only its
  assumptions say which differences matter.
- **Can a stacked scenario be refreshed by itself?** Not to newer records, since its base is its
  parent, which it may not change. While its stack is behind, that's refused, and the message names
  the scenario to refresh.
- **Should a store that has lost its end be refused?** Here it opens, as after a kill. So a backup
  that was cut short can undo a confirmed promotion, with one warning or none, and one whose two
  files are both empty opens as an empty store. Refusing those takes a second synced file for each
  command, and a way to accept the loss.
- **Should `edit` refuse input that may be incomplete?** Here it takes what it gets. If the program
  that feeds it dies, the steps so far are saved, and `--instead-of N` with no steps removes step N,
  even an assumption. A file whose lines end in CR alone is one line, so if it starts with a comment
  nothing is done. All three exit with 0. The last two could be refused, and the first needs an end
  marker.
- **Should printed values be made safe for a terminal?** Here they're quoted as in JSON, which lets
  direction marks, U+2028 and the controls from U+007F up through. `steps` replaces those.

## Rules that must always hold
1. **Trying a plan harms nobody.** Until it's promoted, a scenario changes nothing but itself and
   the scenarios on top of it.
2. **My plan doesn't shift under me.** However the live records change, a scenario shows the same
   records until it, or one beneath it, is edited or refreshed.
3. **A refreshed scenario is exactly its commands, run in order on its new base,** and so is each
   scenario on top of it. Every assumption that fails there is flagged.
4. **No plan goes live on a false assumption.** Promotion is refused if any assumption fails, or any
   command can't run, on the current records.
5. **A plan goes live whole, and once.** No command of a promoted scenario runs again, even for the
   scenarios that were on top of it.
6. **Nothing that was confirmed is lost, and nothing is half done,** whether the program is killed,
   the power fails, or several people use the store at once.
7. **A scenario is never out of step with itself.** Its parent is open and isn't on top of it, its
   records and flags are what its steps give on its base, and `behind` counts only real differences.

## Other rules
- An edit of a scenario reruns those on top of it at once, on the snapshot that the stack has. Its
  flags are printed first, and then each child's whole branch, in order of name.
- A scenario whose parent is promoted stays open, and keeps what it sat on as its snapshot. The
  parent's assumptions no longer bind it.
- When a scenario is rerun, a command that can't run is flagged and changes nothing. Later steps
  still run.
- An edit is refused whole if one of its own commands can't run. An assumption that's false is
  recorded and flagged, since it may yet come true. In `edit live`, it refuses the edit.
- A command reads the records as they were before it, and never its own changes.
- A scenario's name has ASCII letters, digits, `_`, `-` and `.`, doesn't start with `-`, and isn't
  `live`. It's free again once the scenario closes.
- Tables, fields and variables have ASCII letters, digits and `_`. Tables needn't be declared, so a
  misspelled one is just empty. No field can be called `id`.
- Steps and expressions have to be UTF-8, and a text can't have half a surrogate pair, such as
  `\udce9`. In a step that's already saved, a half means U+FFFD.
- `order[1]` and `order["1"]` are different records. Numbers sort before texts, and texts by bytes.
- `/` rounds toward zero. `and`, `or`, `all` and `any` stop once they know their answer, and a
  selection goes in order of id. `min` and `max` of no records fail.
- An expression can nest 100 deep, which keeps it within the stack.
- A damaged store is refused and left as it is. But a log that has lost its end looks like one whose
  last write was interrupted, so it opens without its last commands. A part of one is saved in
  trials.torn, with a warning.
