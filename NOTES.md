# Notes

## Open questions
SPEC.md is a short brief. These are the choices that its owner is likeliest to want changed.

- **Does promoting a stacked scenario promote those beneath it?** Here it does, since its plan
  includes theirs. All of their assumptions have to hold, and they close with it.
- **Does an assumption cover the commands that come after it?** Here it doesn't. It's tested at its
  own place among the commands, so one at the start is about the base, and one at the end is about
  the finished plan. A child can therefore undo something that its parent assumed, and still be
  promoted. To forbid that, repeat the assumption at the end of the child.
- **Must a scenario be refreshed before it's promoted?** Here it needn't be. Promotion reruns it on
  the current records, so it may write something other than what the planner last saw. Only its
  assumptions say which differences matter.

## Rules that must always hold
1. **Trying a plan harms nobody.** Until it's promoted, a scenario changes nothing but itself and
   the scenarios on top of it.
2. **My plan doesn't shift under me.** However the live records change, a scenario shows the same
   records until it, or one beneath it, is edited or refreshed.
3. **A refreshed scenario is exactly its commands, run in order on its new base,** and so is each
   scenario on top of it. Every assumption that fails there is flagged.
4. **No plan goes live on a false assumption.** Promotion is refused if any assumption fails, or any
   command can't run, on the current records.
5. **A plan goes live whole, and once.** No command of a promoted scenario runs again, even for the
   scenarios that were on top of it.
6. **Nothing that was confirmed is lost, and nothing is half done,** whether the program is killed,
   the power fails, or several people use the store at once.
