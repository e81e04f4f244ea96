// What a user can do to a database. Each action only reads it, and returns the commit that would
// carry it out, so one that's refused has changed nothing.
import ./database { Commit, Database }
import ./records { Patch, View }
import ./steps
import ./syntax { Step }

pub type Refusal = step_failed(step: Text, reason: Text)

pub Refusal is Shown {
  fn text(self) -> Text {
    match self {
      :step_failed(step, reason) => "{step}: {reason}"
    }
  }
}

// Here an assumption is a precondition: if it fails, so does the whole edit.
pub fn edit_live(database: Database, added: [Step]) -> Commit {
  outcome = steps.run(added, View { live: database.live, patch: Patch.new() })
  for at, flag in outcome.flags {
    if flag is some(reason) { fail Refusal.step_failed(added[at].text, reason) }
  }

  Commit { records: outcome.changes }
}
