// Why an action can be refused, and how each reason is worded.
import ../breaches { Breach }
import ../database { Name }
import ../evaluate { Problem }
import ../syntax { Step }

pub type Refusal =
  | bad_name(Text)
  | name_taken(Name)
  | no_scenario(Name)
  | no_step(Name, number: Int)
  | no_rule(Name)
  | has_child(Name, child: Name)
  | parent_is_behind(Name, bottom: Name)
  | parent_is_on_top(Name, parent: Name)
  | plan_fails(Name, List<FlaggedStep>)
  | plan_breaches(Name, List<Breach>)
  | no_value(Name, Problem)
  | step_failed(step: Text, reason: Text)

pub data FlaggedStep { scenario: Name, at: Size, step: Step, reason: Text }

pub Refusal is Shown {
  fn text(self) -> Text {
    match self {
      :bad_name(name) => "\"{name}\" isn't a name of letters, digits, '_', '-' and '.'"
      :name_taken(name) => "the name {name} is taken"
      :no_scenario(name) => "there's no open scenario {name}"
      :no_step(name, number) => "{name} has no step {number}"
      :no_rule(name) => "there's no rule {name}"
      :has_child(name, child) => "{child} sits on {name}, so it takes --recursive to discard it"
      :parent_is_behind(name, bottom) => "{name} is on top of {bottom}, so refresh {bottom}"
      :parent_is_on_top(name, parent) if parent == name => "{name} can't sit on itself"
      :parent_is_on_top(name, parent) => "{name} can't sit on {parent}, which is on top of it"
      :plan_fails(name, flagged) => {
        failures = flagged.size.with_noun("step fails", "steps fail")
        "{name} can't be promoted, as {failures} on the current records"
      }
      :plan_breaches(name, worse) => {
        count = worse.size.with_noun("breach", "breaches")
        "{name} can't be promoted, as it would cause or worsen {count} of the mill's rules"
      }
      :no_value(name, problem) => "in {name}, {problem}"
      :step_failed(step, reason) => "{step}: {reason}"
    }
  }
}
