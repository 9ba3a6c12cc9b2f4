// How models are printed.

import big { Nat }
import ./models { Model }

// One model, with a line for each choice that applies.
pub fn details(model: Model, count: Nat) -> Text {
  weight = model.weight()
  var out = "model {model.number} of {count}, weight {weight}"
  if weight.rounded() != "{weight}" { out.add(" ({weight.rounded()})") }
  out.add("\n")
  for decision in model.decisions { out.add("  {decision.pick}: {decision.weight}\n") }
  out
}

pub const table_heading = "model\tweight\texact\tchoices\n"

pub fn table_row(model: Model) -> Text {
  weight = model.weight()
  picks = model.decisions.map(decision => "{decision.pick}").join(" ")
  "{model.number}\t{weight.rounded()}\t{weight}\t{picks}\n"
}
