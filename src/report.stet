// How models are printed.

import big { Nat }
import ./fraction { Fraction }
import ./models { Model }
import ./tally

// One model, with a line for each choice that applies.
pub fn details(model: Model, count: Nat) -> Text {
  weight = model.weight()
  var out = "model {model.number} of {count}, weight {weight}"
  if weight.rounded() != "{weight}" { out.add(" ({weight.rounded()})") }
  out.add("\n")
  for decision in model.decisions { out.add("  {decision.pick}: {decision.weight}\n") }
  out
}

pub const table_heading = "model\tweight\texact\tchoices\n"

pub fn table_row(model: Model) -> Text {
  weight = model.weight()
  "{model.number}\t{weight.rounded()}\t{weight}\t{picks(model)}\n"
}

fn picks(model: Model) -> Text { model.decisions.map(decision => "{decision.pick}").join(" ") }

pub const sample_heading = "model\tdraws\tshare\tchoices\n"

// The share of a model that was drawn so many `times`, in a sample of `size` draws.
pub fn exact_share(times: Size, size: Size) -> Text {
  "{Fraction(Nat.from_u64(u64(times)), Nat.from_u64(u64(size)))}"
}

pub fn sample_row(model: Model, times: Size, share: Str) -> Text {
  "{model.number}\t{times}\t{share}\t{picks(model)}\n"
}

pub const tally_heading = "alternative\tweight\texact\tdraws\n"

pub fn tally_row(row: tally.Row) -> Text {
  "{row.pick}\t{row.weight.rounded()}\t{row.weight}\t{row.draws}\n"
}
