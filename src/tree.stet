// A logic tree as it's written, and how to print it.

import ./weights { Weights }

// Something that's wrong with a tree, at a byte offset in its text.
pub data Mistake { offset: Size, message: Text }

pub data Tree { items: List<Item> }

pub type Item = choice(Choice)

pub data Choice { offset: Size, name: Text, alternatives: List<Alternative>, weights: Weights }
  where alternatives.size == weights.shares.size

// `items` follow only on the paths that take this alternative.
pub data Alternative { name: Text, items: List<Item> }

// Prints the notation that the parser reads.
pub fn Tree.notation(self) -> Text {
  var out = ""
  add_items(edit out, @items, "")
  out
}

fn add_items(edit out: Text, items: [Item], indent: Str) {
  for item in items {
    match item {
      :choice(choice) => add_choice(edit out, choice, indent)
    }
  }
}

fn add_choice(edit out: Text, choice: Choice, indent: Str) {
  out.add("{indent}choice {choice.name} [\n")
  for at, alternative in choice.alternatives {
    out.add("{indent}  {alternative.name}: {choice.weights.at(at)}")
    if not alternative.items.is_empty() {
      out.add(" [\n")
      add_items(edit out, alternative.items, "{indent}    ")
      out.add("{indent}  ]")
    }

    out.add("\n")
  }

  out.add("{indent}]\n")
}
