// A logic tree as it's written, and how to print it.

import ./condition { Condition }
import ./weights { Weights }

// Something that's wrong with a tree, at a byte offset in its text.
pub data Mistake { offset: Size, message: Text }

pub data Tree { subtrees: List<Subtree>, items: List<Item> }

// A subtree can only use those before it, so none contains itself.
pub data Subtree { offset: Size, name: Text, items: List<Item> }

pub type Item = choice(Choice) | use(Use)

// `subtree` is a position in the tree's list.
pub data Use { offset: Size, subtree: Size, label: Text? }

// Returns what goes in front of the names in the subtree, given what goes in front of those
// outside.
pub fn Use.prefix_inside(self, outside: Str) -> Text {
  if @label is some(label) { "{outside}{label}/" } else { outside }
}

pub data Choice {
  offset: Size,
  name: Text,
  condition: Condition,
  alternatives: List<Alternative>,
  weights: Frozen<Weights>,  // shared with the choice's sites
} where alternatives.size == weights.fractions.size

// `items` follow only on the paths that take this alternative.
pub data Alternative { name: Text, items: List<Item> }

// Prints the notation that the parser reads, with the subtrees in the order that they were written.
pub fn Tree.notation(self) -> Text {
  var out = ""
  for subtree in @subtrees.sorted_by(subtree => subtree.offset) {
    out.add("define {subtree.name} [\n")
    @add_items(edit out, subtree.items, "  ")
    out.add("]\n\n")
  }

  @add_items(edit out, @items, "")
  out
}

fn Tree.add_items(self, edit out: Text, items: [Item], indent: Str) {
  for item in items {
    match item {
      :choice(choice) => @add_choice(edit out, choice, indent)
      :use(use) => {
        out.add("{indent}use {@subtrees[use.subtree].name}")
        if use.label is some(label) { out.add(" as {label}") }
        out.add("\n")
      }
    }
  }
}

fn Tree.add_choice(self, edit out: Text, choice: Choice, indent: Str) {
  out.add("{indent}choice {choice.name}")
  if not choice.condition.is_constant(true) { out.add(" when {choice.condition.notation()}") }
  out.add(" [\n")
  for at, alternative in choice.alternatives {
    out.add("{indent}  {alternative.name}: {choice.weights.at(at)}")
    if not alternative.items.is_empty() {
      out.add(" [\n")
      @add_items(edit out, alternative.items, "{indent}    ")
      out.add("{indent}  ]")
    }

    out.add("\n")
  }

  out.add("{indent}]\n")
}
