import ./diagram { Diagram }
import ./helpers { doubling_subtrees, halves, repeated }
import ./parser
import ./reference

// Returns the count, or the mistake and the text from its place on.
fn verdict(text: Str, bytes: Int) -> Text {
  diagram = Diagram(parser.parse(text), bytes) catch e { return "{e.message}|{text[e.offset..]}" }
  "{diagram.count()}"
}

test "the refusal names a tied choice at its place, and the order that it suggests is counted" {
  untied = repeated(50, at => "choice i{at} {halves}")
  faults = repeated(12, at => "choice f{at} {halves}")
  slips = repeated(12, at => "choice s{at} when f{at} = x {halves}")
  nested = "choice d [x: 0.5 [{slips}], y: 0.5]"
  expect verdict("{untied} {faults} {nested} choice last [x: 1]", 100_000)
    == "d is one of too many choices that conditions have tied together. Reorder the tree: "
      + "put what the choices share first, and each dependent choice right after the one that it "
      + "depends on|{nested} choice last [x: 1]"

  pairs = repeated(12, at => "choice f{at} {halves} choice s{at} when f{at} = x and d = x {halves}")
  expect verdict("choice d {halves} {pairs}", 100_000) == "535537"
}

test "a tree without conditions costs nothing" {
  tree = "define s0 [choice a {halves}] {doubling_subtrees(20)} use s20 as n use s20 as e"
  expect verdict(tree, 0) == "{1 << 42}"
}

test "under any limit, a tree is counted exactly or refused" (seed: u32, bytes: u16) {
  tree = reference.valid_tree(seed)
  (text, count) = (tree.text(), "{tree.outcomes().size}")
  answer = verdict(text, bytes / 8)
  if answer == count {
    expect verdict(text, bytes) == count
  } else {
    (message, some(place)) = answer.cut('|') else panic("the count is wrong")
    name = message.cut(' ').0
    expect message.contains("tied together")
    expect place.starts_with("choice {name.cut_last('/').1 else name} ")
  }
}
