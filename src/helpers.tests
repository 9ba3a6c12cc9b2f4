// What several files of tests share. The reference uses this too, so it mustn't use the program.
import big { Nat }

pub fn nat(number: Int) -> Nat { Nat.from_u64(u64(number)) }

pub const halves = "[x: 0.5, y: 0.5]"

// Joins a piece of text for each number from 0 up to `times`.
pub fn repeated(times: Size, piece: fn(Int) -> Text, between: Str = " ") -> Text {
  List.filled_by(times, piece).join(between)
}

// Defines the subtrees from s1 on. Each has one choice, whose x and y both have this `weight` and
// use the subtree before, and then any `others`. So the paths double at each level. The caller
// defines s0.
pub fn doubling_subtrees(levels: Size, weight: Str = "0.5", others: Str = "") -> Text {
  repeated(levels, at => {
    "define s{at + 1} [choice c{at} [x: {weight} [use s{at}], y: {weight} [use s{at}], {others}]]"
  })
}
