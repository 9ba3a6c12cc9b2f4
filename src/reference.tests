// Random trees, and their models found the slow way, by following every path. This shares nothing
// with the program.
import random

type Test = took(Text, Text) | denial(Test) | both(Test, Test) | either(Test, Test)
type Step = choice(Fork) | use(Int, Text?)
type Fork { id: Int, name: Text, when: Test?, arms: List<Arm> }
type Arm { name: Text, share: Int, steps: List<Step> }

pub type Sample { subtrees: List<List<Step>> = [], steps: List<Step> = [] }

// The weight is numerator / denominator, and `forks` has the written choices that applied.
pub data Outcome {
  picks: List<Text> = [],
  numerator: Int = 1,
  denominator: Int = 1,
  forks: List<Int> = [],
}

// Returns the models in the order that they're written. `removed` is a pick such as "a=x".
pub fn Sample.outcomes(self, removed: Str = "") -> List<Outcome> {
  @follow(@steps, "", removed, [Outcome {}])
}

fn Sample.follow(
  self,
  steps: [Step],
  prefix: Str,
  removed: Str,
  take paths: List<Outcome>,
) -> List<Outcome> {
  for step in steps {
    paths = match step {
      :use(at, none) => @follow(@subtrees[at], prefix, removed, paths)
      :use(at, some(label)) => @follow(@subtrees[at], "{prefix}{label}/", removed, paths)
      :choice(fork) => paths.flat_map(path => @branch(fork, prefix, removed, path))
    }
  }

  paths
}

fn Sample.branch(self, fork: Fork, prefix: Str, removed: Str, path: Outcome) -> List<Outcome> {
  if fork.when is some(when) and not passes(when, prefix, path.picks) { return [path] }

  arms = fork.arms.filter(arm => "{prefix}{fork.name}={arm.name}" != removed)
  arms.flat_map(arm => @follow(arm.steps, prefix, removed, [
    Outcome {
      picks: path.picks + ["{prefix}{fork.name}={arm.name}"],
      numerator: path.numerator * arm.share,
      denominator: path.denominator * arms.sum(sibling => sibling.share),
      forks: path.forks + [fork.id],
    },
  ]))
}

fn passes(when: Test, prefix: Str, picks: [Text]) -> Bool {
  match when {
    :took(name, arm) if name.starts_with("/") => picks.has("{name[1..]}={arm}")
    :took(name, arm) => picks.has("{prefix}{name}={arm}")
    :denial(a) => not passes(a, prefix, picks)
    :both(a, b) => passes(a, prefix, picks) and passes(b, prefix, picks)
    :either(a, b) => passes(a, prefix, picks) or passes(b, prefix, picks)
  }
}

pub fn Sample.has_idle_choice(self) -> Bool {
  Set.of(@outcomes().flat_map(outcome => outcome.forks)).size < @text().count("choice ")
}

// Leaves out the subtrees that aren't used.
pub fn Sample.text(self) -> Text {
  var text = steps_text(@steps)
  for at, steps in reverse @subtrees {
    if text.contains("use s{at}") { text = "define s{at} [{steps_text(steps)}]\n{text}" }
  }

  text
}

fn steps_text(steps: [Step]) -> Text {
  steps
    .map(step => match step {
      :use(at, none) => "use s{at}"
      :use(at, some(label)) => "use s{at} as {label}"
      :choice(fork) => fork_text(fork)
    })
    .join("\n")
}

fn fork_text(fork: Fork) -> Text {
  total = fork.arms.sum(arm => arm.share)
  arms = fork.arms.map(arm => "{arm.name}: {arm.share}/{total} [{steps_text(arm.steps)}]")
  when = if fork.when is some(a) { "when {test_text(a)}" } else { "" }
  "choice {fork.name} {when} [{arms.join(" ")}]"
}

fn test_text(when: Test) -> Text {
  match when {
    :took(name, arm) => "{name} = {arm}"
    :denial(a) => "not {test_text(a)}"
    :both(a, b) => "({test_text(a)} and {test_text(b)})"
    :either(a, b) => "({test_text(a)} or {test_text(b)})"
  }
}

// The choices and alternatives that may have come earlier on a path.
type Seen = List<(Text, Text)>

type Maker { rng: random.Rng, forks: Int = 0, offered: List<Seen> = [] }

// A tree whose only possible mistake is a choice that never applies.
pub fn any_sample(seed: Int) -> Sample {
  var maker = Maker { rng: random.new(seed) }, sample = Sample {}
  for letter in ["a", "b"] {
    var seen: Seen = [("/root", "x"), ("/root", "y")]
    sample.subtrees.push(maker.steps(letter, edit seen, 1 + maker.rng.below(2), 7))
    maker.offered.push(copy seen[2..])
  }

  var seen = Seen()
  sample.steps.push(maker.choice("root", "c", edit seen, 2, 10))
  sample.steps.append(maker.steps("c", edit seen, maker.rng.below(5), 16))
  sample
}

pub fn valid_sample(seed: u32) -> Sample {
  var next = Int(seed)
  while any_sample(next).has_idle_choice() { next += 1 << 32 }
  any_sample(next)
}

// Stops early once `room` alternatives have been seen, which keeps the models few enough to list.
fn Maker.steps(edit self, letter: Str, edit seen: Seen, count: Int, room: Int) -> List<Step> {
  var steps = List<Step>()
  while steps.size < count and seen.size < room {
    // Names only differ along a path, so branches often share them.
    var number = 0
    while seen.any(((name, _)) => name.starts_with("{letter}{number}")) { number += 1 }
    name = "{letter}{number}"
    steps.push(
      if @offered.size > 0 and @rng.below(3) == 0 {
        @use(name, edit seen)
      } else {
        @choice(name, letter, edit seen, 1 + @rng.below(2), room)
      }
    )
  }

  steps
}

fn Maker.use(edit self, label: Str, edit seen: Seen) -> Step {
  at = @rng.below(@offered.size)
  is_taken = @offered[at].any(((name, _)) => seen.has((name, "x")))
  is_labeled = is_taken or @rng.below(2) == 0
  for (name, arm) in @offered[at] {
    seen.push((if is_labeled { "{label}/{name}" } else { name }, arm))
  }

  :use(at, if is_labeled { label } else { none })
}

fn Maker.choice(edit self, name: Str, letter: Str, edit seen: Seen, least: Int, room: Int) -> Step {
  when: Test? = if seen.size > 0 and @rng.below(2) == 0 { @condition(seen, 2) } else { none }
  names = ["x", "y", "z"][..least + @rng.below(2)]
  for arm in names { seen.push((name, arm)) }

  before = copy seen
  var arms = List<Arm>()
  for arm in names {
    var inside = copy before
    steps = @steps(letter, edit inside, max(@rng.below(5) - 2, 0), room)
    for pick in inside { _ = seen.push_unique(pick) }
    arms.push(Arm { name: arm, share: 1 + @rng.below(3), steps })
  }

  @forks += 1
  :choice(Fork { id: @forks, name, when, arms })
}

fn Maker.condition(edit self, seen: Seen, depth: Int) -> Test {
  match if depth == 0 { 3 } else { @rng.below(5) } {
    0 => :denial(@condition(seen, depth - 1))
    1 => :both(@condition(seen, depth - 1), @condition(seen, depth - 1))
    2 => :either(@condition(seen, depth - 1), @condition(seen, depth - 1))
    else => {
      (name, arm) = seen[@rng.below(seen.size)]
      :took(name, arm)
    }
  }
}

test "the samples vary" {
  samples = List.filled_by(100, seed => valid_sample(u32(seed)))
  expect samples.count(sample => sample.outcomes().size >= 20) >= 20
  for word in [" as ", "/root", " and ", " or ", "not "] {
    expect samples.count(sample => sample.text().contains(word)) >= 10
  }
}
