// These tests run the real main on a simulated machine. They cover what the commands have in
// common, and commands/ has each one's own.
import server/scenarios { CommandResult, run_command }
import ./commands/tables { Table, exact_columns }
import ./commands/trees { basin, small }
import ./fraction { Fraction }
import ./helpers { nat }
import ./reference { Outcome }

pub fn with_tool(scene: fn()) {
  files: [(Str, [u8])] = [("small", small), ("bad", "choice a [x: 1]\n  choice b [x: 0.9]")]
  scenarios.run(main, autostart: false, files: files, scene)
}

pub fn printed(stdout: Str) -> CommandResult { CommandResult { stdout } }

pub fn refused(exit_code: u8, message: Str) -> CommandResult {
  CommandResult { exit_code, stderr: "{message}\n" }
}

test "check reads a file or standard input" with scenarios {
  with_tool(() => {
    expect run_command("check small") == printed("ok\n")
    expect run_command("check -", input: "\u{feff}{small}") == printed("ok\n")
  })
}

test "a mistake in a tree is reported with its place, and exits with 1" with scenarios {
  with_tool(() => {
    expect run_command("check bad") == refused(1, "bad:2:3: the weights of b add up to 0.9, not 1")
    expect run_command("check -") == refused(1, "<stdin>:1:1: the tree has no choices")
    expect run_command("check -", input: [0xff]) == refused(1, "<stdin>: this isn't UTF-8 text")
  })
}

test "a wrong command line or a missing file exits with 2" with scenarios {
  with_tool(() => {
    expect run_command("check none") == refused(2, "logictree: none: no such file or folder")
    expect run_command(each("", "check", "grow small")).exit_code == 2
  })
}

test "a comment ends at a carriage return" with scenarios {
  input = "choice a [x: 0.5, y: 0.5]\r# and then\rchoice b [x: 0.5, y: 0.5]\r"
  with_tool(() => {
    expect run_command("count -", input: input) == printed("4\n")
  })
}

table LineEnd         | written: Str {
  line_feed           | "\n"
  carriage_return     | "\r"
  both                | "\r\n"
  line_separator      | "\u{2028}"
  paragraph_separator | "\u{2029}"
}

// The random trees have a comment before each choice, and many have a mistake, whose line is
// printed.
test "it doesn't matter how each line ends" (seed: u32, ends: [LineEnd; 4]) with scenarios {
  plain = reference.any_tree(seed).text()
  var input = ""
  for at, line in plain.lines() { input.add("{line}{ends[at % 4].written}") }

  with_tool(() => {
    expect run_command("list -", input: input) == run_command("list -", input: plain)
  })
}

test "list, top and show print the same model for a number" (seed: u32, which: u16) with scenarios {
  tree = reference.valid_tree(seed)
  (input, outcomes) = (tree.text(), tree.outcomes())
  rows = List.filled_by(outcomes.size, at => {
    Outcome { picks, numerator, denominator, .. } = outcomes[at]
    weight = Fraction(nat(numerator), nat(denominator))
    "{at + 1} {weight} {picks.join(" ")}"
  })

  with_tool(() => {
    expect run_command("count -", input: input) == printed("{rows.size}\n")
    expect Table(run_command("list -", input: input)).rows(exact_columns) == rows
    expect Table(run_command("top - -n {rows.size + 1}", input: input)).rows(exact_columns).sorted()
      == rows.sorted()

    at = which % rows.size
    shown = run_command("show - {at + 1}", input: input).stdout
    expect shown.starts_with("model {at + 1} of {rows.size}, weight {try rows[at].words().get(1)}")
    expect shown.lines()[1..].map(line => "{line.trim().cut(':').0}") == outcomes[at].picks
  })
}

const fault: [u8] = embed "../examples/fault.tree"

test "the first example in README.md is right" with scenarios {
  with_tool(() => {
    expect run_command("count -", input: fault) == printed("4\n")
    expect run_command("list -", input: fault) == printed("""
      model\tweight\texact\tchoices
      1\t0.7\t0.7\trupture=segmented
      2\t0.06\t0.06\trupture=cascade mmax=7.5
      3\t0.18\t0.18\trupture=cascade mmax=7.8
      4\t0.06\t0.06\trupture=cascade mmax=8.1

      """)
    expect run_command("prune - mmax=8.1", input: fault) == printed("""
      choice rupture [
        segmented: 0.7
        cascade: 0.3
      ]
      choice mmax when rupture = cascade [
        7.5: 0.25
        7.8: 0.75
      ]

      """)
  })
}

// The tree has every part of the notation, for `stet test --thorough` to damage.
test "the examples in README.md are right" with scenarios {
  with_tool(() => {
    expect run_command("count -", input: basin) == printed("86\n")
    expect run_command("show - 20", input: basin) == printed("""
      model 20 of 86, weight 0.0063
        source=faults: 0.6
        north/rupture=segmented: 0.7
        south/rupture=cascade: 0.3
        south/mmax=8.1: 0.2
        ground_motion=CB14: 1/3
        basin=deep: 0.75

      """)
    expect Table(run_command("list - --from 81 -n 2", input: basin)).rows(exact_columns) == [
      "81 1/15 source=smoothed kernel=fixed ground_motion=ASK14",
      "82 1/15 source=smoothed kernel=fixed ground_motion=BSSA14",
    ]
    expect Table(run_command("top - -n 1", input: basin)).rows(exact_columns) == [
      "3 0.098 source=faults north/rupture=segmented south/rupture=segmented ground_motion=BSSA14",
    ]

    smaller = run_command("prune - north/rupture=cascade", input: basin).stdout
    expect run_command("count -", input: smaller) == printed("26\n")
  })
}
