// These tests run the real main on a simulated machine.
import server/scenarios { CommandResult, run_command }
import ./fraction { Fraction }
import ./helpers { halves, nat, repeated }
import ./reference { Outcome }

const small = "choice source [faults: 0.6 [choice mmax [7.0: 1/3, 7.5: 2/3]], grid: 0.4]"

fn with_tool(scene: fn()) {
  files: [(Str, [u8])] = [("small", small), ("bad", "choice a [x: 1]\n  choice b [x: 0.9]")]
  scenarios.run(main, autostart: false, files: files, scene)
}

fn printed(stdout: Str) -> CommandResult { CommandResult { stdout } }

fn refused(exit_code: u8, message: Str) -> CommandResult {
  CommandResult { exit_code, stderr: "{message}\n" }
}

// What a command printed, taken apart at its tabs.
type Table { heading: List<Text>, cells: List<List<Text>> }

// The command has to have succeeded, with a cell in every column of each row.
fn Table.new(result: CommandResult) -> Table {
  expect result.exit_code == 0 and result.stderr == ""
  lines = result.stdout.lines().map(line => line.split('\t').map(cell => "{cell}"))
  expect lines.all(cells => cells.size == lines[0].size)
  Table { heading: lines[0], cells: lines[1..] }
}

// Returns each row with a space between its cells. `columns` may name just some, as in "model
// exact".
fn Table.rows(self, columns: Str? = none) -> List<Text> {
  names = columns else return @cells.map(cells => cells.join(" "))
  positions = names.words().map(name => @heading.find(name) else panic("there's no such column"))
  @cells.map(cells => positions.map(at => cells[at]).join(" "))
}

fn Table.draws(self) -> List<Int> {
  @rows("draws").map(draws => draws.to_int() else panic("the draws are a number"))
}

// The columns of `list` and `top`, without the rounded weight.
const exact_columns = "model exact choices"

test "check reads a file or standard input" with scenarios {
  with_tool(() => {
    expect run_command("check small") == printed("ok\n")
    expect run_command("check -", input: "\u{feff}{small}") == printed("ok\n")
  })
}

test "a mistake in a tree is reported with its place, and exits with 1" with scenarios {
  with_tool(() => {
    expect run_command("check bad") == refused(1, "bad:2:3: the weights of b add up to 0.9, not 1")
    expect run_command("check -") == refused(1, "<stdin>:1:1: the tree has no choices")
    expect run_command("check -", input: [0xff]) == refused(1, "<stdin>: this isn't UTF-8 text")
  })
}

test "a test that only another branch could make true is refused" with scenarios {
  slip = """
    choice source [
      faults: 0.6 [
        choice rupture [segmented: 0.7, cascade: 0.3]
        choice mmax when not kernel = fixed [7.5: 0.5, 7.8: 0.5]
      ]
      smoothed: 0.4 [
        choice kernel [fixed: 0.5, adaptive: 0.5]
      ]
    ]
    """

  same_name = """
    choice source [
      faults: 0.6 [
        choice mmax [7.5: 0.5, 7.8: 0.5]
        choice recurrence when mmax = 7.8 or mmax = 6.5 [poisson: 0.5, renewal: 0.5]
      ]
      smoothed: 0.4 [
        choice mmax [6.5: 0.5, 7.0: 0.5]
      ]
    ]
    """

  own_choice = """
    choice source [
      faults: 0.6 [
        choice mmax when not source = smoothed [7.0: 0.5, 7.5: 0.5]
      ]
      smoothed: 0.4
    ]
    """

  reason = "but only another branch offers that"
  with_tool(() => {
    expect run_command("check -", input: own_choice)
      == refused(1, "<stdin>:3:5: mmax depends on source=smoothed, {reason}")
    expect run_command("check -", input: slip)
      == refused(1, "<stdin>:4:5: mmax depends on kernel=fixed, {reason}")
    expect run_command("count -", input: same_name)
      == refused(1, "<stdin>:4:5: recurrence depends on mmax=6.5, {reason}")
  })
}

test "a test may come after the branches have joined again" with scenarios {
  input = """
    choice source [
      faults: 0.6
      smoothed: 0.4 [choice kernel [fixed: 0.5, adaptive: 0.5]]
    ]
    choice basin when not kernel = fixed [shallow: 0.25, deep: 0.75]
    """

  with_tool(() => {
    expect Table(run_command("list -", input: input)).rows(exact_columns) == [
      "1 0.15 source=faults basin=shallow",
      "2 0.45 source=faults basin=deep",
      "3 0.2 source=smoothed kernel=fixed",
      "4 0.05 source=smoothed kernel=adaptive basin=shallow",
      "5 0.15 source=smoothed kernel=adaptive basin=deep",
    ]
  })
}

test "a subtree may serve several branches, until its test's own is pruned" with scenarios {
  input = """
    define site [
      choice basin when not /kernel = fixed [shallow: 0.25, deep: 0.75]
    ]
    choice source [
      faults: 0.5 [use site]
      smoothed: 0.25 [
        choice kernel [fixed: 0.5, adaptive: 0.5]
        use site
      ]
      zones: 0.25 [
        choice kernel [fixed: 0.5, adaptive: 0.5]
      ]
    ]
    """

  with_tool(() => {
    expect run_command("count -", input: input) == printed("7\n")
    expect run_command("prune - source=smoothed", input: input) == printed("""
      define site [
        choice basin [
          shallow: 0.25
          deep: 0.75
        ]
      ]

      choice source [
        faults: 2/3 [
          use site
        ]
        zones: 1/3 [
          choice kernel [
            fixed: 0.5
            adaptive: 0.5
          ]
        ]
      ]

      """)
  })
}

test "a wrong command line or a missing file exits with 2" with scenarios {
  with_tool(() => {
    expect run_command("check none") == refused(2, "logictree: none: no such file or folder")
    expect run_command(each("", "check", "grow small")).exit_code == 2
  })
}

test "count prints the number of models" with scenarios {
  with_tool(() => { expect run_command("count small") == printed("3\n") })
}

test "a comment ends at a carriage return" with scenarios {
  input = "choice a [x: 0.5, y: 0.5]\r# and then\rchoice b [x: 0.5, y: 0.5]\r"
  with_tool(() => {
    expect run_command("count -", input: input) == printed("4\n")
  })
}

test "show prints a model by its number" with scenarios {
  with_tool(() => {
    expect run_command("show small 1")
      == printed("model 1 of 3, weight 0.2\n  source=faults: 0.6\n  mmax=7.0: 1/3\n")
    expect run_command("show small 3") == printed("model 3 of 3, weight 0.4\n  source=grid: 0.4\n")
    expect run_command("show - 2", input: "choice a [x: 1/3, y: 2/3]")
      == printed("model 2 of 2, weight 2/3 (0.666667)\n  a=y: 2/3\n")

    number = each("0", "4", "-1", "1.5", "first", "18446744073709551617")
    expect run_command("show small {number}")
      == refused(2, "logictree: there's no model {number}: the numbers are 1 to 3")
  })
}

const heading = "model\tweight\texact\tchoices\n"
const first = "1\t0.2\t0.2\tsource=faults mmax=7.0\n"
const second = "2\t0.4\t0.4\tsource=faults mmax=7.5\n"
const third = "3\t0.4\t0.4\tsource=grid\n"

test "list prints the models in order" with scenarios {
  with_tool(() => {
    expect run_command("list small") == printed("{heading}{first}{second}{third}")
    expect run_command("list small --from 2 -n 9") == printed("{heading}{second}{third}")
    expect run_command("list small --from 2 -n 1") == printed("{heading}{second}")
    expect run_command("list -", input: "choice a [x: 1/3, y: 2/3]")
      == printed("{heading}1\t0.333333\t1/3\ta=x\n2\t0.666667\t2/3\ta=y\n")
    expect run_command("list small --from 4")
      == refused(2, "logictree: there's no model 4: the numbers are 1 to 3")
    expect run_command("list small -n 0").exit_code == 2
  })
}

test "top prints the heaviest models first" with scenarios {
  with_tool(() => {
    expect run_command("top small") == printed("{heading}{second}{third}{first}")
    expect run_command("top small -n 1") == printed("{heading}{second}")
    expect run_command("top small -n 0").exit_code == 2
  })
}

test "prune prints a tree that the other commands read" with scenarios {
  with_tool(() => {
    expect run_command("prune small source=faults") == printed("choice source [\n  grid: 1\n]\n")
    expect run_command("list -", input: run_command("prune small 'mmax = 7.5'").stdout)
      == printed("{heading}1\t0.6\t0.6\tsource=faults mmax=7.0\n2\t0.4\t0.4\tsource=grid\n")
  })
}

test "prune says why it can't remove something" with scenarios {
  with_tool(() => {
    expect run_command("prune small grid")
      == refused(2, "logictree: name what to remove as CHOICE=ALTERNATIVE")
    expect run_command("prune small a=x")
      == refused(2, "logictree: can't remove a=x: no choice has the full name a")
    expect run_command("prune small mmax=9")
      == refused(2, "logictree: can't remove mmax=9: mmax has no such alternative")
    expect run_command("prune - a=x", input: "choice a [x: 1]")
      == refused(2, "logictree: can't remove a=x: that would leave a with no alternative")
  })
}

const basin: [u8] = embed "../examples/basin.tree"

// The tree has every part of the notation, for `stet test --thorough` to damage.
test "the examples in README.md are right" with scenarios {
  with_tool(() => {
    expect run_command("count -", input: basin) == printed("86\n")
    expect run_command("show - 20", input: basin) == printed("""
      model 20 of 86, weight 0.0063
        source=faults: 0.6
        north/rupture=segmented: 0.7
        south/rupture=cascade: 0.3
        south/mmax=8.1: 0.2
        ground_motion=CB14: 1/3
        basin=deep: 0.75

      """)
    expect Table(run_command("list - --from 81 -n 2", input: basin)).rows(exact_columns) == [
      "81 1/15 source=smoothed kernel=fixed ground_motion=ASK14",
      "82 1/15 source=smoothed kernel=fixed ground_motion=BSSA14",
    ]
    expect Table(run_command("top - -n 1", input: basin)).rows(exact_columns) == [
      "3 0.098 source=faults north/rupture=segmented south/rupture=segmented ground_motion=BSSA14",
    ]

    smaller = run_command("prune - north/rupture=cascade", input: basin).stdout
    expect run_command("count -", input: smaller) == printed("26\n")
  })
}

test "list, top and show print the same model for a number" (seed: u32, which: u16) with scenarios {
  tree = reference.valid_tree(seed)
  (input, outcomes) = (tree.text(), tree.outcomes())
  rows = List.filled_by(outcomes.size, at => {
    Outcome { picks, numerator, denominator, .. } = outcomes[at]
    weight = Fraction(nat(numerator), nat(denominator))
    "{at + 1} {weight} {picks.join(" ")}"
  })

  with_tool(() => {
    expect run_command("count -", input: input) == printed("{rows.size}\n")
    expect Table(run_command("list -", input: input)).rows(exact_columns) == rows
    expect Table(run_command("top - -n {rows.size + 1}", input: input)).rows(exact_columns).sorted()
      == rows.sorted()

    at = which % rows.size
    shown = run_command("show - {at + 1}", input: input).stdout
    expect shown.starts_with("model {at + 1} of {rows.size}, weight {try rows[at].words().get(1)}")
    expect shown.lines()[1..].map(line => "{line.trim().cut(':').0}") == outcomes[at].picks
  })
}

table LineEnd         | written: Str {
  line_feed           | "\n"
  carriage_return     | "\r"
  both                | "\r\n"
  line_separator      | "\u{2028}"
  paragraph_separator | "\u{2029}"
}

// The random trees have a comment before each choice, and many have a mistake, whose line is
// printed.
test "it doesn't matter how each line ends" (seed: u32, ends: [LineEnd; 4]) with scenarios {
  plain = reference.any_tree(seed).text()
  var input = ""
  for at, line in plain.lines() { input.add("{line}{ends[at % 4].written}") }

  with_tool(() => {
    expect run_command("list -", input: input) == run_command("list -", input: plain)
  })
}

test "sample prints each model that was drawn, with its share" with scenarios {
  regions = """
    choice région [stable: 1/3, active: 2/3]
    choice gmm when région = active [A: 0.25, B: 0.75]
    """

  with_tool(() => {
    expect run_command("sample - -n 7 --seed 0", input: regions) == printed("""
      model\tdraws\tshare\tchoices
      1\t3\t3/7\trégion=stable
      2\t1\t1/7\trégion=active gmm=A
      3\t3\t3/7\trégion=active gmm=B

      """)
    sample = Table(run_command("sample - -n 10", input: basin))
    expect sample.heading == ["model", "draws", "share", "choices"]
    expect sample.rows() == [
      "3 2 0.2 source=faults north/rupture=segmented south/rupture=segmented ground_motion=BSSA14",
      "5 1 0.1 source=faults north/rupture=segmented south/rupture=segmented "
        + "ground_motion=CB14 basin=deep",
      "12 1 0.1 source=faults north/rupture=segmented south/rupture=cascade south/mmax=7.8 "
        + "ground_motion=ASK14 basin=deep",
      "23 1 0.1 source=faults north/rupture=cascade north/mmax=7.5 south/rupture=segmented "
        + "ground_motion=BSSA14",
      "41 1 0.1 source=faults north/rupture=cascade north/mmax=7.8 south/rupture=segmented "
        + "ground_motion=ASK14 basin=shallow",
      "81 1 0.1 source=smoothed kernel=fixed ground_motion=ASK14",
      "83 1 0.1 source=smoothed kernel=fixed ground_motion=CB14",
      "85 1 0.1 source=smoothed kernel=adaptive ground_motion=BSSA14",
      "86 1 0.1 source=smoothed kernel=adaptive ground_motion=CB14",
    ]
  })
}

fn forty_faults() -> Text {
  uses = repeated(40, at => "use fault as f{at + 1}", "\n")
  """
    define fault [
      choice rupture [segmented: 0.7, cascade: 0.3]
      choice mmax when rupture = cascade and /deformation = geologic [7.5: 0.25, 7.8: 0.75]
    ]
    choice deformation [geologic: 0.4, geodetic: 0.6]
    {uses}
    """
}

fn listed_choices(input: Str, number: Str) -> Text {
  Table(run_command("list - --from {number} -n 1", input: input)).rows("choices")[0]
}

test "a sample of 10^19 models has the numbers and choices that list gives them" with scenarios {
  input = forty_faults()
  numbers = ["138359688066801379", "300548215763189713", "12157665605088053352"]
  with_tool(() => {
    expect Table(run_command("sample - -n 3 --seed 2027", input: input)).rows()
      == numbers.map(number => "{number} 1 1/3 {listed_choices(input, number)}")
  })
}

test "sample needs a number of draws, and a seed, that are in range" with scenarios {
  options = each(
    "",
    "--seed 1",
    "-n 0",
    "-n -1",
    "-n 1000001",
    "-n 1.5",
    "-n ten",
    "-n 10 --seed 4294967296",
    "-n 10 --seed -1",
    "-n 10 --seed 1e3",
  )

  with_tool(() => {
    expect run_command("sample small {options}") is CommandResult { exit_code: 2, stdout: "", .. }
  })
}

test "sample checks the tree, and doesn't hash a seed's leading zeros" with scenarios {
  with_tool(() => {
    expect run_command("sample bad -n 1") == run_command("check bad")
    expect Table(run_command("sample - -n 010 --seed 007", input: basin))
      == Table(run_command("sample - -n 10 --seed 7", input: basin))
  })
}

test "a tally has each alternative's weight and draws" with scenarios {
  with_tool(() => {
    expect run_command("sample small -n 5 --tally").stdout
      .starts_with("alternative\tweight\texact\tdraws\nsource=faults\t0.6\t0.6\t3\n")
    expect Table(run_command("sample - -n 100 --seed 7 --tally", input: basin)).rows() == [
      "source=faults 0.6 0.6 60",
      "source=smoothed 0.4 0.4 40",
      "north/rupture=segmented 0.42 0.42 42",
      "north/rupture=cascade 0.18 0.18 18",
      "north/mmax=7.5 0.036 0.036 4",
      "north/mmax=7.8 0.108 0.108 10",
      "north/mmax=8.1 0.036 0.036 4",
      "south/rupture=segmented 0.42 0.42 42",
      "south/rupture=cascade 0.18 0.18 18",
      "south/mmax=7.5 0.036 0.036 4",
      "south/mmax=7.8 0.108 0.108 11",
      "south/mmax=8.1 0.036 0.036 3",
      "kernel=fixed 0.2 0.2 20",
      "kernel=adaptive 0.2 0.2 20",
      "ground_motion=ASK14 0.333333 1/3 34",
      "ground_motion=BSSA14 0.333333 1/3 33",
      "ground_motion=CB14 0.333333 1/3 33",
      "basin=shallow 0.1 0.1 10",
      "basin=deep 0.3 0.3 27",
    ]
  })
}

test "a tally joins the branches that share a name, and has what no model takes" with scenarios {
  input = """
    define fault [
      choice dip [steep: 0.6, shallow: 0.4]
      choice rate when dip = shallow [low: 0.5, high: 0.5]
    ]
    define pinned [
      choice dip [steep: 1]
    ]
    define size [
      choice area when /source = faults [small: 1/3, large: 2/3]
    ]
    choice source [
      faults: 0.7 [
        choice mmax [7.0: 0.5, 7.5: 0.5]
        use fault as west
        use size as west
      ]
      smoothed: 0.3 [
        use pinned as west
        choice mmax [6.5: 0.9, 7.0: 0.1]
      ]
    ]
    choice check when source = smoothed [quick: 0.999, full: 0.001 [use size as grid]]
    """

  with_tool(() => {
    expect Table(run_command("sample - --tally --seed 4294967295 -n 25", input: input)).rows() == [
      "source=faults 0.7 0.7 17",
      "source=smoothed 0.3 0.3 8",
      "mmax=7.0 0.38 0.38 9",
      "mmax=7.5 0.35 0.35 8",
      "mmax=6.5 0.27 0.27 8",
      "west/dip=steep 0.72 0.72 18",
      "west/dip=shallow 0.28 0.28 7",
      "west/rate=low 0.14 0.14 4",
      "west/rate=high 0.14 0.14 3",
      "west/area=small 0.233333 7/30 5",
      "west/area=large 0.466667 7/15 12",
      "check=quick 0.2997 0.2997 8",
      "check=full 0.0003 0.0003 0",
      "grid/area=small 0 0 0",
      "grid/area=large 0 0 0",
    ]
  })
}

// Joins the draws of the rows whose other columns end with `ending`.
fn draws_at(tally: Table, ending: Str) -> Text {
  draws = tally.draws()
  var found = List<Text>()
  for at, row in tally.rows("alternative weight exact") {
    if row.ends_with(ending) { found.push("{draws[at]}") }
  }

  found.join(" ")
}

test "a tally of 10^19 models" with scenarios {
  with_tool(() => {
    tally = Table(run_command("sample - -n 1001 --tally", input: forty_faults()))
    expect tally.rows()[..2]
      == ["deformation=geologic 0.4 0.4 400", "deformation=geodetic 0.6 0.6 601"]
    expect draws_at(tally, "/rupture=segmented 0.7 0.7")
      == "701 700 701 701 701 700 701 701 701 701 701 701 701 701 701 701 701 700 701 701 "
        + "701 701 700 701 701 701 700 701 700 701 701 701 701 701 701 701 701 701 700 701"
    expect draws_at(tally, "/rupture=cascade 0.3 0.3")
      == "300 301 300 300 300 301 300 300 300 300 300 300 300 300 300 300 300 301 300 300 "
        + "300 300 301 300 300 300 301 300 301 300 300 300 300 300 300 300 300 300 301 300"
    expect draws_at(tally, "/mmax=7.5 0.03 0.03")
      == "31 30 33 27 28 32 29 31 28 30 32 29 33 32 31 31 30 29 31 31 "
        + "32 30 26 29 33 28 31 29 30 29 31 26 29 34 29 29 33 30 30 31"
    expect draws_at(tally, "/mmax=7.8 0.09 0.09")
      == "92 92 97 80 84 95 85 90 86 90 95 87 102 96 94 91 91 90 92 92 "
        + "98 91 81 90 99 83 95 89 93 86 92 77 86 103 87 88 102 93 90 91"
  })
}

test "the shares add up to one, and the tally counts the rows" (shape: u32, extra: u8, seed: u32)
    with scenarios {
  input = reference.valid_tree(shape).text()
  command = "sample - -n {Int(extra) + 1} --seed {seed}"
  with_tool(() => {
    sample = Table(run_command(command, input: input))
    var total = Fraction.zero()
    for share in sample.rows("share") {
      total = total.plus(fraction.parse(share) else panic("a share is a fraction"))
    }

    expect total == Fraction.one()

    var taken = Map<Text, Int>()
    draws = sample.draws()
    for at, choices in sample.rows("choices") {
      for pick in choices.words() { taken.get_or_insert(pick, 0) += draws[at] }
    }

    tally = Table(run_command("{command} --tally", input: input))
    expect tally.rows("draws")
      == tally.rows("alternative").map(pick => "{taken.swap_remove(pick) else 0}")
    expect taken.is_empty()
  })
}

test "a sample that wouldn't fit prints nothing, and says how many draws would" with scenarios {
  input = repeated(1000, at => "choice c{at} {halves}")
  with_tool(() => {
    expect run_command("sample - -n 1000000 {each("", "--tally")}", input: input)
      == refused(2, "logictree: this sample wouldn't fit in 2 GB: there's room for 414256 draws")
  })
}

test "--places writes each share with just that many digits" with scenarios {
  thirds = "choice mmax [7.5: 1/3, 7.8: 2/3]"
  cascades = """
    choice rupture [segmented: 0.7, cascade: 0.3]
    choice mmax when rupture = cascade [7.5: 0.2, 7.8: 0.6, 8.1: 0.2]
    """

  rare = "choice rupture [segmented: 0.99, cascade: 0.01]"
  with_tool(() => {
    expect run_command("sample - -n 3 --places 12", input: thirds) == printed("""
      model\tdraws\tshare\tchoices
      1\t1\t0.333333333333\tmmax=7.5
      2\t2\t0.666666666667\tmmax=7.8

      """)
    expect Table(run_command("sample - -n 50 --places 4", input: cascades)).rows() == [
      "1 35 0.7000 rupture=segmented",
      "2 3 0.0600 rupture=cascade mmax=7.5",
      "3 9 0.1800 rupture=cascade mmax=7.8",
      "4 3 0.0600 rupture=cascade mmax=8.1",
    ]
    expect Table(run_command("sample - -n 30 --seed 2 --places 3", input: cascades)).rows() == [
      "1 21 0.700 rupture=segmented",
      "2 2 0.067 rupture=cascade mmax=7.5",
      "3 6 0.200 rupture=cascade mmax=7.8",
      "4 1 0.033 rupture=cascade mmax=8.1",
    ]
    expect Table(run_command("sample - -n 7 --places 4", input: "choice gmm [ASK14: 1]")).rows()
      == ["1 7 1.0000 gmm=ASK14"]
    expect Table(run_command("sample - -n 100 --places 2", input: rare)).rows()
      == ["1 99 0.99 rupture=segmented", "2 1 0.01 rupture=cascade"]
  })
}

test "too few places are refused, whatever the tree is" with scenarios {
  reason = "places, so that no share is rounded to zero"
  with_tool(() => {
    file = each("-", "small", "bad")
    expect run_command("sample {file} -n 101 --places 2", input: "choice gmm [ASK14: 1]")
      == refused(2, "logictree: -n 101 needs at least 3 {reason}")
    expect run_command("sample small -n 1000000 --places 1")
      == refused(2, "logictree: -n 1000000 needs at least 6 {reason}")
  })
}

test "--places is from 1 to 12, and is only for a sample's shares" with scenarios {
  command = each(
    "sample small -n 1 --places 0",
    "sample small -n 3 --places 13",
    "sample small -n 3 --places -1",
    "sample small -n 3 --places 2.5",
    "sample small -n 3 --places four",
    "sample small -n 3 --places",
    "list small --places 4",
    "top small --places 4",
    "show small 1 --places 4",
  )

  with_tool(() => {
    expect run_command(command) is CommandResult { exit_code: 2, stdout: "", .. }
    expect run_command("sample small -n 3 --places 4 --tally")
      == refused(2, "logictree: --places can't go with --tally, which has no shares")
    expect run_command("sample --help").stdout.contains("--places D")
  })
}

// Runs a sample of `size` draws with `--places` and without, and compares the two.
fn check_places(input: Str, size: Int, seed: u32, places: Int) {
  command = "sample - -n {size} --seed {seed}"
  exact = Table(run_command(command, input: input))
  rounded = Table(run_command("{command} --places {places}", input: input))
  expect rounded.heading == exact.heading
  expect rounded.rows("model draws choices") == exact.rows("model draws choices")

  (one, draws) = (Int(10).pow(places), rounded.draws())
  var total = 0
  for at, written in rounded.rows("share") {
    expect written.size == places + 2 and written[..2] is "0." | "1."

    share = written.replace(".", "").parse_digits(10) else panic("the rest is digits")
    expect share > 0 and (share * size - draws[at] * one).abs() < size
    total += share
  }

  expect total == one
}

test "--places changes only the shares, which stay close and add up to one" (
  shape: u32,
  extra: u8,
  seed: u32,
  wanted: Places,
) with scenarios {
  size = Int(extra) + 1
  places = max(wanted, shares.places_needed(size))
  with_tool(() => check_places(reference.valid_tree(shape).text(), size, seed, places))
}

// With 4 places, the nearest decimals would add up to 0.9998.
test "the basin example's rounded shares add up to one" with scenarios {
  input = try basin.utf8()
  with_tool(() => {
    check_places(input, 300, 1, each(3, 4, 12))
    expect Table(run_command("sample - -n 3 --places 4", input: input)).rows("model draws share")
      == ["5 1 0.3334", "21 1 0.3333", "85 1 0.3333"]
  })
}

fn flat(count: Size) -> Text {
  repeated(count, at => "choice c{at + 1} [lo: 0.185, mid: 0.63, hi: 0.185]", "\n")
}

test "a large N ranks all of a small tree" with scenarios {
  with_tool(() => {
    expect run_command("top - -n 999999999", input: flat(3)) == printed("""
      model\tweight\texact\tchoices
      14\t0.250047\t0.250047\tc1=mid c2=mid c3=mid
      5\t0.0734265\t0.0734265\tc1=lo c2=mid c3=mid
      11\t0.0734265\t0.0734265\tc1=mid c2=lo c3=mid
      13\t0.0734265\t0.0734265\tc1=mid c2=mid c3=lo
      15\t0.0734265\t0.0734265\tc1=mid c2=mid c3=hi
      17\t0.0734265\t0.0734265\tc1=mid c2=hi c3=mid
      23\t0.0734265\t0.0734265\tc1=hi c2=mid c3=mid
      2\t0.0215618\t0.02156175\tc1=lo c2=lo c3=mid
      4\t0.0215618\t0.02156175\tc1=lo c2=mid c3=lo
      6\t0.0215618\t0.02156175\tc1=lo c2=mid c3=hi
      8\t0.0215618\t0.02156175\tc1=lo c2=hi c3=mid
      10\t0.0215618\t0.02156175\tc1=mid c2=lo c3=lo
      12\t0.0215618\t0.02156175\tc1=mid c2=lo c3=hi
      16\t0.0215618\t0.02156175\tc1=mid c2=hi c3=lo
      18\t0.0215618\t0.02156175\tc1=mid c2=hi c3=hi
      20\t0.0215618\t0.02156175\tc1=hi c2=lo c3=mid
      22\t0.0215618\t0.02156175\tc1=hi c2=mid c3=lo
      24\t0.0215618\t0.02156175\tc1=hi c2=mid c3=hi
      26\t0.0215618\t0.02156175\tc1=hi c2=hi c3=mid
      1\t0.00633162\t0.006331625\tc1=lo c2=lo c3=lo
      3\t0.00633162\t0.006331625\tc1=lo c2=lo c3=hi
      7\t0.00633162\t0.006331625\tc1=lo c2=hi c3=lo
      9\t0.00633162\t0.006331625\tc1=lo c2=hi c3=hi
      19\t0.00633162\t0.006331625\tc1=hi c2=lo c3=lo
      21\t0.00633162\t0.006331625\tc1=hi c2=lo c3=hi
      25\t0.00633162\t0.006331625\tc1=hi c2=hi c3=lo
      27\t0.00633162\t0.006331625\tc1=hi c2=hi c3=hi

      """)
  })
}

test "top ranks the choices and uses that are nested under one alternative" with scenarios {
  nested = "choice source [faults: 0.6 [{flat(6)}], smoothed: 0.4]"
  used = """
    define f [choice r [s: 0.7, c: 0.3] choice m when r = c [lo: 0.2, mid: 0.6, hi: 0.2]]
    choice source [smoothed: 0.126, faults: 0.874 [
      use f as a use f as b use f as c choice k [x: 0.5, y: 0.5]]]
    """

  with_tool(() => {
    expect run_command("top -", input: nested) == printed("""
      model\tweight\texact\tchoices
      730\t0.4\t0.4\tsource=smoothed
      365\t0.0375141\t0.0375141013254\tsource=faults c1=mid c2=mid c3=mid c4=mid c5=mid c6=mid
      122\t0.011016\t0.0110160456273\tsource=faults c1=lo c2=mid c3=mid c4=mid c5=mid c6=mid
      284\t0.011016\t0.0110160456273\tsource=faults c1=mid c2=lo c3=mid c4=mid c5=mid c6=mid
      338\t0.011016\t0.0110160456273\tsource=faults c1=mid c2=mid c3=lo c4=mid c5=mid c6=mid
      356\t0.011016\t0.0110160456273\tsource=faults c1=mid c2=mid c3=mid c4=lo c5=mid c6=mid
      362\t0.011016\t0.0110160456273\tsource=faults c1=mid c2=mid c3=mid c4=mid c5=lo c6=mid
      364\t0.011016\t0.0110160456273\tsource=faults c1=mid c2=mid c3=mid c4=mid c5=mid c6=lo
      366\t0.011016\t0.0110160456273\tsource=faults c1=mid c2=mid c3=mid c4=mid c5=mid c6=hi
      368\t0.011016\t0.0110160456273\tsource=faults c1=mid c2=mid c3=mid c4=mid c5=hi c6=mid

      """)
    expect run_command("top - -n 12", input: used) == printed("""
      model\tweight\texact\tchoices
      2\t0.149891\t0.149891\tsource=faults a/r=s b/r=s c/r=s k=x
      3\t0.149891\t0.149891\tsource=faults a/r=s b/r=s c/r=s k=y
      1\t0.126\t0.126\tsource=smoothed
      6\t0.0385434\t0.0385434\tsource=faults a/r=s b/r=s c/r=c c/m=mid k=x
      7\t0.0385434\t0.0385434\tsource=faults a/r=s b/r=s c/r=c c/m=mid k=y
      18\t0.0385434\t0.0385434\tsource=faults a/r=s b/r=c b/m=mid c/r=s k=x
      19\t0.0385434\t0.0385434\tsource=faults a/r=s b/r=c b/m=mid c/r=s k=y
      66\t0.0385434\t0.0385434\tsource=faults a/r=c a/m=mid b/r=s c/r=s k=x
      67\t0.0385434\t0.0385434\tsource=faults a/r=c a/m=mid b/r=s c/r=s k=y
      4\t0.0128478\t0.0128478\tsource=faults a/r=s b/r=s c/r=c c/m=lo k=x
      5\t0.0128478\t0.0128478\tsource=faults a/r=s b/r=s c/r=c c/m=lo k=y
      8\t0.0128478\t0.0128478\tsource=faults a/r=s b/r=s c/r=c c/m=hi k=x

      """)
  })
}

test "alternatives that one condition treats alike may differ for another" with scenarios {
  input = """
    choice r [a1: 1/6 a2: 1/6 a3: 1/6 a4: 1/6 a5: 1/6 a6: 1/6]
    choice m when r = a5 or r = a1 or r = a2 or r = a5 [x: 0.5, y: 0.5]
    choice s when not r = a1 and (r = a2 or r = a3 or m = y) [p: 0.25, q: 0.75]
    """

  with_tool(() => {
    expect run_command("list -", input: input) == printed("""
      model\tweight\texact\tchoices
      1\t0.0833333\t1/12\tr=a1 m=x
      2\t0.0833333\t1/12\tr=a1 m=y
      3\t0.0208333\t1/48\tr=a2 m=x s=p
      4\t0.0625\t0.0625\tr=a2 m=x s=q
      5\t0.0208333\t1/48\tr=a2 m=y s=p
      6\t0.0625\t0.0625\tr=a2 m=y s=q
      7\t0.0416667\t1/24\tr=a3 s=p
      8\t0.125\t0.125\tr=a3 s=q
      9\t0.166667\t1/6\tr=a4
      10\t0.0833333\t1/12\tr=a5 m=x
      11\t0.0208333\t1/48\tr=a5 m=y s=p
      12\t0.0625\t0.0625\tr=a5 m=y s=q
      13\t0.166667\t1/6\tr=a6

      """)
  })
}

test "a sample of 60 choices has its models' long numbers" with scenarios {
  numbers = [
    "7109705783937389512739132125",
    "21217430893265564125972788194",
    "21717447680920164496784219228",
    "32004694387169117618561965799",
  ]

  with_tool(() => {
    expect Table(run_command("sample - -n 4 --seed 5", input: flat(60))).rows()
      == numbers.map(number => "{number} 1 0.25 {listed_choices(flat(60), number)}")
  })
}

// So many alternatives, with the weights 1/2, 1/6, 1/12 and so on.
fn falling(count: Size) -> Text { repeated(count, at => "a{at + 1}: 1/{(at + 1) * (at + 2)}") }

test "weights with many denominators are tallied, and have to add up exactly" with scenarios {
  nearly = "choice r [{falling(199)} z: {"9".repeat(30)}/2{"0".repeat(32)}]"
  with_tool(() => {
    expect run_command("count -", input: nearly)
      == refused(1, "<stdin>:1:1: the weights of r add up to 0.{"9".repeat(32)}5, not 1")
    expect run_command("sample - -n 100 --tally", input: "choice r [{falling(11)} z: 1/12]")
      == printed("""
        alternative\tweight\texact\tdraws
        r=a1\t0.5\t0.5\t50
        r=a2\t0.166667\t1/6\t16
        r=a3\t0.0833333\t1/12\t9
        r=a4\t0.05\t0.05\t5
        r=a5\t0.0333333\t1/30\t3
        r=a6\t0.0238095\t1/42\t2
        r=a7\t0.0178571\t1/56\t2
        r=a8\t0.0138889\t1/72\t2
        r=a9\t0.0111111\t1/90\t1
        r=a10\t0.00909091\t1/110\t1
        r=a11\t0.00757576\t1/132\t0
        r=z\t0.0833333\t1/12\t9

        """)
  })
}

test "three rounded thirds add up to one" with scenarios {
  input = "choice g [a: 1/3, b: 1/3, c: 1/3]"
  with_tool(() => {
    expect run_command("sample - -n 3 --seed 2 --places 2", input: input) == printed("""
      model\tdraws\tshare\tchoices
      1\t1\t0.34\tg=a
      2\t1\t0.33\tg=b
      3\t1\t0.33\tg=c

      """)
  })
}
