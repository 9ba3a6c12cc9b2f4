// `sample --tally`.
import server/scenarios { run_command }
import ../fraction { Fraction }
import ../helpers { repeated }
import ../main { printed, refused, with_tool }
import ../reference
import ./tables { Table }
import ./trees { basin, forty_faults }

test "a tally has each alternative's weight and draws" with scenarios {
  with_tool(() => {
    expect run_command("sample small -n 5 --tally").stdout
      .starts_with("alternative\tweight\texact\tdraws\nsource=faults\t0.6\t0.6\t3\n")
    expect Table(run_command("sample - -n 100 --seed 7 --tally", input: basin)).rows() == [
      "source=faults 0.6 0.6 60",
      "source=smoothed 0.4 0.4 40",
      "north/rupture=segmented 0.42 0.42 42",
      "north/rupture=cascade 0.18 0.18 18",
      "north/mmax=7.5 0.036 0.036 4",
      "north/mmax=7.8 0.108 0.108 10",
      "north/mmax=8.1 0.036 0.036 4",
      "south/rupture=segmented 0.42 0.42 42",
      "south/rupture=cascade 0.18 0.18 18",
      "south/mmax=7.5 0.036 0.036 4",
      "south/mmax=7.8 0.108 0.108 11",
      "south/mmax=8.1 0.036 0.036 3",
      "kernel=fixed 0.2 0.2 20",
      "kernel=adaptive 0.2 0.2 20",
      "ground_motion=ASK14 0.333333 1/3 34",
      "ground_motion=BSSA14 0.333333 1/3 33",
      "ground_motion=CB14 0.333333 1/3 33",
      "basin=shallow 0.1 0.1 10",
      "basin=deep 0.3 0.3 27",
    ]
  })
}

test "a tally joins the branches that share a name, and has what no model takes" with scenarios {
  input = """
    define fault [
      choice dip [steep: 0.6, shallow: 0.4]
      choice rate when dip = shallow [low: 0.5, high: 0.5]
    ]
    define pinned [
      choice dip [steep: 1]
    ]
    define size [
      choice area when /source = faults [small: 1/3, large: 2/3]
    ]
    choice source [
      faults: 0.7 [
        choice mmax [7.0: 0.5, 7.5: 0.5]
        use fault as west
        use size as west
      ]
      smoothed: 0.3 [
        use pinned as west
        choice mmax [6.5: 0.9, 7.0: 0.1]
      ]
    ]
    choice check when source = smoothed [quick: 0.999, full: 0.001 [use size as grid]]
    """

  with_tool(() => {
    expect Table(run_command("sample - --tally --seed 4294967295 -n 25", input: input)).rows() == [
      "source=faults 0.7 0.7 17",
      "source=smoothed 0.3 0.3 8",
      "mmax=7.0 0.38 0.38 9",
      "mmax=7.5 0.35 0.35 8",
      "mmax=6.5 0.27 0.27 8",
      "west/dip=steep 0.72 0.72 18",
      "west/dip=shallow 0.28 0.28 7",
      "west/rate=low 0.14 0.14 4",
      "west/rate=high 0.14 0.14 3",
      "west/area=small 0.233333 7/30 5",
      "west/area=large 0.466667 7/15 12",
      "check=quick 0.2997 0.2997 8",
      "check=full 0.0003 0.0003 0",
      "grid/area=small 0 0 0",
      "grid/area=large 0 0 0",
    ]
  })
}

// So many alternatives, with the weights 1/2, 1/6, 1/12 and so on.
fn falling(count: Size) -> Text { repeated(count, at => "a{at + 1}: 1/{(at + 1) * (at + 2)}") }

test "weights with many denominators are tallied, and have to add up exactly" with scenarios {
  nearly = "choice r [{falling(199)} z: {"9".repeat(30)}/2{"0".repeat(32)}]"
  with_tool(() => {
    expect run_command("count -", input: nearly)
      == refused(1, "<stdin>:1:1: the weights of r add up to 0.{"9".repeat(32)}5, not 1")
    expect run_command("sample - -n 100 --tally", input: "choice r [{falling(11)} z: 1/12]")
      == printed("""
        alternative\tweight\texact\tdraws
        r=a1\t0.5\t0.5\t50
        r=a2\t0.166667\t1/6\t16
        r=a3\t0.0833333\t1/12\t9
        r=a4\t0.05\t0.05\t5
        r=a5\t0.0333333\t1/30\t3
        r=a6\t0.0238095\t1/42\t2
        r=a7\t0.0178571\t1/56\t2
        r=a8\t0.0138889\t1/72\t2
        r=a9\t0.0111111\t1/90\t1
        r=a10\t0.00909091\t1/110\t1
        r=a11\t0.00757576\t1/132\t0
        r=z\t0.0833333\t1/12\t9

        """)
  })
}

// Joins the draws of the rows whose other columns end with `ending`.
fn draws_at(tally: Table, ending: Str) -> Text {
  draws = tally.draws()
  var found = List<Text>()
  for at, row in tally.rows("alternative weight exact") {
    if row.ends_with(ending) { found.push("{draws[at]}") }
  }

  found.join(" ")
}

test "a tally of 10^19 models" with scenarios {
  with_tool(() => {
    tally = Table(run_command("sample - -n 1001 --tally", input: forty_faults()))
    expect tally.rows()[..2]
      == ["deformation=geologic 0.4 0.4 400", "deformation=geodetic 0.6 0.6 601"]
    expect draws_at(tally, "/rupture=segmented 0.7 0.7")
      == "701 700 701 701 701 700 701 701 701 701 701 701 701 701 701 701 701 700 701 701 "
        + "701 701 700 701 701 701 700 701 700 701 701 701 701 701 701 701 701 701 700 701"
    expect draws_at(tally, "/rupture=cascade 0.3 0.3")
      == "300 301 300 300 300 301 300 300 300 300 300 300 300 300 300 300 300 301 300 300 "
        + "300 300 301 300 300 300 301 300 301 300 300 300 300 300 300 300 300 300 301 300"
    expect draws_at(tally, "/mmax=7.5 0.03 0.03")
      == "31 30 33 27 28 32 29 31 28 30 32 29 33 32 31 31 30 29 31 31 "
        + "32 30 26 29 33 28 31 29 30 29 31 26 29 34 29 29 33 30 30 31"
    expect draws_at(tally, "/mmax=7.8 0.09 0.09")
      == "92 92 97 80 84 95 85 90 86 90 95 87 102 96 94 91 91 90 92 92 "
        + "98 91 81 90 99 83 95 89 93 86 92 77 86 103 87 88 102 93 90 91"
  })
}

test "the shares add up to one, and the tally counts the rows" (shape: u32, extra: u8, seed: u32)
    with scenarios {
  input = reference.valid_tree(shape).text()
  command = "sample - -n {Int(extra) + 1} --seed {seed}"
  with_tool(() => {
    sample = Table(run_command(command, input: input))
    var total = Fraction.zero()
    for share in sample.rows("share") {
      total = total.plus(fraction.parse(share) else panic("a share is a fraction"))
    }

    expect total == Fraction.one()

    var taken = Map<Text, Int>()
    draws = sample.draws()
    for at, choices in sample.rows("choices") {
      for pick in choices.words() { taken.get_or_insert(pick, 0) += draws[at] }
    }

    tally = Table(run_command("{command} --tally", input: input))
    expect tally.rows("draws")
      == tally.rows("alternative").map(pick => "{taken.swap_remove(pick) else 0}")
    expect taken.is_empty()
  })
}
