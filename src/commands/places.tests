// `sample --places`.
import server/scenarios { CommandResult, run_command }
import ../main { printed, refused, with_tool }
import ../reference
import ../shares { Places }
import ./tables { Table }
import ./trees { basin }

test "--places writes each share with just that many digits" with scenarios {
  thirds = "choice mmax [7.5: 1/3, 7.8: 2/3]"
  cascades = """
    choice rupture [segmented: 0.7, cascade: 0.3]
    choice mmax when rupture = cascade [7.5: 0.2, 7.8: 0.6, 8.1: 0.2]
    """

  rare = "choice rupture [segmented: 0.99, cascade: 0.01]"
  with_tool(() => {
    expect run_command("sample - -n 3 --places 12", input: thirds) == printed("""
      model\tdraws\tshare\tchoices
      1\t1\t0.333333333333\tmmax=7.5
      2\t2\t0.666666666667\tmmax=7.8

      """)
    expect Table(run_command("sample - -n 50 --places 4", input: cascades)).rows() == [
      "1 35 0.7000 rupture=segmented",
      "2 3 0.0600 rupture=cascade mmax=7.5",
      "3 9 0.1800 rupture=cascade mmax=7.8",
      "4 3 0.0600 rupture=cascade mmax=8.1",
    ]
    expect Table(run_command("sample - -n 30 --seed 2 --places 3", input: cascades)).rows() == [
      "1 21 0.700 rupture=segmented",
      "2 2 0.067 rupture=cascade mmax=7.5",
      "3 6 0.200 rupture=cascade mmax=7.8",
      "4 1 0.033 rupture=cascade mmax=8.1",
    ]
    expect Table(run_command("sample - -n 7 --places 4", input: "choice gmm [ASK14: 1]")).rows()
      == ["1 7 1.0000 gmm=ASK14"]
    expect Table(run_command("sample - -n 100 --places 2", input: rare)).rows()
      == ["1 99 0.99 rupture=segmented", "2 1 0.01 rupture=cascade"]
  })
}

test "three rounded thirds add up to one" with scenarios {
  input = "choice g [a: 1/3, b: 1/3, c: 1/3]"
  with_tool(() => {
    expect run_command("sample - -n 3 --seed 2 --places 2", input: input) == printed("""
      model\tdraws\tshare\tchoices
      1\t1\t0.34\tg=a
      2\t1\t0.33\tg=b
      3\t1\t0.33\tg=c

      """)
  })
}

// Runs a sample of `size` draws with `--places` and without, and compares the two.
fn check_places(input: Str, size: Int, seed: u32, places: Int) {
  command = "sample - -n {size} --seed {seed}"
  exact = Table(run_command(command, input: input))
  rounded = Table(run_command("{command} --places {places}", input: input))
  expect rounded.heading == exact.heading
  expect rounded.rows("model draws choices") == exact.rows("model draws choices")

  (one, draws) = (Int(10).pow(places), rounded.draws())
  var total = 0
  for at, written in rounded.rows("share") {
    expect written.size == places + 2 and written[..2] is "0." | "1."

    share = written.replace(".", "").parse_digits(10) else panic("the rest is digits")
    expect share > 0 and (share * size - draws[at] * one).abs() < size
    total += share
  }

  expect total == one
}

test "--places changes only the shares, which stay close and add up to one" (
  shape: u32,
  extra: u8,
  seed: u32,
  wanted: Places,
) with scenarios {
  size = Int(extra) + 1
  places = max(wanted, shares.places_needed(size))
  with_tool(() => check_places(reference.valid_tree(shape).text(), size, seed, places))
}

// With 4 places, the nearest decimals would add up to 0.9998.
test "the basin example's rounded shares add up to one" with scenarios {
  input = try basin.utf8()
  with_tool(() => {
    check_places(input, 300, 1, each(3, 4, 12))
    expect Table(run_command("sample - -n 3 --places 4", input: input)).rows("model draws share")
      == ["5 1 0.3334", "21 1 0.3333", "85 1 0.3333"]
  })
}

test "too few places are refused, whatever the tree is" with scenarios {
  reason = "places, so that no share is rounded to zero"
  with_tool(() => {
    file = each("-", "small", "bad")
    expect run_command("sample {file} -n 101 --places 2", input: "choice gmm [ASK14: 1]")
      == refused(2, "logictree: -n 101 needs at least 3 {reason}")
    expect run_command("sample small -n 1000000 --places 1")
      == refused(2, "logictree: -n 1000000 needs at least 6 {reason}")
  })
}

test "--places is from 1 to 12, and is only for a sample's shares" with scenarios {
  command = each(
    "sample small -n 1 --places 0",
    "sample small -n 3 --places 13",
    "sample small -n 3 --places -1",
    "sample small -n 3 --places 2.5",
    "sample small -n 3 --places four",
    "sample small -n 3 --places",
    "list small --places 4",
    "top small --places 4",
    "show small 1 --places 4",
  )

  with_tool(() => {
    expect run_command(command) is CommandResult { exit_code: 2, stdout: "", .. }
    expect run_command("sample small -n 3 --places 4 --tally")
      == refused(2, "logictree: --places can't go with --tally, which has no shares")
    expect run_command("sample --help").stdout.contains("--places D")
  })
}
