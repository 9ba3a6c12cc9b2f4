// `sample`, in its plain form.
import server/scenarios { CommandResult, run_command }
import ../helpers { halves, repeated }
import ../main { printed, refused, with_tool }
import ./tables { Table }
import ./trees { basin, flat, forty_faults }

test "sample prints each model that was drawn, with its share" with scenarios {
  regions = """
    choice région [stable: 1/3, active: 2/3]
    choice gmm when région = active [A: 0.25, B: 0.75]
    """

  with_tool(() => {
    expect run_command("sample - -n 7 --seed 0", input: regions) == printed("""
      model\tdraws\tshare\tchoices
      1\t3\t3/7\trégion=stable
      2\t1\t1/7\trégion=active gmm=A
      3\t3\t3/7\trégion=active gmm=B

      """)
    sample = Table(run_command("sample - -n 10", input: basin))
    expect sample.heading == ["model", "draws", "share", "choices"]
    expect sample.rows() == [
      "3 2 0.2 source=faults north/rupture=segmented south/rupture=segmented ground_motion=BSSA14",
      "5 1 0.1 source=faults north/rupture=segmented south/rupture=segmented "
        + "ground_motion=CB14 basin=deep",
      "12 1 0.1 source=faults north/rupture=segmented south/rupture=cascade south/mmax=7.8 "
        + "ground_motion=ASK14 basin=deep",
      "23 1 0.1 source=faults north/rupture=cascade north/mmax=7.5 south/rupture=segmented "
        + "ground_motion=BSSA14",
      "41 1 0.1 source=faults north/rupture=cascade north/mmax=7.8 south/rupture=segmented "
        + "ground_motion=ASK14 basin=shallow",
      "81 1 0.1 source=smoothed kernel=fixed ground_motion=ASK14",
      "83 1 0.1 source=smoothed kernel=fixed ground_motion=CB14",
      "85 1 0.1 source=smoothed kernel=adaptive ground_motion=BSSA14",
      "86 1 0.1 source=smoothed kernel=adaptive ground_motion=CB14",
    ]
  })
}

fn listed_choices(input: Str, number: Str) -> Text {
  Table(run_command("list - --from {number} -n 1", input: input)).rows("choices")[0]
}

test "a sample of 10^19 models has the numbers and choices that list gives them" with scenarios {
  input = forty_faults()
  numbers = ["138359688066801379", "300548215763189713", "12157665605088053352"]
  with_tool(() => {
    expect Table(run_command("sample - -n 3 --seed 2027", input: input)).rows()
      == numbers.map(number => "{number} 1 1/3 {listed_choices(input, number)}")
  })
}

test "a sample of 60 choices has its models' long numbers" with scenarios {
  numbers = [
    "7109705783937389512739132125",
    "21217430893265564125972788194",
    "21717447680920164496784219228",
    "32004694387169117618561965799",
  ]

  with_tool(() => {
    expect Table(run_command("sample - -n 4 --seed 5", input: flat(60))).rows()
      == numbers.map(number => "{number} 1 0.25 {listed_choices(flat(60), number)}")
  })
}

test "sample needs a number of draws, and a seed, that are in range" with scenarios {
  options = each(
    "",
    "--seed 1",
    "-n 0",
    "-n -1",
    "-n 1000001",
    "-n 1.5",
    "-n ten",
    "-n 10 --seed 4294967296",
    "-n 10 --seed -1",
    "-n 10 --seed 1e3",
  )

  with_tool(() => {
    expect run_command("sample small {options}") is CommandResult { exit_code: 2, stdout: "", .. }
  })
}

test "sample checks the tree, and doesn't hash a seed's leading zeros" with scenarios {
  with_tool(() => {
    expect run_command("sample bad -n 1") == run_command("check bad")
    expect Table(run_command("sample - -n 010 --seed 007", input: basin))
      == Table(run_command("sample - -n 10 --seed 7", input: basin))
  })
}

test "a sample that wouldn't fit prints nothing, and says how many draws would" with scenarios {
  input = repeated(1000, at => "choice c{at} {halves}")
  with_tool(() => {
    expect run_command("sample - -n 1000000 {each("", "--tally")}", input: input)
      == refused(2, "logictree: this sample wouldn't fit in 2 GB: there's room for 414256 draws")
  })
}
