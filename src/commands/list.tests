// `show` and `list`.
import server/scenarios { run_command }
import ../main { printed, refused, with_tool }
import ./trees { first_row, heading, second_row, third_row }

test "show prints a model by its number" with scenarios {
  with_tool(() => {
    expect run_command("show small 1")
      == printed("model 1 of 3, weight 0.2\n  source=faults: 0.6\n  mmax=7.0: 1/3\n")
    expect run_command("show small 3") == printed("model 3 of 3, weight 0.4\n  source=grid: 0.4\n")
    expect run_command("show - 2", input: "choice a [x: 1/3, y: 2/3]")
      == printed("model 2 of 2, weight 2/3 (0.666667)\n  a=y: 2/3\n")

    number = each("0", "4", "-1", "1.5", "first", "18446744073709551617")
    expect run_command("show small {number}")
      == refused(2, "logictree: there's no model {number}: the numbers are 1 to 3")
  })
}

test "list prints the models in order" with scenarios {
  with_tool(() => {
    expect run_command("list small") == printed("{heading}{first_row}{second_row}{third_row}")
    expect run_command("list small --from 2 -n 9") == printed("{heading}{second_row}{third_row}")
    expect run_command("list small --from 2 -n 1") == printed("{heading}{second_row}")
    expect run_command("list -", input: "choice a [x: 1/3, y: 2/3]")
      == printed("{heading}1\t0.333333\t1/3\ta=x\n2\t0.666667\t2/3\ta=y\n")
    expect run_command("list small --from 4")
      == refused(2, "logictree: there's no model 4: the numbers are 1 to 3")
    expect run_command("list small -n 0").exit_code == 2
  })
}

test "alternatives that one condition treats alike may differ for another" with scenarios {
  input = """
    choice r [a1: 1/6 a2: 1/6 a3: 1/6 a4: 1/6 a5: 1/6 a6: 1/6]
    choice m when r = a5 or r = a1 or r = a2 or r = a5 [x: 0.5, y: 0.5]
    choice s when not r = a1 and (r = a2 or r = a3 or m = y) [p: 0.25, q: 0.75]
    """

  with_tool(() => {
    expect run_command("list -", input: input) == printed("""
      model\tweight\texact\tchoices
      1\t0.0833333\t1/12\tr=a1 m=x
      2\t0.0833333\t1/12\tr=a1 m=y
      3\t0.0208333\t1/48\tr=a2 m=x s=p
      4\t0.0625\t0.0625\tr=a2 m=x s=q
      5\t0.0208333\t1/48\tr=a2 m=y s=p
      6\t0.0625\t0.0625\tr=a2 m=y s=q
      7\t0.0416667\t1/24\tr=a3 s=p
      8\t0.125\t0.125\tr=a3 s=q
      9\t0.166667\t1/6\tr=a4
      10\t0.0833333\t1/12\tr=a5 m=x
      11\t0.0208333\t1/48\tr=a5 m=y s=p
      12\t0.0625\t0.0625\tr=a5 m=y s=q
      13\t0.166667\t1/6\tr=a6

      """)
  })
}
