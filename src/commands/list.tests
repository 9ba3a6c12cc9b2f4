// `show` and `list`.
import server/scenarios { run_command }
import ../main { printed, refused, with_tool }
import ./trees { basin, first_row, heading, second_row, third_row }

test "show prints a model by its number" with scenarios {
  with_tool(() => {
    expect run_command("show small 1")
      == printed("model 1 of 3, weight 0.2\n  source=faults: 0.6\n  mmax=7.0: 1/3\n")
    expect run_command("show small 3") == printed("model 3 of 3, weight 0.4\n  source=grid: 0.4\n")
    expect run_command("show - 2", input: "choice a [x: 1/3, y: 2/3]")
      == printed("model 2 of 2, weight 2/3 (0.666667)\n  a=y: 2/3\n")

    number = each("0", "4", "-1", "1.5", "first", "18446744073709551617")
    expect run_command("show small {number}")
      == refused(2, "logictree: there's no model {number}: the numbers are 1 to 3")
  })
}

test "show gives the last model, and none after it" with scenarios {
  with_tool(() => {
    expect run_command("show - 86", input: basin) == printed("""
      model 86 of 86, weight 1/15 (0.0666667)
        source=smoothed: 0.4
        kernel=adaptive: 0.5
        ground_motion=CB14: 1/3

      """)
    expect run_command("show - 87", input: basin)
      == refused(2, "logictree: there's no model 87: the numbers are 1 to 86")
  })
}

test "list prints the models in order" with scenarios {
  with_tool(() => {
    expect run_command("list small") == printed("{heading}{first_row}{second_row}{third_row}")
    expect run_command("list small --from 2 -n 9") == printed("{heading}{second_row}{third_row}")
    expect run_command("list small --from 2 -n 1") == printed("{heading}{second_row}")
    expect run_command("list -", input: "choice a [x: 1/3, y: 2/3]")
      == printed("{heading}1\t0.333333\t1/3\ta=x\n2\t0.666667\t2/3\ta=y\n")
    expect run_command("list small --from 4")
      == refused(2, "logictree: there's no model 4: the numbers are 1 to 3")
    expect run_command("list small -n 0").exit_code == 2
  })
}

test "alternatives that one condition treats alike may differ for another" with scenarios {
  input = """
    choice r [a1: 1/6 a2: 1/6 a3: 1/6 a4: 1/6 a5: 1/6 a6: 1/6]
    choice m when r = a5 or r = a1 or r = a2 or r = a5 [x: 0.5, y: 0.5]
    choice s when not r = a1 and (r = a2 or r = a3 or m = y) [p: 0.25, q: 0.75]
    """

  with_tool(() => {
    expect run_command("list -", input: input) == printed("""
      model\tweight\texact\tchoices
      1\t0.0833333\t1/12\tr=a1 m=x
      2\t0.0833333\t1/12\tr=a1 m=y
      3\t0.0208333\t1/48\tr=a2 m=x s=p
      4\t0.0625\t0.0625\tr=a2 m=x s=q
      5\t0.0208333\t1/48\tr=a2 m=y s=p
      6\t0.0625\t0.0625\tr=a2 m=y s=q
      7\t0.0416667\t1/24\tr=a3 s=p
      8\t0.125\t0.125\tr=a3 s=q
      9\t0.166667\t1/6\tr=a4
      10\t0.0833333\t1/12\tr=a5 m=x
      11\t0.0208333\t1/48\tr=a5 m=y s=p
      12\t0.0625\t0.0625\tr=a5 m=y s=q
      13\t0.166667\t1/6\tr=a6

      """)
  })
}

test "a condition may test both a choice and what's nested under it" with scenarios {
  input = """
    choice r [a1: 0.1, a2: 0.2 [choice k [x: 0.5, y: 0.5]], a3: 0.3 [choice j [x: 0.25, y: 0.75]], a4: 0.15, a5: 0.25]
    choice m when r = a1 or r = a3 or r = a4 or k = y [lo: 0.4, hi: 0.6]
    """

  with_tool(() => {
    expect run_command("list -", input: input) == printed("""
      model\tweight\texact\tchoices
      1\t0.04\t0.04\tr=a1 m=lo
      2\t0.06\t0.06\tr=a1 m=hi
      3\t0.1\t0.1\tr=a2 k=x
      4\t0.04\t0.04\tr=a2 k=y m=lo
      5\t0.06\t0.06\tr=a2 k=y m=hi
      6\t0.03\t0.03\tr=a3 j=x m=lo
      7\t0.045\t0.045\tr=a3 j=x m=hi
      8\t0.09\t0.09\tr=a3 j=y m=lo
      9\t0.135\t0.135\tr=a3 j=y m=hi
      10\t0.06\t0.06\tr=a4 m=lo
      11\t0.09\t0.09\tr=a4 m=hi
      12\t0.25\t0.25\tr=a5

      """)
  })
}

test "list rounds a small weight with an exponent, and stops at the last model" with scenarios {
  input = """
    choice rupture [segmented: 0.9999, cascade: 0.0001]
    choice mmax when rupture = cascade [7.5: 1/3, 7.8: 0.5, 8.1: 1/6]
    """

  with_tool(() => {
    expect run_command("list - --from 2 -n 9", input: input) == printed("""
      model\tweight\texact\tchoices
      2\t3.33333e-5\t1/30000\trupture=cascade mmax=7.5
      3\t5e-5\t0.00005\trupture=cascade mmax=7.8
      4\t1.66667e-5\t1/60000\trupture=cascade mmax=8.1

      """)
  })
}
