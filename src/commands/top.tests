// `top`.
import server/scenarios { run_command }
import ../main { printed, with_tool }
import ./trees { first_row, flat, heading, second_row, third_row }

test "top prints the heaviest models first" with scenarios {
  with_tool(() => {
    expect run_command("top small") == printed("{heading}{second_row}{third_row}{first_row}")
    expect run_command("top small -n 1") == printed("{heading}{second_row}")
    expect run_command("top small -n 0").exit_code == 2
  })
}

test "a large N ranks all of a small tree" with scenarios {
  with_tool(() => {
    expect run_command("top - -n 999999999", input: flat(3)) == printed("""
      model\tweight\texact\tchoices
      14\t0.250047\t0.250047\tc1=mid c2=mid c3=mid
      5\t0.0734265\t0.0734265\tc1=lo c2=mid c3=mid
      11\t0.0734265\t0.0734265\tc1=mid c2=lo c3=mid
      13\t0.0734265\t0.0734265\tc1=mid c2=mid c3=lo
      15\t0.0734265\t0.0734265\tc1=mid c2=mid c3=hi
      17\t0.0734265\t0.0734265\tc1=mid c2=hi c3=mid
      23\t0.0734265\t0.0734265\tc1=hi c2=mid c3=mid
      2\t0.0215618\t0.02156175\tc1=lo c2=lo c3=mid
      4\t0.0215618\t0.02156175\tc1=lo c2=mid c3=lo
      6\t0.0215618\t0.02156175\tc1=lo c2=mid c3=hi
      8\t0.0215618\t0.02156175\tc1=lo c2=hi c3=mid
      10\t0.0215618\t0.02156175\tc1=mid c2=lo c3=lo
      12\t0.0215618\t0.02156175\tc1=mid c2=lo c3=hi
      16\t0.0215618\t0.02156175\tc1=mid c2=hi c3=lo
      18\t0.0215618\t0.02156175\tc1=mid c2=hi c3=hi
      20\t0.0215618\t0.02156175\tc1=hi c2=lo c3=mid
      22\t0.0215618\t0.02156175\tc1=hi c2=mid c3=lo
      24\t0.0215618\t0.02156175\tc1=hi c2=mid c3=hi
      26\t0.0215618\t0.02156175\tc1=hi c2=hi c3=mid
      1\t0.00633162\t0.006331625\tc1=lo c2=lo c3=lo
      3\t0.00633162\t0.006331625\tc1=lo c2=lo c3=hi
      7\t0.00633162\t0.006331625\tc1=lo c2=hi c3=lo
      9\t0.00633162\t0.006331625\tc1=lo c2=hi c3=hi
      19\t0.00633162\t0.006331625\tc1=hi c2=lo c3=lo
      21\t0.00633162\t0.006331625\tc1=hi c2=lo c3=hi
      25\t0.00633162\t0.006331625\tc1=hi c2=hi c3=lo
      27\t0.00633162\t0.006331625\tc1=hi c2=hi c3=hi

      """)
  })
}

test "top ranks the choices and uses that are nested under one alternative" with scenarios {
  nested = "choice source [faults: 0.6 [{flat(6)}], smoothed: 0.4]"
  used = """
    define f [choice r [s: 0.7, c: 0.3] choice m when r = c [lo: 0.2, mid: 0.6, hi: 0.2]]
    choice source [smoothed: 0.126, faults: 0.874 [
      use f as a use f as b use f as c choice k [x: 0.5, y: 0.5]]]
    """

  with_tool(() => {
    expect run_command("top -", input: nested) == printed("""
      model\tweight\texact\tchoices
      730\t0.4\t0.4\tsource=smoothed
      365\t0.0375141\t0.0375141013254\tsource=faults c1=mid c2=mid c3=mid c4=mid c5=mid c6=mid
      122\t0.011016\t0.0110160456273\tsource=faults c1=lo c2=mid c3=mid c4=mid c5=mid c6=mid
      284\t0.011016\t0.0110160456273\tsource=faults c1=mid c2=lo c3=mid c4=mid c5=mid c6=mid
      338\t0.011016\t0.0110160456273\tsource=faults c1=mid c2=mid c3=lo c4=mid c5=mid c6=mid
      356\t0.011016\t0.0110160456273\tsource=faults c1=mid c2=mid c3=mid c4=lo c5=mid c6=mid
      362\t0.011016\t0.0110160456273\tsource=faults c1=mid c2=mid c3=mid c4=mid c5=lo c6=mid
      364\t0.011016\t0.0110160456273\tsource=faults c1=mid c2=mid c3=mid c4=mid c5=mid c6=lo
      366\t0.011016\t0.0110160456273\tsource=faults c1=mid c2=mid c3=mid c4=mid c5=mid c6=hi
      368\t0.011016\t0.0110160456273\tsource=faults c1=mid c2=mid c3=mid c4=mid c5=hi c6=mid

      """)
    expect run_command("top - -n 12", input: used) == printed("""
      model\tweight\texact\tchoices
      2\t0.149891\t0.149891\tsource=faults a/r=s b/r=s c/r=s k=x
      3\t0.149891\t0.149891\tsource=faults a/r=s b/r=s c/r=s k=y
      1\t0.126\t0.126\tsource=smoothed
      6\t0.0385434\t0.0385434\tsource=faults a/r=s b/r=s c/r=c c/m=mid k=x
      7\t0.0385434\t0.0385434\tsource=faults a/r=s b/r=s c/r=c c/m=mid k=y
      18\t0.0385434\t0.0385434\tsource=faults a/r=s b/r=c b/m=mid c/r=s k=x
      19\t0.0385434\t0.0385434\tsource=faults a/r=s b/r=c b/m=mid c/r=s k=y
      66\t0.0385434\t0.0385434\tsource=faults a/r=c a/m=mid b/r=s c/r=s k=x
      67\t0.0385434\t0.0385434\tsource=faults a/r=c a/m=mid b/r=s c/r=s k=y
      4\t0.0128478\t0.0128478\tsource=faults a/r=s b/r=s c/r=c c/m=lo k=x
      5\t0.0128478\t0.0128478\tsource=faults a/r=s b/r=s c/r=c c/m=lo k=y
      8\t0.0128478\t0.0128478\tsource=faults a/r=s b/r=s c/r=c c/m=hi k=x

      """)
  })
}

test "top ranks the turnings off a chain of conditions" with scenarios {
  input = """
    choice f0 [x: 0.9, y: 0.1]
    choice f1 when f0 = x [x: 0.75, y: 0.25]
    choice f2 when f1 = x [x: 0.75, y: 0.25]
    choice f3 when f2 = x [x: 0.75, y: 0.25]
    choice f4 when f3 = x [x: 0.75, y: 0.25]
    choice f5 when f4 = x [x: 0.75, y: 0.25]
    choice g [a: 0.5, b: 0.5]
    """

  with_tool(() => {
    expect run_command("top - -n 7", input: input) == printed("""
      model\tweight\texact\tchoices
      11\t0.1125\t0.1125\tf0=x f1=y g=a
      12\t0.1125\t0.1125\tf0=x f1=y g=b
      1\t0.106787\t0.106787109375\tf0=x f1=x f2=x f3=x f4=x f5=x g=a
      2\t0.106787\t0.106787109375\tf0=x f1=x f2=x f3=x f4=x f5=x g=b
      9\t0.084375\t0.084375\tf0=x f1=x f2=y g=a
      10\t0.084375\t0.084375\tf0=x f1=x f2=y g=b
      7\t0.0632812\t0.06328125\tf0=x f1=x f2=x f3=y g=a

      """)
  })
}
