// `prune`.
import server/scenarios { run_command }
import ../main { printed, refused, with_tool }
import ./trees { heading }

test "prune prints a tree that the other commands read" with scenarios {
  with_tool(() => {
    expect run_command("prune small source=faults") == printed("choice source [\n  grid: 1\n]\n")
    expect run_command("list -", input: run_command("prune small 'mmax = 7.5'").stdout)
      == printed("{heading}1\t0.6\t0.6\tsource=faults mmax=7.0\n2\t0.4\t0.4\tsource=grid\n")
  })
}

test "prune says why it can't remove something" with scenarios {
  with_tool(() => {
    expect run_command("prune small grid")
      == refused(2, "logictree: name what to remove as CHOICE=ALTERNATIVE")
    expect run_command("prune small a=x")
      == refused(2, "logictree: can't remove a=x: no choice has the full name a")
    expect run_command("prune small mmax=9")
      == refused(2, "logictree: can't remove mmax=9: mmax has no such alternative")
    expect run_command("prune - a=x", input: "choice a [x: 1]")
      == refused(2, "logictree: can't remove a=x: that would leave a with no alternative")
  })
}

test "a subtree may serve several branches, until its test's own is pruned" with scenarios {
  input = """
    define site [
      choice basin when not /kernel = fixed [shallow: 0.25, deep: 0.75]
    ]
    choice source [
      faults: 0.5 [use site]
      smoothed: 0.25 [
        choice kernel [fixed: 0.5, adaptive: 0.5]
        use site
      ]
      zones: 0.25 [
        choice kernel [fixed: 0.5, adaptive: 0.5]
      ]
    ]
    """

  with_tool(() => {
    expect run_command("count -", input: input) == printed("7\n")
    expect run_command("prune - source=smoothed", input: input) == printed("""
      define site [
        choice basin [
          shallow: 0.25
          deep: 0.75
        ]
      ]

      choice source [
        faults: 2/3 [
          use site
        ]
        zones: 1/3 [
          choice kernel [
            fixed: 0.5
            adaptive: 0.5
          ]
        ]
      ]

      """)
  })
}

test "prune copies a subtree for one label, and drops what depended on it" with scenarios {
  input = """
    define fault [choice mmax [7.5: 0.2, 7.8: 0.6, 8.1: 0.2]]
    use fault as north
    use fault as south
    choice tsunami when south/mmax = 8.1 [low: 0.5, high: 0.5]
    """

  with_tool(() => {
    expect run_command("prune - south/mmax=8.1", input: input) == printed("""
      define fault [
        choice mmax [
          7.5: 0.2
          7.8: 0.6
          8.1: 0.2
        ]
      ]

      define fault_2 [
        choice mmax [
          7.5: 0.25
          7.8: 0.75
        ]
      ]

      use fault as north
      use fault_2 as south

      """)
  })
}

test "prune refuses an alternative that's the only one in any branch" with scenarios {
  input = """
    choice source [
      faults: 0.6 [choice mmax [7.0: 0.5, 7.5: 0.5]], smoothed: 0.4 [choice mmax [7.0: 1]]
    ]
    """

  with_tool(() => {
    expect run_command("prune - mmax=7.0", input: input)
      == refused(2, "logictree: can't remove mmax=7.0: that would leave mmax with no alternative")
  })
}
