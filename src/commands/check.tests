// `check` and `count`.
import server/scenarios { run_command }
import ../main { printed, refused, with_tool }
import ./tables { Table, exact_columns }

test "count prints the number of models" with scenarios {
  with_tool(() => { expect run_command("count small") == printed("3\n") })
}

test "a test that only another branch could make true is refused" with scenarios {
  slip = """
    choice source [
      faults: 0.6 [
        choice rupture [segmented: 0.7, cascade: 0.3]
        choice mmax when not kernel = fixed [7.5: 0.5, 7.8: 0.5]
      ]
      smoothed: 0.4 [
        choice kernel [fixed: 0.5, adaptive: 0.5]
      ]
    ]
    """

  same_name = """
    choice source [
      faults: 0.6 [
        choice mmax [7.5: 0.5, 7.8: 0.5]
        choice recurrence when mmax = 7.8 or mmax = 6.5 [poisson: 0.5, renewal: 0.5]
      ]
      smoothed: 0.4 [
        choice mmax [6.5: 0.5, 7.0: 0.5]
      ]
    ]
    """

  own_choice = """
    choice source [
      faults: 0.6 [
        choice mmax when not source = smoothed [7.0: 0.5, 7.5: 0.5]
      ]
      smoothed: 0.4
    ]
    """

  reason = "but only another branch offers that"
  with_tool(() => {
    expect run_command("check -", input: own_choice)
      == refused(1, "<stdin>:3:5: mmax depends on source=smoothed, {reason}")
    expect run_command("check -", input: slip)
      == refused(1, "<stdin>:4:5: mmax depends on kernel=fixed, {reason}")
    expect run_command("count -", input: same_name)
      == refused(1, "<stdin>:4:5: recurrence depends on mmax=6.5, {reason}")
  })
}

test "a test may come after the branches have joined again" with scenarios {
  input = """
    choice source [
      faults: 0.6
      smoothed: 0.4 [choice kernel [fixed: 0.5, adaptive: 0.5]]
    ]
    choice basin when not kernel = fixed [shallow: 0.25, deep: 0.75]
    """

  with_tool(() => {
    expect Table(run_command("list -", input: input)).rows(exact_columns) == [
      "1 0.15 source=faults basin=shallow",
      "2 0.45 source=faults basin=deep",
      "3 0.2 source=smoothed kernel=fixed",
      "4 0.05 source=smoothed kernel=adaptive basin=shallow",
      "5 0.15 source=smoothed kernel=adaptive basin=deep",
    ]
  })
}

test "a condition that looks ahead is placed at its choice, with CR LF too" with scenarios {
  lines = """
    # Two choices.
    choice source [faults: 0.6, smoothed: 0.4]
      choice basin when gmm = CB14 [shallow: 0.25, deep: 0.75]
    choice gmm [ASK14: 0.5, CB14: 0.5]

    """

  with_tool(() => {
    expect run_command("check -", input: lines.replace("\n", "\r\n"))
      == refused(1, "<stdin>:3:3: this choice depends on gmm, which isn't chosen yet")
  })
}
