// Testing a proposal with --test.
import server/scenarios { CommandResult, run_command, write_file }
import ../main {
  film_units, half_cent_costs, harbor_hires, propose, quarry_proof, refusal, run_on, six_units,
  with_tool,
}
import ../samples { costs_by, costs_file }

test "a proposal that overcharges a group fails" with scenarios {
  expected = """
    The proposal fails:
    - Main + Second would pay 500.00 less alone.

    Unit     Proposed  Nucleolus  Difference
    Main     7,500.00   6,833.34      666.66
    Second   5,000.00   4,333.33      666.67
    Stunts   2,500.00   3,833.33   -1,333.33
    In all  15,000.00  15,000.00        0.00

    Group                Alone       Pays     Saves
    Main + Second    12,000.00  12,500.00   -500.00  overcharged
    Second            6,000.00   5,000.00  1,000.00
    Main              9,000.00   7,500.00  1,500.00
    Main + Stunts    11,500.00  10,000.00  1,500.00
    Second + Stunts   9,000.00   7,500.00  1,500.00
    Stunts            5,000.00   2,500.00  2,500.00

    """
  with_tool(() => {
    expect propose("harbor", "7500", "5000", "2500")
      == CommandResult { exit_code: 1, stdout: expected }
  })
}

test "a proposal passes or fails by a cent" with scenarios {
  (second, stunts, exit_code, verdict) = each(
    (
      "5000",
      "3000",
      0,
      "passes: it adds up to the bill, and no group pays more than it would alone.",
    ),
    ("5000.01", "2999.99", 1, "fails:\n- Main + Second would pay 0.01 less alone."),
    ("5000", "2999.99", 1, "fails:\n- The shares add up to 0.01 less than the bill."),
    ("5000", "3000.01", 1, "fails:\n- The shares add up to 0.01 more than the bill."),
  )

  with_tool(() => {
    ran = propose("harbor", "7000", second, stunts)
    expect ran.exit_code == exit_code and ran.stdout.starts_with("The proposal {verdict}\n\n")
  })
}

test "a proposal is tested against a plan's costs" with scenarios {
  verdict = """
    The proposal fails:
    - Second + Stunts would pay 2,000.00 less alone.

    Unit     Proposed  Nucleolus  Difference
    Main     4,100.00   7,900.00   -3,800.00
    Second   4,800.00   3,600.00    1,200.00
    Stunts   4,800.00   2,200.00    2,600.00
    In all  13,700.00  13,700.00        0.00

    Group                Alone      Pays      Saves
    Second + Stunts   7,600.00  9,600.00  -2,000.00  overcharged
    Stunts            5,000.00  4,800.00     200.00
    Second            5,900.00  4,800.00   1,100.00
    Main + Stunts    11,900.00  8,900.00   3,000.00
    Main + Second    13,300.00  8,900.00   4,400.00
    Main             11,500.00  4,100.00   7,400.00

    """
  with_tool(() => {
    expect propose("--rates harbor-plan", "4,100.00", "4,800.00", "4,800.00")
      == CommandResult { exit_code: 1, stdout: "{verdict}\n{harbor_hires()}" }
  })
}

test "a producer is shown why no proposal can pass" with scenarios {
  verdict = """
    The proposal fails:
    - Second + Stunts would pay 1,800.01 less alone.
    - 1 other group is overcharged too.
    """
  with_tool(() => {
    ran = propose("quarry", "4999.99", "5000", "5000.01")
    expect ran.exit_code == 1 and ran.stdout.starts_with("{verdict}\n\n{quarry_proof()}")
  })
}

test "the proof comes before the comparison, and can count a group twice" with scenarios {
  // Main is cheap with any one other unit, and so are the other three together.
  costs =
    costs_by(4, group => if group is 0b0011 | 0b0101 | 0b1001 | 0b1110 { 500_000 } else { 900_000 })
  expected = """
    The proposal fails:
    - Second + Stunts + Aerial would pay 1,750.00 less alone.

    No split can satisfy every group. These groups' costs prove it:

    Group                        Alone  Counted      Total
    Main + Second             5,000.00        1   5,000.00
    Main + Stunts             5,000.00        1   5,000.00
    Main + Aerial             5,000.00        1   5,000.00
    Second + Stunts + Aerial  5,000.00        2  10,000.00
    In all                                       25,000.00

    Every unit is counted 3 times, so under any split these groups pay 3 x 9,000.00 = 27,000.00.
    That's 2,000.00 more than they'd pay alone, so at least one is overcharged.

    Unit    Proposed  Nucleolus  Difference
    Main    2,250.00   3,600.00   -1,350.00
    Second  2,250.00   1,800.00      450.00
    Stunts  2,250.00   1,800.00      450.00
    Aerial  2,250.00   1,800.00      450.00
    In all  9,000.00   9,000.00        0.00

    Group                        Alone      Pays      Saves
    Second + Stunts + Aerial  5,000.00  6,750.00  -1,750.00  overcharged
    Main + Second             5,000.00  4,500.00     500.00
    Not shown: 12 more groups.

    """
  with_tool(() => {
    write_file(
      "proposal",
      "Main = 2,250.00\nSecond = 2,250.00\nStunts = 2,250.00\nAerial = 2,250.00\n",
    )
    expect run_on(costs_file(film_units, costs), "--test proposal --top 2")
      == CommandResult { exit_code: 1, stdout: expected }
  })
}

test "--test says so if the Nucleolus shares overcharge a group too" with scenarios {
  expected = """
    The proposal fails:
    - Main + Second would pay 0.01 less alone.

    The exact shares satisfy every group, but every way of rounding them to cents overcharges one.
    The Nucleolus shares overcharge a group by 0.01.

    Unit    Proposed  Nucleolus  Difference
    Main      750.01     750.01        0.00
    Second    750.01     750.01        0.00
    Stunts    750.00     750.00        0.00
    Aerial    750.00     750.00        0.00
    In all  3,000.02   3,000.02        0.00

    Group             Alone      Pays  Saves
    Main + Second  1,500.01  1,500.02  -0.01  overcharged
    Main + Stunts  1,500.01  1,500.01   0.00
    Not shown: 12 more groups.

    """
  with_tool(() => {
    write_file("costs", half_cent_costs())
    write_file("proposal", "Main = 750.01\nSecond = 750.01\nStunts = 750.00\nAerial = 750.00\n")
    expect run_command("costs --test proposal --top 2")
      == CommandResult { exit_code: 1, stdout: expected }
  })
}

test "--test says so if the Nucleolus shares have moved further than rounding" with scenarios {
  expected = """
    The proposal passes: it adds up to the bill, and no group pays more than it would alone.

    Every rounding of the exact shares overcharges a group, so the Nucleolus shares have moved a little further.

    Unit    Proposed  Nucleolus  Difference
    A       1,000.00   1,000.00        0.00
    B       1,000.00   1,000.00        0.00
    C       1,000.00   1,000.00        0.00
    D       1,000.00   1,000.00        0.00
    E       1,000.00   1,000.00        0.00
    F       1,000.00   1,000.00        0.00
    In all  6,000.00   6,000.00        0.00

    Group     Alone      Pays  Saves
    A + C  2,000.00  2,000.00   0.00
    B + D  2,000.00  2,000.00   0.00
    Not shown: 60 more groups.

    """
  with_tool(() => {
    write_file("costs", six_units(2))
    write_file("proposal", "A=1000\nB=1000\nC=1000\nD=1000\nE=1000\nF=1000")
    expect run_command("costs --test proposal --top 2") == CommandResult { stdout: expected }
  })
}

test "a second proposal is refused, so that it can't pass for the first" with scenarios {
  with_tool(() => {
    write_file("unfair", "Main = 15000\nSecond = 0\nStunts = 0")
    write_file("fair", "Main = 7000\nSecond = 4500\nStunts = 3500")
    expect run_command("harbor --test unfair --test fair")
      == refusal("--test was given twice (see --help)")
  })
}

test "a proposal is set beside the shares that have moved, and not a rounding" with scenarios {
  with_tool(() => {
    write_file("proposal", "A=1000\nB=1000\nC=1000\nD=1000\nE=1000\nF=1000")
    tested = run_on(six_units(10_000), "--test proposal")
    expect tested.exit_code == 0 and tested.stdout.contains("\nA       1,000.00     949.99 ")
  })
}
