// Splitting the bill in a costs file.
import server/scenarios { CommandResult, run_command }
import ../groups
import ../main {
  film_units, half_cent_costs, harbor_shares, quarry_proof, run_on, six_units, with_tool,
}
import ../samples { costs_by, costs_file }

test "it prints the shares and each group's savings" with scenarios {
  savings = """
    Group                Alone       Pays     Saves
    Main + Second    12,000.00  11,166.67    833.33
    Main + Stunts    11,500.00  10,666.67    833.33
    Second + Stunts   9,000.00   8,166.66    833.34
    Stunts            5,000.00   3,833.33  1,166.67
    Second            6,000.00   4,333.33  1,666.67
    Main              9,000.00   6,833.34  2,166.66

    """
  with_tool(() => {
    expect run_command("harbor") == CommandResult { stdout: "{harbor_shares()}\n{savings}" }
  })
}

test "one unit has no groups to list" with scenarios {
  expected = """
    With these shares, no group pays more than it would alone.

    Unit        Share  Before rounding
    Main         5.00             5.00
    Whole bill   5.00

    """
  with_tool(() => {
    expect run_on("Main = 5") == CommandResult { stdout: expected }
  })
}

test "a unit that's paid has a negative share" with scenarios {
  with_tool(() => {
    printed = run_on("A = 1.01\nB = 0.10\nA + B = 0.50").stdout
    expect printed.contains("\nB           -0.21            -0.20  - 1/2 cent\n")
  })
}

test "a share that's less than a cent below zero keeps its sign" with scenarios {
  with_tool(() => {
    printed = run_on("A = 1.01\nB = 0.50\nA + B = 0.50").stdout
    expect printed.contains("\nB           -0.01             0.00  - 1/2 cent\n")
  })
}

test "a sheet from another editor is read as it looks" with scenarios {
  costs = "\u{feff}# Second Unit brings its own generator.\r\nsecond\u{a0}unit+MAIN = 5000\r\n\r\n"
    + "Main\t= 9,000.01\r\nSecond  Unit = 1,000.0\r\n"
  expected = """
    With these shares, no group pays more than it would alone.

    Unit             Share  Before rounding
    Main          6,500.01         6,500.00  + 1/2 cent
    Second Unit  -1,500.01        -1,500.00  - 1/2 cent
    Whole bill    5,000.00

    Group           Alone       Pays     Saves
    Main         9,000.01   6,500.01  2,500.00
    Second Unit  1,000.00  -1,500.01  2,500.01

    """
  with_tool(() => { expect run_on(costs) == CommandResult { stdout: expected } })
}

test "if no split satisfies every group, it shows the groups that prove it" with scenarios {
  shares = """

    Before rounding, these shares make the worst overcharge as small as it can be.

    Unit            Share  Before rounding
    Main         6,600.00         6,600.00
    Second       4,400.00         4,400.00
    Stunts       4,000.00         4,000.00
    Whole bill  15,000.00

    Group                Alone       Pays     Saves
    Main + Second    10,800.00  11,000.00   -200.00  overcharged
    Main + Stunts    10,400.00  10,600.00   -200.00  overcharged
    Second + Stunts   8,200.00   8,400.00   -200.00  overcharged
    Stunts            5,000.00   4,000.00  1,000.00
    Second            6,000.00   4,400.00  1,600.00
    Main              9,000.00   6,600.00  2,400.00

    """
  with_tool(() => {
    expect run_command("quarry") == CommandResult { exit_code: 1, stdout: quarry_proof() + shares }
  })
}

test "the proof can count a group more than once" with scenarios {
  costs = "A=9\nB=9\nC=9\nD=9\nA+B=5\nA+C=5\nA+D=5\nB+C=9\nB+D=9\nC+D=9\n"
    + "A+B+C=9\nA+B+D=9\nA+C+D=9\nB+C+D=5\nA+B+C+D=9"
  shown = """
    B + C + D   5.00        2  10.00
    In all                     25.00

    Every unit is counted 3 times, so under any split these groups pay 3 x 9.00 = 27.00.
    That's 2.00 more than they'd pay alone, so at least one is overcharged.
    """
  with_tool(() => { expect run_on(costs).stdout.contains(shown) })
}

test "it says so if only fractions of a cent satisfy every group" with scenarios {
  // Each pair has to pay just 1.01, so each unit has to pay 0.505.
  costs = "A=1\nB=1\nC=1\nD=1\nA+B=1.01\nA+C=1.01\nA+D=1.01\nB+C=1.01\nB+D=1.01\nC+D=1.01\n"
    + "A+B+C=2\nA+B+D=2\nA+C+D=2\nB+C+D=2\nA+B+C+D=2.02"
  verdict = """
    The exact shares satisfy every group, but every way of rounding them to cents overcharges one.
    With these shares, no group is overcharged by more than 0.01.
    """
  with_tool(() => {
    ran = run_on(costs)
    expect ran.exit_code == 1 and ran.stdout.starts_with(verdict)
    expect ran.stdout.contains("\nA + B       1.01  1.02  -0.01  overcharged\n")
  })
}

test "if whole cents can't satisfy every group, it prints the best rounding" with scenarios {
  expected = """
    The exact shares satisfy every group, but every way of rounding them to cents overcharges one.
    With these shares, no group is overcharged by more than 0.01.

    Unit           Share  Before rounding
    Main          750.01           750.00  + 1/2 cent
    Second        750.01           750.00  + 1/2 cent
    Stunts        750.00           750.00  + 1/2 cent
    Aerial        750.00           750.00  + 1/2 cent
    Whole bill  3,000.02

    Group             Alone      Pays  Saves
    Main + Second  1,500.01  1,500.02  -0.01  overcharged
    Main + Stunts  1,500.01  1,500.01   0.00
    Not shown: 12 more groups.

    """
  with_tool(() => {
    expect run_on(half_cent_costs(), "--top 2") == CommandResult { exit_code: 1, stdout: expected }
  })
}

test "no group is overcharged if whole cents can avoid it, though no rounding can" with scenarios {
  expected = """
    With these shares, no group pays more than it would alone.
    Every rounding of the exact shares overcharges a group, so these have moved a little further.

    Unit           Share  Before rounding
    A             949.99           950.00
    B             983.33           983.33  + 1/3 cent
    C           1,033.34         1,033.33  + 1/3 cent
    D           1,016.67         1,016.66  + 2/3 cent
    E             983.33           983.33  + 1/3 cent
    F           1,033.34         1,033.33  + 1/3 cent
    Whole bill  6,000.00
    """
  with_tool(() => {
    ran = run_on(six_units(10_000))
    expect ran.exit_code == 0 and not ran.stdout.contains("  overcharged\n")
    expect ran.stdout.starts_with(expected)
  })
}

// No sheet is known that needs a larger move than this one. See `reach` in payable.stet.
test "a share moves by four cents, if that's what it takes to satisfy every group" with scenarios {
  weights = [5, -1, -2, -2, 4, -3, -1]
  costs = costs_by(7, group => {
    members = groups.members(group)
    fee = match members.sum(unit => weights[unit]) {
      0 | -1 => 0
      9 => 8
      else => 500
    }

    100_000 * members.size + fee
  })

  expected = """
    With these shares, no group pays more than it would alone.
    Every rounding of the exact shares overcharges a group, so these have moved a little further.

    Unit           Share  Before rounding
    Main        1,000.00         1,000.04
    Second      1,000.00           999.99  + 1/5 cent
    Stunts      1,000.00           999.98  + 2/5 cent
    Aerial      1,000.00           999.98  + 2/5 cent
    Splinter    1,000.00         1,000.03  + 1/5 cent
    VFX         1,000.00           999.97  + 3/5 cent
    Marine      1,000.00           999.99  + 1/5 cent
    Whole bill  7,000.00

    Group                   Alone      Pays  Saves
    Second               1,000.00  1,000.00   0.00
    Marine               1,000.00  1,000.00   0.00
    Main + Stunts + VFX  3,000.00  3,000.00   0.00
    Not shown: 123 more groups.

    """
  with_tool(() => {
    expect run_on(costs_file(film_units, costs), "--top 3") == CommandResult { stdout: expected }
  })
}
