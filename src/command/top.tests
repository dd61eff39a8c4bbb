// Keeping a long report short with --top.
import server/scenarios { CommandResult, run_command, write_file }
import ../main { harbor_shares, propose, quarry_proof, refusal, run_on_plan, with_tool }

test "--top keeps the first groups even in a tie, in columns that fit just those" with scenarios {
  savings = """
    Group              Alone       Pays   Saves
    Main + Second  12,000.00  11,166.67  833.33
    Not shown: 5 more groups.

    """
  with_tool(() => {
    expect run_command("harbor --top 1") == CommandResult { stdout: "{harbor_shares()}\n{savings}" }
  })
}

test "--top can leave out a single group" with scenarios {
  savings = """
    Group                Alone       Pays     Saves
    Main + Second    12,000.00  11,166.67    833.33
    Main + Stunts    11,500.00  10,666.67    833.33
    Second + Stunts   9,000.00   8,166.66    833.34
    Stunts            5,000.00   3,833.33  1,166.67
    Second            6,000.00   4,333.33  1,666.67
    Not shown: 1 more group.

    """
  with_tool(() => {
    expect run_command("harbor --top 5") == CommandResult { stdout: "{harbor_shares()}\n{savings}" }
  })
}

test "--top leaves a table that's short enough as it is" with scenarios {
  with_tool(() => {
    write_file("one-unit", "Main = 5")
    (file, top) = each(("harbor", 6), ("harbor", 7), ("quarry", 1000), ("one-unit", 1))
    expect run_command("{file} --top {top}") == run_command(file)
  })
}

test "--top counts the overcharged groups that it leaves out" with scenarios {
  expected = """
    The proposal fails:
    - Main would pay 4,000.00 less alone.
    - 2 other groups are overcharged too.

    Unit     Proposed  Nucleolus  Difference
    Main    13,000.00   6,833.34    6,166.66
    Second   1,000.00   4,333.33   -3,333.33
    Stunts   1,000.00   3,833.33   -2,833.33
    In all  15,000.00  15,000.00        0.00

    Group     Alone       Pays      Saves
    Main   9,000.00  13,000.00  -4,000.00  overcharged
    Not shown: 5 more groups, 2 overcharged.

    """
  with_tool(() => {
    expect propose("harbor --top 1", "13,000.00", "1,000.00", "1,000.00")
      == CommandResult { exit_code: 1, stdout: expected }
  })
}

test "--top doesn't cut the groups that prove an overcharge" with scenarios {
  savings = """

    Group              Alone       Pays    Saves
    Main + Second  10,800.00  11,000.00  -200.00  overcharged
    Not shown: 5 more groups, 2 overcharged.

    """
  with_tool(() => {
    for ran in [run_command("quarry --top 1"), propose("quarry --top 1", "6600", "4400", "4000")] {
      expect ran.exit_code == 1 and ran.stdout.contains(quarry_proof())
      expect ran.stdout.ends_with(savings)
    }
  })
}

test "--top doesn't cut a plan's units or hires" with scenarios {
  text = """
    [Power]
    100 for 900.00
    250 for 1,800.00
    Main = 180 180 180
    Second = 0 90 90
    Stunts = 0 60 0
    Aerial = 40 0 0
    Splinter = 30 30 0
    VFX = 0 0 70
    Marine = 0 0 120

    [Security] shared
    1 for 400.00
    Main = 3 3 3
    Second = 0 2 2
    Stunts = 0 4 0
    Aerial = 1 0 0
    Splinter = 1 1 0
    VFX = 0 0 1
    Marine = 0 0 2

    [Permit] shared
    1 for 2,500.00
    Main = 1
    Second = 1
    Stunts = 1
    Aerial = 1
    Splinter = 1
    VFX = 1
    Marine = 1

    """
  expected = """
    With these shares, no group pays more than it would alone.

    Unit            Share  Before rounding
    Main         5,757.15         5,757.14  + 2/7 cent
    Second       1,857.15         1,857.14  + 2/7 cent
    Stunts       2,257.14         2,257.14  + 2/7 cent
    Aerial         957.14           957.14  + 2/7 cent
    Splinter     1,857.14         1,857.14  + 2/7 cent
    VFX            957.14           957.14  + 2/7 cent
    Marine       1,857.14         1,857.14  + 2/7 cent
    Whole bill  15,500.00

    Group                                                    Alone       Pays   Saves
    Main + Second + Stunts + Aerial + Splinter + VFX     14,600.00  13,642.86  957.14
    Main + Second + Stunts + Aerial + Splinter + Marine  15,500.00  14,542.86  957.14
    Main + Second + Stunts + Aerial + VFX + Marine       14,600.00  13,642.86  957.14
    Main + Second + Stunts + Splinter + VFX + Marine     15,500.00  14,542.86  957.14
    Not shown: 122 more groups.

    Item      Day  Need  Hire          Cost
    Power       1   250  1 x 250   1,800.00
    Power       2   360  2 x 250   3,600.00
    Power       3   460  2 x 250   3,600.00
    Security    1     3  3 x 1     1,200.00
    Security    2     4  4 x 1     1,600.00
    Security    3     3  3 x 1     1,200.00
    Permit      1     1  1 x 1     2,500.00
    In all                        15,500.00

    """
  with_tool(() => {
    expect run_on_plan(text, "--top 4") == CommandResult { stdout: expected }
  })
}

test "--top cuts the report on a proposal for a plan" with scenarios {
  text = """
    [Power]
    100 for 900.00
    250 for 1,800.00
    Main = 180 180
    Stunts = 60 0

    [Security] shared
    1 for 400.00
    Main = 3 3
    Stunts = 2 0

    """
  expected = """
    The proposal fails:
    - The shares add up to 2,500.00 more than the bill.
    - Main would pay 500.00 less alone.
    - 1 other group is overcharged too.

    Unit    Proposed  Nucleolus  Difference
    Main    6,500.00   5,150.00    1,350.00
    Stunts  2,000.00     850.00    1,150.00
    In all  8,500.00   6,000.00    2,500.00

    Group     Alone      Pays    Saves
    Main   6,000.00  6,500.00  -500.00  overcharged
    Not shown: 1 more group, 1 overcharged.

    Item      Day  Need  Hire         Cost
    Power       1   240  1 x 250  1,800.00
    Power       2   180  1 x 250  1,800.00
    Security    1     3  3 x 1    1,200.00
    Security    2     3  3 x 1    1,200.00
    In all                        6,000.00

    """
  with_tool(() => {
    write_file("proposal", "Main = 6,500.00\nStunts = 2,000.00\n")
    expect run_on_plan(text, "--test proposal --top 1")
      == CommandResult { exit_code: 1, stdout: expected }
  })
}

test "a wrong use of --top is refused, in a message that names it" with scenarios {
  no_report = "--top doesn't go with --hire or --costs"
  (options, message) = each(
    ("harbor --top 0", "--top must be 1 to 1000"),
    ("harbor --top -1", "--top must be 1 to 1000"),
    ("harbor --top 1001", "--top must be 1 to 1000"),
    ("harbor --top 99999999999999999999", "--top is out of range"),
    ("harbor --top 1.5", "--top has to be an integer"),
    ("harbor --top 1,000", "--top has to be an integer"),
    ("harbor --top ''", "--top has to be an integer"),
    ("harbor --top", "--top needs a value after it: N"),
    ("harbor --top 3 --top 3", "--top was given twice"),
    ("--rates harbor-plan --costs --top 3", no_report),
    ("--rates harbor-plan --top 3 --hire Main", no_report),
    ("--rates harbor-plan --top 3 --hire Main --costs", no_report),
    ("harbor --top 3 --hire Main", no_report),
    ("harbor --top 3 --costs", no_report),
  )

  with_tool(() => {
    expect run_command(options) == refusal("{message} (see --help)")
  })
}
