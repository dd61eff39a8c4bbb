// Working out the costs from a plan with --rates, and showing them with --hire and --costs.
import server/scenarios { CommandResult, run_command }
import ../main { harbor_hires, refusal, run_on, run_on_plan, with_tool }
import ../plan_samples { PlanSample }

test "a plan's report ends with what all the units hire together" with scenarios {
  split = """
    With these shares, no group pays more than it would alone.

    Unit            Share  Before rounding
    Main         7,900.00         7,900.00
    Second       3,600.00         3,600.00
    Stunts       2,200.00         2,200.00
    Whole bill  13,700.00

    Group                Alone       Pays     Saves
    Main + Second    13,300.00  11,500.00  1,800.00
    Main + Stunts    11,900.00  10,100.00  1,800.00
    Second + Stunts   7,600.00   5,800.00  1,800.00
    Second            5,900.00   3,600.00  2,300.00
    Stunts            5,000.00   2,200.00  2,800.00
    Main             11,500.00   7,900.00  3,600.00

    """
  with_tool(() => {
    expect run_command("--rates harbor-plan")
      == CommandResult { stdout: "{split}\n{harbor_hires()}" }
  })
}

test "a plan's costs may prove that no split satisfies every group" with scenarios {
  expected = """
    No split can satisfy every group. These groups' costs prove it:

    Group               Alone  Counted     Total
    Main + Second    1,000.00        1  1,000.00
    Main + Stunts    1,000.00        1  1,000.00
    Second + Stunts  1,000.00        1  1,000.00
    In all                              3,000.00

    Every unit is counted twice, so under any split these groups pay 2 x 2,000.00 = 4,000.00.
    That's 1,000.00 more than they'd pay alone, so at least one is overcharged.

    Before rounding, these shares make the worst overcharge as small as it can be.

    Unit           Share  Before rounding
    Main          666.67           666.66  + 2/3 cent
    Second        666.67           666.66  + 2/3 cent
    Stunts        666.66           666.66  + 2/3 cent
    Whole bill  2,000.00

    Group               Alone      Pays    Saves
    Main + Second    1,000.00  1,333.34  -333.34  overcharged
    Main + Stunts    1,000.00  1,333.33  -333.33  overcharged
    Second + Stunts  1,000.00  1,333.33  -333.33  overcharged
    Main             1,000.00    666.67   333.33
    Second           1,000.00    666.67   333.33
    Stunts           1,000.00    666.66   333.34

    Item           Day  Need  Hire       Cost
    Hair + Makeup    1     3  2 x 2  2,000.00
    In all                           2,000.00

    """
  with_tool(() => {
    expect run_on_plan("[Hair + Makeup]\n2 for 1,000.00\nMain = 1 0\nSecond = 1 0\nStunts = 1 0\n")
      == CommandResult { exit_code: 1, stdout: expected }
  })
}

test "a producer can see what any group hires, with ties settled by the pieces" with scenarios {
  text = """
    [Power]
    10 for 100.00
    30 for 300.00
    40 for 400.00
    50 for 500.00
    Main = 40 0 50 10000
    Second = 20 0 20 10000
    Stunts = 7 7 7 7

    [Water]
    5 for 20.00
    8 for 20.00
    Main = 2
    Second = 1
    Stunts = 9

    """
  expected = """
    Item    Day   Need  Hire                   Cost
    Power     1     60  1 x 50 + 1 x 10      600.00
    Power     3     70  1 x 40 + 1 x 30      700.00
    Power     4  20000  400 x 50         200,000.00
    Water     1      3  1 x 8                 20.00
    In all                               201,320.00

    """
  with_tool(() => {
    expect run_on_plan(text, "--hire second+MAIN") == CommandResult { stdout: expected }
  })
}

fn four_units() -> Text {
  """
    [Trailers]
    Main = 6
    3 for 400
    Second Unit = 4
    5 for 600
    Aerial = 0
    Stunts = 1
    1 for 250

    [Security] shared
    stunts = 0 5
    AERIAL = 0 0
    second  unit = 3 2
    Main = 1 0
    2 for 700.50

    """
}

test "a group that needs nothing gets just the headings and total" with scenarios {
  expected = """
    Item    Day  Need  Hire  Cost
    In all                   0.00

    """
  with_tool(() => {
    expect run_on_plan(four_units(), "--hire Aerial") == CommandResult { stdout: expected }
  })
}

test "a group to hire for has to name the plan's units, once each" with scenarios {
  (group, message) = each(
    ("Main + Aerial", "Aerial isn't one of the plan's units: Main, Second, Stunts"),
    ("Main + Second + main", "main is named twice"),
    ("Main +", "a unit's name is missing"),
    ("", "a unit's name is missing"),
  )

  with_tool(() => {
    expect run_command("--rates harbor-plan --hire '{group}'") == refusal("--hire: {message}")
  })
}

test "a group with a unit that isn't in the plan is refused" with scenarios {
  with_tool(() => {
    expect run_on_plan(
      "[Power]\n100 for 900.00\nMain = 180\nStunts = 60\n",
      "--hire 'Main + Aerial'",
    ) == refusal("--hire: Aerial isn't one of the plan's units: Main, Stunts")
  })
}

test "a plan's costs are printed as a file, with the smallest groups first" with scenarios {
  expected = """
    Main = 1,500.50
    Second Unit = 2,701.50
    Aerial = 0.00
    Stunts = 2,351.50
    Main + Second Unit = 3,301.50
    Main + Aerial = 1,500.50
    Main + Stunts = 3,802.00
    Second Unit + Aerial = 2,701.50
    Second Unit + Stunts = 4,102.50
    Aerial + Stunts = 2,351.50
    Main + Second Unit + Aerial = 3,301.50
    Main + Second Unit + Stunts = 4,902.50
    Main + Aerial + Stunts = 3,802.00
    Second Unit + Aerial + Stunts = 4,102.50
    Main + Second Unit + Aerial + Stunts = 4,902.50

    """
  with_tool(() => {
    expect run_on_plan(four_units(), "--costs") == CommandResult { stdout: expected }
  })
}

fn expect_same_split(text: Str) {
  printed = run_on_plan(text, "--costs")
  hired = run_command("--rates plan")
  entered = run_on(printed.stdout)
  expect printed.exit_code == 0 and entered.stderr == "" and hired.exit_code == entered.exit_code
  expect hired.stdout.starts_with("{entered.stdout}\nItem ")
}

test "a plan gets the same split as the file that's printed for it" (sample: PlanSample)
    with scenarios {
  with_tool(() => expect_same_split(sample.text()))
}

test "the printed file keeps a unit whose name could start a comment" with scenarios {
  name = each("#", "#2", "\u{feff}#", "\u{feff}# 2", "\u{200b}# 2", "[A]")
  units = each("{name}= 1\nB = 2\nC = 4", "B = 2\n{name}= 1\nC = 4")
  with_tool(() => expect_same_split("[Power]\n3 for 5\n{units}"))
}

test "a unit that's just called # is printed with no space after it" with scenarios {
  with_tool(() => {
    expect run_on_plan("[Power]\n0100 for 900.00\n#= 60 0\n#2 = 30 150\n", "--costs")
      == CommandResult { stdout: "#= 900.00\n#2 = 2,700.00\n#+ #2 = 2,700.00\n" }
  })
}
