// Wrong options, costs files and plans, which are refused with exit code 2.
import server/scenarios { CommandResult, run_command, write_file }
import ../main { harbor, harbor_plan, propose, refusal, run_on, run_on_plan, with_tool }

test "options that don't go together are refused" with scenarios {
  only_one = "give only one of --test, --hire and --costs"
  (options, message) = each(
    ("", "too few arguments: expected COSTS or --rates PLAN"),
    ("harbor --rates harbor-plan", "give either COSTS or --rates PLAN, but not both"),
    ("--rates harbor-plan --rates harbor-plan", "--rates was given twice"),
    ("harbor --hire Main", "--hire needs --rates"),
    ("harbor --costs", "--costs needs --rates"),
    ("--rates harbor-plan --hire Main --test harbor", only_one),
    ("--rates harbor-plan --costs --test harbor", only_one),
    ("--rates harbor-plan --costs --hire Main", only_one),
  )

  with_tool(() => {
    expect run_command(options) == refusal("{message} (see --help)")
  })
}

test "wrong input is refused, with its file and line" with scenarios {
  with_tool(() => {
    expect run_command("nowhere") == refusal("nowhere: no such file or folder")
    expect run_on("A = 1\nA = 2") == refusal("costs:2: A already has a cost, on line 1")
    expect run_on("A = 1\nB = 2") == refusal("costs: missing the cost of 1 group:\nA + B =")
    expect propose("harbor", "1", "", "3")
      == refusal("proposal:2: expected an amount such as 1250 or 1,250.00, but found \"\"")
    expect run_command("").exit_code == 2
  })
}

test "a missing cost is listed as a line to fill in" with scenarios {
  costs = harbor.utf8_lossy().replace("\nSecond + Stunts = 9,000.00", "")
  with_tool(() => {
    expect run_on(costs) == refusal("costs: missing the cost of 1 group:\nSecond + Stunts =")
  })
}

test "a sheet that isn't UTF-8 is refused" with scenarios {
  latin1: List<u8> = ['Z', 'o', 0xeb, '=', '1']
  with_tool(() => {
    write_file("costs", latin1)
    expect run_command("costs") == refusal("costs: it isn't UTF-8 text")
  })
}

test "a wrong plan is refused, with its file and line" with scenarios {
  power = "[Power]\n100 for 900.00\nMain = 180\nStunts = 60\n"
  with_tool(() => {
    expect run_on_plan("{power}\n[Security] shared\n1 for 400.00\nMain = 3\n")
      == refusal("plan:6: Security is missing the needs of Stunts")
    expect run_on_plan("[Power]\n100 for 900.00\nMain = 180 180 180\nStunts = 60 0\n")
      == refusal("plan:4: Stunts has 2 days, but line 3 has 3")
    expect run_on_plan("") == refusal("plan: the plan has no item, such as [Power]")
    expect run_command("--rates nowhere") == refusal("nowhere: no such file or folder")
  })
}

test "a plan with a cost that's too large is refused, whichever group is asked for" with scenarios {
  text = "[Power]\n1 for 50,000,000,000,000,000\nA = 1\nB = 1"
  with_tool(() => {
    expect run_on_plan(text, each("", "--hire A", "--costs")) == refusal(
      "plan: A + B would cost 100,000,000,000,000,000.00, "
        + "but amounts go up to 92,233,720,368,547,758.07"
    )
  })
}

test "a heading that might mean shared is refused, and isn't billed as unshared" with scenarios {
  malformed = "expected an item, as in [Power] or [Security] shared"
  unmarked = "the item's name has the word \"shared\": "
    + "mark the item, as in [Security] shared, or take the word out"
  (heading, message) = each(
    ("[Security] shared [night]", malformed),
    ("[Security] shared  # see quote [2]", malformed),
    ("[Security] [shared]", malformed),
    ("[Security (shared)]", unmarked),
    ("[Security (Shared)]", unmarked),
  )

  text = harbor_plan.utf8_lossy().replace("[Security] shared", heading)
  with_tool(() => { expect run_on_plan(text) == refusal("plan:9: {message}") })
}

test "an empty cell is refused, and doesn't move the later days forward" with scenarios {
  power = "[Power]\n100 for 900.00\n250 for 1,800.00"
  with_tool(() => {
    expect run_on_plan("{power}\nMain =\t150\t\t150\nSecond =\t\t90\t90\n") == refusal(
      "plan:4: a tab has no need after it: write 0 for a day with no need, or take the tab out"
    )

    filled = run_on_plan("{power}\nMain =\t150\t0\t150\nSecond =\t0\t90\t90\n")
    expect filled.exit_code == 0 and filled.stdout.contains("\nWhole bill  4,500.00\n")
  })
}

test "a need with a space between its thousands is refused, where that shows" with scenarios {
  odd_space = "an unusual space, such as a no-break one, is between two needs: "
    + "write a need with no space in it, as in 1200, and plain spaces or tabs between days"
  leading_zero = "the need 050 starts with 0: "
    + "write a need with no space in it or 0 before it, as in 1050 or 50"
  (needs, message) = each(
    ("Main = 1\u{202f}200\nSecond = 1\u{202f}150", "plan:3: {odd_space}"),
    ("Main = 1\u{202f}050\nSecond = 1\u{202f}200", "plan:3: {odd_space}"),
    ("Main = 1 200\nSecond = 1 050", "plan:4: {leading_zero}"),
  )

  with_tool(() => {
    expect run_on_plan("[Meals]\n1 for 12.00\n{needs}\n") == refusal(message)
  })
}

test "a need that's out of range is named before its line's other mistakes" with scenarios {
  with_tool(() => {
    expect run_on_plan("[Power]\n100 for 900.00\nMain =\t050\t\t10001\n")
      == refusal("plan:3: expected a need from 0 to 10000, with no commas, but found \"10001\"")
  })
}

test "brackets, tabs and odd spaces that can't be misread are accepted" with scenarios {
  text = "[Unshared power]\n100 for 900.00\n250 for 1,800.00\n"
    + "Main =\t150\t0\t150\nSecond\u{a0}Unit\t=\t0 \t 90\t90 \n\n"
    + "[Lens [50mm]]\n1\tfor\t\t12.00\t\nMain = 1 200\nSecond Unit =\t0 10\n\n"
    + "[Shared guards [night]] shared\n1 for 400.00\nMain = 3\nSecond Unit = 2\n"
  expected = """
    Item                   Day  Need  Hire         Cost
    Unshared power           1   150  1 x 250  1,800.00
    Unshared power           2    90  1 x 100    900.00
    Unshared power           3   240  1 x 250  1,800.00
    Lens [50mm]              1     1  1 x 1       12.00
    Lens [50mm]              2   210  210 x 1  2,520.00
    Shared guards [night]    1     3  3 x 1    1,200.00
    In all                                     8,232.00

    """
  with_tool(() => {
    expect run_on_plan(text, "--hire 'Main + Second Unit'") == CommandResult { stdout: expected }
  })
}

// Changes one of a file's bytes, or cuts the file short if there's no new one, and runs it.
fn expect_refused_or_split(original: [u8], option: Str, position: u16, new_byte: u8?) {
  var input = copy original
  index = Int(position) % input.size
  if new_byte is some(byte) { input[index] = byte } else { input.truncate(index) }
  write_file("damaged", input)
  ran = run_command("{option} damaged")
  if ran.exit_code == 2 {
    expect ran.stdout == "" and ran.stderr.starts_with("split-bill: damaged")
  } else {
    expect ran.stderr == "" and ran.exit_code == u8(ran.stdout.contains("  overcharged\n"))
  }
}

test "a damaged sheet is either refused or split" (position: u16, new_byte: u8?) with scenarios {
  with_tool(() => expect_refused_or_split(harbor, "", position, new_byte))
}

test "a damaged plan is either refused or split" (position: u16, new_byte: u8?) with scenarios {
  with_tool(() => expect_refused_or_split(harbor_plan, "--rates", position, new_byte))
}
