// Runs the real main on a simulated machine. The tests that do so are in command/, with a file for
// each subject, and this file has what they share.
import server/scenarios { CommandResult, run_command, start_command, write_file }
import ./groups
import ./samples { by_size, costs_by, costs_file }

pub const harbor: [u8] = embed "../examples/harbor.txt"
const quarry: [u8] = embed "../examples/quarry.txt"
pub const harbor_plan: [u8] = embed "../examples/harbor-plan.txt"

pub fn with_tool(scene: fn()) {
  scenarios.run(main, autostart: false, () => {
    write_file("harbor", harbor)
    write_file("quarry", quarry)
    write_file("harbor-plan", harbor_plan)
    scene()
  })
}

pub fn run_on(costs: Str, options: Str = "") -> CommandResult {
  write_file("costs", costs)
  run_command("costs {options}")
}

pub fn run_on_plan(text: Str, options: Str = "") -> CommandResult {
  write_file("plan", text)
  run_command("--rates plan {options}")
}

pub fn propose(arguments: Str, main_unit: Str, second: Str, stunts: Str) -> CommandResult {
  write_file("proposal", "Main = {main_unit}\nSecond = {second}\nStunts = {stunts}")
  run_command("{arguments} --test proposal")
}

pub fn refusal(message: Str) -> CommandResult {
  CommandResult { exit_code: 2, stderr: "split-bill: {message}\n" }
}

pub fn harbor_shares() -> Text {
  """
    With these shares, no group pays more than it would alone.

    Unit            Share  Before rounding
    Main         6,833.34         6,833.33  + 1/3 cent
    Second       4,333.33         4,333.33  + 1/3 cent
    Stunts       3,833.33         3,833.33  + 1/3 cent
    Whole bill  15,000.00

    """
}

pub fn quarry_proof() -> Text {
  """
    No split can satisfy every group. These groups' costs prove it:

    Group                Alone  Counted      Total
    Main + Second    10,800.00        1  10,800.00
    Main + Stunts    10,400.00        1  10,400.00
    Second + Stunts   8,200.00        1   8,200.00
    In all                               29,400.00

    Every unit is counted twice, so under any split these groups pay 2 x 15,000.00 = 30,000.00.
    That's 600.00 more than they'd pay alone, so at least one is overcharged.

    """
}

pub fn harbor_hires() -> Text {
  """
    Item      Day  Need  Hire                    Cost
    Power       1   180  1 x 250             1,800.00
    Power       2   330  1 x 250 + 1 x 100   2,700.00
    Power       3   270  1 x 250 + 1 x 100   2,700.00
    Security    1     3  3 x 1               1,200.00
    Security    2     4  4 x 1               1,600.00
    Security    3     3  3 x 1               1,200.00
    Permit      1     1  1 x 1               2,500.00
    In all                                  13,700.00

    """
}

pub const film_units: List<Text> = [
  "Main", "Second", "Stunts", "Aerial", "Splinter", "VFX", "Marine",
]

// Four units whose every pair has to pay just 1,500.01, so that each has to pay 750.005.
pub fn half_cent_costs() -> Text {
  costs_file(film_units, by_size([100_000, 150_001, 225_002, 300_002]))
}

// Six units at 1,000.00 each, with a fee that only some groups are spared. So it's plain that
// 1,000.00 each would satisfy every group.
pub fn six_units(fee_in_cents: Int) -> Text {
  spared = ["AC", "BD", "DE", "ACD", "ADF", "BCE", "BEF", "ABCF", "ACEF", "ABCDEF"]
  names: List<Text> = ["A", "B", "C", "D", "E", "F"]
  costs = costs_by(6, group => {
    members = groups.members(group).map(unit => names[unit])
    100_000 * members.size + if spared.has(members.join("")) { 0 } else { fee_in_cents }
  })

  costs_file(names, costs)
}

test "a reader that goes away ends the tool with 141" with scenarios {
  with_tool(() => {
    process = start_command(each("harbor", "--help"))
    process.close_output()
    expect process.wait_for_exit(1m) == 141
  })
}
