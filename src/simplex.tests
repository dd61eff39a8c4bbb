fn column(take entries: List<Int>, cost: Int) -> Column { Column { entries, cost } }

// An answer is the best one if it reaches the target, no column is worth more than it costs at its
// prices, and those that it uses are worth just what they cost.
fn expect_optimal(columns: [Column], target: [Int], optimum: Optimum) {
  expect optimum.denominator > 0
  for row, wanted in target {
    var reached = 0
    for at, amount in optimum.amounts { reached += amount * columns[at].entries[row] }
    expect reached == wanted * optimum.denominator
  }

  for at, amount in optimum.amounts {
    var margin = columns[at].cost * optimum.denominator
    for row, price in optimum.prices { margin -= price * columns[at].entries[row] }
    expect amount >= 0 and margin >= 0
    expect amount == 0 or margin == 0
  }
}

test "an answer in fractions is exact" {
  columns = [column([1, 0], 1), column([0, 1], 1), column([2, 1], 1), column([1, 2], 1)]
  expect minimize(columns, [1, 1], [1, 0])
    == Optimum { amounts: [0, 0, 1, 1], prices: [1, 1], denominator: 3 }
}

test "it ends on Beale's program, which has ties that can lead in a circle" {
  columns = [
    column([4, 0, 0], 0),
    column([0, 2, 0], 0),
    column([0, 0, 1], 0),
    column([1, 1, 0], -3),
    column([-32, -24, 0], 80),
    column([-4, -1, 1], -2),
    column([36, 6, 0], 24),
  ]
  expect_optimal(columns, [0, 0, 1], minimize(columns, [0, 0, 1], [0, 1, 2]))
}

type Entry = Int where -3 <= it <= 3
type Wanted = Int where 0 <= it <= 3

test "any program with no negative cost is solved" (
  others: List<([Entry; 3], u8)>,
  wanted: [Wanted; 3],
) {
  var columns: List<Column> = [column([1, 0, 0], 99), column([1, 1, 0], 99), column([0, 0, 2], 99)]
  for (entries, cost) in others { columns.push(column(entries.map(entry => Int(entry)), cost)) }

  target = [wanted[0] + wanted[1], wanted[1], wanted[2]]
  expect_optimal(columns, target, minimize(columns, target, [2, 1, 0]))
}
