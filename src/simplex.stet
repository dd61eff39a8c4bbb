// An exact solver for small linear programs, by the revised simplex method. It uses only whole
// numbers: the fractions share one denominator, which is the determinant of the basis.

// One variable of a program: what each 1 of it adds to each equation, and to the cost.
pub data Column { entries: List<Int>, cost: i128 }

// The amounts and the prices are both over `denominator`.
pub data Optimum {
  amounts: List<Int>,  // how much to take of each column
  prices: List<i128>,  // the solution of the dual program, with a price for each equation
  denominator: Int,
}

// The columns that are in use, one for each row, and the inverse of their matrix.
type Basis { columns: List<Size>, inverse: List<List<Int>>, denominator: Int }

// Finds the cheapest amounts of the columns, none of them negative, whose entries add up to
// `target`.
//
// `start` lists one column for each equation. They have to be independent, and able to reach the
// target by themselves. The program's cost has to have a lower bound.
pub fn minimize(columns: [Column], target: [Int], start: [Size]) -> Optimum {
  require start.size == target.size

  var basis = Basis.new(columns, start)
  loop {
    amounts = basis.express(target)
    prices = basis.prices(columns)

    // Taking the first column that helps, and dropping the first of those that tie to leave, is
    // Bland's rule. Ties are common here, and with another rule they can make this loop forever.
    entering = columns.find_where(column => worth(column, prices) > column.cost * basis.denominator)
      else return basis.optimum(columns.size, amounts, prices)
    direction = basis.express(columns[entering].entries)
    leaving = basis.first_to_run_out(amounts, direction) else panic("the cost has a lower bound")
    basis.pivot(leaving, entering, direction)
  }
}

fn worth(column: Column, prices: [i128]) -> i128 {
  var total: i128 = 0
  for row, entry in column.entries { total += prices[row] * entry }
  total
}

// Starts from the identity matrix, and replaces each of its columns by one of `start`.
fn Basis.new(columns: [Column], start: [Size]) -> Basis {
  size = start.size
  identity = List.filled_by(size, row => List.filled_by(size, at => Int(row == at)))
  var basis = Basis { columns: List.filled(size, 0), inverse: identity, denominator: 1 }
  var free_rows = List.filled_by(size, row => row)
  for column in start {
    direction = basis.express(columns[column].entries)
    at = free_rows.find_where(row => direction[row] != 0)
      else panic("the starting columns are independent")
    basis.pivot(free_rows.remove(at), column, direction)
  }

  basis
}

// Returns the amounts of the basis's columns that add up to these entries.
fn Basis.express(self, entries: [Int]) -> List<Int> {
  @inverse.map(row => {
    var amount = 0
    for at, entry in entries { amount += row[at] * entry }
    amount
  })
}

// Returns the prices at which each column of the basis is worth just what it costs.
fn Basis.prices(self, columns: [Column]) -> List<i128> {
  var prices = List.filled(@columns.size, i128(0))
  for row, column in @columns {
    for at, entry in @inverse[row] { prices[at] += columns[column].cost * entry }
  }

  prices
}

// Returns the row whose amount first falls to 0, as more and more of `direction` is taken from
// them.
fn Basis.first_to_run_out(self, amounts: [Int], direction: [Int]) -> Size? {
  var first: Size? = none
  for row, rate in direction {
    if rate <= 0 { continue }
    if first is some(other)
        and (amounts[other] * rate, @columns[other])
          < (amounts[row] * direction[other], @columns[row]) {
      continue
    }

    first = row
  }

  first
}

// Puts `column` in the place of the one in `pivot_row`. Each division is exact, by Bareiss's
// theorem.
fn Basis.pivot(edit self, pivot_row: Int, column: Size, direction: [Int]) {
  pivot = direction[pivot_row]
  pivot_entries = copy @inverse[pivot_row]
  for row, edit entries in @inverse {
    for at, edit entry in entries {
      if row != pivot_row {
        entry = (pivot * entry - direction[row] * pivot_entries[at]) / @denominator
      }

      entry *= pivot.sign()  // This keeps the denominator positive.
    }
  }

  @denominator = pivot.abs()
  @columns[pivot_row] = column
}

fn Basis.optimum(
  self,
  column_count: Size,
  amounts_by_row: [Int],
  take prices: List<i128>,
) -> Optimum {
  var amounts = List.filled(column_count, 0)
  for row, column in @columns { amounts[column] = amounts_by_row[row] }
  Optimum { amounts, prices, denominator: @denominator }
}
