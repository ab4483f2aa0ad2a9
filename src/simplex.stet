// Solves a knapsack problem as if items could be cut into fractions, by the dual simplex method.
// The search only takes the answers as hints, so a rounding error here can't make it wrong.
import ./knapsack { Problem }

const tolerance = 1e-7
const noise = 1e-11  // Smaller entries are flushed to 0, which keeps the rows sparse.

// The variables are the items' counts, and then each resource's unused amount. Raising the
// variable `nonbasic[c]` by 1 lowers `basic[r]` by `rows[r][c]`, and adds `gains[c]` to the value.
pub type Tableau {
  rows: List<List<F64>>,
  gains: List<F64>,
  basic: List<Size>,
  nonbasic: List<Size>,
  values: List<F64>,
  low: List<F64>,
  high: List<F64>,
}

pub fn Tableau.new(problem: Problem) -> Tableau {
  width = problem.items.size
  height = problem.capacities.size
  var rows = List.filled(height, List.filled(width, 0.0))
  for column, item in problem.items {
    for demand in item.demands { rows[demand.resource][column] = F64(demand.amount) }
  }

  Tableau {
    rows,
    gains: problem.items.map(item => F64(item.value)),
    basic: List.filled_by(height, row => Size(width + row)),
    nonbasic: List.filled_by(width, column => Size(column)),
    values: List.filled(width, 0.0) + problem.capacities.map(capacity => F64(capacity)),
    low: List.filled(width + height, 0.0),
    high: List.filled(width + height, F64.infinity()),
  }
}

pub fn Tableau.counts(self) -> [F64] { @values[..@nonbasic.size] }

// What one more unit of each resource would be worth.
pub fn Tableau.prices(self) -> List<F64> { @by_resource(@gains).map(gain => -gain) }

// Picks out the entries that are in resources' columns. A resource that has no column gets 0.
fn Tableau.by_resource(self, entries: [F64]) -> List<F64> {
  var picked = List.filled(@basic.size, 0.0)
  for column, variable in @nonbasic {
    if variable >= @nonbasic.size { picked[variable - @nonbasic.size] = entries[column] }
  }

  picked
}

// For each variable that isn't a whole number, the weights of the resources that add up to its row.
pub fn Tableau.fractional_rows(self) -> List<List<F64>> {
  var found = List<List<F64>>()
  for row, variable in @basic {
    if variable < @nonbasic.size and (@values[variable] - @values[variable].round()).abs() > 0.01 {
      found.push(@by_resource(@rows[row]))
    }
  }

  found
}

// Finds the best counts from `low` to `high`, starting from the last answer. Returns false if it
// runs out of steps, or if ties or rounding errors keep it from finishing.
pub fn Tableau.optimize(edit self, low: [Int], high: [Int], edit steps_left: Int) -> Bool {
  for item in 0..low.size {
    (@low[item], @high[item]) = (F64(low[item]), F64(high[item]))
  }

  for column in 0..@nonbasic.size {
    variable = @nonbasic[column]
    if variable >= low.size { continue }
    target = if @gains[column] > 0.0 { @high[variable] } else { @low[variable] }
    if target != @values[variable] {
      @shift(column, target - @values[variable])
      @values[variable] = target
      steps_left -= 4 * @basic.size
    }
  }

  for _ in 0..10 * @values.size {
    row = @worst_row() else return true
    column = @entering_column(row) else return false
    if steps_left <= 0 { return false }
    steps_left -= 8 * @values.size + @pivot(row, column)
  }

  false
}

fn Tableau.shift(edit self, column: Size, change: F64) {
  @values[@nonbasic[column]] += change
  for row, variable in @basic { @values[variable] -= @rows[row][column] * change }
}

// How far a variable is above its range, or if negative, below it.
fn Tableau.excess(self, variable: Size) -> F64 {
  value = @values[variable]
  if value > @high[variable] { value - @high[variable] } else { min(value - @low[variable], 0.0) }
}

fn Tableau.worst_row(self) -> Size? {
  row = try @basic.find_max_by(variable => @excess(variable).abs())
  if @excess(@basic[row]).abs() > tolerance { row } else { none }
}

// The column that moves the row's variable toward its range for the least loss of value.
fn Tableau.entering_column(self, row: Size) -> Size? {
  is_too_high = @excess(@basic[row]) > 0.0
  var chosen: Size? = none, least_loss = F64.infinity()
  for column, entry in @rows[row] {
    if entry.abs() < tolerance { continue }
    variable = @nonbasic[column]
    must_rise = (entry > 0.0) == is_too_high
    can_move = if must_rise {
      @values[variable] < @high[variable]
    } else {
      @values[variable] > @low[variable]
    }

    loss = (@gains[column] / entry).abs()
    if can_move and loss < least_loss { (chosen, least_loss) = (column, loss) }
  }

  chosen
}

// Moves the row's variable to the end of its range, and swaps it with the column's. Returns the
// number of entries that it rewrote.
fn Tableau.pivot(edit self, row: Size, column: Size) -> Int {
  leaving = @basic[row]
  entry = @rows[row][column]
  limit = if @excess(leaving) > 0.0 { @high[leaving] } else { @low[leaving] }
  @shift(column, @excess(leaving) / entry)
  @values[leaving] = limit
  swap(edit @basic[row], edit @nonbasic[column])

  var pivot_row = @rows[row].map(other => other / entry), filled = List<Size>(), rewritten = 0
  pivot_row[column] = 1.0 / entry
  for at, other in pivot_row {
    if other != 0.0 { filled.push(at) }
  }

  for at in 0..@rows.size {
    if at != row and @rows[at][column] != 0.0 {
      eliminate(edit @rows[at], pivot_row, filled, column)
      rewritten += filled.size
    }
  }

  eliminate(edit @gains, pivot_row, filled, column)
  @rows[row] = pivot_row
  rewritten
}

// `filled` lists the columns in which `pivot_row` isn't 0.
fn eliminate(edit target: [F64], pivot_row: [F64], filled: [Size], column: Size) {
  factor = replace(edit target[column], 0.0)
  for at in filled {
    entry = target[at] - factor * pivot_row[at]
    target[at] = if entry.abs() < noise { 0.0 } else { entry }
  }
}

test "finds fractional counts and prices, and then follows a change of range" {
  dear = knapsack.Item { value: 8, limit: 9, demands: [knapsack.Use { resource: 0, amount: 2 }] }
  cheap = knapsack.Item { value: 3, limit: 9, demands: [knapsack.Use { resource: 0, amount: 1 }] }
  var tableau = Tableau.new(Problem { capacities: [5], items: [dear, cheap] }), steps = 10_000
  expect tableau.optimize([0, 0], [9, 9], edit steps)
  expect tableau.counts() == [2.5, 0.0] and tableau.prices() == [4.0]
  expect tableau.optimize([0, 0], [2, 9], edit steps)
  expect tableau.counts() == [2.0, 1.0] and tableau.prices() == [3.0]
}
