// Solves a knapsack problem by branch and bound. That's NP-hard, so the search has a budget.
import ./cuts
import ./knapsack { Problem }
import ./simplex { Tableau }

// What a tableau's entry is charged to the budget. It's high so as to limit memory too.
const steps_per_entry = 64

// On made-up shipments, more rounds than this cost more than they saved.
const rounds_of_cuts = 4

// The work that a search may still do, in steps of roughly a nanosecond.
pub data Budget { steps: Int }

// `counts` always fits, and leaves room for no further item. `is_best` is false if the budget ran
// out before every more valuable choice was ruled out.
pub data Solution { counts: List<Int>, is_best: Bool, steps_taken: Int }

pub fn solve(problem: Problem, budget: Budget) -> Solution {
  var counts = List.filled(problem.items.size, 0), is_best = true, steps_left = budget.steps
  var groups = problem.split()
  groups.sort_by(group => group.origins.size)
  for done, group in groups {
    // The small groups go first, and pass on what they don't use of their shares.
    share = max(steps_left, 0) / (groups.size - done)
    var search = Search.new(group.problem, share)
    if not search.run() { is_best = false }
    steps_left -= share - search.steps_left
    for at, origin in group.origins { counts[origin] = search.best[at] }
  }

  Solution { counts, is_best, steps_taken: budget.steps - steps_left }
}

// The choices in which each item's count is from `low` to `high`.
type Region { low: List<Int>, high: List<Int> }

type Search {
  problem: Problem,
  most_valuable_first: List<Size>,
  steps_left: Int,
  best: List<Int>,
  best_value: Int = 0,
  value_step: Int,  // Every choice's value is a multiple of this.
}

fn Search.new(problem: Problem, steps: Int) -> Search {
  size = problem.items.size
  var divisor = 0
  for item in problem.items { divisor = divisor.gcd(item.value) }
  Search {
    problem,
    most_valuable_first: List
      .filled_by(size, at => Size(at))
      .sorted_by(at => -problem.items[at].value),
    steps_left: steps,
    best: List.filled(size, 0),
    value_step: max(divisor, 1),
  }
}

// Returns true if nothing is worth more than `best`.
fn Search.run(edit self) -> Bool {
  whole = Region {
    low: List.filled(@problem.items.size, 0),
    high: @problem.items.map(item => item.limit),
  }

  @try_near(whole.low)
  if @best == whole.high { return true }

  for _ in 0..rounds_of_cuts {
    if not @add_cuts(whole) { break }
  }

  var tableau = @new_tableau() else return false
  var regions: List<Region> = [whole]
  steps_per_region = 200 + 20 * @problem.items.sum(item => item.demands.size + 1)
  while regions.pop() is some(region) {
    if @steps_left <= 0 { return false }
    @steps_left -= steps_per_region
    regions.append(@explore(region, edit tableau))
  }

  true
}

// Returns none if the budget doesn't allow for one.
fn Search.new_tableau(edit self) -> Tableau? {
  entries = @problem.items.size * @problem.capacities.size
  if entries > @steps_left / steps_per_entry { return none }
  @steps_left -= entries * steps_per_entry
  Tableau.new(@problem)
}

// Adds resources to the problem that rule out its best fractional choice, and no whole one.
// Returns false if it found none.
fn Search.add_cuts(edit self, whole: Region) -> Bool {
  var tableau = @new_tableau() else return false
  if not tableau.optimize(whole.low, whole.high, edit @steps_left) { return false }
  @try_near(whole.round_down(tableau.counts()))
  var found = Set<cuts.Cut>()
  for weights in tableau.fractional_rows() {
    if cuts.find(@problem, weights, tableau.counts()) is some(cut) { _ = found.add(cut) }
  }

  for cut in found { cut.add_to(edit @problem) }
  not found.is_empty()
}

// Takes as much of `target` as fits, fills the room that's left, and keeps that choice if it's no
// worse than the best so far.
fn Search.try_near(edit self, target: [Int]) {
  var room = copy @problem.capacities, counts = List.filled(target.size, 0), value = 0
  for is_filling in [false, true] {
    for at in @most_valuable_first {
      item = @problem.items[at]
      added = min(item.most_in(room), if is_filling { item.limit - counts[at] } else { target[at] })
      item.take_from(edit room, added)
      counts[at] += added
      value += item.value * added
    }
  }

  if value >= @best_value { (@best, @best_value) = (counts, value) }
}

// Lowers each `high` to what fits beside the lows, or returns none if the lows don't fit.
fn Search.tightened(self, take region: Region) -> Region? {
  var room = copy @problem.capacities
  for at, item in @problem.items { item.take_from(edit room, region.low[at]) }
  if room.any(left => left < 0) { return none }
  for at, item in @problem.items {
    region.high[at] = region.low[at] + min(region.high[at] - region.low[at], item.most_in(room))
  }

  region
}

// Returns the parts of a region that may still hold a better choice, the likeliest last.
fn Search.explore(edit self, take whole: Region, edit tableau: Tableau) -> List<Region> {
  var region = @tightened(whole) else return []
  if region.low == region.high {
    @try_near(region.low)
    return []
  }

  is_solved = tableau.optimize(region.low, region.high, edit @steps_left)
  hints = copy tableau.counts()
  prices = tableau.prices()
  if not is_solved and @steps_left > 0 {
    tableau = Tableau.new(@problem)
    @steps_left -= hints.size * prices.size
  }

  rounded = region.round_down(hints)
  @try_near(rounded)
  ceiling = Ceiling.new(@problem, region, prices)
  headroom = ceiling.value - (i128(@best_value) + @value_step) * ceiling.scale
  if headroom < 0 { return [] }

  region.narrow(ceiling.margins, headroom)
  at = @item_to_split(region, hints) else return [region]
  region.halves(at, rounded[at].clamp(region.low[at], region.high[at] - 1))
}

// The choice in the region that's just below the hints. A hint of 2.9999999 means 3.
fn Region.round_down(self, hints: [F64]) -> List<Int> {
  List.filled_by(hints.size, at => (hints[at] + 1e-6).to_int_clamped(@low[at], @high[at]))
}

// Of the items whose counts are still open, the one that has the most value in a fraction.
fn Search.item_to_split(self, region: Region, hints: [F64]) -> Size? {
  open = @most_valuable_first.filter(at => region.low[at] < region.high[at])
  open.max_by(at => (hints[at] - hints[at].round()).abs() * F64(@problem.items[at].value))
}

// A value that no choice in a region exceeds. Put any price of 0 or more on each resource. A choice
// that fits is then worth at most all the resources, plus its items' margins over what they use.
// That holds however poor the prices are, and it's worked out exactly, in units of 1 / `scale`.
type Ceiling { value: i128, margins: List<i128>, scale: Int }

fn Ceiling.new(problem: Problem, region: Region, hinted_prices: [F64]) -> Ceiling {
  dearest = problem.items.map(item => Int(item.value)).max() else panic("a group has an item")
  scale = min(1 << 24, Int.max_value() / max(dearest, 1))
  prices = hinted_prices.map(hint => i128((hint * F64(scale)).to_int_clamped(0, dearest * scale)))
  margins = problem.items.map(item => {
    i128(item.value) * scale - item.demands.sum(demand => prices[demand.resource] * demand.amount)
  })

  var value = i128(0)
  for at, price in prices { value += price * problem.capacities[at] }
  for at, margin in margins {
    value += margin * if margin > 0 { region.high[at] } else { region.low[at] }
  }

  Ceiling { value, margins, scale }
}

// The ceiling takes each item at the better end of its range, and falls by the item's margin for
// each step from there. This drops the counts at which it would fall by more than `headroom`.
fn Region.narrow(edit self, margins: [i128], headroom: i128) {
  for at, margin in margins {
    loss = max(margin, -margin)
    if loss * (@high[at] - @low[at]) <= headroom { continue }
    reach = Int(headroom / loss)
    if margin > 0 { @low[at] = @high[at] - reach } else { @high[at] = @low[at] + reach }
  }
}

// Splits the region into the choices with at most `count` of an item, and those with more.
fn Region.halves(self, item: Size, count: Int) -> List<Region> {
  require @low[item] <= count < @high[item]

  var fewer = self, more = self
  fewer.high[item] = count
  more.low[item] = count + 1
  [fewer, more]
}
