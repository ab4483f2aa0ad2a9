// Solves a knapsack problem by branch and bound. That's NP-hard, so the search has a budget.
import ./knapsack { Problem }

// The work that a search may still do, in steps of roughly a nanosecond.
pub data Budget { steps: Int }

// `counts` always fits, and leaves room for no further item. `is_best` is false if the budget ran
// out before every more valuable choice was ruled out.
pub data Solution { counts: List<Int>, is_best: Bool }

pub fn solve(problem: Problem, budget: Budget) -> Solution {
  var counts = List.filled(problem.items.size, 0), is_best = true, steps_left = budget.steps
  var groups = problem.split()
  groups.sort_by(group => group.origins.size)
  for done, group in groups {
    // The small groups go first, and pass on what they don't use of their shares.
    share = max(steps_left, 0) / (groups.size - done)
    var search = Search.new(group.problem, share)
    if not search.run() { is_best = false }
    steps_left -= share - search.steps_left
    for at, origin in group.origins { counts[origin] = search.best[at] }
  }

  Solution { counts, is_best }
}

// The choices in which each item's count is from `low` to `high`.
type Region { low: List<Int>, high: List<Int> }

type Search {
  problem: Problem,
  most_valuable_first: List<Size>,
  steps_per_region: Int,
  steps_left: Int,
  best: List<Int>,
  best_value: Int = 0,
}

fn Search.new(problem: Problem, steps: Int) -> Search {
  size = problem.items.size
  Search {
    problem,
    most_valuable_first: List
      .filled_by(size, at => Size(at))
      .sorted_by(at => -problem.items[at].value),
    steps_per_region: 200 + 20 * problem.items.sum(item => item.demands.size + 1),
    steps_left: steps,
    best: List.filled(size, 0),
  }
}

// Returns true if nothing is worth more than `best`.
fn Search.run(edit self) -> Bool {
  whole = Region {
    low: List.filled(@problem.items.size, 0),
    high: @problem.items.map(item => item.limit),
  }

  @try_near(whole.low)
  if @best == whole.high { return true }

  var regions: List<Region> = [whole]
  while regions.pop() is some(region) {
    if @steps_left <= 0 { return false }
    @steps_left -= @steps_per_region
    regions.append(@explore(region))
  }

  true
}

// Takes as much of `target` as fits, fills the room that's left, and keeps that choice if it's no
// worse than the best so far.
fn Search.try_near(edit self, target: [Int]) {
  var room = copy @problem.capacities, counts = List.filled(target.size, 0), value = 0
  for is_filling in [false, true] {
    for at in @most_valuable_first {
      item = @problem.items[at]
      added = min(item.most_in(room), if is_filling { item.limit - counts[at] } else { target[at] })
      item.take_from(edit room, added)
      counts[at] += added
      value += item.value * added
    }
  }

  if value >= @best_value { (@best, @best_value) = (counts, value) }
}

// Lowers each `high` to what fits beside the lows, or returns none if the lows don't fit.
fn Search.tightened(self, take region: Region) -> Region? {
  var room = copy @problem.capacities
  for at, item in @problem.items { item.take_from(edit room, region.low[at]) }
  if room.any(left => left < 0) { return none }
  for at, item in @problem.items {
    region.high[at] = region.low[at] + min(region.high[at] - region.low[at], item.most_in(room))
  }

  region
}

// Returns the parts of a region that may still hold a better choice, the likeliest last.
fn Search.explore(edit self, take whole: Region) -> List<Region> {
  region = @tightened(whole) else return []
  @try_near(region.low)
  var ceiling = i128(0)
  for at, item in @problem.items { ceiling += i128(item.value) * region.high[at] }
  if ceiling <= @best_value { return [] }

  at = @most_valuable_first.first_where(at => region.low[at] < region.high[at]) else return []
  region.halves(at, region.high[at] - 1)
}

// Splits the region into the choices with at most `count` of an item, and those with more.
fn Region.halves(self, item: Size, count: Int) -> List<Region> {
  require @low[item] <= count < @high[item]

  var fewer = self, more = self
  fewer.high[item] = count
  more.low[item] = count + 1
  [fewer, more]
}
