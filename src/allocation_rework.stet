// Improves an allocation that the search couldn't finish. A few containers are far easier to solve
// than all of them, so this keeps sharing out a few afresh while the rest stay as they are.
import random
import ./knapsack { Problem }
import ./search { Budget }

// What a round may spend on its search, and what setting that up is charged, for each item in it.
const search_steps_per_item = 10_000
const setup_steps_per_item = 300

// One container's part of a problem: its items, and the resources that only those use.
pub data Block { items: List<Size> = [], resources: Set<Size> = Set() }

// Returns a choice that fits, is worth at least as much as `counts`, and leaves room for no further
// item. It stops as soon as it has `most` items in all.
pub fn improved(
  problem: Problem,
  blocks: [Block],
  take counts: List<Int>,
  most: Int,
  budget: Budget,
) -> List<Int> {
  // With so few, a round would only repeat the search that has just failed.
  if blocks.size <= 2 { return counts }

  var choice = Choice.new(problem, counts), rng = random.new(0), steps_left = budget.steps
  while steps_left > 0 and choice.counts.sum() < most {
    items = pick_blocks(blocks, choice.room, edit rng).flat_map(at => copy blocks[at].items)
    steps_left -= choice.solve_again(problem, items, steps_left)
  }

  // A round may have given up a piece that a container outside it could make.
  for at, item in problem.items {
    choice.set(problem, at, min(choice.counts[at] + item.most_in(choice.room), item.limit))
  }

  choice.counts
}

// Two blocks that have something left over, since they have the most to gain, and one or two of any
// kind for them to trade with.
fn pick_blocks(blocks: [Block], room: [Int], edit rng: random.Rng) -> List<Size> {
  all = List.filled_by(blocks.size, at => Size(at))
  with_leftovers = all.filter(at => blocks[at].resources.any(resource => room[resource] > 0))
  gainers = rng.sample(with_leftovers, min(with_leftovers.size, 2))
  Set.of(gainers + rng.sample(all, rng.between(1, 2))).keys()
}

// `room` is what the counts leave of each resource.
type Choice { counts: List<Int>, room: List<Int> }

fn Choice.new(problem: Problem, take counts: List<Int>) -> Choice {
  var room = copy problem.capacities
  for at, item in problem.items { item.take_from(edit room, counts[at]) }
  Choice { counts, room }
}

fn Choice.set(edit self, problem: Problem, at: Size, count: Int) {
  problem.items[at].take_from(edit @room, count - @counts[at])
  @counts[at] = count
}

// Chooses these items' counts afresh, and returns the steps that it took. A choice of equal value
// is accepted, since it may open the way to a better one.
fn Choice.solve_again(edit self, problem: Problem, items: [Size], most_steps: Int) -> Int {
  before = items.map(at => @counts[at])
  for at in items { @set(problem, at, 0) }

  part = knapsack.restricted(@room, problem.items, items)
  found = search.solve(part, Budget { steps: min(search_steps_per_item * items.size, most_steps) })
  is_no_worse = value_of(part, found.counts) >= value_of(part, before)
  for position, at in items {
    @set(problem, at, if is_no_worse { found.counts[position] } else { before[position] })
  }

  found.steps_taken + setup_steps_per_item * items.size + @counts.size + @room.size
}

fn value_of(problem: Problem, counts: [Int]) -> Int {
  var value = 0
  for at, item in problem.items { value += item.value * counts[at] }
  value
}
