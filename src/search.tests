import random
import ./knapsack { Item, Use }
import ./knapsack_checks { fits, has_room_for_more, value_of }
import ./samples { plenty }

// Tries every choice for the items from `next` on.
fn best_by_trying_all(problem: Problem, counts: [Int], next: Int) -> Int {
  if next == counts.size { return value_of(problem, counts) }
  var best = 0, tried = copy counts
  while fits(problem, tried) {
    best = max(best, best_by_trying_all(problem, tried, next + 1))
    tried[next] += 1
  }

  best
}

// Values are small, so that ties are common, or so large that a float can't tell them apart.
fn random_problem(seed: u64) -> Problem {
  var rng = random.new(seed), items = List<Item>()
  capacities = List.filled_by(rng.between(1, 4), _ => rng.below(16))
  base = if rng.below(4) == 0 { 1 << 56 } else { 0 }
  for _ in 0..rng.below(8) {
    var demands = List<Use>()
    for resource in 0..capacities.size {
      if rng.chance(0.6) { demands.push(Use { resource, amount: rng.between(1, 5) }) }
    }

    items.push(Item { value: base + rng.below(12), limit: rng.below(4), demands })
  }

  Problem { capacities, items }
}

test "finds the same value as trying every choice" {
  for seed in 0..1500 {
    problem = random_problem(u64(seed))
    solution = solve(problem, plenty)
    expect solution.is_best and fits(problem, solution.counts)
    expect not has_room_for_more(problem, solution.counts)
    expect value_of(problem, solution.counts)
      == best_by_trying_all(problem, List.filled(problem.items.size, 0), 0)
  }
}

test "on a small budget the answer still fits, and is called best only if it is" (
  seed: u64,
  steps: u16,
) {
  problem = random_problem(seed)
  solution = solve(problem, Budget { steps })
  expect fits(problem, solution.counts) and not has_room_for_more(problem, solution.counts)
  if solution.is_best {
    expect value_of(problem, solution.counts) == value_of(problem, solve(problem, plenty).counts)
  }
}

test "two cheap items can beat the dearest one" {
  dear = Item { value: 5, limit: 1, demands: [Use { resource: 0, amount: 2 }] }
  cheap = Item { value: 3, limit: 9, demands: [Use { resource: 0, amount: 1 }] }
  problem = Problem { capacities: [2], items: [dear, cheap] }
  expect solve(problem, plenty) is Solution { counts: [0, 2], is_best: true, .. }
  expect solve(problem, Budget { steps: 0 }) is Solution { counts: [1, 0], is_best: false, .. }
}

test "settles a shortage that's far too large to try every choice" {
  // Forty models share 301 hardware packs. Those that take two are the better buy.
  items = List.filled_by(40, at => {
    packs = 1 + at % 2
    Item {
      value: 150 * packs * packs + at,
      limit: 10,
      demands: [Use { resource: 0, amount: packs }],
    }
  })

  solution = solve(Problem { capacities: [301], items }, Budget { steps: 10_000_000 })
  expect solution.is_best
  expect solution.counts == List.filled_by(40, at => if at == 38 {
    1
  } else if at % 2 == 1 and at >= 11 {
    10
  } else {
    0
  })
}
