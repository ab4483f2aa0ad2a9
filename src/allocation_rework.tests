import ./knapsack { Item, Use }
import ./knapsack_checks as checks

// Up to three products can be made in each of several containers. The first three resources are
// the order's quantities, and each container has two more.
fn random_problem(edit rng: random.Rng) -> (Problem, List<Block>) {
  var problem = Problem { capacities: List.filled_by(3, _ => rng.below(12)), items: [] }
  var blocks = List<Block>()
  values = List.filled_by(3, _ => rng.below(4))
  for _ in 0..rng.between(3, 8) {
    own = [Size(problem.capacities.size), Size(problem.capacities.size + 1)]
    problem.capacities.extend([rng.below(8), rng.below(8)])
    var block = Block { resources: Set.of(own) }
    for product in rng.sample([Size(0), 1, 2], rng.between(1, 3)) {
      demands = own.map(resource => Use { resource, amount: rng.between(1, 3) })
        + [Use { resource: product, amount: 1 }]
      block.items.push(problem.items.size)
      problem.items.push(Item { value: values[product], limit: rng.between(1, 12), demands })
    }

    blocks.push(block)
  }

  (problem, blocks)
}

test "wherever it stops, the choice fits, has lost no value, and has room for nothing more" {
  steps = each(0, 1000, 20_000, 200_000)
  for seed in 0..500 {
    var rng = random.new(seed)
    (problem, blocks) = random_problem(edit rng)
    first = search.solve(problem, Budget { steps: 0 }).counts
    counts = improved(problem, blocks, first, problem.capacities[..3].sum(), Budget { steps })
    expect checks.fits(problem, counts) and not checks.has_room_for_more(problem, counts)
    expect checks.value_of(problem, counts) >= checks.value_of(problem, first)
  }
}
