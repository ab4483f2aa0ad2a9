// Decides how many of each product to make from piles of cartons, by way of a knapsack problem.
import ./allocation_rework { Block }
import ./furniture { Kind, Product }
import ./knapsack { Amount, Item, Problem, Use }
import ./search { Budget }

// How many cartons there are of each kind. A piece has to come from one pile.
pub type Pile = Map<Kind, Int>

// Up to `limit` pieces are wanted from all the piles together, and each is worth `value`.
pub data Want { product: Product, value: Amount, limit: Amount }

// Make `count` pieces from one pile for one want, which are given by their positions.
pub data Batch { pile: Size, want: Size, count: Int }

pub data Allocation { batches: List<Batch>, is_best: Bool }

// How many pieces are made for each of this many wants, from all the piles together.
pub fn Allocation.totals(self, wants: Size) -> List<Amount> {
  claim result.size == wants

  var totals = List.filled(wants, Amount(0))
  for batch in @batches { totals[batch.want] += batch.count }
  totals
}

// If the search uses up its budget, the same again is spent on improving what it found.
pub fn most_valuable(wants: [Want], piles: [Pile], budget: Budget) -> Allocation {
  // The first resources are the wants' limits, and the rest are each pile's kinds.
  var problem = Problem { capacities: wants.map(want => Int(want.limit)), items: [] }
  var batches = List<Batch>(), blocks = List<Block>()
  needs = wants.map(want => want.product.needs())
  for pile_at, pile in piles {
    var resources = Map<Kind, Size>(), block = Block {}
    for kind, count in pile {
      resources[kind] = problem.capacities.size
      problem.capacities.push(count)
    }

    for want_at, want in wants {
      if not needs[want_at].all(need => resources.has(need.kind)) { continue }
      var demands =
        needs[want_at].map(need => Use { resource: resources[need.kind], amount: need.count })
      block.items.push(problem.items.size)
      block.resources.extend(demands.map(demand => demand.resource))
      demands.push(Use { resource: want_at, amount: 1 })
      problem.items.push(Item { value: want.value, limit: want.limit, demands })
      batches.push(Batch { pile: pile_at, want: want_at, count: 0 })
    }

    if not block.items.is_empty() { blocks.push(block) }
  }

  solution = search.solve(problem, budget)
  wanted = wants.sum(want => Int(want.limit))
  counts = if solution.is_best {
    solution.counts
  } else {
    allocation_rework.improved(problem, blocks, solution.counts, wanted, budget)
  }

  for at, count in counts { batches[at].count = count }

  // Nothing beats having every piece that's wanted, whether or not the search saw that.
  is_best = solution.is_best or counts.sum() == wanted
  Allocation { batches: batches.filter(batch => batch.count > 0), is_best }
}
