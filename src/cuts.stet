// Finds limits that whole items obey and fractions don't, known as Chvátal-Gomory cuts. If
// wardrobes take two hardware packs and there are 301, then there can be only 150 wardrobes.
//
// Any weighted sum of the resources and the items' limits is itself a limit, and it stays one when
// its amounts and capacity are rounded down. That's done exactly, so poor weights do no harm.
import ./knapsack { Problem, Use }

// Weights are fractions with this denominator, which every number up to 16 divides.
const denominator = 720_720

// A larger cut is of little use, and would magnify the tableau's rounding errors.
const largest_capacity = 1_000_000

// A further resource, and how much of it each item takes.
pub data Cut { amounts: List<Int>, capacity: Int }

// Returns the cut that the fractional parts of `weights` give, if it rules out the counts `hints`.
pub fn find(problem: Problem, weights: [F64], hints: [F64]) -> Cut? {
  numerators = weights.map(weight => {
    i128(
      ((weight - weight.floor()) * F64(denominator)).round().to_int_clamped(0, denominator)
        % denominator
    )
  })

  var capacity = i128(0), amounts = List<i128>()
  for at, numerator in numerators { capacity += numerator * problem.capacities[at] }
  for at, item in problem.items {
    amount = item.demands.sum(demand => numerators[demand.resource] * demand.amount)

    // An item that's at its limit is rounded up instead, by adding some of that limit.
    is_at_limit = hints[at] > F64(item.limit) - 1e-6
    added = if is_at_limit { (denominator - amount % denominator) % denominator } else { 0 }
    capacity += added * item.limit
    amounts.push((amount + added) / denominator)
  }

  capacity /= denominator
  if capacity > largest_capacity or amounts.any(amount => amount > largest_capacity) { return none }
  var used = 0.0
  for at, amount in amounts { used += F64(Int(amount)) * hints[at] }
  if used < F64(Int(capacity)) + 0.01 { return none }
  Cut { amounts: amounts.map(amount => Int(amount)), capacity: Int(capacity) }
}

pub fn Cut.add_to(self, edit problem: Problem) {
  for at, amount in @amounts {
    if amount > 0 {
      problem.items[at].demands.push(Use { resource: problem.capacities.size, amount })
    }
  }

  problem.capacities.push(@capacity)
}
