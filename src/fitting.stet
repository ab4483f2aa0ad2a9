// Chooses the most valuable pieces that fit in the open containers, and where they go.
import ./allocation { Allocation }
import ./restow { Goal }
import ./search { Budget }
import ./stowage { Stowage }

// `is_best` is false if a more valuable plan wasn't ruled out.
pub data Choice { plan: Stowage, is_best: Bool }

// `ideal` is what would be chosen if there were no limit on room. The plan leaves out no piece that
// its unused cartons and room could complete.
pub fn most_valuable(empty: Stowage, ideal: Allocation, budget: Budget) -> Choice {
  by_line = Map.of(ideal.batches, batch => (batch.want, batch.count))
  counts = empty.pieces.map(piece => by_line.get(piece.line) else 0)
  first = by_rule(empty, counts)
  most = value_of(empty, counts)
  if first.value >= most { return Choice { plan: first, is_best: ideal.is_best } }

  found = searched(empty, first, most, budget)
  Choice { plan: found.plan, is_best: found.is_best or ideal.is_best and found.plan.value >= most }
}

// If the search uses up its budget, more is spent on improving the first plan. That does about as
// well as improving the search's own, and stays much closer to the packing list.
fn searched(empty: Stowage, first: Stowage, enough: Int, budget: Budget) -> Choice {
  var steps_left = budget.steps
  found = restow.best(empty, empty.holds(), Goal { above: first.value, enough }, edit steps_left)
  plan = found.plan else first
  if found.is_best or plan.value >= enough { return Choice { plan, is_best: found.is_best } }

  improved = restow.improved(first, enough, budget)
  Choice { plan: if improved.value >= plan.value { improved } else { plan }, is_best: false }
}

fn value_of(plan: Stowage, counts: [Int]) -> Int {
  var value = 0
  for at, piece in plan.pieces { value += piece.value * counts[at] }
  value
}

// Places as many of these pieces as fit, and then any others.
fn by_rule(take plan: Stowage, counts: [Int]) -> Stowage {
  for piece, count in counts { plan.place(piece, count) }
  plan.fill()
  plan
}
