// Chooses the most valuable pieces that fit in the open containers, and where they go.
import ./allocation { Allocation }
import ./restow
import ./search { Budget }
import ./stowage { Stowage }

// `is_best` is false if a more valuable plan wasn't ruled out.
pub data Choice { plan: Stowage, is_best: Bool }

// `ideal` is what would be chosen if there were no limit on room. The plan leaves out no piece that
// its unused cartons and room could complete.
pub fn most_valuable(empty: Stowage, ideal: Allocation, budget: Budget) -> Choice {
  by_line = Map.of(ideal.batches, batch => (batch.want, batch.count))
  counts = empty.pieces.map(piece => by_line.get(piece.line) else 0)
  var plan = by_rule(empty, counts), steps_left = budget.steps
  most = value_of(empty, counts)
  if plan.value >= most { return Choice { plan, is_best: ideal.is_best } }

  found = restow.best(
    empty,
    empty.holds(),
    restow.Goal { above: plan.value, enough: most },
    edit steps_left,
  )
  plan = found.plan else plan
  Choice { plan, is_best: found.is_best or ideal.is_best and plan.value >= most }
}

fn value_of(plan: Stowage, counts: [Int]) -> Int {
  var value = 0
  for at, piece in plan.pieces { value += piece.value * counts[at] }
  value
}

// Places as many of these pieces as fit, and then any others.
fn by_rule(take plan: Stowage, counts: [Int]) -> Stowage {
  for piece, count in counts { plan.place(piece, count) }
  plan.fill()
  plan
}
