// Chooses the most valuable pieces that fit in the open containers, and where they go.
import ./allocation { Allocation }
import ./departures
import ./furniture { OrderLine }
import ./search { Budget }
import ./stowage { Stowage }
import ./stowage_search { Goal }

// `is_best` is false if a more valuable plan wasn't ruled out.
pub data FittedPlan { plan: Stowage, is_best: Bool }

// `ideal` is what would be chosen if there were no limit on room. The plan leaves out no piece that
// its unused cartons and room could complete.
pub fn most_valuable(
  empty: Stowage,
  ideal: Allocation,
  order: [OrderLine],
  budget: Budget,
) -> FittedPlan {
  by_line = ideal.totals(order.size)
  counts = empty.lots.map(lot => Int(by_line[lot.line]))
  roomy = empty.with_counts(counts)
  if roomy.counts() == counts { return FittedPlan { plan: roomy, is_best: ideal.is_best } }

  // A free piece is no reason to depart from the rule, so the search leaves those out.
  var priced = copy empty, most = 0
  for at, lot in empty.lots {
    if order[lot.line].price == 0 { priced.close(at) } else { most += lot.value * counts[at] }
  }

  var first = priced.with_counts(counts)
  first.fill()
  found = searched(priced, first, most, budget)
  plan = departures.by_rule_alone(empty, found.plan.value, Budget { steps: budget.steps / 50 })
    else departures.settled(priced, found.plan, found.is_best, Budget { steps: budget.steps / 2 })
  is_best = found.is_best or ideal.is_best and plan.value >= most
  FittedPlan { plan: empty.near(plan), is_best }
}

// If the search uses up its budget, more is spent on improving the first plan. That does about as
// well as improving the search's own, and stays much closer to the packing list.
fn searched(empty: Stowage, first: Stowage, enough: Int, budget: Budget) -> FittedPlan {
  var steps_left = budget.steps
  found = stowage_search.best(
    empty,
    empty.all_holds(),
    Goal { above: first.value, enough },
    edit steps_left,
  )
  plan = found.plan else first
  if found.is_best or plan.value >= enough { return FittedPlan { plan, is_best: found.is_best } }

  improved = stowage_search.improved(first, enough, budget)
  FittedPlan { plan: if improved.value >= plan.value { improved } else { plan }, is_best: false }
}
