// Chooses the most valuable pieces that fit in the open containers, and where they go.
import ./allocation { Allocation }
import ./departures
import ./furniture { OrderLine }
import ./search { Budget }
import ./stowage { Stowage }
import ./stowage_search { Goal }

// Taking back departures adds no worth, so it gets only a share of a search's budget, on top of
// what the search took. Trying every set of pieces by the rule alone ends quickly if there are few,
// and is hopeless if there are many, so a longer try would gain little.
const rule_alone_divisor = 50

// Settling moves the pieces one at a time, and may need a search for each, so it gets far more.
const settling_divisor = 2

// `is_best` is false if a more valuable plan wasn't ruled out.
pub data FittedPlan { plan: Stowage, is_best: Bool }

// `ideal` is what would be chosen if there were no limit on room. The plan leaves out no piece that
// its unused cartons and room could complete.
pub fn most_valuable(
  empty: Stowage,
  ideal: Allocation,
  order: [OrderLine],
  budget: Budget,
) -> FittedPlan {
  by_line = ideal.totals(order.size)
  counts = empty.lots.map(lot => Int(by_line[lot.line]))
  roomy = empty.with_counts(counts)
  if roomy.counts() == counts { return FittedPlan { plan: roomy, is_best: ideal.is_best } }

  // A free piece is no reason to depart from the rule, so the search leaves those out.
  var priced = copy empty, most = 0
  for at, lot in empty.lots {
    if order[lot.line].price == 0 { priced.close(at) } else { most += lot.value * counts[at] }
  }

  var first = priced.with_counts(counts)
  first.fill()
  found = searched(priced, first, most, budget)
  for_rule_alone = Budget { steps: budget.steps / rule_alone_divisor }
  for_settling = Budget { steps: budget.steps / settling_divisor }
  plan = departures.by_rule_alone(empty, found.plan.value, for_rule_alone)
    else departures.settled(priced, found.plan, found.is_best, for_settling)
  is_best = found.is_best or ideal.is_best and plan.value >= most
  FittedPlan { plan: empty.near(plan), is_best }
}

// If the search uses up its budget, more is spent on improving the first plan. That does about as
// well as improving the search's own, and stays much closer to the packing list.
fn searched(empty: Stowage, first: Stowage, enough: Int, budget: Budget) -> FittedPlan {
  var steps_left = budget.steps
  goal = Goal { above: first.value, enough }
  found = stowage_search.best(empty, empty.all_holds(), goal, edit steps_left)
  plan = found.plan else first
  if found.is_best or plan.value >= enough { return FittedPlan { plan, is_best: found.is_best } }

  improved = stowage_search.improved(first, enough, budget)
  FittedPlan { plan: if improved.value >= plan.value { improved } else { plan }, is_best: false }
}
