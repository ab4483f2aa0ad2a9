// Searches for the most valuable way to add pieces to a stowage, whatever the rule for placing
// them.
//
// A piece needs no room for a carton that's already aboard, so room isn't a plain knapsack
// resource. But take any set of kinds. A hold's pieces can't have more litres of those than are
// aboard, plus its room, and they fit if that's true of every set. There are too many sets to list,
// so this solves the knapsack problem with a few, adds those that its answer breaks, and solves it
// again.
import random
import ./knapsack { Item, Problem, Use }
import ./search { Budget }
import ./stowage { Stowage }

// What the first round may spend on its search, and what setting one up is charged, for each item.
const search_steps_per_item = 50_000
const setup_steps_per_item = 1000

// What may be spent on solving a few holds afresh.
pub const steps_per_round = 5_000_000

// Only a plan that's worth more than `above` is wanted, and one that's worth `enough` will do.
pub data Goal { above: Int, enough: Int }

// `is_best` is true if nothing beats the plan, or if there's none and none meets the goal.
pub data Outcome { plan: Stowage?, is_best: Bool }

// Adds pieces to just these holds. Any plan that it returns fits.
pub fn best(base: Stowage, holds: [Size], goal: Goal, edit steps_left: Int) -> Outcome {
  var model = Model.new(base, holds), plan: Stowage? = none, value = goal.above
  var allowance = search_steps_per_item * (model.slots.size + 1)
  loop {
    solution = search.solve(model.problem, Budget { steps: min(allowance, steps_left) })
    steps_left -= solution.steps_taken
      + setup_steps_per_item * model.slots.size
      + base.steps_to_rebuild()

    var proposed = copy base
    for at, (lot, hold) in model.slots { proposed.add(lot, hold, solution.counts[at]) }
    fitting = base.near(proposed)
    if fitting.value > value { (value, plan) = (fitting.value, fitting) }

    is_best = solution.is_best and value >= proposed.value
    if is_best or value >= goal.enough or steps_left <= 0 { return Outcome { plan, is_best } }

    overfull = holds.filter(hold => proposed.holds[hold].room < 0)
    for hold in overfull {
      model.limit_litres(base, hold, kind => proposed.holds[hold].aboard[kind] <= 0)
    }

    if overfull.is_empty() {
      if allowance >= steps_left { return Outcome { plan, is_best } }
      allowance += min(allowance, steps_left - allowance)
    }
  }
}

// Improves a plan that the search couldn't finish, by solving a few holds afresh at a time. Most
// rounds take out only some of their pieces, which is quicker, and disturbs the loading plan less.
pub fn improved(take plan: Stowage, enough: Int, budget: Budget) -> Stowage {
  var rng = random.new(0), steps_left = budget.steps
  while steps_left > 0 and plan.value < enough {
    holds = rng.sample(plan.all_holds(), rng.between(1, 3))
    base = plan.without(holds, [1, 1, 2, 8, Int.max_value()][rng.below(5)])
    var unspent = steps_per_round
    plan = best(base, holds, Goal { above: plan.value, enough }, edit unspent).plan else plan
    steps_left -= steps_per_round - unspent
  }

  plan
}

// `slots` has the lot and the hold for each of the problem's items.
type Model { problem: Problem, slots: List<(Size, Size)> = [] }

// The first resources are the pieces that are lacking, and the next are the spare cartons.
fn Model.new(base: Stowage, holds: [Size]) -> Model {
  var model = Model { problem: Problem { capacities: base.lacking + base.spare, items: [] } }
  for at, lot in base.lots {
    for hold in holds {
      limit = base.holds[hold].room_for(lot, base.available(at))
      if limit == 0 { continue }
      var demands =
        lot.needs.map(need => Use { resource: base.lacking.size + need.kind, amount: need.count })
      demands.push(Use { resource: at, amount: 1 })
      model.problem.items.push(Item { value: lot.value, limit, demands })
      model.slots.push((at, hold))
    }
  }

  for hold in holds { model.limit_litres(base, hold, _ => true) }
  model
}

// Adds a resource for the litres of a set of kinds in one hold.
fn Model.limit_litres(edit self, base: Stowage, hold: Size, is_in_set: fn(Size) -> Bool) {
  var litres_aboard = Map<Size, Int>()
  for at, (lot, its_hold) in @slots {
    if its_hold != hold { continue }
    var amount = 0
    for need in base.lots[lot].needs {
      if not is_in_set(need.kind) { continue }
      amount += need.count * need.litres
      litres_aboard[need.kind] = max(base.holds[hold].aboard[need.kind], 0) * need.litres
    }

    if amount > 0 {
      @problem.items[at].demands.push(Use { resource: @problem.capacities.size, amount })
    }
  }

  @problem.capacities.push(base.holds[hold].room + litres_aboard.values().sum())
}
