// Judges the searches' answers to a knapsack problem, and shares no arithmetic with them.
import ./knapsack { Problem }

pub fn fits(problem: Problem, counts: [Int]) -> Bool {
  var used = List.filled(problem.capacities.size, 0)
  for at, item in problem.items {
    if not 0 <= counts[at] <= item.limit { return false }
    for demand in item.demands { used[demand.resource] += demand.amount * counts[at] }
  }

  for at, capacity in problem.capacities {
    if used[at] > capacity { return false }
  }

  true
}

pub fn value_of(problem: Problem, counts: [Int]) -> Int {
  var value = 0
  for at, item in problem.items { value += item.value * counts[at] }
  value
}

pub fn has_room_for_more(problem: Problem, counts: [Int]) -> Bool {
  for at in 0..counts.size {
    var more = copy counts
    more[at] += 1
    if fits(problem, more) { return true }
  }

  false
}
