// A knapsack problem with many resources: how many of each item give the most value?
import graph
import ./furniture { Count }

pub type Amount = Int where it >= 0

pub data Use { resource: Size, amount: Count }

// `demands` names each resource at most once. No more than `limit` of the item may be chosen.
pub data Item { value: Amount, limit: Amount, demands: List<Use> }

// The value of any choice that fits has to fit in an Int.
pub data Problem { capacities: List<Int>, items: List<Item> }

// The most of this item that its limit and the `room` in each resource allow.
pub fn Item.most_in(self, room: [Int]) -> Int {
  var most: Int = @limit
  for demand in @demands { most = min(most, room[demand.resource] / demand.amount) }
  most
}

pub fn Item.take_from(self, edit room: [Int], count: Int) {
  for demand in @demands { room[demand.resource] -= demand.amount * count }
}

// A problem that can be solved alone. `origins` has each item's position in the whole problem.
pub data Subproblem { problem: Problem, origins: List<Size> }

// Drops the resources that can't run out, and returns the groups of items that still compete.
// Most cartons belong to one model, so the groups are usually small.
pub fn Problem.split(self) -> List<Subproblem> {
  limits = @items.map(item => item.most_in(@capacities))
  var wanted = List.filled(@capacities.size, i128(0))
  for at, item in @items {
    for demand in item.demands { wanted[demand.resource] += demand.amount * limits[at] }
  }

  var items = List<Item>(), rivals = graph.UnionFind.new(), first_user = Map<Size, Size>()
  for at, item in @items {
    demands = item.demands.filter(
      demand => limits[at] > 0 and wanted[demand.resource] > @capacities[demand.resource]
    )
    for demand in demands {
      _ = rivals.union(at, first_user.get_or_insert(demand.resource, at))
    }

    items.push(Item { value: item.value, limit: limits[at], demands })
  }

  var groups = Map<Size, List<Size>>()
  for at in 0..items.size { groups.get_or_insert(rivals.find(at), []).push(at) }
  groups.map((_, origins) => Subproblem {
    problem: restricted(@capacities, items, origins),
    origins,
  })
}

// The problem that has just these items, and the resources that they use.
pub fn restricted(capacities: [Int], items: [Item], origins: [Size]) -> Problem {
  var renumbered = Map<Size, Size>(), kept = List<Item>()
  for origin in origins {
    var item = items[origin]
    for edit demand in item.demands {
      next = renumbered.size
      demand.resource = renumbered.get_or_insert(demand.resource, next)
    }

    kept.push(item)
  }

  Problem { capacities: renumbered.map((resource, _) => capacities[resource]), items: kept }
}
