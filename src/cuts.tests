import ./knapsack { Item }

fn item(limit: Int, first: Int, second: Int) -> Item {
  Item {
    value: 1,
    limit,
    demands: [Use { resource: 0, amount: first }, Use { resource: 1, amount: second }],
  }
}

test "301 hardware packs make 150 wardrobes" {
  problem = Problem {
    capacities: [301, 999],
    items: [item(100, 2, 1), item(100, 2, 1), item(9, 1, 1)],
  }

  expect find(problem, [0.5, 0.0], [75.0, 75.5, 0.0]) == Cut { amounts: [1, 1, 0], capacity: 150 }
  expect find(problem, [0.5, 0.0], [75.0, 75.0, 1.0]) is none
}

test "no weights give a cut that rules out a whole choice" {
  problem = Problem { capacities: [11, 13], items: [item(3, 2, 3), item(2, 3, 4)] }
  weights = [each(0.5, -0.3333, 0.71, F64.infinity()), each(0.0, 0.25, 1.6667, -1e30)]
  cut = find(problem, weights, [each(0.0, 2.5, 3.0), each(1.75, 2.0, 9.0)]) else return
  for first in 0..=3 {
    for second in 0..=2 {
      if 2 * first + 3 * second <= 11 and 3 * first + 4 * second <= 13 {
        expect cut.amounts[0] * first + cut.amounts[1] * second <= cut.capacity
      }
    }
  }
}
