// Chooses the most valuable pieces that fit in the open containers, and where they go.
import ./allocation { Allocation }
import ./stowage { Stowage }

// `is_best` is false if a more valuable plan wasn't ruled out.
pub data Choice { plan: Stowage, is_best: Bool }

// `ideal` is what would be chosen if there were no limit on room. The plan leaves out no piece that
// its unused cartons and room could complete.
pub fn most_valuable(empty: Stowage, ideal: Allocation) -> Choice {
  by_line = Map.of(ideal.batches, batch => (batch.want, batch.count))
  counts = empty.pieces.map(piece => by_line.get(piece.line) else 0)
  plan = by_rule(empty, counts)
  Choice { plan, is_best: ideal.is_best and plan.value >= value_of(empty, counts) }
}

fn value_of(plan: Stowage, counts: [Int]) -> Int {
  var value = 0
  for at, piece in plan.pieces { value += piece.value * counts[at] }
  value
}

// Places as many of these pieces as fit, and then any others.
fn by_rule(take plan: Stowage, counts: [Int]) -> Stowage {
  for piece, count in counts { plan.place(piece, count) }
  plan.fill()
  plan
}
