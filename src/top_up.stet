// Finds the missing cartons that would complete the pieces that the order still lacks.
import ./allocation { Pile }
import ./assembly { Assembly }
import ./furniture { Kind, Need, PackingList }
import ./pieces
import ./search { Budget }
import ./shelves { Shelves }

// A listed carton that could be fetched. It has no container if it isn't loaded.
pub data Spare { barcode: Text, container: Text? }

// If there are fewer spares than `count`, the packing list has no more to give.
pub data Missing { kind: Kind, count: Int, spares: List<Spare> = [] }

// Loading `missing` into `container` would complete `count` pieces for a line of the order, along
// with the cartons that are `present` there. If none are, there's no container, and any will do.
pub data Completion {
  line: Size,
  count: Int,
  container: Text?,
  present: List<Size>,
  missing: List<Missing>,
}

// `ready` is the most valuable set of pieces that listed cartons could complete, and `blocked` is
// the rest of the shortfall. Each has its dearest pieces first, and no carton is named twice.
pub data TopUp { ready: List<Completion>, blocked: List<Completion>, is_best: Bool }

// The cartons that no ordered piece has, and that no completion has been given yet.
type Spares { aboard: Shelves, containers: List<Text>, not_loaded: Map<Kind, Deque<Text>> }

pub fn plan(assembly: Assembly, packing_list: PackingList, budget: Budget) -> TopUp {
  var spares = Spares.new(assembly, packing_list)

  // Spare cartons can be moved, so they're all one pile.
  wants = pieces.unfilled_wants(assembly)
  chosen = allocation.most_valuable(wants, [spares.pile()], budget)
  var ready_counts = List.filled(wants.size, 0)
  for batch in chosen.batches { ready_counts[batch.want] = batch.count }
  blocked_counts = List.filled_by(wants.size, line => wants[line].limit - ready_counts[line])

  ready = spares.complete(assembly, ready_counts)
  blocked = spares.complete(assembly, blocked_counts)
  TopUp { ready, blocked, is_best: chosen.is_best }
}

fn Spares.new(assembly: Assembly, packing_list: PackingList) -> Spares {
  var free = List<Size>(), loaded = Set<Text>(), not_loaded = Map<Kind, Deque<Text>>()
  for at, carton in assembly.cartons {
    _ = loaded.add(carton.barcode)
    if assembly.piece_with(at)?.line is none { free.push(at) }
  }

  for barcode, listing in packing_list {
    if not loaded.has(barcode) {
      not_loaded.get_or_insert(listing.kind, Deque()).push_back(barcode)
    }
  }

  aboard = Shelves.new(assembly.cartons, free)
  Spares { aboard, containers: aboard.containers(), not_loaded }
}

fn Spares.pile(self) -> Pile {
  var pile = Pile()
  for kind, barcodes in @not_loaded { pile[kind] = barcodes.size }
  for container in @containers {
    for kind, count in @aboard.pile(container) { pile.get_or_insert(kind, 0) += count }
  }

  pile
}

// Plans `counts[line]` pieces for each line. Every piece takes what's in its own container before
// any fetches from another, so that no carton is moved out of a place where it's needed.
fn Spares.complete(edit self, assembly: Assembly, counts: [Int]) -> List<Completion> {
  var completions = List<Completion>()
  for line in List
      .filled_by(counts.size, at => Size(at))
      .sorted_by(at => -assembly.order[at].price.units) {
    needs = assembly.order[line].product.needs()
    var left = counts[line]
    while left > 0 {
      completion = @start(line, needs, left)
      left -= completion.count
      completions.push(completion)
    }
  }

  for edit completion in completions {
    for edit missing in completion.missing {
      missing.spares = @fetch(assembly, missing.kind, missing.count)
    }
  }

  completions
}

// How far along one piece is in a container. Cartons with a finish come first, since it's easier to
// carry hardware to the panels than the other way around.
fn Spares.progress(self, container: Str, needs: [Need]) -> (Int, Int) {
  var finished = 0, all = 0
  for need in needs {
    present = min(@aboard.count(container, need.kind), need.count)
    all += present
    if not need.kind.finish.is_empty() { finished += present }
  }

  (finished, all)
}

// Starts up to `most` pieces that all lack the same cartons, where they're furthest along.
fn Spares.start(edit self, line: Size, needs: [Need], most: Int) -> Completion {
  furthest = @containers.max_by(container => @progress(container, needs))
  if furthest is not some(container) or @progress(container, needs) == (0, 0) {
    missing = needs.map(need => Missing { kind: need.kind, count: need.count * most })
    return Completion { line, count: most, container: none, present: [], missing }
  }

  var count = most
  for need in needs {
    there = @aboard.count(container, need.kind)
    if there > 0 { count = min(count, max(there / need.count, 1)) }
  }

  var present = List<Size>(), lacking = List<Missing>()
  for need in needs {
    taken = @aboard.take_up_to(container, need.kind, need.count * count)
    if taken.size < need.count * count {
      lacking.push(Missing { kind: need.kind, count: need.count * count - taken.size })
    }

    present.append(taken)
  }

  Completion { line, count, container, present, missing: lacking }
}

// Takes up to `count` cartons, and only unloads a container when there are no others.
fn Spares.fetch(edit self, assembly: Assembly, kind: Kind, count: Int) -> List<Spare> {
  var found = List<Spare>()
  if edit @not_loaded.get(kind) is some(barcodes) {
    while found.size < count and barcodes.pop_front() is some(barcode) {
      found.push(Spare { barcode, container: none })
    }
  }

  for container in @containers {
    for at in @aboard.take_up_to(container, kind, count - found.size) {
      found.push(Spare { barcode: assembly.cartons[at].barcode, container })
    }
  }

  found
}
