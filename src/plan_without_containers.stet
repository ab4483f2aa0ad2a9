// The planner for a run without --containers. Each piece is completed where it's furthest along.
part of advice

fn plan_without_containers(
  assembly: Assembly,
  packing_list: PackingList,
  budget: Budget,
) -> Advice {
  claim result.is_right(assembly, packing_list)
  claim every count in result.no_room { count == 0 }

  var spares = Spares.anywhere(assembly, packing_list)

  // Spare cartons can be moved, so they're all one pile.
  wants = pieces.unfilled_wants(assembly)
  chosen = allocation.most_valuable(wants, [spares.pile()], budget)
  ready = spares.complete(assembly, chosen.totals(wants.size))
  blocked = spares.complete(assembly, left_out(assembly, ready))
  no_room = List.filled(assembly.order.size, Amount(0))
  Advice { ready, blocked, no_room, is_best: chosen.is_best }
}

// Plans `counts[line]` pieces for each line. Every piece takes what's in its own container before
// any fetches from another, so that no carton is moved out of a place where it's needed.
fn Spares.complete(edit self, assembly: Assembly, counts: [Amount]) -> List<Completion> {
  proved require @aboard.cartons == assembly.cartons and counts.size == assembly.order.size
  claim are_sound(result, assembly, @dock.packing_list)
  claim @gave_out(result, old self)
  claim every line, count in counts { pieces_for(result, line) == count }

  var completions = List<Completion>()
  lines = dearest_first(assembly.order)
  for done, line in lines {
    invariant every at, count in counts {
      pieces_for(completions, at) == if lines[..done].has(at) { count } else { 0 }
    }

    completions.append(@start_line(assembly, line, counts[line]))
  }

  @supply_all(assembly, edit completions, :anywhere)
  completions
}

// Starts `count` pieces for one line of the order.
fn Spares.start_line(edit self, assembly: Assembly, line: Size, count: Amount) -> List<Completion> {
  proved require @aboard.cartons == assembly.cartons
  claim are_sound(result, assembly, @dock.packing_list)
  claim @gave_out(result, old self)
  claim every at: Size {
    pieces_for(result, at) == if at == line { count } else { 0 }
  }

  needs = assembly.order[line].product.needs()
  prove every kind: Kind {
    amount_of(needs, kind) == needed(assembly.order[line].product, kind)
  }

  var completions = List<Completion>(), left = count
  while left > 0 {
    invariant every at: Size {
      pieces_for(completions, at) == if at == line { count - left } else { 0 }
    }

    completion = @start(line, needs, left)
    left -= completion.count
    completions.push(completion)
  }

  completions
}

// How far along one piece is in a container. Cartons with a finish come first, since it's easier to
// carry hardware to the panels than the other way around.
fn Spares.progress(self, container: Str, needs: [Need]) -> (Int, Int) {
  var finished = 0, all = 0
  for need in needs {
    present = min(@aboard.count(container, need.kind), need.count)
    all += present
    if not need.kind.finish.is_empty() { finished += present }
  }

  (finished, all)
}

// Starts up to `most` pieces that all lack the same cartons, where they're furthest along.
fn Spares.start(edit self, line: Size, needs: [Need], most: Int) -> Completion {
  proved require most > 0
  claim @is_from(old @aboard.cartons, old @dock.packing_list)
  claim result.line == line and 1 <= result.count <= most
  claim every missing in result.missing { missing.spares.size == 0 }
  claim every kind: Kind {
    present_of(@aboard.cartons, result.present, result.container, kind)
        + missing_of(result.missing, kind)
      == result.count * amount_of(needs, kind)
  }

  claim every barcode: Text {
    @stock(barcode) + times_used(result, @aboard.cartons, barcode) == (old self).stock(barcode)
  }

  furthest = @containers.max_by(container => @progress(container, needs))
  if furthest is not some(container) or @progress(container, needs) == (0, 0) {
    missing = all_missing(needs, most)
    return Completion { line, count: most, container: none, present: [], missing }
  }

  var count = most
  for need in needs {
    there = @aboard.count(container, need.kind)
    if there > 0 { count = min(count, max(there / need.count, 1)) }
  }

  @start_in(container, line, needs, count)
}

fn all_missing(needs: [Need], count: Int) -> List<Missing> {
  claim every kind: Kind { missing_of(result, kind) == count * amount_of(needs, kind) }
  claim every barcode: Text { times_fetched(result, barcode) == 0 }

  var missing = List<Missing>()
  for done, need in needs {
    invariant every kind: Kind {
      missing_of(missing, kind) == count * amount_of(needs[..done], kind)
    }

    missing.push(Missing { kind: need.kind, count: need.count * count })
  }

  missing
}
