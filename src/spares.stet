// Hands out spare cartons. Whatever is handed out leaves the stock, so none is given twice.
part of top_up

// The cartons that no ordered piece has, and that no completion has been given yet. Loaded ones
// are only fetched from `containers`.
type Spares { aboard: Shelves, containers: List<Text>, dock: Dock }
  claim @dock.cartons == @aboard.cartons

// How many of the spares have this barcode.
spec fn Spares.stock(self, barcode: Text) -> Int { @aboard.stock(barcode) + @dock.stock(barcode) }

spec fn Spares.is_from(self, cartons: [Carton], packing_list: PackingList) -> Bool {
  @aboard.cartons == cartons and identical(@dock.packing_list, packing_list)
}

// Every carton that the completions use has been taken from the spares that there were `before`.
spec fn Spares.gave_out(self, completions: [Completion], before: Spares) -> Bool {
  @is_from(before.aboard.cartons, before.dock.packing_list) and every barcode: Text {
    @stock(barcode) + times_advised(completions, @aboard.cartons, barcode) <= before.stock(barcode)
  }
}

spec fn are_sound(
  completions: [Completion],
  assembly: Assembly,
  packing_list: PackingList,
) -> Bool {
  every completion in completions {
    makes_whole_pieces(completion, assembly)
      and has_real_spares(completion, assembly.cartons, packing_list)
  }
}

// These are the shipment's spares, with no carton twice, and none that's in an ordered piece.
spec fn Spares.is_fresh(self, assembly: Assembly, packing_list: PackingList) -> Bool {
  @is_from(assembly.cartons, packing_list) and every barcode: Text {
    if assembly.cartons.count(carton => carton.barcode == barcode) <= 1 {
      @stock(barcode) + times_shipped(assembly, barcode) <= 1
    }
  }
}

// Any container may give up a carton, and those on the dock are alike wherever they're listed.
fn Spares.anywhere(assembly: Assembly, packing_list: PackingList) -> Spares {
  claim result.is_fresh(assembly, packing_list)

  aboard = Shelves.new(assembly.cartons, not_shipped(assembly))
  dock = Dock.new(assembly.cartons, packing_list, Set())
  Spares { aboard, containers: aboard.containers(), dock }
}

// Only an `open` container may give up a carton, and each can ask for those that are listed for it.
fn Spares.within(open: Set<Text>, assembly: Assembly, packing_list: PackingList) -> Spares {
  claim result.is_fresh(assembly, packing_list)

  aboard = Shelves.new(assembly.cartons, not_shipped(assembly))
  dock = Dock.new(assembly.cartons, packing_list, open)
  Spares { aboard, containers: aboard.containers().filter(name => open.has(name)), dock }
}

// The loaded cartons that no ordered piece has.
fn not_shipped(assembly: Assembly) -> List<Size> {
  claim every barcode: Text {
    times_in(assembly.cartons, result, barcode) + times_shipped(assembly, barcode)
      == assembly.cartons.count(carton => carton.barcode == barcode)
  }

  var free = List<Size>()
  for at in 0..assembly.cartons.size {
    invariant every barcode: Text {
      times_in(assembly.cartons, free, barcode) + range_list(0, at)
          .count(i => assembly.cartons[i].barcode == barcode and is_shipped(assembly, i))
        == assembly.cartons[..at].count(carton => carton.barcode == barcode)
    }

    if assembly.piece_with(at)?.line is none { free.push(at) }
  }

  free
}

fn Spares.pile(self) -> Pile {
  var pile = @dock.pile(none)
  for container in @containers {
    for kind, count in @aboard.pile(container) { pile.get_or_insert(kind, 0) += count }
  }

  pile
}

fn Spares.holds(self, rooms: Map<Text, Amount>) -> List<Hold> {
  rooms.map((name, room) => Hold { room, aboard: @aboard.pile(name), listed: @dock.pile(name) })
}

// Plans `counts[line]` pieces for each line. Every piece takes what's in its own container before
// any fetches from another, so that no carton is moved out of a place where it's needed.
fn Spares.complete(edit self, assembly: Assembly, counts: [Amount]) -> List<Completion> {
  proved require @aboard.cartons == assembly.cartons and counts.size == assembly.order.size
  claim are_sound(result, assembly, @dock.packing_list)
  claim @gave_out(result, old self)
  claim every line, count in counts { pieces_for(result, line) == count }

  var completions = List<Completion>()
  lines = dearest_first(assembly.order)
  for done, line in lines {
    invariant every at, count in counts {
      pieces_for(completions, at) == if lines[..done].has(at) { count } else { 0 }
    }

    completions.append(@start_line(assembly, line, counts[line]))
  }

  @supply_all(assembly, edit completions, :anywhere)
  completions
}

// Plans each group's pieces in its hold, which is a position in `names`. Every piece takes what's
// at hand before any fetches from elsewhere.
fn Spares.complete_groups(
  edit self,
  assembly: Assembly,
  groups: [Group],
  names: [Text],
) -> List<Completion> {
  proved require @aboard.cartons == assembly.cartons
  claim are_sound(result, assembly, @dock.packing_list)
  claim @gave_out(result, old self)

  var completions = List<Completion>()
  for group in groups {
    needs = assembly.order[group.line].product.needs()
    completions.push(@start_in(names[group.hold], group.line, needs, group.count))
  }

  @supply_all(assembly, edit completions, :at_hand)
  @supply_all(assembly, edit completions, :anywhere)
  completions
}

// Starts `count` pieces for one line of the order.
fn Spares.start_line(edit self, assembly: Assembly, line: Size, count: Amount) -> List<Completion> {
  proved require @aboard.cartons == assembly.cartons
  claim are_sound(result, assembly, @dock.packing_list)
  claim @gave_out(result, old self)
  claim every at: Size {
    pieces_for(result, at) == if at == line { count } else { 0 }
  }

  needs = assembly.order[line].product.needs()
  prove every kind: Kind {
    amount_of(needs, kind) == needed(assembly.order[line].product, kind)
  }

  var completions = List<Completion>(), left = count
  while left > 0 {
    invariant every at: Size {
      pieces_for(completions, at) == if at == line { count - left } else { 0 }
    }

    completion = @start(line, needs, left)
    left -= completion.count
    completions.push(completion)
  }

  completions
}

type Reach = at_hand | anywhere

fn Spares.supply_all(
  edit self,
  assembly: Assembly,
  edit completions: List<Completion>,
  reach: Reach,
) {
  proved require @aboard.cartons == assembly.cartons
  proved require are_sound(completions, assembly, @dock.packing_list)
  claim @is_from(assembly.cartons, old @dock.packing_list)
  claim are_sound(completions, assembly, @dock.packing_list)
  claim every line: Int {
    pieces_for(completions, line) == pieces_for(old completions, line)
  }

  claim every barcode: Text {
    @stock(barcode) + times_advised(completions, assembly.cartons, barcode)
      <= (old self).stock(barcode) + times_advised(old completions, assembly.cartons, barcode)
  }

  for at in 0..completions.size { @supply(assembly, edit completions[at], reach) }
}

// Finds the spares for what a completion still lacks.
fn Spares.supply(edit self, assembly: Assembly, edit completion: Completion, reach: Reach) {
  proved require @aboard.cartons == assembly.cartons
  proved require has_real_spares(completion, assembly.cartons, @dock.packing_list)
  claim @is_from(assembly.cartons, old @dock.packing_list)
  claim completion.line == old completion.line and completion.count == old completion.count
  claim if makes_whole_pieces(old completion, assembly) { makes_whole_pieces(completion, assembly) }
  claim has_real_spares(completion, assembly.cartons, @dock.packing_list)
  claim every barcode: Text {
    @stock(barcode) + times_used(completion, assembly.cartons, barcode)
      <= (old self).stock(barcode) + times_used(old completion, assembly.cartons, barcode)
  }

  for at in 0..completion.missing.size {
    edit missing = completion.missing[at]
    count = missing.count - missing.spares.size
    missing.spares.append(match reach {
      :at_hand => @fetch_from_dock(completion.container, missing.kind, count)
      :anywhere => @fetch(assembly, missing.kind, count)
    })
  }
}

spec fn amount_of(needs: [Need], kind: Kind) -> Int {
  needs.sum(need => if need.kind == kind { need.count } else { 0 })
}

// How far along one piece is in a container. Cartons with a finish come first, since it's easier to
// carry hardware to the panels than the other way around.
fn Spares.progress(self, container: Str, needs: [Need]) -> (Int, Int) {
  var finished = 0, all = 0
  for need in needs {
    present = min(@aboard.count(container, need.kind), need.count)
    all += present
    if not need.kind.finish.is_empty() { finished += present }
  }

  (finished, all)
}

// Starts up to `most` pieces that all lack the same cartons, where they're furthest along.
fn Spares.start(edit self, line: Size, needs: [Need], most: Int) -> Completion {
  proved require most > 0
  claim @is_from(old @aboard.cartons, old @dock.packing_list)
  claim result.line == line and 1 <= result.count <= most
  claim every missing in result.missing { missing.spares.size == 0 }
  claim every kind: Kind {
    present_of(@aboard.cartons, result.present, result.container, kind)
        + missing_of(result.missing, kind)
      == result.count * amount_of(needs, kind)
  }

  claim every barcode: Text {
    @stock(barcode) + times_used(result, @aboard.cartons, barcode) == (old self).stock(barcode)
  }

  furthest = @containers.max_by(container => @progress(container, needs))
  if furthest is not some(container) or @progress(container, needs) == (0, 0) {
    missing = all_missing(needs, most)
    return Completion { line, count: most, container: none, present: [], missing }
  }

  var count = most
  for need in needs {
    there = @aboard.count(container, need.kind)
    if there > 0 { count = min(count, max(there / need.count, 1)) }
  }

  @start_in(container, line, needs, count)
}

// Starts `count` pieces with the cartons that are aboard the container.
fn Spares.start_in(
  edit self,
  container: Text,
  line: Size,
  needs: [Need],
  count: Count,
) -> Completion {
  claim @is_from(old @aboard.cartons, old @dock.packing_list)
  claim result.line == line and result.count == count
  claim every missing in result.missing { missing.spares.size == 0 }
  claim every kind: Kind {
    present_of(@aboard.cartons, result.present, result.container, kind)
        + missing_of(result.missing, kind)
      == count * amount_of(needs, kind)
  }

  claim every barcode: Text {
    @stock(barcode) + times_used(result, @aboard.cartons, barcode) == (old self).stock(barcode)
  }

  var present = List<Size>(), lacking = List<Missing>()
  for done, need in needs {
    invariant every kind: Kind {
      present_of(@aboard.cartons, present, container, kind) + missing_of(lacking, kind)
        == count * amount_of(needs[..done], kind)
    }

    taken = @aboard.take_up_to(container, need.kind, need.count * count)
    if taken.size < need.count * count {
      lacking.push(Missing { kind: need.kind, count: need.count * count - taken.size })
    }

    present.append(taken)
  }

  Completion { line, count, container, present, missing: lacking }
}

fn all_missing(needs: [Need], count: Int) -> List<Missing> {
  claim every kind: Kind { missing_of(result, kind) == count * amount_of(needs, kind) }
  claim every barcode: Text { times_fetched(result, barcode) == 0 }

  var missing = List<Missing>()
  for done, need in needs {
    invariant every kind: Kind {
      missing_of(missing, kind) == count * amount_of(needs[..done], kind)
    }

    missing.push(Missing { kind: need.kind, count: need.count * count })
  }

  missing
}

// Takes up to `count` cartons, and only unloads a container when there are no others.
fn Spares.fetch(edit self, assembly: Assembly, kind: Kind, count: Int) -> List<Spare> {
  proved require @aboard.cartons == assembly.cartons
  claim @is_from(assembly.cartons, old @dock.packing_list)
  claim result.size <= max(count, 0)
  claim every spare in result {
    can_be_fetched(spare, kind, assembly.cartons, @dock.packing_list)
  }

  claim every barcode: Text {
    @stock(barcode) + result.count(spare => spare.barcode == barcode) == (old self).stock(barcode)
  }

  var found = @fetch_from_dock(none, kind, count)
  for container in @containers {
    taken = @aboard.take_up_to(container, kind, count - found.size)
    found.append(taken.map(at => Spare { barcode: assembly.cartons[at].barcode, container }))
  }

  found
}

fn Spares.fetch_from_dock(edit self, listed_for: Text?, kind: Kind, count: Int) -> List<Spare> {
  claim @is_from(old @aboard.cartons, old @dock.packing_list)
  claim result.size <= max(count, 0)
  claim every spare in result {
    can_be_fetched(spare, kind, @aboard.cartons, @dock.packing_list)
  }

  claim every barcode: Text {
    @stock(barcode) + result.count(spare => spare.barcode == barcode) == (old self).stock(barcode)
  }

  @dock.take_up_to(listed_for, kind, count).map(barcode => Spare { barcode, container: none })
}
