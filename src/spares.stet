// Hands out spare cartons for both planners. Whatever is handed out leaves the stock, so none is
// given twice.
part of advice

// The cartons that no ordered piece has, and that no completion has been given yet. Loaded ones
// are only fetched from `containers`.
type Spares { aboard: Shelves, containers: List<Text>, dock: Dock }
  claim @dock.cartons == @aboard.cartons

// How many of the spares have this barcode.
spec fn Spares.stock(self, barcode: Text) -> Int { @aboard.stock(barcode) + @dock.stock(barcode) }

spec fn Spares.is_from(self, cartons: [Carton], packing_list: PackingList) -> Bool {
  @aboard.cartons == cartons and identical(@dock.packing_list, packing_list)
}

// Every carton that the completions use has been taken from the spares that there were `before`.
spec fn Spares.gave_out(self, completions: [Completion], before: Spares) -> Bool {
  @is_from(before.aboard.cartons, before.dock.packing_list) and every barcode: Text {
    @stock(barcode) + times_advised(completions, @aboard.cartons, barcode) <= before.stock(barcode)
  }
}

// These are the shipment's spares, with no carton twice, and none that's in an ordered piece.
spec fn Spares.is_fresh(self, assembly: Assembly, packing_list: PackingList) -> Bool {
  @is_from(assembly.cartons, packing_list) and every barcode: Text {
    if assembly.cartons.count(carton => carton.barcode == barcode) <= 1 {
      @stock(barcode) + times_shipped(assembly, barcode) <= 1
    }
  }
}

// Any container may give up a carton, and those on the dock are alike wherever they're listed.
fn Spares.anywhere(assembly: Assembly, packing_list: PackingList) -> Spares {
  claim result.is_fresh(assembly, packing_list)

  aboard = Shelves.new(assembly.cartons, not_shipped(assembly))
  dock = Dock.new(assembly.cartons, packing_list, Set())
  Spares { aboard, containers: aboard.containers(), dock }
}

// Only an `open` container may give up a carton, and each can ask for those that are listed for it.
fn Spares.within(open: Set<Text>, assembly: Assembly, packing_list: PackingList) -> Spares {
  claim result.is_fresh(assembly, packing_list)

  aboard = Shelves.new(assembly.cartons, not_shipped(assembly))
  dock = Dock.new(assembly.cartons, packing_list, open)
  Spares { aboard, containers: aboard.containers().filter(name => open.has(name)), dock }
}

// The loaded cartons that no ordered piece has.
fn not_shipped(assembly: Assembly) -> List<Size> {
  claim every barcode: Text {
    times_in(assembly.cartons, result, barcode) + times_shipped(assembly, barcode)
      == assembly.cartons.count(carton => carton.barcode == barcode)
  }

  var free = List<Size>()
  for at in 0..assembly.cartons.size {
    invariant every barcode: Text {
      times_in(assembly.cartons, free, barcode) + range_list(0, at)
          .count(i => assembly.cartons[i].barcode == barcode and is_shipped(assembly, i))
        == assembly.cartons[..at].count(carton => carton.barcode == barcode)
    }

    if assembly.piece_with(at)?.line is none { free.push(at) }
  }

  free
}

fn Spares.pile(self) -> Pile {
  var pile = @dock.pile(none)
  for container in @containers {
    for kind, count in @aboard.pile(container) { pile.get_or_insert(kind, 0) += count }
  }

  pile
}

type Reach = at_hand | anywhere

fn Spares.supply_all(
  edit self,
  assembly: Assembly,
  edit completions: List<Completion>,
  reach: Reach,
) {
  proved require @aboard.cartons == assembly.cartons
  proved require are_sound(completions, assembly, @dock.packing_list)
  claim @is_from(assembly.cartons, old @dock.packing_list)
  claim are_sound(completions, assembly, @dock.packing_list)
  claim every line: Int {
    pieces_for(completions, line) == pieces_for(old completions, line)
  }

  claim every barcode: Text {
    @stock(barcode) + times_advised(completions, assembly.cartons, barcode)
      <= (old self).stock(barcode) + times_advised(old completions, assembly.cartons, barcode)
  }

  for at in 0..completions.size { @supply(assembly, edit completions[at], reach) }
}

// Finds the spares for what a completion still lacks.
fn Spares.supply(edit self, assembly: Assembly, edit completion: Completion, reach: Reach) {
  proved require @aboard.cartons == assembly.cartons
  proved require has_real_spares(completion, assembly.cartons, @dock.packing_list)
  claim @is_from(assembly.cartons, old @dock.packing_list)
  claim completion.line == old completion.line and completion.count == old completion.count
  claim if makes_whole_pieces(old completion, assembly) { makes_whole_pieces(completion, assembly) }
  claim has_real_spares(completion, assembly.cartons, @dock.packing_list)
  claim every barcode: Text {
    @stock(barcode) + times_used(completion, assembly.cartons, barcode)
      <= (old self).stock(barcode) + times_used(old completion, assembly.cartons, barcode)
  }

  for at in 0..completion.missing.size {
    edit missing = completion.missing[at]
    count = missing.count - missing.spares.size
    missing.spares.append(match reach {
      :at_hand => @fetch_from_dock(completion.container, missing.kind, count)
      :anywhere => @fetch(assembly, missing.kind, count)
    })
  }
}

spec fn amount_of(needs: [Need], kind: Kind) -> Int {
  needs.sum(need => if need.kind == kind { need.count } else { 0 })
}

// Starts `count` pieces with the cartons that are aboard the container.
fn Spares.start_in(
  edit self,
  container: Text,
  line: Size,
  needs: [Need],
  count: Count,
) -> Completion {
  claim @is_from(old @aboard.cartons, old @dock.packing_list)
  claim result.line == line and result.count == count
  claim every missing in result.missing { missing.spares.size == 0 }
  claim every kind: Kind {
    present_of(@aboard.cartons, result.present, result.container, kind)
        + missing_of(result.missing, kind)
      == count * amount_of(needs, kind)
  }

  claim every barcode: Text {
    @stock(barcode) + times_used(result, @aboard.cartons, barcode) == (old self).stock(barcode)
  }

  var present = List<Size>(), lacking = List<Missing>()
  for done, need in needs {
    invariant every kind: Kind {
      present_of(@aboard.cartons, present, container, kind) + missing_of(lacking, kind)
        == count * amount_of(needs[..done], kind)
    }

    taken = @aboard.take_up_to(container, need.kind, need.count * count)
    if taken.size < need.count * count {
      lacking.push(Missing { kind: need.kind, count: need.count * count - taken.size })
    }

    present.append(taken)
  }

  Completion { line, count, container, present, missing: lacking }
}

// Takes up to `count` cartons, and only unloads a container when there are no others.
fn Spares.fetch(edit self, assembly: Assembly, kind: Kind, count: Int) -> List<Spare> {
  proved require @aboard.cartons == assembly.cartons
  claim @is_from(assembly.cartons, old @dock.packing_list)
  claim result.size <= max(count, 0)
  claim every spare in result {
    can_be_fetched(spare, kind, assembly.cartons, @dock.packing_list)
  }

  claim every barcode: Text {
    @stock(barcode) + result.count(spare => spare.barcode == barcode) == (old self).stock(barcode)
  }

  var found = @fetch_from_dock(none, kind, count)
  for container in @containers {
    taken = @aboard.take_up_to(container, kind, count - found.size)
    found.append(taken.map(at => Spare { barcode: assembly.cartons[at].barcode, container }))
  }

  found
}

fn Spares.fetch_from_dock(edit self, listed_for: Text?, kind: Kind, count: Int) -> List<Spare> {
  claim @is_from(old @aboard.cartons, old @dock.packing_list)
  claim result.size <= max(count, 0)
  claim every spare in result {
    can_be_fetched(spare, kind, @aboard.cartons, @dock.packing_list)
  }

  claim every barcode: Text {
    @stock(barcode) + result.count(spare => spare.barcode == barcode) == (old self).stock(barcode)
  }

  @dock.take_up_to(listed_for, kind, count).map(barcode => Spare { barcode, container: none })
}
