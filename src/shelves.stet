// Cartons that are free to be used, sorted by container and kind.
import ./allocation { Pile }
import ./furniture { Carton, Kind }
import ./names

// Each list has positions in `cartons`, with the next to be taken last.
pub type Shelves {
  by_container: Map<Text, Map<Kind, List<Size>>>,
  pub readonly cartons: ProofOnly<List<Carton>>,
}
  claim every container, by_kind in @by_container {
    every kind, shelf in by_kind {
      every at in shelf { belongs(@cartons, at, container, kind) }
    }
  }

pub spec fn belongs(cartons: [Carton], at: Size, container: Text, kind: Kind) -> Bool {
  at < cartons.size
    and cartons[at].container == container
    and cartons[at].listing?.kind == kind
    and not cartons[at].is_damaged()
}

// How many of the `chosen` cartons have this barcode.
pub spec fn times_in(cartons: [Carton], chosen: [Size], barcode: Text) -> Int {
  chosen.count(at => at < cartons.size and cartons[at].barcode == barcode)
}

spec fn stock_in(cartons: [Carton], by_kind: Map<Kind, List<Size>>, barcode: Text) -> Int {
  claim result >= 0

  by_kind.values().sum(shelf => times_in(cartons, shelf, barcode))
}

// How many of the shelved cartons have this barcode.
pub spec fn Shelves.stock(self, barcode: Text) -> Int {
  claim result >= 0

  @by_container.values().sum(by_kind => stock_in(@cartons, by_kind, barcode))
}

// Shelves the `free` cartons, apart from any that are unknown or damaged. Those that are in the
// container that the packing list gave them are taken first, so that a misloaded one is what's left
// over.
pub fn Shelves.new(cartons: [Carton], free: [Size]) -> Shelves {
  claim result.cartons == cartons
  claim every barcode: Text { result.stock(barcode) <= times_in(cartons, free, barcode) }

  var shelves = Shelves { by_container: Map(), cartons: proof_only(cartons) }
  by_name = free.sorted_by(at => cartons[at].sort_key())
  sorted = by_name.reversed().sorted_by(at => cartons[at].is_where_listed())
  for done, at in sorted {
    invariant every barcode: Text {
      shelves.stock(barcode) <= times_in(cartons, sorted[..done], barcode)
    }

    listing = cartons[at].listing else continue
    if listing.is_damaged { continue }
    shelves.put(cartons[at].container, listing.kind, at)
  }

  shelves
}

fn Shelves.put(edit self, container: Str, kind: Kind, at: Size) {
  proved require belongs(@cartons, at, container, kind)
  claim @cartons == old @cartons
  claim every barcode: Text {
    @stock(barcode) == (old self).stock(barcode) + times_in(@cartons, [at], barcode)
  }

  edit by_kind = @by_container.get_or_insert(container, Map())
  spec before = by_kind
  edit shelf = by_kind.get_or_insert(kind, [])
  spec earlier = shelf
  shelf.push(at)
  prove every barcode: Text {
    times_in(@cartons, shelf, barcode)
      == times_in(@cartons, earlier, barcode) + times_in(@cartons, [at], barcode)
  }

  prove every barcode: Text {
    stock_in(@cartons, by_kind, barcode)
      == stock_in(@cartons, before, barcode) + times_in(@cartons, [at], barcode)
  } by {
    cases before.has(kind)
  }
}

pub fn Shelves.containers(self) -> List<Text> {
  @by_container.keys().sorted_by(name => names.key(name))
}

pub fn Shelves.pile(self, container: Str) -> Pile {
  var pile = Pile()
  by_kind = @by_container.get(container) else return pile
  for kind, shelf in by_kind { pile[kind] = shelf.size }
  pile
}

pub fn Shelves.count(self, container: Str, kind: Kind) -> Int {
  if @by_container[container].get(kind) is some(shelf) { shelf.size } else { 0 }
}

// Takes `count` cartons, or as many as there are.
pub fn Shelves.take_up_to(edit self, container: Str, kind: Kind, count: Int) -> List<Size> {
  claim @cartons == old @cartons and result.size <= max(count, 0)
  claim every at in result { belongs(@cartons, at, container, kind) }
  claim every barcode: Text {
    @stock(barcode) + times_in(@cartons, result, barcode) == (old self).stock(barcode)
  }

  edit by_kind = @by_container.get(container) else return []
  spec before = by_kind
  edit shelf = by_kind.get(kind) else return []
  spec full = shelf
  taken = shelf.split_off(max(shelf.size - count, 0))
  prove every barcode: Text {
    times_in(@cartons, shelf, barcode) + times_in(@cartons, taken, barcode)
      == times_in(@cartons, full, barcode)
  }

  prove every barcode: Text {
    stock_in(@cartons, by_kind, barcode) + times_in(@cartons, taken, barcode)
      == stock_in(@cartons, before, barcode)
  }

  taken.reversed()
}
