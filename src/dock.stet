// The listed cartons that aren't loaded or damaged. They're asked for by the container that they're
// listed for, or by none if any will do, and come in the packing list's order.
import ./advice_rules { is_on_dock }
import ./allocation { Pile }
import ./furniture { Carton, Kind, PackingList }

// The queues have positions in `barcodes`. A carton may be in two queues, so one that's taken
// leaves none in its place.
pub type Dock {
  barcodes: List<Text?>,
  queues: Map<(Text?, Kind), Deque<Size>>,
  pub readonly cartons: ProofOnly<List<Carton>>,
  pub readonly packing_list: ProofOnly<PackingList>,
}
  claim every key, queue in @queues {
    every at in queue {
      is_taken_or_waiting(@barcodes, at, key.1, @cartons, @packing_list)
    }
  }

spec fn is_taken_or_waiting(
  barcodes: [Text?],
  at: Size,
  kind: Kind,
  cartons: [Carton],
  packing_list: PackingList,
) -> Bool {
  at < barcodes.size
    and if barcodes[at] is some(barcode) {
      is_on_dock(barcode, kind, cartons, packing_list)
    } else {
      true
    }
}

pub spec fn Dock.stock(self, barcode: Text) -> Int { @barcodes.count(other => other == barcode) }

// Only these `containers` can be asked for by name. Each costs time, as its cartons queue twice.
pub fn Dock.new(cartons: [Carton], packing_list: PackingList, containers: Set<Text>) -> Dock {
  claim result.cartons == cartons and identical(result.packing_list, packing_list)
  claim every barcode: Text {
    result.stock(barcode) <= if cartons.any(carton => carton.barcode == barcode) { 0 } else { 1 }
  }

  var loaded = Set<Text>(), barcodes = List<Text?>(), queues = Map<(Text?, Kind), Deque<Size>>()
  for carton in cartons { _ = loaded.add(carton.barcode) }
  prove every carton in cartons { loaded.has(carton.barcode) }
  for barcode, listing in packing_list {
    invariant every key, queue in queues {
      every at in queue {
        is_taken_or_waiting(barcodes, at, key.1, cartons, packing_list)
      }
    }

    invariant every other: Text {
      barcodes.count(it => it == other) <= if loaded.has(other) or _rest.has(other) { 0 } else { 1 }
    }

    if listing.is_damaged or loaded.has(barcode) { continue }
    queues.get_or_insert((none, listing.kind), Deque()).push_back(barcodes.size)
    if containers.has(listing.container) {
      queues.get_or_insert((listing.container, listing.kind), Deque()).push_back(barcodes.size)
    }

    barcodes.push(barcode)
  }

  Dock { barcodes, queues, cartons: proof_only(cartons), packing_list: proof_only(packing_list) }
}

pub fn Dock.pile(self, listed_for: Text?) -> Pile {
  var pile = Pile()
  for (container, kind), queue in @queues {
    if container == listed_for { pile[kind] = queue.count(at => @barcodes[at] is not none) }
  }

  pile
}

// Takes `count` cartons, or as many as there are.
pub fn Dock.take_up_to(edit self, listed_for: Text?, kind: Kind, count: Int) -> List<Text> {
  claim @cartons == old @cartons and identical(@packing_list, old @packing_list)
  claim result.size <= max(count, 0)
  claim every barcode in result { is_on_dock(barcode, kind, @cartons, @packing_list) }
  claim every barcode: Text {
    @stock(barcode) + result.count_of(barcode) == (old self).stock(barcode)
  }

  var taken = List<Text>()
  edit queue = @queues.get((listed_for, kind)) else return []
  while taken.size < count and queue.pop_front() is some(at) {
    if @barcodes[at].take() is some(barcode) { taken.push(barcode) }
  }

  taken
}
