// The listed cartons that aren't loaded. They're asked for by the container that they're listed
// for, or by none if any will do, and come in the packing list's order.
import ./advice { is_on_dock }
import ./allocation { Pile }
import ./furniture { Carton, Kind, PackingList }

// Each barcode is in two queues. Taking it from one leaves it in the other, but no longer `free`.
pub type Dock {
  queues: Map<(Text?, Kind), Deque<Text>>,
  free: Set<Text>,
  pub readonly cartons: ProofOnly<List<Carton>>,
  pub readonly packing_list: ProofOnly<PackingList>,
}
  claim every key, queue in @queues {
    every barcode in queue { is_on_dock(barcode, key.1, @cartons, @packing_list) }
  }

pub spec fn Dock.stock(self, barcode: Text) -> Int {
  if @free.has(barcode) { 1 } else { 0 }
}

pub fn Dock.new(cartons: [Carton], packing_list: PackingList) -> Dock {
  claim result.cartons == cartons and identical(result.packing_list, packing_list)
  claim every carton in cartons { result.stock(carton.barcode) == 0 }

  var loaded = Set<Text>(), free = Set<Text>(), queues = Map<(Text?, Kind), Deque<Text>>()
  for carton in cartons { _ = loaded.add(carton.barcode) }
  prove every carton in cartons { loaded.has(carton.barcode) }
  for barcode, listing in packing_list {
    invariant every key, queue in queues {
      every other in queue { is_on_dock(other, key.1, cartons, packing_list) }
    }

    invariant every other in free { not loaded.has(other) }

    if loaded.has(barcode) { continue }
    _ = free.add(barcode)
    queues.get_or_insert((none, listing.kind), Deque()).push_back(barcode)
    queues.get_or_insert((listing.container, listing.kind), Deque()).push_back(barcode)
  }

  Dock { queues, free, cartons: proof_only(cartons), packing_list: proof_only(packing_list) }
}

pub fn Dock.pile(self, listed_for: Text?) -> Pile {
  var pile = Pile()
  for (container, kind), queue in @queues {
    if container == listed_for { pile[kind] = queue.count(barcode => @free.has(barcode)) }
  }

  pile
}

// Takes `count` cartons, or as many as there are.
pub fn Dock.take_up_to(edit self, listed_for: Text?, kind: Kind, count: Int) -> List<Text> {
  claim @cartons == old @cartons and identical(@packing_list, old @packing_list)
  claim result.size <= max(count, 0)
  claim every barcode in result { is_on_dock(barcode, kind, @cartons, @packing_list) }
  claim every barcode: Text {
    @stock(barcode) + result.count_of(barcode) == (old self).stock(barcode)
  }

  var taken = List<Text>()
  edit queue = @queues.get((listed_for, kind)) else return []
  while taken.size < count and queue.pop_front() is some(barcode) {
    if @free.swap_remove(barcode) { taken.push(barcode) }
  }

  taken
}
