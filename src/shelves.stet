// Cartons that are free to be used, sorted by container and kind.
import ./allocation { Pile }
import ./furniture { Carton, Kind }

// Each list has positions in the list of loaded cartons, with the next to be taken last.
pub type Shelves { by_container: Map<Text, Map<Kind, List<Size>>> }

// Shelves the `free` cartons, apart from any whose kind isn't known. Those that are in the
// container that the packing list gave them are taken first, so that a misloaded one is what's left
// over.
pub fn Shelves.new(cartons: [Carton], free: [Size]) -> Shelves {
  var by_container = Map<Text, Map<Kind, List<Size>>>()
  for at in free.sorted_by(at => (cartons[at].is_where_listed(), -at)) {
    listing = cartons[at].listing else continue
    by_container
      .get_or_insert(cartons[at].container, Map())
      .get_or_insert(listing.kind, [])
      .push(at)
  }

  Shelves { by_container }
}

pub fn Shelves.containers(self) -> List<Text> { @by_container.keys().sorted() }

pub fn Shelves.pile(self, container: Str) -> Pile {
  var pile = Pile()
  for kind, shelf in @by_container[container] { pile[kind] = shelf.size }
  pile
}

pub fn Shelves.count(self, container: Str, kind: Kind) -> Int {
  if @by_container[container].get(kind) is some(shelf) { shelf.size } else { 0 }
}

// Takes `count` cartons, or as many as there are.
pub fn Shelves.take_up_to(edit self, container: Str, kind: Kind, count: Int) -> List<Size> {
  edit shelf = @by_container[container].get(kind) else return []
  shelf.split_off(max(shelf.size - count, 0)).reversed()
}
