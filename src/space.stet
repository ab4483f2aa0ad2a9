// How large the containers and the cartons are, and which containers are sealed.
import ./furniture { Carton }
import ./knapsack { Amount }

// The files and the report have cubic metres, and the rest of the program counts their thousandths.
pub type CubicMetres = Decimal(3)
pub type Litres = Int where 1 <= it <= 1_000_000

pub data Container { capacity: Litres, is_sealed: Bool }

// `containers` is by name, in the file's order. `volumes` has one carton's, for each code in the
// catalog.
pub data Space { containers: Map<Text, Container>, volumes: Map<Text, Litres> }

// The litres that a carton with this code takes. An unknown one counts as the catalog's largest.
pub spec fn Space.litres_of(self, code: Text?) -> Int {
  claim result >= 0

  if code is some(known) and @volumes.get(known) is some(volume) { return volume }
  if @volumes.values().max() is some(largest) { largest } else { 0 }
}

pub spec fn Space.litres_aboard(self, cartons: [Carton], name: Text) -> Int {
  cartons.sum(carton => if carton.container == name {
    @litres_of(carton.listing?.kind.code)
  } else {
    0
  })
}

pub spec fn Space.is_open(self, name: Text) -> Bool { @containers.get(name)?.is_sealed == false }

// The litres aboard each container, which has to be one of `containers` if it holds a carton.
pub fn Space.loaded(self, cartons: [Carton]) -> Map<Text, Int> {
  claim every name, total in result { total == @litres_aboard(cartons, name) }

  largest = if @volumes.values().max() is some(volume) { Int(volume) } else { 0 }
  var litres = Map.of(@containers.keys(), name => (name, 0))
  for carton in cartons {
    known = if carton.listing is some(listing) { @volumes.get(listing.kind.code) } else { none }
    litres[carton.container] += if known is some(volume) { Int(volume) } else { largest }
  }

  litres
}

// The litres of room in each container that's open.
pub fn Space.rooms(self, cartons: [Carton]) -> Map<Text, Amount> {
  claim every name, room in result {
    @is_open(name) and room == max(@containers[name].capacity - @litres_aboard(cartons, name), 0)
  }

  loaded = @loaded(cartons)
  var rooms = Map<Text, Amount>()
  for name, container in @containers {
    if not container.is_sealed { rooms[name] = max(container.capacity - loaded[name], 0) }
  }

  rooms
}
