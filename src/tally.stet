// Adds up what the report says of the whole shipment, of each container and of the packing list.
import ./assembly { Assembly }
import ./damage { DamagedAboard }
import ./furniture { Kind, Listing, Money, PackingList, Product }
import ./shipment { Shipment }

// The first four count pieces. `stranded` counts cartons, and `damaged` says how many of those are
// damaged. `worth` is that of the complete pieces, and `full_worth` that of the whole order.
pub data Totals {
  ordered: Int,
  complete: Int,
  missing: Int,
  extra: Int,
  stranded: Int,
  damaged: Int,
  doubts: Int,
  worth: Money,
  full_worth: Money,
}

pub fn totals(shipment: Shipment, damaged: DamagedAboard) -> Totals {
  assembly = shipment.assembly
  var worth: Money = 0, full_worth: Money = 0
  for at, line in assembly.order {
    worth += line.price * assembly.shipped[at]
    full_worth += line.price * line.quantity
  }

  ordered = assembly.order.sum(line => Int(line.quantity))
  complete = assembly.shipped.sum()
  Totals {
    ordered,
    complete,
    missing: ordered - complete,
    extra: assembly.pieces.size - complete,
    stranded: assembly.stranded().size,
    damaged: damaged.values().sum(barcodes => barcodes.size),
    doubts: shipment.doubts.size,
    worth,
    full_worth,
  }
}

pub data PieceCounts { ordered: Int = 0, extra: Int = 0 }

// What one container holds. `stranded` has the barcodes of each kind, which is none if unknown.
pub data Contents {
  listed: Int = 0,
  loaded: Int = 0,
  pieces: Map<Product, PieceCounts> = Map(),
  stranded: Map<Kind?, List<Text>> = Map(),
}

// By the container's name. One that's on the packing list is there even if it's empty.
pub fn contents(assembly: Assembly, packing_list: PackingList) -> Map<Text, Contents> {
  var containers = Map<Text, Contents>()
  for _, listing in packing_list {
    if listing.container.is_empty() { continue }
    edit held = containers.get_or_insert(listing.container, Contents {})
    if not listing.is_damaged { held.listed += 1 }
  }

  for at, carton in assembly.cartons {
    edit held = containers.get_or_insert(carton.container, Contents {})
    held.loaded += 1
    if assembly.piece_of[at] is none {
      held.stranded.get_or_insert(carton.listing?.kind, []).push(carton.barcode)
    }
  }

  for piece in assembly.pieces {
    edit counts = containers[piece.container].pieces.get_or_insert(piece.product, PieceCounts {})
    if piece.line is none { counts.extra += 1 } else { counts.ordered += 1 }
  }

  containers
}

// A carton that isn't where the packing list says. It has no `listing` if its barcode is unknown,
// and no `now_in` if it isn't loaded.
pub data Difference { barcode: Str, listing: read Listing?, now_in: Str? }

// The unknown cartons come first, and then the sound listed ones, in the packing list's order.
pub fn differences(shipment: Shipment, packing_list: PackingList) -> List<Difference> {
  var found = List<Difference>()
  for carton in shipment.assembly.cartons {
    if carton.listing is none {
      found.push(Difference { barcode: carton.barcode, listing: none, now_in: carton.container })
    }
  }

  for barcode, listing in packing_list {
    if listing.is_damaged { continue }
    if shipment.positions.get(barcode) is some(container) {
      if listing.container.is_empty() or listing.container == container { continue }
      found.push(Difference { barcode, listing, now_in: container })
    } else {
      found.push(Difference { barcode, listing, now_in: none })
    }
  }

  found
}
