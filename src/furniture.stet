// What's sold, and the cartons that it's packed in.
import ./names

pub type Count = Int where it >= 1

// In the order's currency, whichever that is.
pub type Money = Decimal(2)
pub type Price = Money where it >= 0

// Cartons of the same kind can stand in for each other. `finish` is blank if the carton has none,
// as a hardware pack doesn't.
pub data Kind { code: Text, finish: Text }

// One piece of a model takes `count` cartons with this code.
pub data Part { code: Text, count: Count, has_finish: Bool }

// Each model's parts, by its name. A model has at least one part, and no code twice.
pub type Catalog = Map<Text, List<Part>>

// A model in one finish.
pub data Product { model: Text, finish: Text, parts: List<Part> }

pub fn Product.kind_for(self, part: Part) -> Kind {
  claim result.code == part.code
  claim if part.has_finish { result.finish == @finish } else { result.finish == "" }

  Kind { code: part.code, finish: if part.has_finish { @finish } else { "" } }
}

pub data Need { kind: Kind, count: Count }

// The cartons that make one piece.
pub fn Product.needs(self) -> List<Need> {
  @parts.map(part => Need { kind: @kind_for(part), count: part.count })
}

// `price` is for one piece.
pub data OrderLine { product: Product, quantity: Count, price: Price }

// The positions of the order's lines, from the highest price down. Ties stay in the order's order.
pub fn dearest_first(order: [OrderLine]) -> List<Size> {
  List.filled_by(order.size, at => Size(at)).sorted_by(at => -order[at].price.units)
}

// What the packing list says about a carton. `container` is blank if none was chosen for it.
pub data Listing { kind: Kind, container: Text, is_damaged: Bool = false }

// The listings by barcode.
pub type PackingList = Map<Text, Listing>

// A carton that's in a container. It has no listing if its barcode isn't on the packing list.
pub data Carton { barcode: Text, container: Text, listing: Listing? }

pub fn Carton.is_of_kind(self, kind: Kind) -> Bool {
  @listing is some(listing) and listing.kind == kind
}

pub fn Carton.is_damaged(self) -> Bool { @listing is some(listing) and listing.is_damaged }

pub fn Carton.is_where_listed(self) -> Bool {
  @listing is some(listing) and listing.container == @container
}

// The order of the cartons decides between equally good choices, so it mustn't depend on how their
// names were typed.
pub fn Carton.sort_key(self) -> (Text, Text) { (names.key(@container), names.key(@barcode)) }
