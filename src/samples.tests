// Furniture for the tests.
import random
import ./allocation { Want }
import ./assembly { Assembly }
import ./furniture { Carton, Catalog, Count, Kind, Listing, OrderLine, Part, Price, Product }
import ./pieces
import ./search { Budget }

// All the models share hardware packs, and the two beds share rails too.
pub fn catalog() -> Catalog {
  var models = Catalog()
  models["bed"] = [part("HEAD"), part("RAILS"), part("HW")]
  models["daybed"] = [part("RAILS", 2), part("HW")]
  models["wardrobe"] = [part("DOORS"), part("HW", 2)]
  models
}

fn part(code: Str, count: Count = 1) -> Part { Part { code, count, has_finish: code != "HW" } }

pub fn product(model: Str, finish: Str) -> Product {
  models = catalog()
  Product { model, finish, parts: models[model] }
}

pub fn line(model: Str, finish: Str, quantity: Count, price: Price) -> OrderLine {
  OrderLine { product: product(model, finish), quantity, price }
}

// The whole order is wanted, and each piece is worth its price in cents.
pub fn wants(order: [OrderLine]) -> List<Want> {
  order.map(it => Want { product: it.product, value: it.price.units, limit: it.quantity })
}

// Reads cartons such as "C1/HEAD/oak C1/HW", and gives them the barcodes 0, 1 and so on.
pub fn cartons(words: Str) -> List<Carton> {
  var found = List<Carton>()
  for word in words.words() {
    fields = word.split('/').list()
    kind = Kind { code: fields[1], finish: fields.get(2) else "" }
    listing = Listing { kind, container: fields[0] }
    found.push(Carton { barcode: "{found.size}", container: fields[0], listing })
  }

  found
}

pub const plenty = Budget { steps: 1_000_000_000 }

pub fn assembled(order: [OrderLine], loaded: [Carton]) -> Assembly {
  var assembly = Assembly.new(order, loaded)
  expect pieces.assemble(edit assembly, catalog(), plenty)
  assembly
}

// A small, crowded shipment, in which most cartons could go to several pieces.
pub fn random_order(edit rng: random.Rng) -> List<OrderLine> {
  var order = List<OrderLine>()
  for _ in 0..rng.between(1, 4) {
    model = ["bed", "daybed", "wardrobe"][rng.below(3)]
    order.push(line(model, ["oak", "ash"][rng.below(2)], rng.between(1, 3), Price(rng.below(6))))
  }

  order
}

pub fn random_cartons(edit rng: random.Rng, most: Int) -> List<Carton> {
  var words = ""
  for _ in 0..rng.below(most + 1) {
    code = ["HEAD", "RAILS", "RAILS", "DOORS", "HW", "HW"][rng.below(6)]
    finish = if code == "HW" { "" } else { ["oak", "ash"][rng.below(2)] }
    words.add("C{rng.between(1, 2)}/{code}/{finish} ")
  }

  cartons(words)
}
