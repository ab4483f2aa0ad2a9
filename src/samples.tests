// Furniture for the tests.
import ./furniture { Carton, Catalog, Count, Kind, Listing, OrderLine, Part, Price, Product }

// All the models share hardware packs, and the two beds share rails too.
pub fn catalog() -> Catalog {
  var models = Catalog()
  models["bed"] = [part("HEAD"), part("RAILS"), part("HW")]
  models["daybed"] = [part("RAILS", 2), part("HW")]
  models["wardrobe"] = [part("DOORS"), part("HW", 2)]
  models
}

fn part(code: Str, count: Count = 1) -> Part { Part { code, count, has_finish: code != "HW" } }

pub fn product(model: Str, finish: Str) -> Product {
  models = catalog()
  Product { model, finish, parts: models[model] }
}

pub fn line(model: Str, finish: Str, quantity: Count, price: Price) -> OrderLine {
  OrderLine { product: product(model, finish), quantity, price }
}

// Reads cartons such as "C1/HEAD/oak C1/HW", and gives them the barcodes 0, 1 and so on.
pub fn cartons(words: Str) -> List<Carton> {
  var found = List<Carton>()
  for word in words.words() {
    fields = word.split('/').list()
    kind = Kind { code: fields[1], finish: fields.get(2) else "" }
    listing = Listing { kind, container: fields[0] }
    found.push(Carton { barcode: "{found.size}", container: fields[0], listing })
  }

  found
}
