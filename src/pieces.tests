import random
import ./furniture { Carton, OrderLine, Price }
import ./samples { assembled, cartons, line }

test "cartons in different containers or finishes make no piece" {
  loaded = each("C1/HEAD/oak C1/RAILS/oak C2/HW", "C1/HEAD/oak C1/RAILS/ash C1/HW")
  assembly = assembled([line("bed", "oak", 1, 200), line("bed", "ash", 1, 200)], cartons(loaded))
  expect assembly.pieces.is_empty() and assembly.stranded() == [0, 1, 2]
}

test "scarce hardware goes where it's worth the most" {
  loaded = cartons("C1/DOORS/oak C1/HEAD/oak C1/RAILS/oak C1/HEAD/oak C1/RAILS/oak C1/HW C1/HW")
  expect assembled([line("bed", "oak", 2, 200), line("wardrobe", "oak", 1, 399)], loaded).shipped
    == [2, 0]
  expect assembled([line("bed", "oak", 2, 200), line("wardrobe", "oak", 1, 401)], loaded).shipped
    == [0, 1]
}

test "a line is filled from the container whose cartons nothing else can use" {
  loaded = cartons("C1/DOORS/oak C1/DOORS/ash C1/HW C1/HW C2/DOORS/oak C2/HW C2/HW")
  expect assembled(
    [line("wardrobe", "oak", 1, 500), line("wardrobe", "ash", 1, 400)],
    loaded,
  ).shipped == [1, 1]
}

test "a free piece isn't given up for nothing, but no number of them outweighs a cent" {
  loaded = cartons("C1/DOORS/oak C1/DOORS/ash C1/HW C1/HW C2/DOORS/oak C2/HW C2/HW")
  order = [line("wardrobe", "oak", 1, Price(each(0, 500))), line("wardrobe", "ash", 1, 0)]
  expect assembled(order, loaded).shipped == [1, 1]

  scarce = cartons("C1/DOORS/oak C1/HEAD/oak C1/RAILS/oak C1/HEAD/oak C1/RAILS/oak C1/HW C1/HW")
  expect assembled([line("bed", "oak", 2, 0), line("wardrobe", "oak", 1, 0.01)], scarce).shipped
    == [0, 1]
}

test "a piece beyond the order is extra, and never takes cartons from an ordered one, even a free one" {
  loaded = cartons("C1/DOORS/ash C1/RAILS/oak C1/HEAD/oak C1/HW C1/HW C2/DOORS/ash C2/HW C2/HW")
  assembly = assembled([line("bed", "oak", 1, 0)], loaded)
  expect assembly.pieces.map(
    piece => "{piece.container} {piece.product.model} {piece.line is none}"
  ) == ["C1 bed false", "C2 wardrobe true"]
  expect assembly.stranded() == [0, 4]
}

test "the carton that's left over is the misloaded one" {
  var loaded = cartons("C2/DOORS/oak C1/DOORS/oak C1/HW C1/HW")
  loaded[0].container = "C1"
  expect assembled([line("wardrobe", "oak", 2, 500)], loaded).stranded() == [0]
}

test "a carton that isn't on the packing list completes nothing" {
  var loaded = cartons("C1/DOORS/oak C1/HW C1/HW")
  loaded[2].listing = none
  expect assembled([line("wardrobe", "oak", 1, 500)], loaded).stranded() == [0, 1, 2]
}

// The model writes each carton as "C1/HEAD/oak", and has its own copy of the catalog.
fn word_for(carton: Carton) -> Text {
  listing = carton.listing else panic("the samples are all listed")
  "{carton.container}/{listing.kind.code}/{listing.kind.finish}"
}

// The cartons that are left after making one piece, or none if it can't be made.
fn without_piece(words: [Text], model: Str, finish: Str, container: Str) -> List<Text>? {
  recipe = match model {
    "bed" => "HEAD/{finish} RAILS/{finish} HW/"
    "daybed" => "RAILS/{finish} RAILS/{finish} HW/"
    else => "DOORS/{finish} HW/ HW/"
  }

  var left = copy words
  for word in recipe.words() { _ = left.remove(try left.find("{container}/{word}")) }
  left
}

// Tries every place for the next piece of the first line, and also giving that line no more.
fn best_value(order: [OrderLine], made: Int, words: [Text]) -> Int {
  first = order.first() else return 0
  var best = best_value(order[1..], 0, words)
  if made == first.quantity { return best }
  for container in ["C1", "C2"] {
    left = without_piece(words, first.product.model, first.product.finish, container) else continue
    best = max(best, first.price.units + best_value(order, made + 1, left))
  }

  best
}

test "the value is the best there is, and no piece can be made from what's stranded" {
  for seed in 0..400 {
    var rng = random.new(u64(seed))
    order = samples.random_order(edit rng)
    loaded = samples.random_cartons(edit rng, 40)
    assembly = assembled(order, loaded)
    value =
      assembly.pieces.sum(piece => if piece.line is some(at) { order[at].price.units } else { 0 })
    expect value == best_value(order, 0, loaded.map(word_for))

    stranded = assembly.stranded().map(at => word_for(loaded[at]))
    for model in ["bed", "daybed", "wardrobe"] {
      for (finish, container) in [("oak", "C1"), ("oak", "C2"), ("ash", "C1"), ("ash", "C2")] {
        expect without_piece(stranded, model, finish, container) is none
      }
    }
  }
}
