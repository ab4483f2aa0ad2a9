import sim
import tasks
import ./samples

const loaded = "C1/DOORS/oak C1/HW C1/HW C2/HW C1/DOORS/ash C1/HEAD/oak C1/DOORS/oak C1/HW C1/HW"

fn wardrobe(cartons: [Size], line: Size? = none) -> Piece {
  Piece { product: samples.product("wardrobe", "oak"), container: "C1", line, cartons }
}

// `add` refuses a piece by panicking, since only a bug could offer it a wrong one.
fn accepts(pieces: [Piece], damaged: [Size] = []) -> Bool {
  var cartons = samples.cartons(loaded)
  for at in damaged {
    if edit cartons[at].listing is some(listing) { listing.is_damaged = true }
  }

  tasks.isolated(() => {
    var assembly = Assembly.new(
      [samples.line("wardrobe", "oak", 1, 500), samples.line("wardrobe", "ash", 1, 500)],
      cartons,
    )
    for piece in pieces { assembly.add(piece) }
    true
  }) catch _ {
    false
  }
}

test "whole pieces are accepted" {
  expect accepts([wardrobe([0, 1, 2], 0), wardrobe([6, 7, 8])])
}

test "a piece is refused unless it's whole" {
  sim.allow_panics(6)
  expect not accepts([wardrobe([])])
  expect not accepts([wardrobe([0, 1])])        // One pack is missing.
  expect not accepts([wardrobe([0, 1, 3])])     // One pack is in another container.
  expect not accepts([wardrobe([4, 1, 2])])     // The doors are ash.
  expect not accepts([wardrobe([0, 1, 2, 5])])  // The headboard doesn't belong.
  expect not accepts([wardrobe([0, 1, 2, 7])])  // There's a pack too many.
}

test "a piece with a damaged carton is refused" {
  sim.allow_panics(1)
  expect not accepts([wardrobe([0, 1, 2])], damaged: [2])
  expect accepts([wardrobe([0, 1, 7])], damaged: [2])
}

test "a carton can't be used twice" {
  sim.allow_panics(2)
  expect not accepts([wardrobe([0, 1, 1])])
  expect not accepts([wardrobe([0, 1, 2]), wardrobe([6, 2, 7])])
}

test "a line takes only its own product, and only as many as were ordered" {
  sim.allow_panics(2)
  expect not accepts([wardrobe([0, 1, 2], 1)])
  expect not accepts([wardrobe([0, 1, 2], 0), wardrobe([6, 7, 8], 0)])
}
