import ./samples

test "a carton with an unknown barcode or code counts as the catalog's largest" {
  open = Container { capacity: 1, is_sealed: false }
  var space = Space {
    containers: Map.of_pairs([("C3", open), ("C2", open), ("C1", open), ("C0", open)]),
    volumes: Map.of_pairs([("HW", 5), ("HEAD", 300), ("RAILS", 100)]),
  }

  cartons = samples.cartons("C1/RAILS/oak C1/HW C2/SAMPLES")
    + [Carton { barcode: "X", container: "C3", listing: none }]
  expect space.loaded(cartons).values() == [300, 300, 105, 0]

  space.volumes = Map()
  expect space.loaded(cartons).values() == [0, 0, 0, 0]
}
