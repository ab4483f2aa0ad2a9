import ./samples

test "a carton is given once, whether or not it's asked for by its container" {
  listed = samples.cartons("C1/HW C2/HW C1/HW C2/HW C2/HW C1/HW C2/HEAD/oak")
  packing_list =
    Map.of(listed, carton => (carton.barcode, carton.listing else panic("it's listed")))
  hardware = Kind { code: "HW", finish: "" }
  var dock = Dock.new(listed[..1], packing_list, Set<Text>.of(["C1", "C2"]))
  expect dock.take_up_to(none, hardware, 1) == ["1"]
  expect dock.take_up_to("C2", hardware, 1) == ["3"]
  expect dock.pile("C2")[hardware] == 1 and dock.pile(none)[hardware] == 3
  expect dock.take_up_to(none, hardware, 9) == ["2", "4", "5"]
  expect dock.take_up_to("C2", hardware, 9).is_empty()
}
