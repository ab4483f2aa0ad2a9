import random
import ./drawn
import ./inputs
import ./samples
import ./sheet { File }
import ./shipment
import ./typist

// Made of what a spreadsheet would run or change, of the marks that prevent it, and of gaps.
fn awkward_name(edit rng: random.Rng) -> Text {
  bits = [
    "0", "7", "8931234567890", "E5", "-", "+", "=", "@", "'", ",", ";", "\"", ".", "true", "ồ",
  ]
  gaps = [" ", "\t", "\n", "\u{a0}", "\u{200b}", "\u{feff}"]
  var name = ""
  for _ in 0..rng.between(1, 4) {
    if rng.chance(0.2) { name.add(gaps[rng.below(gaps.size)]) }
    name.add(bits[rng.below(bits.size)])
  }

  name
}

fn file(header: Str, cells: [Text]) -> File {
  row = cells.map(cell => "\"{cell.replace("\"", "\"\"")}\"").join(",")
  File { name: "f", text: "{header}\n{row}" }
}

test "whatever the names, the corrected list reads back as the packing list that it came from" {
  for seed in 0..4000 {
    var rng = random.new(seed)
    [barcode, code, finish, container] =
      List.filled_by(4, _ => awkward_name(edit rng)) else panic("there are four")
    var files = inputs.Files {
      catalog: file("model,carton,quantity,has_finish", ["Bed", code, "1", "yes"]),
      order: file("model,finish,quantity,price", ["Bed", finish, "1", "200"]),
      packing_list: file("barcode,carton,finish,container", [barcode, code, finish, container]),
      scans: [
        file("time,barcode,container,action", ["2027-01-07 08:00", barcode, container, "load"]),
      ],
    }

    first = inputs.read(files)
    files.packing_list.text = csv_text(shipment.work_out(first, samples.plenty).assembly)
    expect inputs.read(files) == first
  }
}

// A corrected list that's been made ready for reuse, by someone who also retypes its statuses.
fn without_unknown_cartons(list: Str, edit rng: random.Rng) -> Text {
  var lines = csv.rows(list, ',').filter(cells => cells[4] != "unknown")
  for edit cells in lines { cells[4] = typist.retyped(cells[4], edit rng) }
  lines.map(cells => cells.join(",")).join("\n")
}

test "a reused list says of each loaded carton what the packing list did, write-offs and all" {
  for seed in 0..500 {
    var files = drawn.yard(seed).with_damage(0.15, seed).files(), rng = random.new(seed)
    assembly = shipment.work_out(inputs.read(files), samples.plenty).assembly
    files.packing_list.text = without_unknown_cartons(csv_text(assembly), edit rng)
    reused = inputs.read(files).packing_list
    for carton in assembly.cartons {
      expect reused.get(carton.barcode)?.kind == carton.listing?.kind
      expect reused.get(carton.barcode)?.is_damaged == carton.listing?.is_damaged
    }
  }
}
