// Shipments drawn at random, catalog and all. They reach the program as CSV, and share none of its
// types or helpers.
import random
import ./corrected_list
import ./inputs
import ./printout { Printout }
import ./report
import ./samples
import ./search { Budget }
import ./sheet { File }
import ./shipment

pub data Part { model: Text, code: Text, count: Int }
pub data Line { model: Text, finish: Text, quantity: Int, cents: Int }

// `listed_in` is blank if no container was chosen, and `now_in` if the carton isn't loaded. `code`
// is blank if it isn't on the packing list.
pub data Carton {
  barcode: Text,
  code: Text,
  finish: Text,
  listed_in: Text,
  now_in: Text,
  is_damaged: Bool = false,
}

pub data Container { name: Text, litres: Int, is_sealed: Bool }

// If there are `containers`, their file is given too. `volumes` has the litres for each code.
pub data Yard {
  parts: List<Part>,
  order: List<Line>,
  cartons: List<Carton>,
  containers: List<Container> = [],
  volumes: Map<Text, Int> = Map(),
}

fn has_finish(code: Str) -> Bool { not code.starts_with("HW") }

// As the report writes a product or a kind of carton.
pub fn name(base: Str, finish: Str) -> Text {
  if finish == "" { base } else { "{base} ({finish})" }
}

// The cartons of one piece, as codes and finishes.
pub fn Yard.recipe(self, model: Str, finish: Str) -> List<(Text, Text)> {
  var kinds = List<(Text, Text)>()
  for part in @parts.filter(part => part.model == model) {
    kinds.grow_by(part.count, (part.code, if has_finish(part.code) { finish } else { "" }))
  }

  kinds
}

// Up to four models share five codes. The packing list is roughly the order, in up to four
// containers, and the loading is anything from perfect to chaotic.
pub fn yard(seed: Int) -> Yard {
  var rng = random.new(seed), drawn = Yard { parts: [], order: [], cartons: [] }
  models = List.filled_by(rng.between(1, 4), at => "Model {at}")
  containers = List.filled_by(rng.between(1, 4), at => "C{at}")
  for model in models {
    for code in rng.sample(["HEAD", "RAILS", "DOORS", "HW1", "HW2"], rng.between(1, 3)) {
      drawn.parts.push(Part { model, code, count: [1, 1, 2, 3][rng.below(4)] })
    }
  }

  slips = [0.0, 0.1, 0.2, 0.5][rng.below(4)]
  for _ in 0..rng.between(1, 5) {
    model = models[rng.below(models.size)]
    is_wooden = drawn.parts.any(part => part.model == model and has_finish(part.code))
    finish = if is_wooden { ["sồi", "óc chó"][rng.below(2)] } else { "" }
    cents = [0, 1, 24_000, 24_000, 27_550, 161_000][rng.below(6)]
    line = Line { model, finish, quantity: rng.between(1, 4), cents }
    if not rng.chance(slips / 2.0) { drawn.order.push(line) }
    for _ in 0..line.quantity { drawn.pack(line, containers[rng.below(containers.size)]) }
  }

  drawn.cartons.retain(_ => not rng.chance(slips / 2.0))
  for edit carton in drawn.cartons {
    if rng.chance(slips) { carton.now_in = containers[rng.below(containers.size)] }
    if rng.chance(slips) { carton.now_in = "" }
    if rng.chance(0.1) { carton.listed_in = "" }
    if rng.chance(slips / 4.0) {
      carton = Carton { ..carton, code: "", finish: "", listed_in: "" }
    }
  }

  rng.shuffle(edit drawn.cartons)
  drawn
}

// One of those, partly loaded into containers that may be sealed, overfull, tight or roomy.
pub fn cramped_yard(seed: Int) -> Yard {
  var rng = random.new(seed + 1_000_000), drawn = yard(seed)
  for part in drawn.parts {
    drawn.volumes[part.code] = [1, 100, 100, 200, 300][rng.below(5)]
  }

  unloaded = [0.0, 0.3, 0.7][rng.below(3)]
  for edit carton in drawn.cartons {
    if rng.chance(unloaded) { carton.now_in = "" }
  }

  for container in rng.sample(["C0", "C1", "C2", "C3"], 4) {
    room = if rng.chance(0.05) { 50_000 } else { 100 * rng.between(-1, 8) + rng.below(3) }
    litres = max(drawn.litres_in(container) + room, 1)
    drawn.containers.push(Container { name: container, litres, is_sealed: rng.chance(0.2) })
  }

  drawn
}

// A few pieces, with all their cartons listed and many equal prices, that compete for room.
pub fn contested_yard(seed: Int) -> Yard {
  var rng = random.new(seed), drawn = Yard { parts: [], order: [], cartons: [] }
  for at in 0..4 {
    model = "Model {at}"
    for code in rng.sample(["HEAD", "RAILS", "DOORS"], rng.between(1, 2)) + ["HW1"] {
      drawn.parts.push(Part { model, code, count: 1 })
      drawn.volumes[code] = rng.between(1, 4)
    }

    cents = [0, 100, 100, 100, 200, 200, 300][rng.below(7)]
    line = Line { model, finish: "sồi", quantity: [1, 1, 2][rng.below(3)], cents }
    drawn.order.push(line)
    for _ in 0..line.quantity { drawn.pack(line, "C{rng.below(3)}") }
  }

  for edit carton in drawn.cartons {
    if rng.chance(0.6) { carton.now_in = "" }
  }

  for container in ["C0", "C1", "C2"] {
    litres = drawn.litres_in(container) + rng.between(1, 9)
    drawn.containers.push(Container { name: container, litres, is_sealed: false })
  }

  drawn
}

// Damages about this share of the listed cartons, whether or not they're loaded.
pub fn Yard.with_damage(take self, share: F64, seed: Int) -> Yard {
  var rng = random.new(seed + 2_000_000)
  for edit carton in @cartons { carton.is_damaged = carton.code != "" and rng.chance(share) }
  self
}

pub fn Yard.litres_in(self, container: Str) -> Int {
  largest = @volumes.values().max() else panic("there's a model")
  @cartons
    .filter(carton => carton.now_in == container)
    .sum(carton => @volumes.get(carton.code) else largest)
}

// Thirty containers that hold exactly the order. Six models share five codes, so that the cartons
// in a container can be put together in many ways.
pub fn flawless_yard(seed: Int) -> Yard {
  var rng = random.new(seed), drawn = Yard { parts: [], order: [], cartons: [] }
  for at in 0..6 {
    model = "Model {at}"
    for code in rng.sample(["HEAD", "RAILS", "DOORS", "SHELF"], 2) + ["HW1"] {
      drawn.parts.push(Part { model, code, count: rng.between(1, 2) })
    }

    for finish in ["sồi", "óc chó"] {
      line = Line { model, finish, quantity: rng.between(40, 80), cents: rng.between(100, 90_000) }
      drawn.order.push(line)
      for _ in 0..line.quantity { drawn.pack(line, "C{rng.below(30)}") }
    }
  }

  drawn
}

fn Yard.pack(edit self, line: Line, container: Str) {
  for (code, finish) in @recipe(line.model, line.finish) {
    barcode = if @cartons.size % 3 == 0 { "V {@cartons.size}" } else { "V{@cartons.size}" }
    @cartons.push(Carton { barcode, code, finish, listed_in: container, now_in: container })
  }
}

fn file(header: Str, rows: [Text]) -> File {
  File { name: "drawn", text: "{header}\n{rows.join("\n")}" }
}

fn cubic_metres(litres: Int) -> Text { "{litres / 1000}.{(litres % 1000).zero_pad(3)}" }

fn yes_or_no(is_so: Bool) -> Str {
  if is_so { "yes" } else { "no" }
}

pub fn Yard.files(self) -> inputs.Files {
  var files = @basic_files()
  if @containers.is_empty() { return files }

  lines = files.catalog.text.lines()
  files.catalog = file(
    "{lines[0]},volume",
    List.filled_by(@parts.size, at => "{lines[at + 1]},{cubic_metres(@volumes[@parts[at].code])}"),
  )
  files.containers = file(
    "container,capacity,sealed",
    @containers.map(it => "{it.name},{cubic_metres(it.litres)},{yes_or_no(it.is_sealed)}"),
  )
  files
}

fn Yard.basic_files(self) -> inputs.Files {
  inputs.Files {
    catalog: file(
      "model,carton,quantity,has_finish",
      @parts.map(
        part => "{part.model},{part.code},{part.count},{yes_or_no(has_finish(part.code))}"
      ),
    ),
    order: file(
      "model,finish,quantity,price",
      @order.map(
        line => "{line.model},{line.finish},{line.quantity},{line.cents / 100}.{(line.cents % 100).zero_pad(2)}"
      ),
    ),
    packing_list: file(
      "barcode,carton,finish,container,damaged",
      @cartons
        .filter(carton => carton.code != "")
        .map(
          carton => "{carton.barcode},{carton.code},{carton.finish},{carton.listed_in},{yes_or_no(carton.is_damaged)}"
        ),
    ),
    scans: [
      file(
        "time,barcode,container,action",
        @cartons
          .filter(carton => carton.now_in != "")
          .map(carton => "2027-01-07 08:00,{carton.barcode},{carton.now_in},load"),
      ),
    ],
  }
}

pub fn Yard.run(self, budget: Budget = samples.plenty) -> Printout { run_files(@files(), budget) }

pub fn run_files(files: inputs.Files, budget: Budget = samples.plenty) -> Printout {
  given = inputs.read(files)
  found = shipment.work_out(given, budget)
  printout.read(
    report.text(found, given.packing_list, given.space),
    corrected_list.csv_text(found.assembly),
    not found.needs_attention(),
  )
}
