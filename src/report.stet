// Lays out the report for the loading foreman. tally.stet and damage.stet work out its figures.
import printf
import unicode { Align }
import ./advice { Completion, Missing }
import ./assembly { Assembly }
import ./damage { DamagedAboard }
import ./furniture { Kind, Money, OrderLine, PackingList, Product, dearest_first }
import ./loading { DoubtfulScan }
import ./shipment { Shipment }
import ./space { CubicMetres, Space }
import ./tally { Contents, Difference, Totals }

pub fn text(shipment: Shipment, packing_list: PackingList, space: Space?) -> Text {
  assembly = shipment.assembly
  damaged = damage.still_aboard(packing_list, shipment.positions)
  sections = [
    summary(tally.totals(shipment, damaged), shipment.is_best),
    order_section(assembly),
    space.map(given => space_section(shipment, given)) else "",
  ]
    + container_sections(tally.contents(assembly, packing_list))
    + [
      completions_section(
        "Load these to complete the most valuable pieces",
        shipment.advice.ready,
        assembly,
      ),
      completions_section(
        "These pieces need cartons that the packing list can't supply",
        shipment.advice.blocked,
        assembly,
      ),
      no_room_section(shipment),
      differences_section(tally.differences(shipment, packing_list)),
      written_off_section(damage.written_off(packing_list)),
      damaged_aboard_section(damaged),
      doubts_section(shipment.doubts),
    ]

  sections.filter(section => not section.is_empty()).join("\n")
}

// A title over an indented table, or nothing if there are no rows.
fn section(title: Str, header: [Text], rows: [List<Text>], alignments: [Align] = []) -> Text {
  if rows.is_empty() { return "" }
  "{title}\n{indented_table(header, rows, alignments)}"
}

fn indented_table(header: [Text], rows: [List<Text>], alignments: [Align]) -> Text {
  if rows.is_empty() { return "" }
  lines = unicode.format_table([copy header] + rows, alignments)
  lines.lines().map(line => "  {line}\n").join("")
}

fn with_finish(name: Str, finish: Str) -> Text {
  if finish.is_empty() { name } else { "{name} ({finish})" }
}

fn product_name(product: Product) -> Text { with_finish(product.model, product.finish) }

fn kind_name(kind: Kind) -> Text { with_finish(kind.code, kind.finish) }

fn money(amount: Money) -> Text { amount.text().with_commas() }

// Spaces separate the barcodes, so one that could be misread is quoted as it would be in CSV.
fn barcode_list(barcodes: [Text]) -> Text {
  barcodes
    .map(barcode => {
      is_plain = not barcode.chars.any(c => c.is_space() or c is '"' | ',')
      if is_plain { barcode } else { "\"{barcode.replace("\"", "\"\"")}\"" }
    })
    .join(" ")
}

// Such as "2 missing pieces", for each thing that needs attention.
fn problems(totals: Totals) -> List<Text> {
  var phrases = List<Text>()
  if totals.missing > 0 { phrases.push(totals.missing.with_noun("missing piece")) }
  if totals.extra > 0 { phrases.push(totals.extra.with_noun("extra piece")) }
  if totals.stranded > 0 {
    var stranded = totals.stranded.with_noun("stranded carton")
    if totals.damaged > 0 { stranded.add(" ({totals.damaged.with_commas()} damaged)") }
    phrases.push(stranded)
  }

  if totals.doubts > 0 { phrases.push(totals.doubts.with_noun("doubtful scan")) }
  phrases
}

fn summary(totals: Totals, is_best: Bool) -> Text {
  pieces = "{totals.complete.with_commas()} of {totals.ordered.with_noun("ordered piece")}"
  var lines = "Complete: {pieces}, worth {money(totals.worth)} of {money(totals.full_worth)}.\n"
  phrases = problems(totals)
  if not phrases.is_empty() { lines.add("Needs attention: {phrases.join(", ")}.\n") }

  if not is_best {
    lines.add(
      "The search stopped early. Every piece below is complete, but there may be a better\n"
    )
    lines.add("way to share out the cartons. A higher --effort searches for longer.\n")
  }

  lines
}

fn order_section(assembly: Assembly) -> Text {
  var rows = List<List<Text>>()
  for at, line in assembly.order {
    counts = [Int(line.quantity), assembly.shipped[at], assembly.shortfall(at)]
    rows.push(
      [product_name(line.product), money(line.price)] + counts.map(count => count.with_commas())
    )
  }

  section("Order", ["Piece", "Price", "Ordered", "Complete", "Short"], rows, [
    :left,
    :right,
    :right,
    :right,
    :right,
  ])
}

fn space_section(shipment: Shipment, space: Space) -> Text {
  loaded = space.loaded(shipment.assembly.cartons)
  var rows = List<List<Text>>()
  for name, container in space.containers {
    sealed: Text = if container.is_sealed { "yes" } else { "no" }
    to_load = advice.litres_added(shipment.advice.ready, name, space)
    volumes = [Int(container.capacity), loaded[name], to_load]
    rows.push(
      [name, sealed] + volumes.map(litres => CubicMetres.units(litres).text().with_commas())
    )
  }

  header: List<Text> = ["Container", "Sealed", "Capacity", "Loaded", "To load"]
  section("Space in cubic metres", header, rows, [:left, :left, :right, :right, :right])
}

fn container_sections(containers: Map<Text, Contents>) -> List<Text> {
  containers.keys().sorted().map(name => container_section(name, containers[name]))
}

fn container_section(name: Str, contents: Contents) -> Text {
  var total = 0, pieces = List<List<Text>>(), stranded = List<List<Text>>()
  for product, counts in contents.pieces {
    total += counts.ordered + counts.extra
    pieces.push([product_name(product), counts.ordered.with_commas(), counts.extra.with_commas()])
  }

  for kind, barcodes in contents.stranded {
    described: Text = if kind is some(known) { kind_name(known) } else { "unknown" }
    stranded.push([described, barcodes.size.with_commas(), barcode_list(barcodes)])
  }

  cartons = "{contents.loaded.with_noun("carton")} loaded, {contents.listed.with_commas()} listed"
  "Container {printf.replace_control_chars(name)}: {total.with_noun("complete piece")} ({cartons})\n"
    + indented_table(["Complete", "On order", "Extra"], pieces, [:left, :right, :right])
    + indented_table(["Stranded", "Count", "Barcodes"], stranded, [:left, :right])
}

// Such as "A1 A2 not loaded, A3 in C2, 4 to be found".
fn sources(missing: Missing) -> Text {
  var barcodes = Map<Text, List<Text>>()
  for spare in missing.spares {
    place: Text = if spare.container is some(container) { "in {container}" } else { "not loaded" }
    barcodes.get_or_insert(place, []).push(spare.barcode)
  }

  var phrases = barcodes.map((place, there) => "{barcode_list(there)} {place}")
  unlisted = missing.count - missing.spares.size
  if unlisted > 0 { phrases.push("{unlisted.with_commas()} to be found") }
  phrases.join(", ")
}

fn pieces_and_worth(line: OrderLine, count: Int) -> List<Text> {
  ["{count.with_commas()} x {product_name(line.product)}", money(line.price * count)]
}

fn completions_section(title: Str, completions: [Completion], assembly: Assembly) -> Text {
  var rows = List<List<Text>>()
  for completion in completions {
    line = assembly.order[completion.line]
    var lead = pieces_and_worth(line, completion.count)
    lead.push(completion.container else "any one")
    for missing in completion.missing {
      rows.push(
        lead + ["{missing.count.with_commas()} x {kind_name(missing.kind)}", sources(missing)]
      )
      lead = ["", "", ""]
    }
  }

  section(title, ["Pieces", "Worth", "Container", "Missing", "Where they are"], rows, [
    :left,
    :right,
  ])
}

fn no_room_section(shipment: Shipment) -> Text {
  order = shipment.assembly.order
  var rows = List<List<Text>>()
  for at in dearest_first(order) {
    count = shipment.advice.no_room[at]
    if count > 0 { rows.push(pieces_and_worth(order[at], count)) }
  }

  section("No open container has room for these", ["Pieces", "Worth"], rows, [:left, :right])
}

// The cells of a carton's row, apart from its barcode.
fn difference_cells(difference: Difference) -> List<Text> {
  now_in = difference.now_in else "not loaded"
  listing = difference.listing else return ["unknown", "not listed", now_in]
  listed_in: Str = if listing.container.is_empty() { "any" } else { listing.container }
  [kind_name(listing.kind), listed_in, now_in]
}

// Cartons whose other cells read the same share a row.
fn differences_section(differences: [Difference]) -> Text {
  var groups = Map<List<Text>, List<Text>>()
  for difference in differences {
    groups.get_or_insert(difference_cells(difference), []).push(difference.barcode)
  }

  rows = groups.map((cells, barcodes) => cells + [barcode_list(barcodes)])
  section("Differences from the packing list", ["Carton", "Listed in", "Now in", "Barcodes"], rows)
}

fn written_off_section(written_off: Map<Kind, List<Text>>) -> Text {
  var rows = List<List<Text>>()
  for kind, barcodes in written_off {
    rows.push([kind_name(kind), barcodes.size.with_commas(), barcode_list(barcodes)])
  }

  section("Written off as damaged", ["Carton", "Count", "Barcodes"], rows, [:left, :right])
}

fn damaged_aboard_section(damaged: DamagedAboard) -> Text {
  var rows = List<List<Text>>()
  for (container, kind), barcodes in damaged {
    rows.push([container, kind_name(kind), barcode_list(barcodes)])
  }

  section("Damaged cartons still aboard", ["Container", "Carton", "Barcodes"], rows)
}

fn explanation(found: DoubtfulScan) -> Text {
  container = found.scan.container
  match found.doubt {
    :still_in(other) => "loaded into {container}, but never scanned off {other}"
    :was_in(other) => "scanned off {container}, but it was loaded into {other}"
    :not_loaded => "scanned off {container}, but it wasn't loaded"
    :before_load => "scanned off {container} before it was loaded there, so a clock may be wrong"
    :same_time => "contradicts a scan with the same time, and was taken to be the later"
  }
}

fn doubts_section(doubts: [DoubtfulScan]) -> Text {
  var rows = List<List<Text>>()
  for found in doubts {
    rows.push([found.scan.barcode, found.scan.source, explanation(found)])
  }

  section("Doubtful scans", ["Barcode", "Scan", "Problem"], rows)
}
