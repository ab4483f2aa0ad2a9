// These tests see only the text of the report and the corrected list, on drawn shipments.
import ./drawn { Yard, name }
import ./printout { Printout, Row, barcodes_in, number }
import ./samples
import ./search { Budget }

data Piece { container: Text, product: Text, status: Text }

// The pieces on the corrected list, each of which has to be whole.
fn pieces_on(rows: [Row], yard: Yard) -> List<Piece> {
  rows
    .filter(row => row.piece is not none)
    .sorted_by(row => row.piece else 0)
    .group_by(row => row.piece)
    .map((_, own) => {
      first = own[0]
      finish = own.map(row => row.finish).max() else ""
      expect own.all(
        row => (row.container, row.model, row.status)
          == (first.container, first.model, first.status)
      )
      expect own.map(row => (row.carton, row.finish)).sorted()
        == yard.recipe(first.model, finish).sorted()
      Piece { container: first.container, product: name(first.model, finish), status: first.status }
    })
}

fn check_rows(shown: Printout, yard: Yard) {
  loaded = yard.cartons.filter(carton => carton.now_in != "")
  expect shown.rows.map(row => [
    row.container,
    row.barcode,
    row.carton,
    row.finish,
    row.listed_container,
  ])
    == loaded
      .map(carton => [carton.now_in, carton.barcode, carton.code, carton.finish, carton.listed_in])
      .sorted()
}

fn check_damaged(shown: Printout, yard: Yard) {
  damaged = yard.cartons.filter(carton => carton.is_damaged)
  for row in shown.rows {
    is_damaged = damaged.any(carton => carton.barcode == row.barcode)
    expect (row.status == "damaged") == is_damaged
    if is_damaged { expect row.piece is none }
  }

  expect shown.table_under("Written off").map(cells => cells[..2] + barcodes_in(cells[2]))
    == damaged
      .group_by(carton => name(carton.code, carton.finish))
      .map((kind, same) => [kind, "{same.size}"] + same.map(carton => carton.barcode))
}

fn check_damaged_aboard(shown: Printout, yard: Yard) {
  aboard = yard.cartons.filter(carton => carton.is_damaged and carton.now_in != "")
  title = "Damaged cartons still aboard"
  expect shown.table_under(title).map(cells => cells[..2] + barcodes_in(cells[2]))
    == aboard
      .group_by(carton => (carton.now_in, name(carton.code, carton.finish)))
      .map((row, same) => [row.0, row.1] + same.map(carton => carton.barcode))
  expect shown.titles(title).is_empty() == aboard.is_empty()
}

fn check_containers(shown: Printout, yard: Yard) {
  names = Set.of(yard.cartons.flat_map(carton => [carton.listed_in, carton.now_in]))
    .keys()
    .filter(container => container != "")
    .sorted()
  sections = shown.sections.filter(section => section.title.starts_with("Container "))
  expect sections.size == names.size
  for at, container in names {
    rows = shown.rows.filter(row => row.container == container)
    pieces = pieces_on(rows, yard)
    listed = yard.cartons.count(carton => carton.listed_in == container and not carton.is_damaged)
    cartons = "{rows.size.with_noun("carton")} loaded, {listed} listed"
    expect sections[at].title
      == "Container {container}: {pieces.size.with_noun("complete piece")} ({cartons})"

    var expected = List<List<Text>>()
    if not pieces.is_empty() { expected.push(["Complete", "On order", "Extra"]) }
    for product, same in pieces.group_by(piece => piece.product) {
      expected.push(
        [product]
          + ["ordered", "extra"].map(status => "{same.count(piece => piece.status == status)}")
      )
    }

    stranded = rows.filter(row => row.piece is none)
    if not stranded.is_empty() { expected.push(["Stranded", "Count", "Barcodes"]) }
    for kind, same in stranded.group_by(kind_on) {
      expected.push([kind, "{same.size}", same.map(row => row.barcode).join("|")])
    }

    var printed = copy sections[at].lines
    for edit cells in printed { cells[2] = barcodes_in(cells[2]).join("|") }
    expect printed == expected
  }
}

fn kind_on(row: Row) -> Text {
  if row.status == "unknown" { "unknown" } else { name(row.carton, row.finish) }
}

fn check_differences(shown: Printout, yard: Yard) {
  var expected = List<Text>()
  for row in shown.rows {
    if row.status == "damaged" { continue }
    if row.status == "unknown" {
      expected.push("{row.barcode}|unknown|not listed|{row.container}")
    } else if row.listed_container != "" and row.listed_container != row.container {
      expected.push("{row.barcode}|{kind_on(row)}|{row.listed_container}|{row.container}")
    }
  }

  for carton in yard.cartons.filter(carton => not carton.is_damaged) {
    if carton.code == "" or shown.rows.any(row => row.barcode == carton.barcode) { continue }
    listed_in: Str = if carton.listed_in == "" { "any" } else { carton.listed_in }
    expected.push("{carton.barcode}|{name(carton.code, carton.finish)}|{listed_in}|not loaded")
  }

  printed = shown.table_under("Differences")
    .flat_map(cells => barcodes_in(cells[3]).map(barcode => "{barcode}|{cells[..3].join("|")}"))
  expect printed.sorted() == expected.sorted()
}

fn check_order(shown: Printout, yard: Yard) {
  lines = shown.table_under("Order")
  expect lines.size == yard.order.size
  var counted = List<Text>(), worth = 0
  for at, line in yard.order {
    complete = number(lines[at][3])
    expect lines[at][0] == name(line.model, line.finish) and complete <= line.quantity
    expect lines[at][1..].map(cell => number(cell))
      == [line.cents, line.quantity, complete, line.quantity - complete]
    counted.grow_by(complete, lines[at][0])
    worth += complete * line.cents
  }

  ordered = pieces_on(shown.rows, yard).filter(piece => piece.status == "ordered")
  expect counted.sorted() == ordered.map(piece => piece.product).sorted()
  expect totals(shown) == [
    ordered.size,
    yard.order.sum(line => line.quantity),
    worth,
    yard.order.sum(line => line.quantity * line.cents),
  ]
}

// The first line's numbers: the pieces that are complete and ordered, and the worth of each lot.
fn totals(shown: Printout) -> List<Int> {
  shown.sections[0].title.words().filter(word => word[0].is_digit()).map(word => number(word))
}

fn check_attention(shown: Printout, yard: Yard) {
  pieces = pieces_on(shown.rows, yard)
  ordered = pieces.count(piece => piece.status == "ordered")
  damaged = shown.rows.count(row => row.status == "damaged")
  problems = [
    (yard.order.sum(line => line.quantity) - ordered).with_noun("missing piece"),
    pieces.count(piece => piece.status == "extra").with_noun("extra piece"),
    shown.rows.count(row => row.piece is none).with_noun("stranded carton")
      + if damaged == 0 { "" } else { " ({damaged} damaged)" },
  ].filter(problem => not problem.starts_with("0 "))

  expect shown.exits_with_0 == problems.is_empty()
  expect shown.titles("Needs attention").join("")
    == if problems.is_empty() { "" } else { "Needs attention: {problems.join(", ")}." }
}

test "the report agrees with the corrected list, and that with the cartons" {
  damage = each(0.0, 0.15)
  for seed in 0..1000 {
    yard = drawn.yard(seed).with_damage(damage, seed)
    shown = yard.run()
    check_rows(shown, yard)
    check_damaged(shown, yard)
    check_damaged_aboard(shown, yard)
    check_containers(shown, yard)
    check_differences(shown, yard)
    check_order(shown, yard)
    check_attention(shown, yard)
  }
}

const ready_title = "Load these"
const blocked_title = "These pieces need"

// Some pieces in the advice. `missing` has the cells "Missing" and "Where they are" for each kind.
data Step { count: Int, product: Text, worth: Int, container: Text, missing: List<(Text, Text)> }

// Reads a cell such as "2 x HW1".
fn counted(cell: Str) -> (Int, Text) {
  (count, some(what)) = cell.cut_text(" x ") else panic("the cell has a count")
  (number(count), what)
}

fn advice_under(shown: Printout, title: Str) -> List<Step> {
  var found = List<Step>()
  for cells in shown.table_under(title) {
    if cells.size == 5 {
      (count, product) = counted(cells[0])
      found.push(Step { count, product, worth: number(cells[1]), container: cells[2], missing: [] })
    }

    found[found.size - 1].missing.push((cells[cells.size - 2], cells[cells.size - 1]))
  }

  found
}

// Loads the cartons that the advice names, and new ones for those that are to be found. `settled`
// has the barcodes that mustn't be moved.
fn follow(advice: Step, container: Str, edit yard: Yard, edit settled: Set<Text>) {
  for (wanted, places) in advice.missing {
    (count, kind) = counted(wanted)
    before = settled.size
    for phrase in places.split_text(", ") {
      for at in cartons_in(phrase, kind, edit yard) {
        edit carton = yard.cartons[at]
        expect name(carton.code, carton.finish) == kind and carton.now_in != container
        expect not carton.is_damaged
        expect settled.add(carton.barcode)
        carton.now_in = container
      }
    }

    expect settled.size - before == count
  }
}

// Finds the cartons for "V1 V2 in C2" or "V3 not loaded", or makes those for "4 to be found".
fn cartons_in(phrase: Str, kind: Str, edit yard: Yard) -> List<Size> {
  if phrase.strip_suffix(" to be found") is some(count) {
    (code, finish) = kind.trim_suffix(")").cut_text(" (")
    var made = List<Size>()
    for _ in 0..number(count) {
      made.push(yard.cartons.size)
      barcode = "NEW{yard.cartons.size}"
      yard.cartons.push(drawn.Carton {
        barcode,
        code,
        finish: finish else "",
        listed_in: "",
        now_in: "",
      })
    }

    return made
  }

  (barcodes, place) = phrase.trim_suffix(" not loaded").cut_text(" in ")
  barcodes_in(barcodes).map(barcode => {
    at = yard.cartons.find_where(carton => carton.barcode == barcode) else panic("it's a carton")
    expect yard.cartons[at].now_in == (place else "")
    at
  })
}

// Whether the containers have sound cartons for all of these pieces at once.
fn holds(yard: Yard, pieces: [Piece]) -> Bool {
  var left = yard.cartons
    .filter(carton => not carton.is_damaged)
    .map(carton => (carton.now_in, carton.code, carton.finish))
  for piece in pieces {
    line = yard.order.first_where(line => name(line.model, line.finish) == piece.product)
      else return false
    for (code, finish) in yard.recipe(line.model, line.finish) {
      at = left.find((piece.container, code, finish)) else return false
      _ = left.remove(at)
    }
  }

  true
}

// Follows each piece of advice in turn, and checks that its pieces are then there, beside all those
// that were there before.
fn followed(steps: [Step], shown: Printout, take yard: Yard, any_container: Str) -> Yard {
  var pieces = pieces_on(shown.rows, yard).filter(piece => piece.status == "ordered")
  var settled = Set.of(shown.rows.filter(row => row.status == "ordered").map(row => row.barcode))
  for advice in steps {
    container: Str = if advice.container == "any one" { any_container } else { advice.container }
    follow(advice, container, edit yard, edit settled)
    pieces.grow_by(advice.count, Piece { container, product: advice.product, status: "ordered" })
    expect holds(yard, pieces)
  }

  yard
}

test "any one piece of advice can be followed alone, even if the search stopped early" {
  budget = each(samples.plenty, Budget { steps: 0 })
  damage = each(0.0, 0.15)
  for seed in 0..500 {
    yard = drawn.yard(seed).with_damage(damage, seed)
    shown = yard.run(budget)
    for advice in advice_under(shown, ready_title) + advice_under(shown, blocked_title) {
      _ = followed([advice], shown, yard, "C0")
    }
  }
}

test "a second run finds the worth that the advice promised, and then the whole order" {
  any_container = each("C0", "C9")
  damage = each(0.0, 0.15)
  for seed in 0..1000 {
    yard = drawn.yard(seed).with_damage(damage, seed)
    shown = yard.run()
    ready = advice_under(shown, ready_title)
    topped_up = followed(ready, shown, yard, any_container)
    expect topped_up.cartons.size == yard.cartons.size
    expect totals(topped_up.run())[2] >= totals(shown)[2] + ready.sum(advice => advice.worth)

    all = ready + advice_under(shown, blocked_title)
    [complete, ordered, worth, full_worth] = totals(shown) else panic("there are four totals")
    expect complete + all.sum(advice => advice.count) == ordered
    expect worth + all.sum(advice => advice.worth) == full_worth
    expect totals(followed(all, shown, yard, any_container).run())
      == [ordered, ordered, full_worth, full_worth]
  }
}

// No search is sure to finish, so this allows for a small shortfall that comes with a warning. The
// budget is a tenth of the usual one.
test "containers that hold exactly the order are counted as that, or within 1% and with a warning" {
  set_time_limit(120s)
  for seed in 0..12 {
    shown = drawn.flawless_yard(seed).run(Budget { steps: 500_000_000 })
    [complete, ordered, ..] = totals(shown) else panic("there are four totals")
    expect ordered - complete <= ordered / 100
    expect shown.exits_with_0 or shown.titles("The search stopped early").size == 1
  }
}

test "on any budget, the search is said to have stopped early only if something could be gained" {
  steps = each(0, 20_000)
  for seed in 0..1000 {
    shown = drawn.yard(seed).run(Budget { steps })
    if shown.titles("The search stopped early").is_empty() { continue }
    attention = shown.titles("Needs attention").join("")
    expect attention.contains("missing piece") or attention.contains("extra piece")
  }
}

const space_title = "Space in cubic metres"
const no_room_title = "No open container has room"

fn without_advice(take shown: Printout) -> Printout {
  titles = [space_title, ready_title, blocked_title, no_room_title]
  shown.sections.retain(section => not titles.any(title => section.title.starts_with(title)))
  shown
}

test "the containers' file changes nothing but the advice" {
  damage = each(0.0, 0.15)
  for seed in 0..500 {
    yard = drawn.cramped_yard(seed).with_damage(damage, seed)
    expect without_advice(yard.run()) == without_advice(Yard { ..yard, containers: [] }.run())
  }
}

// The litres that have come into a container, with no credit for what has left it.
fn litres_brought(container: Str, before: Yard, take after: Yard) -> Int {
  after.cartons.retain(carton => not before.cartons.has(carton))
  after.litres_in(container)
}

test "the advice breaks no seal, and overloads nothing even if every load comes before any unload" {
  budget = each(samples.plenty, Budget { steps: 0 }, Budget { steps: 100_000 })
  damage = each(0.0, 0.15)
  for seed in 0..1000 {
    yard = drawn.cramped_yard(seed).with_damage(damage, seed)
    shown = yard.run(budget)
    ready = advice_under(shown, ready_title)
    all = ready + advice_under(shown, blocked_title)
    expect all.all(advice => yard.containers.any(container => container.name == advice.container))

    topped_up = followed(ready, shown, yard, "")
    finished = followed(all.reversed(), shown, yard, "")
    expect topped_up.cartons.size == yard.cartons.size
    for at, container in yard.containers {
      loaded = yard.litres_in(container.name)
      brought = litres_brought(container.name, yard, finished)
      expect brought == 0 or loaded + brought <= container.litres
      if container.is_sealed {
        expect brought == 0 and finished.litres_in(container.name) == loaded
      }

      cells = shown.table_under(space_title)[at]
      expect cells[0] == container.name and (cells[1] == "yes") == container.is_sealed
      expect cells[2..].map(cell => number(cell))
        == [container.litres, loaded, litres_brought(container.name, yard, topped_up)]
    }
  }
}

test "every missing piece is in one table, and needs a carton found only if none is spare" {
  budget = each(samples.plenty, Budget { steps: 0 })
  for seed in 0..500 {
    shown = drawn.cramped_yard(seed).run(budget)
    var short = List<Text>(), advised = List<Text>()
    for cells in shown.table_under("Order") { short.grow_by(number(cells[4]), cells[0]) }

    blocked = advice_under(shown, blocked_title)
    expect blocked.all(
      advice => advice.missing.any(((_, places)) => places.ends_with("to be found"))
    )
    for advice in advice_under(shown, ready_title) + blocked {
      advised.grow_by(advice.count, advice.product)
    }

    var prices = List<Int>()
    for cells in shown.table_under(no_room_title) {
      (count, product) = counted(cells[0])
      advised.grow_by(count, product)
      prices.push(number(cells[1]) / count)
    }

    expect advised.sorted() == short.sorted() and prices.reversed().is_sorted()
  }
}

// A container may be on the packing list only for its damaged cartons.
fn without_write_offs(take shown: Printout) -> Printout {
  shown.sections.retain(
    section => section.title != "Written off as damaged"
      and not section.title.ends_with("(0 cartons loaded, 0 listed)")
  )
  shown
}

test "writing off cartons that aren't loaded gives the same answers as deleting their rows" {
  has_containers = each(false, true)
  for seed in 0..500 {
    intact = if has_containers { drawn.cramped_yard(seed) } else { drawn.yard(seed) }
    var yard = intact.with_damage(0.15, seed)
    for edit carton in yard.cartons {
      if carton.is_damaged { carton.now_in = "" }
    }

    deleted = Yard { ..yard, cartons: yard.cartons.filter(carton => not carton.is_damaged) }
    expect without_write_offs(yard.run()) == without_write_offs(deleted.run())
  }
}
