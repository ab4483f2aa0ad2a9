// Reads the input files, and refuses what's malformed or contradicts another file.
import time
import ./furniture {
  Catalog, Count, Kind, Listing, Money, OrderLine, PackingList, Part, Price, Product,
}
import ./loading { Action, Scan, is_in_time_order }
import ./names
import ./overlap
import ./sheet { File, Sheet, Spellings }
import ./space { Container, CubicMetres, Litres, Space }

pub data Files {
  catalog: File,
  order: File,
  packing_list: File,
  scans: List<File>,
  containers: File? = none,
}

pub data Inputs {
  catalog: Catalog,
  order: List<OrderLine>,
  packing_list: PackingList,
  scans: List<Scan>,
  space: Space?,
}

pub fn read(files: Files) -> Inputs {
  claim if succeeds { is_in_time_order(result.scans) }
  claim if succeeds {
    any read_scans(given, _) returned all {
      given == files.scans and overlap.lacks_only_copies(result.scans, all)
    }
  }

  var spellings = Spellings.new()
  catalog = read_catalog(files.catalog, edit spellings)
  order = read_order(files.order, catalog, edit spellings)
  packing_list = read_packing_list(files.packing_list, catalog, edit spellings)
  scans = overlap.without_copies(read_scans(files.scans, edit spellings))

  // This file is read last, so that the others' spellings win.
  space: Space? = if files.containers is some(file) {
    volumes = read_volumes(files.catalog, edit spellings)
    Space { containers: read_containers(file, packing_list, scans, edit spellings), volumes }
  } else {
    none
  }

  Inputs { catalog, order, packing_list, scans, space }
}

fn read_yes_or_no(rows: Sheet, column: Str) -> Bool {
  match rows.cell(column).lower_ascii() {
    "yes" => true
    "no" => false
    else => fail rows.wrong_cell(column, "yes or no")
  }
}

fn read_quantity(rows: Sheet) -> Count {
  if rows.cell("quantity").to_int() is some(number) and Count.of(number) is some(count) {
    return count
  }

  fail rows.wrong_cell("quantity", "a whole number, 1 or more")
}

// Returns none if the cell has more places than the type does, even if they're zeros. In Vietnam,
// 12.500 is twelve and a half thousand, so it mustn't be read as a price of 12.50.
fn parse_decimal<D: Decimal>(cell: Str) -> D? {
  (_, fraction) = cell.cut('.')
  if fraction is some(digits) and digits.size > D.places { return none }
  D.read(cell)
}

fn read_price(rows: Sheet) -> Price {
  if parse_decimal<Money>(rows.cell("price")) is some(amount) and amount >= 0 { return amount }

  fail rows.wrong_cell("price", "like 1250 or 1250.50, with no thousands separators")
}

const catalog_columns: List<Str> = ["model", "carton", "quantity", "has_finish"]

fn read_catalog(file: File, edit spellings: Spellings) -> Catalog {
  var rows = sheet.open(file, catalog_columns)
  var catalog = Catalog(), has_finish_by_code = Map<Text, Bool>()
  while rows.next() {
    model = rows.name("model", edit spellings)
    code = rows.name("carton", edit spellings)
    has_finish = read_yes_or_no(rows, "has_finish")
    if has_finish_by_code.get_or_insert(code, has_finish) != has_finish {
      fail rows.mistake("an earlier row disagrees on whether {code} has a finish")
    }

    edit parts = catalog.get_or_insert(model, [])
    if parts.any(part => part.code == code) {
      fail rows.mistake("{model} already has a row for {code}")
    }

    parts.push(Part { code, count: read_quantity(rows), has_finish })
  }

  catalog
}

// Reads the finish of the model or carton called `name`.
fn read_finish(rows: Sheet, name: Str, has_finish: Bool, edit spellings: Spellings) -> Text {
  finish = rows.name_or_blank("finish", edit spellings)
  if has_finish and finish.is_empty() { fail rows.mistake("{name} needs a finish") }
  if not has_finish and not finish.is_empty() {
    fail rows.wrong_cell("finish", "blank, since the catalog gives {name} no finish")
  }

  finish
}

// Returns `total + each * quantity`, or none if that overflows.
fn plus_product(total: Int, each: Int, quantity: Int) -> Int? {
  total.checked_add(try each.checked_mul(quantity))
}

// The order's whole value and its number of cartons have to fit in an Int, so that no sum over
// part of it can overflow later.
fn read_order(file: File, catalog: Catalog, edit spellings: Spellings) -> List<OrderLine> {
  var rows = sheet.open(file, ["model", "finish", "quantity", "price"])
  var order = List<OrderLine>(), value = 0, cartons = 0
  while rows.next() {
    model = rows.name("model", edit spellings)
    parts = catalog.get(model) else fail rows.mistake("{model} isn't in the catalog")
    finish = read_finish(rows, model, parts.any(part => part.has_finish), edit spellings)
    quantity = read_quantity(rows)
    price = read_price(rows)
    value = plus_product(value, price.units, quantity)
      else fail rows.mistake("the order's value is too large to add up")
    for part in parts {
      cartons = plus_product(cartons, part.count, quantity)
        else fail rows.mistake("the order has too many cartons to add up")
    }

    order.push(OrderLine { product: Product { model, finish, parts }, quantity, price })
  }

  order
}

// If a misspelled `damaged` column were ignored, its cartons would count as sound.
fn check_damaged_heading(rows: Sheet) {
  if rows.has_column("damaged") { return }
  heading = rows.headings.first_where(heading => names.mentions(heading, "damage")) else return
  fail rows.mistake("there's a column \"{heading}\", but none called \"damaged\"")
}

// A corrected list, which may come back as the packing list, has its write-offs under `status`.
fn read_is_damaged(rows: Sheet) -> Bool {
  if rows.has_column("status") and names.key(rows.cell("status")) == "damaged" { return true }
  if not rows.has_column("damaged") or names.is_blank(rows.cell("damaged")) { return false }
  read_yes_or_no(rows, "damaged")
}

// A carton that no model uses, such as a box of samples, may have a finish or not.
fn read_packing_list(file: File, catalog: Catalog, edit spellings: Spellings) -> PackingList {
  var has_finish_by_code = Map<Text, Bool>()
  for _, parts in catalog {
    for part in parts { has_finish_by_code[part.code] = part.has_finish }
  }

  var rows =
    sheet.open(file, ["barcode", "carton", "finish", "container"], optional: ["damaged", "status"])
  check_damaged_heading(rows)
  var packing_list = PackingList()
  while rows.next() {
    barcode = rows.name("barcode", edit spellings)
    if packing_list.has(barcode) { fail rows.mistake("barcode {barcode} is listed twice") }
    code = rows.name("carton", edit spellings)
    finish = if has_finish_by_code.get(code) is some(has_finish) {
      read_finish(rows, code, has_finish, edit spellings)
    } else {
      rows.name_or_blank("finish", edit spellings)
    }

    container = rows.name_or_blank("container", edit spellings)
    is_damaged = read_is_damaged(rows)
    packing_list[barcode] = Listing { kind: Kind { code, finish }, container, is_damaged }
  }

  packing_list
}

fn read_litres(rows: Sheet, column: Str) -> Litres {
  if parse_decimal<CubicMetres>(rows.cell(column)) is some(volume)
      and Litres.of(volume.units) is some(litres) {
    return litres
  }

  fail rows.wrong_cell(column, "from 0.001 to 1000 cubic metres, with at most three decimals")
}

fn read_volumes(catalog: File, edit spellings: Spellings) -> Map<Text, Litres> {
  var rows = sheet.open(catalog, catalog_columns + ["volume"]), volumes = Map<Text, Litres>()
  while rows.next() {
    code = rows.name("carton", edit spellings)
    volume = read_litres(rows, "volume")
    if volumes.get_or_insert(code, volume) != volume {
      fail rows.mistake("an earlier row gives {code} a different volume")
    }
  }

  volumes
}

fn read_containers(
  file: File,
  packing_list: PackingList,
  scans: [Scan],
  edit spellings: Spellings,
) -> Map<Text, Container> {
  var rows = sheet.open(file, ["container", "capacity", "sealed"])
  var containers = Map<Text, Container>()
  while rows.next() {
    name = rows.name("container", edit spellings)
    if containers.has(name) { fail rows.mistake("container {name} is given twice") }
    capacity = read_litres(rows, "capacity")
    containers[name] = Container { capacity, is_sealed: read_yes_or_no(rows, "sealed") }
  }

  for _, listing in packing_list {
    if listing.container.is_empty() or containers.has(listing.container) { continue }
    message = "container {listing.container} is on the packing list, but has no row"
    fail sheet.Mistake { source: file.name, message }
  }

  for _, name in loading.replay(scans) {
    if containers.has(name) { continue }
    message = "container {name} holds a carton, but has no row"
    fail sheet.Mistake { source: file.name, message }
  }

  containers
}

// Vietnam has one time zone, and doesn't change its clocks.
const local_offset = "+07:00"

// Reads RFC 3339, or a local time that's written the same way, with or without its seconds.
fn parse_time(text: Str) -> Moment? {
  stamp = text.replace(" ", "T")
  time.parse(stamp)
    else time.parse("{stamp}{local_offset}")
    else time.parse("{stamp}:00{local_offset}")
}

fn read_scan(rows: Sheet, file: Size, edit spellings: Spellings) -> Scan {
  moment =
    parse_time(rows.cell("time")) else fail rows.wrong_cell("time", "like 2027-01-07 14:30:05")
  action = Action.from_name(rows.cell("action").lower_ascii())
    else fail rows.wrong_cell("action", "load or unload")
  barcode = rows.name("barcode", edit spellings)
  container = rows.name("container", edit spellings)
  Scan { time: moment, barcode, container, action, file, source: rows.source() }
}

// So far, this many files have been read to their ends, and `scans` has one for each row, in order.
spec fn has_read(files: Int, scans: [Scan]) -> Bool {
  Sheet.next.calls.count(call => call.result == false) == files
    and Sheet.next.calls.count(call => call.result == true) == scans.size
    and scans == scans_read()
}

spec fn scans_read() -> [Scan] { read_scan.calls.filter_map(call => call.result) }

// Returns the scans of all the files in order of time. Ties stay in the order given.
fn read_scans(files: [File], edit spellings: Spellings) -> List<Scan> {
  claim before sheet.open(file, _) { files.get(sheet.open.calls.size) == file }
  claim if succeeds { has_read(files.size, scans_read()) }
  claim if succeeds {
    is_in_time_order(result) and is_permutation(result, scans_read())
  }

  claim if succeeds { keeps_ties(result, scans_read(), (a, b) => a.time < b.time) }

  var scans = List<Scan>()
  for done, file in files {
    invariant has_read(done, scans) and sheet.open.calls.size == done

    var rows =
      sheet.open(file, ["time", "barcode", "container", "action"], refuses_swallowed_rows: true)
    while rows.next() {
      invariant has_read(done, scans)

      scans.push(read_scan(rows, done, edit spellings))
    }
  }

  scans.sort_by(scan => scan.time)
  scans
}
