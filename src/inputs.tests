import random
import ./sheet { Mistake }

fn scans_of(bodies: [Str]) -> List<Scan> {
  var spellings = Spellings.new()
  files = bodies.map(body => File { name: "s", text: "time,barcode,container,action\n{body}" })
  read_scans(files, edit spellings)
}

test "a time with no offset is Vietnam's" {
  expect parse_time(each("2027-01-07 08:30", "2027-01-07T08:30:00", "2027-01-07T03:30:00+02:00"))
    == time.parse("2027-01-07T01:30:00Z")
  expect parse_time(each("", "08:30", "2027-01-07", "07/01/2027 08:30", "2027-02-30 08:30")) is none
}

test "scanners' files are merged by time, and ties stay in order" {
  scans = scans_of([
    "2027-01-07 09:00,C,C1,load\n2027-01-07 08:00,A,C1,load",
    "2027-01-07 09:00,B,C1,Unload\n2027-01-07 08:30,D,C1,LOAD",
  ])

  expect scans.map(scan => scan.barcode) == ["A", "D", "C", "B"]
}

test "a scan that can't be read is refused" {
  row = each(
    "soon,A,C1,load",
    "2027-01-07 08:00,,C1,load",
    "2027-01-07 08:00,A,,unload",
    "2027-01-07 08:00,A,C1,on",
  )
  expect scans_of([row]) fails Mistake { source: "s:2", .. }
}

fn scans_in(lines: [List<Text>], separator: Str, line_end: Str = "\n") -> List<Scan> {
  var spellings = Spellings.new()
  text = lines.map(cells => cells.join(separator)).join(line_end)
  read_scans([File { name: "s", text }], edit spellings)
}

// The cells of a header and a few scans, with up to two more columns, in any order.
fn drawn_scan_lines(edit rng: random.Rng) -> List<List<Text>> {
  var columns: List<(Text, Text)> = [
    ("time", "2027-01-07 08:00"),
    ("barcode", "A"),
    ("container", "C1"),
    ("action", "load"),
  ]
  columns.grow_by(rng.below(3), ("note", "wet"))
  rng.shuffle(edit columns)
  [columns.map(column => column.0)]
    + List.filled(rng.between(2, 6), columns.map(column => column.1))
}

test "wherever a column has ditto marks, every line is a scan or the file is refused" {
  separator = each(",", ";", "\t", "|")
  line_end = each("\n", "\r\n")
  for seed in 0..500 {
    var rng = random.new(seed)
    var lines = drawn_scan_lines(edit rng)
    column = rng.below(lines[0].size)
    for edit cells in lines {
      if rng.chance(0.3) { cells[column] = "\"" }
    }

    scans = scans_in(lines, separator, line_end) catch _ {
      expect lines.any(cells => cells.has("\""))
      continue
    }

    expect scans.size == lines.size - 1
  }
}

test "a scan's note is refused only if it has a line break and a whole row's separators" {
  separator = each(",", ";", "\t", "|")
  inside = each(",", ";", "\t", "|")
  count = each(3, 4, 5)
  line_break = each("", "\n", "\r\n", "\r")
  lines: List<List<Text>> = [
    ["time", "barcode", "container", "action", "note"],
    ["2027-01-07 08:00", "A", "C1", "load", "\"{line_break}{inside.repeat(count)}\""],
  ]

  if inside == separator and count >= 4 and line_break != "" {
    expect scans_in(lines, separator) fails Mistake { source: "s:2", .. }
  } else {
    expect scans_in(lines, separator).size == 1
  }
}

fn mistake_in_scans(text: Str) -> Text? {
  var spellings = Spellings.new()
  _ = read_scans([File { name: "s", text }], edit spellings) catch mistake {
    return "{mistake.source}: {mistake.message}"
  }

  none
}

test "a swallowed row is reported after a missing column, and before any other mistake" {
  header = "time\tbarcode\tcontainer\taction"
  long_cell = "\"\n\t\t\t\t\""
  swallowed = `a cell may have swallowed another row, so look for a stray " or a ditto mark`
  expect mistake_in_scans("time\tbarcode\t{long_cell}")
      ?.starts_with("s: the first row has no column")
    == true
  expect mistake_in_scans("{header}\t{long_cell}\nsoon") == "s:1: {swallowed}"
  expect mistake_in_scans("{header}\nsoon\t{long_cell}") == "s:2: {swallowed}"

  // That cell looks blank, and only the blank rows above the header aren't checked.
  expect mistake_in_scans("{header}\n{long_cell}") == "s:2: {swallowed}"
  expect mistake_in_scans("{long_cell}\n{header}") is none
}

const bed_catalog = "Bed,HEAD,1,yes\nBed,HW,2,no\nFrame,STEEL,1,no"

fn read_rows(catalog: Str = bed_catalog, order: Str = "", packing_list: Str = "") -> Inputs {
  read(Files {
    catalog: File { name: "c", text: "model,carton,quantity,has_finish\n{catalog}" },
    order: File { name: "o", text: "model,finish,quantity,price\n{order}" },
    packing_list: File { name: "p", text: "barcode,carton,finish,container\n{packing_list}" },
    scans: [],
  })
}

test "names are matched across files, however they're typed" {
  found =
    read_rows(order: "BED,Oak,3,250.5\nframe,,1,0", packing_list: "1,head,OAK,C1\n2,Samples,,")
  parts: List<Part> = [
    Part { code: "HEAD", count: 1, has_finish: true },
    Part { code: "HW", count: 2, has_finish: false },
  ]
  expect found.order[0] == OrderLine {
    product: Product { model: "Bed", finish: "Oak", parts },
    quantity: 3,
    price: 250.50,
  }

  expect found.packing_list.get("1")
    == Listing { kind: Kind { code: "HEAD", finish: "Oak" }, container: "C1" }
  expect found.packing_list.get("2")
    == Listing { kind: Kind { code: "Samples", finish: "" }, container: "" }
}

test "a cell of the other files may have line breaks and any number of separators" {
  name = "\"a,b,c,\nd,e,f\""
  found = read_rows("{name},{name},1,no", "{name},,1,240", "A,{name},,C1")
  expect found.order.size == 1 and found.packing_list.size == 1
}

test "a wrong row in the catalog is refused" {
  row = each("Bed,hw,1,no", "Cot,HW,1,yes", "Cot,HW,0,no", "Cot,HW,1.5,no", "Cot,X,1,", ",HW,1,no")
  expect read_rows(catalog: "Bed,HW,2,no\n{row}") fails Mistake { source: "c:3", .. }
}

test "a wrong row in the order is refused" {
  row = each(
    "Sofa,oak,1,1",
    "Bed,,1,1",
    "Frame,oak,1,1",
    "Bed,oak,-1,1",
    "Bed,oak,1,-1",
    "Bed,oak,1,",
    "Bed,oak,1,12.500",
    "Bed,oak,1,\"1,250\"",
  )
  expect read_rows(order: row) fails Mistake { source: "o:2", .. }
}

test "an order that's too large to add up is refused" {
  row = each("Bed,oak,9223372036854775807,0", "Bed,oak,100000000000,100000000000")
  expect read_rows(order: row) fails Mistake { source: "o:2", .. }
}

test "a wrong row in the packing list is refused" {
  row = each("A1,HEAD,oak,C2", "a2,HEAD,,C1", "a2,HW,oak,C1", "a2,,oak,C1", ",HW,,C1")
  expect read_rows(packing_list: "a1,HEAD,oak,C1\n{row}") fails Mistake { source: "p:3", .. }
}

fn damage_in(rows: Str, heading: Str = "damaged") -> List<Bool> {
  var spellings = Spellings.new()
  file = File { name: "p", text: "barcode,carton,finish,container,{heading}\n{rows}" }
  read_packing_list(file, read_rows().catalog, edit spellings).map((_, it) => it.is_damaged)
}

test "a carton is damaged only if its cell says yes, in any case" {
  rows = "A,HW,,,yes\nB,HW,,, YES \nC,HW,,,No\nD,HW,,,\nE,HW,,,\u{a0}\u{200b}"
  expect damage_in(rows, each("damaged", " Damaged")) == [true, true, false, false, false]
  expect damage_in(rows, "note") == [false, false, false, false, false]
}

test "anything else under damaged is refused, as is a second such column" {
  cell = each("crushed", "y", "1", "true")
  expect damage_in("A,HW,,,{cell}") fails Mistake { source: "p:2", .. }
  expect damage_in("A,HW,,,no,yes", "damaged,Damaged") fails Mistake { source: "p:1", .. }
}

test "a status of damaged writes a carton off, whatever its damaged cell says" {
  expect damage_in("A,HW,,,Damaged,{each("yes", "no", "", "crushed")}", "status,damaged") == [true]
}

test "any other status changes nothing" {
  status = each("", "ordered", "not damaged", "damage", "dam aged", "yes")
  expect damage_in("A,HW,,,{status}", "status") == [false]
  expect damage_in("A,HW,,,{status},no\nB,HW,,,{status},yes", "status,damaged") == [false, true]
  expect damage_in("A,HW,,,{status},crushed", "status,damaged") fails Mistake { source: "p:2", .. }
}

test "a status column can't be given twice, and doesn't excuse a misspelled damaged column" {
  headings = each("status,Status", "status,sta\u{200b}tus", "status,Damaged?")
  expect damage_in("A,HW,,,ordered,", headings) fails Mistake { source: "p:1", .. }
}

// A heading that a person would read as being about damage.
fn damage_heading(edit rng: random.Rng) -> Text {
  marks = [" ", "?", "-", "_", ".", "1", "\u{200b}", "\u{200e}", "\u{ad}", "\u{feff}", "✓"]
  words = ["damaged", "damage", "damages", "is damaged", "hỏng (damaged)"][rng.below(5)]
  var heading = ""
  for letter in words.chars {
    heading.add(if rng.chance(0.5) { "{letter}".upper_ascii() } else { "{letter}" })
    if rng.chance(0.15) { heading.add(marks[rng.below(marks.size)]) }
  }

  heading
}

test "a yes under any heading about damage writes the carton off, or the heading is refused" {
  for seed in 0..1000 {
    var rng = random.new(seed)
    heading = damage_heading(edit rng)
    found = damage_in("A,HW,,,yes", heading) catch mistake {
      expect mistake.source == "p:1" and mistake.message.contains("\"{heading}\"")

      // Beside the real column, it's only a note.
      expect damage_in("A,HW,,,yes,no\nB,HW,,,no,yes", "{heading},damaged") == [false, true]
      continue
    }

    expect found == [true]
  }
}

test "the rest of a damaged carton's row is still checked" {
  row = each("A1,HEAD,oak,C2", "a2,HEAD,,C1", "a2,HW,oak,C1", "a2,,oak,C1", ",HW,,C1")
  expect damage_in("a1,HEAD,oak,C1,yes\n{row},yes") fails Mistake { source: "p:3", .. }
}

fn read_space(
  containers: Str?,
  catalog: Str = "Bed,HW,1,no,0.005",
  packing_list: Str = "",
  scans: Str = "",
) -> Space? {
  read(Files {
    catalog: File { name: "c", text: "model,carton,quantity,has_finish,volume\n{catalog}" },
    order: File { name: "o", text: "model,finish,quantity,price" },
    packing_list: File { name: "p", text: "barcode,carton,finish,container\n{packing_list}" },
    scans: [File { name: "s", text: "time,barcode,container,action\n{scans}" }],
    containers: containers.map(rows => File {
      name: "k",
      text: "container,capacity,sealed\n{rows}",
    }),
  }).space
}

test "containers keep their file's order, and take the other files' spellings" {
  found = read_space(
    "c3,0.001,no\nc2,67.5,YES\ncont  1,1000,No",
    catalog: "Bed,HW,1,no,0.3\nCot,hw,1,no,0.300",
    packing_list: "A,HW,,Cont 1\nB,HW,,",
    scans: "2027-01-07 08:00,A,C2,load",
  ) else panic("the file was given")

  expect found.containers.map((name, it) => "{name} {it.capacity} {it.is_sealed}")
    == ["c3 1 false", "C2 67500 true", "Cont 1 1000000 false"]
  expect found.volumes.map((code, volume) => "{code} {volume}") == ["HW 300"]
}

test "a wrong volume or capacity is refused, and volumes are only read with containers" {
  cell = each("", "0", "-1", "0.0004", "0.3000", "1000.001", "\"0,3\"", "big")
  expect read_space("C1,{cell},no") fails Mistake { source: "k:2", .. }
  expect read_space("", catalog: "Bed,HW,1,no,{cell}") fails Mistake { source: "c:2", .. }
  expect read_space(none, catalog: "Bed,HW,1,no,{cell}") is none
}

test "two volumes for one code are refused" {
  expect read_space("", catalog: "Bed,HW,1,no,0.3\nCot,hw,1,no,0.301") fails Mistake {
    source: "c:3",
    message: "an earlier row gives HW a different volume",
  }
}

test "a wrong row among the containers is refused" {
  row = each("c1,28,no", ",28,no", "C2,28,", "C2,28,shut")
  expect read_space("C1,28,no\n{row}") fails Mistake { source: "k:3", .. }
}

test "a container needs a row if it's on the packing list or holds a carton" {
  expect read_space("C1,28,no", packing_list: "A,HW,,C7") fails Mistake {
    source: "k",
    message: "container C7 is on the packing list, but has no row",
  }

  loaded = "2027-01-07 08:00,X,C7,load"
  expect read_space("C1,28,no", scans: loaded) fails Mistake {
    source: "k",
    message: "container C7 holds a carton, but has no row",
  }

  expect read_space("C1,28,no", scans: "{loaded}\n2027-01-07 08:01,X,C7,unload") is not none
}
