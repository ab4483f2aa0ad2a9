// Sets up a run of the real main on a simulated machine, for all the tests in this folder.
import csv
import server/scenarios { read_file }
import ../main

// The whole text of each input. The functions below put the usual header over some rows.
pub data Files { catalog: Text, order: Text, list: Text, scans: Text, containers: Text? = none }

pub const command =
  "--catalog catalog.csv --order order.csv --packing-list list.csv --out out.csv scans.csv"

pub const command_with_containers = "{command} --containers containers.csv"

// Saves the files under the names that those commands use, and then plays the scene.
pub fn with_files(files: Files, scene: fn()) {
  var saved: List<(Str, [u8])> = [
    ("catalog.csv", files.catalog.bytes),
    ("order.csv", files.order.bytes),
    ("list.csv", files.list.bytes),
    ("scans.csv", files.scans.bytes),
  ]

  if files.containers is some(text) { saved.push(("containers.csv", text.bytes)) }
  scenarios.run(main.main, autostart: false, files: saved, scene)
}

pub fn csv_file(header: Str, rows: [Text]) -> Text { "{header}\n{rows.join("\n")}" }

pub fn order_of(rows: [Text]) -> Text { csv_file("model,finish,quantity,price", rows) }

pub fn list_of(rows: [Text]) -> Text { csv_file("barcode,carton,finish,container", rows) }

pub fn containers_of(rows: [Text]) -> Text { csv_file("container,capacity,sealed", rows) }

// Takes rows such as "08:00,H1,C1,load", which are all on one day.
pub fn scans_of(rows: [Text]) -> Text {
  "time,barcode,container,action\n" + rows.map(row => "2027-01-07 {row}\n").join("")
}

// Takes rows such as "H1,C1", which are all loaded at one time.
pub fn loads_of(rows: [Text]) -> Text { scans_of(rows.map(row => "08:00,{row},load")) }

// Takes rows such as "H1,C1,load", and puts them a second apart, long before that day.
pub fn scans_in_turn(rows: [Text]) -> Text {
  var text = "time,barcode,container,action\n"
  for at, row in rows { text.add("{Moment.from_seconds(at)},{row}\n") }
  text
}

pub const plain_beds = """
  model,carton,quantity,has_finish
  Bed,HEAD,1,yes
  Bed,HW,1,no
  """

pub const beds_and_wardrobes = """
  model,carton,quantity,has_finish,volume
  Bed,HEAD,1,yes,0.3
  Bed,RAILS,1,yes,0.1
  Bed,HW,1,no,0.005
  Wardrobe,BODY,2,yes,0.4
  Wardrobe,DOORS,1,yes,0.25
  Wardrobe,HW,1,no,0.005
  """

// A wardrobe takes as much hardware as two beds.
pub const shared_hardware = """
  model,carton,quantity,has_finish
  Bed,HEAD,1,yes
  Bed,RAILS,1,yes
  Bed,HW,1,no
  Wardrobe,DOORS,1,yes
  Wardrobe,HW,2,no
  """

// One bed is ordered, which A and B make. C and D make one in teak, and E is a second headboard.
pub fn five_cartons(scanned: [Text]) -> Files {
  Files {
    catalog: plain_beds,
    order: order_of(["Bed,Sồi,1,200"]),
    list: list_of(["A,HEAD,Sồi,C1", "B,HW,,C1", "C,HEAD,Teak,C2", "D,HW,,C2", "E,HEAD,Sồi,C2"]),
    scans: scans_in_turn(scanned),
  }
}

// One bed is ordered, and its headboard has been loaded into C1. Its hardware pack, V2, has not.
pub fn oak_bed() -> Files {
  Files {
    catalog: plain_beds,
    order: order_of(["Bed,oak,1,200"]),
    list: list_of(["V1,HEAD,oak,C1", "V2,HW,,C1"]),
    scans: scans_of(["08:00:00,V1,C1,load"]),
  }
}

// The report once V2 is aboard too.
pub const oak_bed_report = """
  Complete: 1 of 1 ordered piece, worth 200.00 of 200.00.

  Order
    Piece       Price  Ordered  Complete  Short
    Bed (oak)  200.00        1         1      0

  Container C1: 1 complete piece (2 cartons loaded, 2 listed)
    Complete   On order  Extra
    Bed (oak)         1      0

  """

// C1 has room for the wardrobe or for the bed's rails, but not for both.
pub fn rivals(bed_price: Int, other_containers: [Text]) -> Files {
  Files {
    catalog: beds_and_wardrobes,
    order: order_of(["Bed,oak,1,{bed_price}", "Wardrobe,oak,1,600"]),
    list: list_of([
      "H1,HEAD,oak,C1", "R1,RAILS,oak,C1", "P1,HW,,C1", "B1,BODY,oak,C1", "B2,BODY,oak,C1",
      "D1,DOORS,oak,C1", "P2,HW,,C1", "B3,BODY,oak,C2", "B4,BODY,oak,C2", "B5,BODY,oak,C3",
      "B6,BODY,oak,C3", "P3,HW,,C3",
    ]),
    scans: loads_of(["H1,C1", "P1,C1", "B3,C2", "B4,C2", "B5,C3", "B6,C3"]),
    containers: containers_of(["C1,1.36,no"] + other_containers),
  }
}

// The cells of the corrected list, beginning with its header.
pub fn corrected_rows() -> List<List<Text>> {
  text = read_file("out.csv") else panic("the list was written")
  csv.rows(text, ',')
}

pub fn corrected_lines() -> List<Text> {
  text = read_file("out.csv") else panic("the list was written")
  text.trim_prefix("\u{feff}").lines().map(line => "{line}")
}
