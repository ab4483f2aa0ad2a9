// The command on packing lists that have damaged cartons.
import server/scenarios { CommandResult, read_file, run_command, write_file }
import ./setup {
  Files, beds_and_wardrobes, command, command_with_containers, containers_of, corrected_lines,
  csv_file, loads_of, order_of, scans_of, with_files,
}

fn list_with_damage(rows: [Text]) -> Text {
  csv_file("barcode,carton,finish,container,damaged", rows)
}

test "damaged cartons are written off in the list's order, and need no attention" with scenarios {
  files = Files {
    catalog: beds_and_wardrobes,
    order: order_of(["Bed,oak,1,200"]),
    list: list_with_damage([
      "H2,HEAD,oak,C1,No",
      "R2,RAILS,oak,C1,YES",
      "H 1,HEAD,oak,C1,yes",
      "R1,rails,Oak,C1,Yes",
      "R9,RAILS,walnut,,yes",
      "S1,SAMPLES,,C1,yes",
      "R3,RAILS,oak,C1,",
      "P1,HW,,C1,no",
    ]),
    scans: scans_of([
      "08:00:00,R2,C1,load", "08:01:00,R2,C1,unload", "08:02:00,H2,C1,load", "08:03:00,R3,C1,load",
      "08:04:00,P1,C1,load",
    ]),
  }

  stdout = """
    Complete: 1 of 1 ordered piece, worth 200.00 of 200.00.

    Order
      Piece       Price  Ordered  Complete  Short
      Bed (oak)  200.00        1         1      0

    Container C1: 1 complete piece (3 cartons loaded, 3 listed)
      Complete   On order  Extra
      Bed (oak)         1      0

    Written off as damaged
      Carton          Count  Barcodes
      RAILS (oak)         2  R2 R1
      HEAD (oak)          1  "H 1"
      RAILS (walnut)      1  R9
      SAMPLES             1  S1

    """
  with_files(files, () => {
    expect run_command(command) == CommandResult { exit_code: 0, stdout }
    expect corrected_lines() == [
      "container,barcode,carton,finish,status,piece,model,listed_container",
      "C1,H2,HEAD,oak,ordered,1,Bed,C1",
      "C1,P1,HW,,ordered,1,Bed,C1",
      "C1,R3,RAILS,oak,ordered,1,Bed,C1",
    ]
  })
}

test "a wrong cell under damaged is refused, as is a damaged barcode that's used again"
    with scenarios {
  (headboards, message) = each(
    ("H1,HEAD,oak,C1,crushed", `list.csv:2: damaged is "crushed", but should be yes or no`),
    ("H1,HEAD,oak,C1,yes\nH1,HEAD,oak,C1,no", "list.csv:3: barcode H1 is listed twice"),
  )

  files = Files {
    catalog: beds_and_wardrobes,
    order: order_of(["Bed,oak,1,200"]),
    list: list_with_damage(["{headboards}", "R1,RAILS,oak,C1,", "P1,HW,,C1,"]),
    scans: scans_of(["08:00:00,R1,C1,load"]),
  }

  with_files(files, () => {
    stderr = "whole-furniture: {message}\n"
    expect run_command(command) == CommandResult { exit_code: 2, stderr }
    expect read_file("out.csv") is none
  })
}

test "a crushed carton that was taken off isn't loaded again" with scenarios {
  files = Files {
    catalog: beds_and_wardrobes,
    order: order_of(["Bed,oak,1,200"]),
    list: list_with_damage([
      "H1,HEAD,oak,C1,yes", "R1,RAILS,oak,C1,no", "P1,HW,,C1,no", "H2,HEAD,oak,,no",
    ]),
    scans: scans_of([
      "08:00:00,H1,C1,load", "08:01:00,R1,C1,load", "08:02:00,P1,C1,load", "08:03:00,H1,C1,unload",
    ]),
  }

  stdout = """
    Complete: 0 of 1 ordered piece, worth 0.00 of 200.00.
    Needs attention: 1 missing piece, 2 stranded cartons.

    Order
      Piece       Price  Ordered  Complete  Short
      Bed (oak)  200.00        1         0      1

    Container C1: 0 complete pieces (2 cartons loaded, 2 listed)
      Stranded     Count  Barcodes
      HW               1  P1
      RAILS (oak)      1  R1

    Load these to complete the most valuable pieces
      Pieces          Worth  Container  Missing         Where they are
      1 x Bed (oak)  200.00  C1         1 x HEAD (oak)  H2 not loaded

    Differences from the packing list
      Carton      Listed in  Now in      Barcodes
      HEAD (oak)  any        not loaded  H2

    Written off as damaged
      Carton      Count  Barcodes
      HEAD (oak)      1  H1

    """
  with_files(files, () => {
    expect run_command(command) == CommandResult { exit_code: 1, stdout }
  })
}

test "the sound cartons go to the dearest piece, whichever one's was damaged" with scenarios {
  files = Files {
    catalog: beds_and_wardrobes,
    order: order_of(["Bed,oak,1,200", "Wardrobe,oak,1,600"]),
    list: list_with_damage([
      "H1,HEAD,oak,C1,", "R1,RAILS,oak,C1,", "P1,HW,,C1,", "B1,BODY,oak,C2,", "B2,BODY,oak,C2,",
      "D1,DOORS,oak,C2,", "P2,HW,,C2,yes",
    ]),
    scans: scans_of([
      "08:00:00,H1,C1,load", "08:01:00,R1,C1,load", "08:02:00,B1,C2,load", "08:03:00,B2,C2,load",
      "08:04:00,D1,C2,load",
    ]),
  }

  stdout = """
    Complete: 0 of 2 ordered pieces, worth 0.00 of 800.00.
    Needs attention: 2 missing pieces, 5 stranded cartons.

    Order
      Piece            Price  Ordered  Complete  Short
      Bed (oak)       200.00        1         0      1
      Wardrobe (oak)  600.00        1         0      1

    Container C1: 0 complete pieces (2 cartons loaded, 3 listed)
      Stranded     Count  Barcodes
      HEAD (oak)       1  H1
      RAILS (oak)      1  R1

    Container C2: 0 complete pieces (3 cartons loaded, 3 listed)
      Stranded     Count  Barcodes
      BODY (oak)       2  B1 B2
      DOORS (oak)      1  D1

    Load these to complete the most valuable pieces
      Pieces               Worth  Container  Missing  Where they are
      1 x Wardrobe (oak)  600.00  C2         1 x HW   P1 not loaded

    These pieces need cartons that the packing list can't supply
      Pieces          Worth  Container  Missing  Where they are
      1 x Bed (oak)  200.00  C1         1 x HW   1 to be found

    Differences from the packing list
      Carton  Listed in  Now in      Barcodes
      HW      C1         not loaded  P1

    Written off as damaged
      Carton  Count  Barcodes
      HW          1  P2

    """
  with_files(files, () => {
    expect run_command(command) == CommandResult { exit_code: 1, stdout }
  })
}

test "a damaged carton isn't at hand for its container, which still has a section and a row"
    with scenarios {
  files = Files {
    catalog: beds_and_wardrobes,
    order: order_of(["Bed,oak,1,200"]),
    list: list_with_damage([
      "H1,HEAD,oak,C1,yes", "R1,RAILS,oak,C1,yes", "H2,HEAD,oak,C2,", "R2,RAILS,oak,,", "P1,HW,,,",
    ]),
    scans: scans_of([]),
    containers: containers_of(["C1,28,no", "C2,28,no"]),
  }

  stdout = """
    Complete: 0 of 1 ordered piece, worth 0.00 of 200.00.
    Needs attention: 1 missing piece.

    Order
      Piece       Price  Ordered  Complete  Short
      Bed (oak)  200.00        1         0      1

    Space in cubic metres
      Container  Sealed  Capacity  Loaded  To load
      C1         no        28.000   0.000    0.000
      C2         no        28.000   0.000    0.405

    Container C1: 0 complete pieces (0 cartons loaded, 0 listed)

    Container C2: 0 complete pieces (0 cartons loaded, 1 listed)

    Load these to complete the most valuable pieces
      Pieces          Worth  Container  Missing          Where they are
      1 x Bed (oak)  200.00  C2         1 x HEAD (oak)   H2 not loaded
                                        1 x RAILS (oak)  R2 not loaded
                                        1 x HW           P1 not loaded

    Differences from the packing list
      Carton       Listed in  Now in      Barcodes
      HEAD (oak)   C2         not loaded  H2
      RAILS (oak)  any        not loaded  R2
      HW           any        not loaded  P1

    Written off as damaged
      Carton       Count  Barcodes
      HEAD (oak)       1  H1
      RAILS (oak)      1  R1

    """
  with_files(files, () => {
    expect run_command(command_with_containers) == CommandResult { exit_code: 1, stdout }

    write_file("containers.csv", containers_of(["C2,28,no"]))
    stderr =
      "whole-furniture: containers.csv: container C1 is on the packing list, but has no row\n"
    expect run_command(command_with_containers) == CommandResult { exit_code: 2, stderr }
  })
}

test "a damaged carton's scans are still doubted, and another has to be found" with scenarios {
  files = Files {
    catalog: beds_and_wardrobes,
    order: order_of(["Bed,oak,1,200"]),
    list: list_with_damage(["H1,HEAD,oak,C1,yes", "R1,RAILS,oak,C1,", "P1,HW,,C1,"]),
    scans: scans_of(["08:00:00,R1,C1,load", "08:01:00,H1,C1,unload"]),
  }

  stdout = """
    Complete: 0 of 1 ordered piece, worth 0.00 of 200.00.
    Needs attention: 1 missing piece, 1 stranded carton, 1 doubtful scan.

    Order
      Piece       Price  Ordered  Complete  Short
      Bed (oak)  200.00        1         0      1

    Container C1: 0 complete pieces (1 carton loaded, 2 listed)
      Stranded     Count  Barcodes
      RAILS (oak)      1  R1

    These pieces need cartons that the packing list can't supply
      Pieces          Worth  Container  Missing         Where they are
      1 x Bed (oak)  200.00  C1         1 x HEAD (oak)  1 to be found
                                        1 x HW          P1 not loaded

    Differences from the packing list
      Carton  Listed in  Now in      Barcodes
      HW      C1         not loaded  P1

    Written off as damaged
      Carton      Count  Barcodes
      HEAD (oak)      1  H1

    Doubtful scans
      Barcode  Scan         Problem
      H1       scans.csv:3  scanned off C1, but it wasn't loaded

    """
  with_files(files, () => {
    expect run_command(command) == CommandResult { exit_code: 1, stdout }
  })
}

test "a damaged carton stays on the corrected list, and stranded, until it's scanned off"
    with scenarios {
  files = Files {
    catalog: beds_and_wardrobes,
    order: order_of(["Bed,oak,1,200"]),
    list: list_with_damage([
      "H1,HEAD,oak,C1,yes", "H2,HEAD,oak,,", "R1,RAILS,oak,C1,", "P1,HW,,C1,",
    ]),
    scans: loads_of(["H1,C1", "H2,C1", "R1,C1", "P1,C1"]),
  }

  stdout = """
    Complete: 1 of 1 ordered piece, worth 200.00 of 200.00.
    Needs attention: 1 stranded carton (1 damaged).

    Order
      Piece       Price  Ordered  Complete  Short
      Bed (oak)  200.00        1         1      0

    Container C1: 1 complete piece (4 cartons loaded, 2 listed)
      Complete   On order  Extra
      Bed (oak)         1      0
      Stranded    Count  Barcodes
      HEAD (oak)      1  H1

    Written off as damaged
      Carton      Count  Barcodes
      HEAD (oak)      1  H1

    Damaged cartons still aboard
      Container  Carton      Barcodes
      C1         HEAD (oak)  H1

    """
  with_files(files, () => {
    expect run_command(command) == CommandResult { exit_code: 1, stdout }
    before = corrected_lines()
    expect before[1..3] == ["C1,H1,HEAD,oak,damaged,,,C1", "C1,H2,HEAD,oak,ordered,1,Bed,"]

    write_file("later.csv", scans_of(["09:00,H1,C1,unload"]))
    expect run_command("{command} later.csv").exit_code == 0
    expect corrected_lines()[1..] == before[2..]
  })
}

test "a damaged carton that's still aboard takes up the room for its replacement" with scenarios {
  (capacity, fits) = each(("0.704", false), ("0.705", true))
  files = Files {
    catalog: beds_and_wardrobes,
    order: order_of(["Bed,oak,1,200"]),
    list: list_with_damage([
      "H1,HEAD,oak,C1,yes", "H2,HEAD,oak,,", "R1,RAILS,oak,C1,", "P1,HW,,C1,",
    ]),
    scans: loads_of(["H1,C1", "R1,C1", "P1,C1"]),
    containers: containers_of(["C1,{capacity},no"]),
  }

  with_files(files, () => {
    shown = run_command(command_with_containers).stdout
    expect shown.contains("1 x HEAD (oak)  H2 not loaded") == fits
    expect shown.contains("No open container has room") != fits
  })
}

// One bed is ordered, and takes just a headboard and a hardware pack.
fn plain_bed(list: Str, scans: Str) -> Files {
  Files {
    catalog: """
      model,carton,quantity,has_finish,volume
      Bed,HEAD,1,yes,0.4
      Bed,HW,1,no,0.01
      """,
    order: order_of(["Bed,oak,1,240"]),
    list,
    scans,
  }
}

test "invisible characters don't hide the damaged column, or any other" with scenarios {
  list = """
    barcode,carton,finish,container,\u{feff}Damaged\u{200b},Damage notes
    H1,HEAD,oak,C1,yes,crushed
    H2,HEAD,oak,C1,,
    P1,HW,,C1,no,scuffed
    """
  stdout = """
    Complete: 0 of 1 ordered piece, worth 0.00 of 240.00.
    Needs attention: 1 missing piece, 1 stranded carton.

    Order
      Piece       Price  Ordered  Complete  Short
      Bed (oak)  240.00        1         0      1

    Container C1: 0 complete pieces (1 carton loaded, 2 listed)
      Stranded  Count  Barcodes
      HW            1  P1

    Load these to complete the most valuable pieces
      Pieces          Worth  Container  Missing         Where they are
      1 x Bed (oak)  240.00  C1         1 x HEAD (oak)  H2 not loaded

    Differences from the packing list
      Carton      Listed in  Now in      Barcodes
      HEAD (oak)  C1         not loaded  H2

    Written off as damaged
      Carton      Count  Barcodes
      HEAD (oak)      1  H1

    """
  scans = """
    time,bar\u{2060}code,container,action
    2027-01-07 08:00,H1,C1,load
    2027-01-07 08:00,P1,C1,load
    2027-01-07 08:02,H1,C1,unload
    """
  with_files(plain_bed(list, scans), () => {
    expect run_command(command) == CommandResult { exit_code: 1, stdout }
  })
}

test "a crushed headboard makes no bed, though its heading is slightly off" with scenarios {
  (heading, exit_code) = each(("damaged\u{200b}", 1), ("Damaged?", 2))
  list = csv_file("barcode,carton,finish,container,{heading}", ["H1,HEAD,oak,C1,yes", "P1,HW,,C1,"])
  with_files(plain_bed(list, loads_of(["H1,C1", "P1,C1"])), () => {
    ran = run_command(command)
    expect ran.exit_code == exit_code
    if exit_code == 1 {
      expect ran.stdout.starts_with("Complete: 0 of 1 ")
    } else {
      expect ran.stdout == "" and read_file("out.csv") is none
      expect ran.stderr
        == "whole-furniture: list.csv:1: there's a column \"Damaged?\", but none called \"damaged\"\n"
    }
  })
}

test "reusing the corrected list keeps a write-off" with scenarios {
  list = list_with_damage(["H1,HEAD,oak,C1,yes", "P1,HW,,C1,"])
  with_files(plain_bed(list, loads_of(["H1,C1", "P1,C1"])), () => {
    first = run_command(command)
    expect first.exit_code == 1 and first.stdout.starts_with("Complete: 0 of 1 ")

    write_file("list.csv", read_file("out.csv") else panic("the list was written"))
    expect run_command(command) == first
  })
}

test "either a status or a damaged cell writes a carton off" with scenarios {
  list = """
    barcode,carton,finish,container,Status,damaged
    H1,HEAD,oak,C1,DAMAGED,no
    H2,HEAD,oak,C1,ordered,yes
    H3,HEAD,oak,C1,not damaged,
    P1,HW,,C1,,
    """
  stdout = """
    Complete: 1 of 1 ordered piece, worth 240.00 of 240.00.

    Order
      Piece       Price  Ordered  Complete  Short
      Bed (oak)  240.00        1         1      0

    Container C1: 1 complete piece (2 cartons loaded, 2 listed)
      Complete   On order  Extra
      Bed (oak)         1      0

    Written off as damaged
      Carton      Count  Barcodes
      HEAD (oak)      2  H1 H2

    """
  with_files(plain_bed(list, loads_of(["H3,C1", "P1,C1"])), () => {
    expect run_command(command) == CommandResult { exit_code: 0, stdout }
  })
}

test "the report says that a damaged carton is still aboard" with scenarios {
  list = """
    \u{feff}container,barcode,carton,finish,status,piece,model,listed_container
    C1,H1,HEAD,oak,damaged,,,C1
    C1,P1,HW,,stranded,,,C1
    """
  stdout = """
    Complete: 0 of 1 ordered piece, worth 0.00 of 240.00.
    Needs attention: 1 missing piece, 2 stranded cartons (1 damaged).

    Order
      Piece       Price  Ordered  Complete  Short
      Bed (oak)  240.00        1         0      1

    Container C1: 0 complete pieces (2 cartons loaded, 1 listed)
      Stranded    Count  Barcodes
      HEAD (oak)      1  H1
      HW              1  P1

    These pieces need cartons that the packing list can't supply
      Pieces          Worth  Container  Missing         Where they are
      1 x Bed (oak)  240.00  C1         1 x HEAD (oak)  1 to be found

    Written off as damaged
      Carton      Count  Barcodes
      HEAD (oak)      1  H1

    Damaged cartons still aboard
      Container  Carton      Barcodes
      C1         HEAD (oak)  H1

    """
  with_files(plain_bed(list, loads_of(["H1,C1", "P1,C1"])), () => {
    expect run_command(command) == CommandResult { exit_code: 1, stdout }
  })
}

test "damaged cartons are shown where they are now, sealed or not, in the list's order"
    with scenarios {
  list = """
    barcode,carton,finish,container,damaged
    P9,HW,,C1,yes
    H4,HEAD,oak,C1,yes
    P2,HW,,C1,yes
    H1,HEAD,oak,C1,yes
    H 3,HEAD,oak,C2,yes
    H2,HEAD,oak,C1,
    P1,HW,,C1,
    """
  scans = scans_of([
    "08:00,H1,C1,load", "08:01,P1,C1,load", "08:02,P2,C1,load", "08:03,H 3,C2,load",
    "08:04,H4,C1,load", "08:05,H4,C2,load", "08:06,P9,C1,load", "08:07,P9,C1,unload",
  ])
  stdout = """
    Complete: 0 of 1 ordered piece, worth 0.00 of 240.00.
    Needs attention: 1 missing piece, 5 stranded cartons (4 damaged), 1 doubtful scan.

    Order
      Piece       Price  Ordered  Complete  Short
      Bed (oak)  240.00        1         0      1

    Space in cubic metres
      Container  Sealed  Capacity  Loaded  To load
      C1         no         0.500   0.420    0.000
      C2         yes       28.000   0.800    0.000

    Container C1: 0 complete pieces (3 cartons loaded, 2 listed)
      Stranded    Count  Barcodes
      HEAD (oak)      1  H1
      HW              2  P1 P2

    Container C2: 0 complete pieces (2 cartons loaded, 0 listed)
      Stranded    Count  Barcodes
      HEAD (oak)      2  "H 3" H4

    No open container has room for these
      Pieces          Worth
      1 x Bed (oak)  240.00

    Differences from the packing list
      Carton      Listed in  Now in      Barcodes
      HEAD (oak)  C1         not loaded  H2

    Written off as damaged
      Carton      Count  Barcodes
      HW              2  P9 P2
      HEAD (oak)      3  H4 H1 "H 3"

    Damaged cartons still aboard
      Container  Carton      Barcodes
      C2         HEAD (oak)  H4 "H 3"
      C1         HW          P2
      C1         HEAD (oak)  H1

    Doubtful scans
      Barcode  Scan         Problem
      H4       scans.csv:7  loaded into C2, but never scanned off C1

    """
  containers = containers_of(["C1,0.5,no", "C2,28,yes"])
  with_files(Files { ..plain_bed(list, scans), containers }, () => {
    expect run_command(command_with_containers) == CommandResult { exit_code: 1, stdout }
  })
}
