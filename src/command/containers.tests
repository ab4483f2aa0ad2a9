// The command with --containers: seals, room, and where each piece is sent.
import server/scenarios { CommandResult, read_file, run_command }
import ../printout
import ./setup {
  Files, beds_and_wardrobes, command_with_containers, containers_of, list_of, loads_of, order_of,
  rivals, with_files,
}

test "the containers' file is never overwritten" with scenarios {
  with_files(rivals(200, ["C2,1.1,no", "C3,1.1,no"]), () => {
    stderr = "whole-furniture: containers.csv: --out would overwrite this input\n"
    expect run_command(command_with_containers.replace("--out out.csv", "--out ./containers.csv"))
      == CommandResult { exit_code: 2, stderr }
  })
}

test "the containers' file calls for volumes, even in an empty catalog" with scenarios {
  files = Files {
    catalog: "model,carton,quantity,has_finish",
    order: order_of([]),
    list: list_of([]),
    scans: loads_of([]),
    containers: containers_of(["C1,28,no"]),
  }

  with_files(files, () => {
    ran = run_command(command_with_containers)
    expect ran.exit_code == 2
      and ran.stderr.contains(`catalog.csv: the first row has no column "volume"`)
  })
}

test "nothing goes into a sealed container, or comes out of one" with scenarios {
  files = Files {
    catalog: beds_and_wardrobes,
    order: order_of(["Bed,oak,1,200", "Wardrobe,oak,1,600"]),
    list: list_of([
      "H1,HEAD,oak,C1", "R1,RAILS,oak,C1", "P1,HW,,C1", "B1,BODY,oak,C2", "B2,BODY,oak,C2",
      "D1,DOORS,oak,C2", "H2,HEAD,oak,", "R2,RAILS,oak,", "P2,HW,,",
    ]),
    scans: loads_of(["H1,C1", "R1,C1", "D1,C1", "B1,C2", "B2,C2"]),
    containers: containers_of(["c1,28,YES", "C3,28,no", "C2,28,no"]),
  }

  stdout = """
    Complete: 0 of 2 ordered pieces, worth 0.00 of 800.00.
    Needs attention: 2 missing pieces, 5 stranded cartons.

    Order
      Piece            Price  Ordered  Complete  Short
      Bed (oak)       200.00        1         0      1
      Wardrobe (oak)  600.00        1         0      1

    Space in cubic metres
      Container  Sealed  Capacity  Loaded  To load
      C1         yes       28.000   0.650    0.000
      C3         no        28.000   0.000    0.405
      C2         no        28.000   0.800    0.000

    Container C1: 0 complete pieces (3 cartons loaded, 3 listed)
      Stranded     Count  Barcodes
      DOORS (oak)      1  D1
      HEAD (oak)       1  H1
      RAILS (oak)      1  R1

    Container C2: 0 complete pieces (2 cartons loaded, 3 listed)
      Stranded    Count  Barcodes
      BODY (oak)      2  B1 B2

    Load these to complete the most valuable pieces
      Pieces          Worth  Container  Missing          Where they are
      1 x Bed (oak)  200.00  C3         1 x HEAD (oak)   H2 not loaded
                                        1 x RAILS (oak)  R2 not loaded
                                        1 x HW           P1 not loaded

    These pieces need cartons that the packing list can't supply
      Pieces               Worth  Container  Missing          Where they are
      1 x Wardrobe (oak)  600.00  C2         1 x DOORS (oak)  1 to be found
                                             1 x HW           P2 not loaded

    Differences from the packing list
      Carton       Listed in  Now in      Barcodes
      HW           C1         not loaded  P1
      DOORS (oak)  C2         C1          D1
      HEAD (oak)   any        not loaded  H2
      RAILS (oak)  any        not loaded  R2
      HW           any        not loaded  P2

    """
  with_files(files, () => {
    expect run_command(command_with_containers) == CommandResult { exit_code: 1, stdout }
  })
}

test "pieces go where the packing list meant their cartons to go" with scenarios {
  files = Files {
    catalog: beds_and_wardrobes,
    order: order_of(["Bed,oak,3,200", "Wardrobe,oak,1,600"]),
    list: list_of([
      "H1,HEAD,oak,C1", "R1,RAILS,oak,C1", "P1,HW,,C1", "H2,HEAD,oak,C2", "H3,HEAD,oak,C2",
      "R2,RAILS,oak,C2", "R3,RAILS,oak,C2", "P2,HW,,C2", "P3,HW,,C2", "B1,BODY,oak,C3",
      "B2,BODY,oak,C3", "D1,DOORS,oak,C3", "P4,HW,,C3",
    ]),
    scans: loads_of(["H1,C1"]),
    containers: containers_of(["C1,28,no", "C2,28,no", "C3,67.5,no"]),
  }

  stdout = """
    Complete: 0 of 4 ordered pieces, worth 0.00 of 1,200.00.
    Needs attention: 4 missing pieces, 1 stranded carton.

    Order
      Piece            Price  Ordered  Complete  Short
      Bed (oak)       200.00        3         0      3
      Wardrobe (oak)  600.00        1         0      1

    Space in cubic metres
      Container  Sealed  Capacity  Loaded  To load
      C1         no        28.000   0.300    0.105
      C2         no        28.000   0.000    0.810
      C3         no        67.500   0.000    1.055

    Container C1: 0 complete pieces (1 carton loaded, 3 listed)
      Stranded    Count  Barcodes
      HEAD (oak)      1  H1

    Container C2: 0 complete pieces (0 cartons loaded, 6 listed)

    Container C3: 0 complete pieces (0 cartons loaded, 4 listed)

    Load these to complete the most valuable pieces
      Pieces               Worth  Container  Missing          Where they are
      1 x Wardrobe (oak)  600.00  C3         2 x BODY (oak)   B1 B2 not loaded
                                             1 x DOORS (oak)  D1 not loaded
                                             1 x HW           P4 not loaded
      1 x Bed (oak)       200.00  C1         1 x RAILS (oak)  R1 not loaded
                                             1 x HW           P1 not loaded
      2 x Bed (oak)       400.00  C2         2 x HEAD (oak)   H2 H3 not loaded
                                             2 x RAILS (oak)  R2 R3 not loaded
                                             2 x HW           P2 P3 not loaded

    Differences from the packing list
      Carton       Listed in  Now in      Barcodes
      RAILS (oak)  C1         not loaded  R1
      HW           C1         not loaded  P1
      HEAD (oak)   C2         not loaded  H2 H3
      RAILS (oak)  C2         not loaded  R2 R3
      HW           C2         not loaded  P2 P3
      BODY (oak)   C3         not loaded  B1 B2
      DOORS (oak)  C3         not loaded  D1
      HW           C3         not loaded  P4

    """
  with_files(files, () => {
    expect run_command(command_with_containers) == CommandResult { exit_code: 1, stdout }
  })
}

test "an exact fit is allowed, and a piece that's a litre over goes elsewhere" with scenarios {
  files = Files {
    catalog: beds_and_wardrobes,
    order: order_of(["Bed,oak,1,200", "Wardrobe,oak,1,600"]),
    list: list_of([
      "B1,BODY,oak,C1", "B2,BODY,oak,C1", "D1,DOORS,oak,C1", "P1,HW,,C1", "H1,HEAD,oak,C2",
      "R1,RAILS,oak,C2", "P2,HW,,C2",
    ]),
    scans: loads_of(["B1,C1", "B2,C1", "P1,C1", "H1,C2", "R1,C2"]),
    containers: containers_of(["C1,1.055,no", "C2,0.404,no", "C3,1,no"]),
  }

  stdout = """
    Complete: 0 of 2 ordered pieces, worth 0.00 of 800.00.
    Needs attention: 2 missing pieces, 5 stranded cartons.

    Order
      Piece            Price  Ordered  Complete  Short
      Bed (oak)       200.00        1         0      1
      Wardrobe (oak)  600.00        1         0      1

    Space in cubic metres
      Container  Sealed  Capacity  Loaded  To load
      C1         no         1.055   0.805    0.250
      C2         no         0.404   0.400    0.000
      C3         no         1.000   0.000    0.405

    Container C1: 0 complete pieces (3 cartons loaded, 4 listed)
      Stranded    Count  Barcodes
      BODY (oak)      2  B1 B2
      HW              1  P1

    Container C2: 0 complete pieces (2 cartons loaded, 3 listed)
      Stranded     Count  Barcodes
      HEAD (oak)       1  H1
      RAILS (oak)      1  R1

    Load these to complete the most valuable pieces
      Pieces               Worth  Container  Missing          Where they are
      1 x Wardrobe (oak)  600.00  C1         1 x DOORS (oak)  D1 not loaded
      1 x Bed (oak)       200.00  C3         1 x HEAD (oak)   H1 in C2
                                             1 x RAILS (oak)  R1 in C2
                                             1 x HW           P2 not loaded

    Differences from the packing list
      Carton       Listed in  Now in      Barcodes
      DOORS (oak)  C1         not loaded  D1
      HW           C2         not loaded  P2

    """
  with_files(files, () => {
    expect run_command(command_with_containers) == CommandResult { exit_code: 1, stdout }
  })
}

test "a sealed, overfull container changes no exit code" with scenarios {
  files = Files {
    catalog: beds_and_wardrobes,
    order: order_of(["Bed,oak,1,200"]),
    list: list_of(["H1,HEAD,oak,C1", "R1,RAILS,oak,C1", "P1,HW,,C1"]),
    scans: loads_of(["H1,C1", "R1,C1", "P1,C1"]),
    containers: containers_of(["C1,0.4,yes"]),
  }

  stdout = """
    Complete: 1 of 1 ordered piece, worth 200.00 of 200.00.

    Order
      Piece       Price  Ordered  Complete  Short
      Bed (oak)  200.00        1         1      0

    Space in cubic metres
      Container  Sealed  Capacity  Loaded  To load
      C1         yes        0.400   0.405    0.000

    Container C1: 1 complete piece (3 cartons loaded, 3 listed)
      Complete   On order  Extra
      Bed (oak)         1      0

    """
  with_files(files, () => {
    expect run_command(command_with_containers) == CommandResult { exit_code: 0, stdout }
  })
}

test "a container that holds a carton has to be in the file" with scenarios {
  files = Files {
    catalog: beds_and_wardrobes,
    order: order_of(["Bed,oak,1,200"]),
    list: list_of(["H1,HEAD,oak,C1", "R1,RAILS,oak,C1", "P1,HW,,C1"]),
    scans: loads_of(["H1,C1", "R1,C1", "P1,C7"]),
    containers: containers_of(["C1,28,no"]),
  }

  stderr = "whole-furniture: containers.csv: container C7 holds a carton, but has no row\n"
  with_files(files, () => {
    expect run_command(command_with_containers) == CommandResult { exit_code: 2, stderr }
  })
}

test "four cheap pieces that fit are loaded in place of a dear one" with scenarios {
  files = Files {
    catalog: beds_and_wardrobes,
    order: order_of(["Bed,oak,4,200", "Wardrobe,oak,1,600"]),
    list: list_of([
      "H1,HEAD,oak,C1", "H2,HEAD,oak,C1", "H3,HEAD,oak,C1", "H4,HEAD,oak,C1", "R1,RAILS,oak,C1",
      "R2,RAILS,oak,C1", "R3,RAILS,oak,C1", "R4,RAILS,oak,C1", "P1,HW,,C1", "P2,HW,,C1",
      "P3,HW,,C1", "P4,HW,,C1", "B1,BODY,oak,C1", "B2,BODY,oak,C1", "D1,DOORS,oak,C1", "P5,HW,,C1",
    ]),
    scans: loads_of(["H1,C1", "H2,C1", "H3,C1", "H4,C1", "P1,C1", "P2,C1", "P3,C1", "P4,C1"]),
    containers: containers_of(["C1,2.275,no"]),
  }

  stdout = """
    Complete: 0 of 5 ordered pieces, worth 0.00 of 1,400.00.
    Needs attention: 5 missing pieces, 8 stranded cartons.

    Order
      Piece            Price  Ordered  Complete  Short
      Bed (oak)       200.00        4         0      4
      Wardrobe (oak)  600.00        1         0      1

    Space in cubic metres
      Container  Sealed  Capacity  Loaded  To load
      C1         no         2.275   1.220    0.400

    Container C1: 0 complete pieces (8 cartons loaded, 16 listed)
      Stranded    Count  Barcodes
      HEAD (oak)      4  H1 H2 H3 H4
      HW              4  P1 P2 P3 P4

    Load these to complete the most valuable pieces
      Pieces          Worth  Container  Missing          Where they are
      4 x Bed (oak)  800.00  C1         4 x RAILS (oak)  R1 R2 R3 R4 not loaded

    No open container has room for these
      Pieces               Worth
      1 x Wardrobe (oak)  600.00

    Differences from the packing list
      Carton       Listed in  Now in      Barcodes
      RAILS (oak)  C1         not loaded  R1 R2 R3 R4
      BODY (oak)   C1         not loaded  B1 B2
      DOORS (oak)  C1         not loaded  D1
      HW           C1         not loaded  P5

    """
  with_files(files, () => {
    expect run_command(command_with_containers) == CommandResult { exit_code: 1, stdout }
  })
}

test "a dear piece goes elsewhere if that lets more be loaded" with scenarios {
  files = Files {
    catalog: beds_and_wardrobes,
    order: order_of(["Bed,oak,3,200", "Wardrobe,oak,1,600"]),
    list: list_of([
      "H1,HEAD,oak,C1", "H2,HEAD,oak,C1", "H3,HEAD,oak,C1", "R1,RAILS,oak,C1", "R2,RAILS,oak,C1",
      "R3,RAILS,oak,C1", "P1,HW,,C1", "P2,HW,,C1", "P3,HW,,C1", "B1,BODY,oak,C1", "B2,BODY,oak,C1",
      "D1,DOORS,oak,C1", "P4,HW,,C1",
    ]),
    scans: loads_of(["H1,C1", "H2,C1", "H3,C1", "P1,C1", "P2,C1", "P3,C1"]),
    containers: containers_of(["C1,1.97,no", "C2,1.055,no"]),
  }

  stdout = """
    Complete: 0 of 4 ordered pieces, worth 0.00 of 1,200.00.
    Needs attention: 4 missing pieces, 6 stranded cartons.

    Order
      Piece            Price  Ordered  Complete  Short
      Bed (oak)       200.00        3         0      3
      Wardrobe (oak)  600.00        1         0      1

    Space in cubic metres
      Container  Sealed  Capacity  Loaded  To load
      C1         no         1.970   0.915    0.300
      C2         no         1.055   0.000    1.055

    Container C1: 0 complete pieces (6 cartons loaded, 13 listed)
      Stranded    Count  Barcodes
      HEAD (oak)      3  H1 H2 H3
      HW              3  P1 P2 P3

    Load these to complete the most valuable pieces
      Pieces               Worth  Container  Missing          Where they are
      1 x Wardrobe (oak)  600.00  C2         2 x BODY (oak)   B1 B2 not loaded
                                             1 x DOORS (oak)  D1 not loaded
                                             1 x HW           P4 not loaded
      3 x Bed (oak)       600.00  C1         3 x RAILS (oak)  R1 R2 R3 not loaded

    Differences from the packing list
      Carton       Listed in  Now in      Barcodes
      RAILS (oak)  C1         not loaded  R1 R2 R3
      BODY (oak)   C1         not loaded  B1 B2
      DOORS (oak)  C1         not loaded  D1
      HW           C1         not loaded  P4

    """
  with_files(files, () => {
    expect run_command(command_with_containers) == CommandResult { exit_code: 1, stdout }
  })
}

test "an unknown carton takes room, and one that's to be moved frees none" with scenarios {
  files = Files {
    catalog: beds_and_wardrobes,
    order: order_of(["Bed,oak,1,200", "Wardrobe,oak,1,600"]),
    list: list_of([
      "H1,HEAD,oak,C1", "R1,RAILS,oak,C1", "P1,HW,,C1", "B1,BODY,oak,C2", "B2,BODY,oak,C2",
      "D1,DOORS,oak,C2", "P2,HW,,C2",
    ]),
    scans: loads_of(["H1,C1", "P1,C1", "D1,C1", "X9,C1", "B1,C2", "B2,C2", "P2,C2"]),
    containers: containers_of(["C1,1,no", "C2,1.1,no"]),
  }

  stdout = """
    Complete: 0 of 2 ordered pieces, worth 0.00 of 800.00.
    Needs attention: 2 missing pieces, 7 stranded cartons.

    Order
      Piece            Price  Ordered  Complete  Short
      Bed (oak)       200.00        1         0      1
      Wardrobe (oak)  600.00        1         0      1

    Space in cubic metres
      Container  Sealed  Capacity  Loaded  To load
      C1         no         1.000   0.955    0.000
      C2         no         1.100   0.805    0.250

    Container C1: 0 complete pieces (4 cartons loaded, 3 listed)
      Stranded     Count  Barcodes
      DOORS (oak)      1  D1
      HEAD (oak)       1  H1
      HW               1  P1
      unknown          1  X9

    Container C2: 0 complete pieces (3 cartons loaded, 4 listed)
      Stranded    Count  Barcodes
      BODY (oak)      2  B1 B2
      HW              1  P2

    Load these to complete the most valuable pieces
      Pieces               Worth  Container  Missing          Where they are
      1 x Wardrobe (oak)  600.00  C2         1 x DOORS (oak)  D1 in C1

    No open container has room for these
      Pieces          Worth
      1 x Bed (oak)  200.00

    Differences from the packing list
      Carton       Listed in   Now in      Barcodes
      unknown      not listed  C1          X9
      RAILS (oak)  C1          not loaded  R1
      DOORS (oak)  C2          C1          D1

    """
  with_files(files, () => {
    expect run_command(command_with_containers) == CommandResult { exit_code: 1, stdout }
  })
}

// Such as "3 x Bed (oak) in C1", for each group of pieces under "Load these".
fn placings() -> List<Text> {
  stdout = run_command(command_with_containers).stdout
  shown = printout.read(stdout, read_file("out.csv") else panic("the list was written"), false)
  shown.table_under("Load these")
    .filter(cells => cells.size == 5)
    .map(cells => "{cells[0]} in {cells[2]}")
}

test "a piece that has to give way goes to the next best container" with scenarios {
  with_files(rivals(200, each(["C2,1.1,no", "C3,1.1,no"], ["C3,1.1,no", "C2,1.1,no"])), () => {
    expect placings() == ["1 x Wardrobe (oak) in C3", "1 x Bed (oak) in C1"]
  })
}

test "no piece gives way to a free one" with scenarios {
  with_files(rivals(0, ["C2,1.1,no", "C3,1.1,no"]), () => {
    expect placings() == ["1 x Wardrobe (oak) in C1"]
  })
}

test "the largest prices and quantities don't overflow when room is short" with scenarios {
  (order, has_no_room) = each(
    (
      order_of(["Bed,oak,1,46116860184273879.03", "Wardrobe,oak,1,46116860184273879.04"]),
      "1 x Bed",
    ),
    (order_of(["Bed,oak,3074457345618258602,0.03"]), "3,074,457,345,618,258,599 x Bed"),
    (order_of(["Tower,,1,1", "Bed,oak,1,2"]), "1 x Tower"),
  )

  catalog = "{beds_and_wardrobes}\nTower,HW,{Int.max_value() - 3},no,0.005"
  with_files(Files { ..rivals(0, ["C2,1,yes", "C3,1,yes"]), catalog, order }, () => {
    (_, rest) =
      run_command(command_with_containers).stdout.cut_text("No open container has room for these")
    expect rest is some(text) and text.contains(has_no_room)
  })
}
