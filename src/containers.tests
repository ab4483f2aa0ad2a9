// These tests run the real main with --containers, and compare all that it prints.
import server/scenarios { CommandResult, run_command, write_file }
import ./main

const catalog = """
  model,carton,quantity,has_finish,volume
  Bed,HEAD,1,yes,0.3
  Bed,RAILS,1,yes,0.1
  Bed,HW,1,no,0.005
  Wardrobe,BODY,2,yes,0.4
  Wardrobe,DOORS,1,yes,0.25
  Wardrobe,HW,1,no,0.005
  """

const command =
  "--catalog catalog --order order --packing-list list --out out --containers containers scans"

// The rows of each file, with spaces between them.
data Rows { order: Text, listed: Text, containers: Text, loaded: Text }

fn with_files(rows: Rows, scene: fn()) {
  scans = rows.loaded.words().map(row => "2027-01-07T08:00,{row},load").join(" ")
  files: List<(Str, Text)> = [
    ("catalog", catalog),
    ("order", "model,finish,quantity,price {rows.order}"),
    ("list", "barcode,carton,finish,container {rows.listed}"),
    ("containers", "container,capacity,sealed {rows.containers}"),
    ("scans", "time,barcode,container,action {scans}"),
  ]

  scenarios.run(main.main, autostart: false, () => {
    for (name, text) in files { write_file(name, text.replace(" ", "\n")) }
    scene()
  })
}

test "the containers' file is never overwritten, and calls for volumes" with scenarios {
  with_files(Rows { order: "", listed: "", containers: "C1,28,no", loaded: "" }, () => {
    stderr = "whole-furniture: containers: --out would overwrite this input\n"
    expect run_command(command.replace("--out out", "--out ./containers"))
      == CommandResult { exit_code: 2, stderr }

    write_file("catalog", "model,carton,quantity,has_finish")
    ran = run_command(command)
    expect ran.exit_code == 2
      and ran.stderr.contains(`catalog: the first row has no column "volume"`)
  })
}

test "nothing goes into a sealed container, or comes out of one" with scenarios {
  rows = Rows {
    order: "Bed,oak,1,200 Wardrobe,oak,1,600",
    listed: """
      H1,HEAD,oak,C1 R1,RAILS,oak,C1 P1,HW,,C1 B1,BODY,oak,C2 B2,BODY,oak,C2 D1,DOORS,oak,C2
      H2,HEAD,oak, R2,RAILS,oak, P2,HW,,
      """,
    containers: "c1,28,YES C3,28,no C2,28,no",
    loaded: "H1,C1 R1,C1 D1,C1 B1,C2 B2,C2",
  }

  stdout = """
    Complete: 0 of 2 ordered pieces, worth 0.00 of 800.00.
    Needs attention: 2 missing pieces, 5 stranded cartons.

    Order
      Piece            Price  Ordered  Complete  Short
      Bed (oak)       200.00        1         0      1
      Wardrobe (oak)  600.00        1         0      1

    Space in cubic metres
      Container  Sealed  Capacity  Loaded  To load
      C1         yes       28.000   0.650    0.000
      C3         no        28.000   0.000    0.405
      C2         no        28.000   0.800    0.000

    Container C1: 0 complete pieces (3 cartons loaded, 3 listed)
      Stranded     Count  Barcodes
      DOORS (oak)      1  D1
      HEAD (oak)       1  H1
      RAILS (oak)      1  R1

    Container C2: 0 complete pieces (2 cartons loaded, 3 listed)
      Stranded    Count  Barcodes
      BODY (oak)      2  B1 B2

    Load these to complete the most valuable pieces
      Pieces          Worth  Container  Missing          Where they are
      1 x Bed (oak)  200.00  C3         1 x HEAD (oak)   H2 not loaded
                                        1 x RAILS (oak)  R2 not loaded
                                        1 x HW           P1 not loaded

    These pieces need cartons that the packing list can't supply
      Pieces               Worth  Container  Missing          Where they are
      1 x Wardrobe (oak)  600.00  C2         1 x DOORS (oak)  1 to be found
                                             1 x HW           P2 not loaded

    Differences from the packing list
      Carton       Listed in  Now in      Barcodes
      HW           C1         not loaded  P1
      DOORS (oak)  C2         C1          D1
      HEAD (oak)   any        not loaded  H2
      RAILS (oak)  any        not loaded  R2
      HW           any        not loaded  P2

    """
  with_files(rows, () => {
    expect run_command(command) == CommandResult { exit_code: 1, stdout }
  })
}
