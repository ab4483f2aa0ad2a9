// These tests run the real main on packing lists that have damaged cartons.
import server/scenarios { CommandResult, read_file, run_command, write_file }
import ./main

const catalog = """
  model,carton,quantity,has_finish,volume
  Bed,HEAD,1,yes,0.3
  Bed,RAILS,1,yes,0.1
  Bed,HW,1,no,0.005
  Wardrobe,BODY,2,yes,0.4
  Wardrobe,DOORS,1,yes,0.25
  Wardrobe,HW,1,no,0.005
  """

const command =
  "--catalog catalog.csv --order order.csv --packing-list list.csv --out out.csv scans.csv"

// Each file without its header.
data Rows { order: Text, listed: Text, scans: Text }

fn with_files(rows: Rows, scene: fn()) {
  scenarios.run(main.main, autostart: false, () => {
    write_file("catalog.csv", catalog)
    write_file("order.csv", "model,finish,quantity,price\n{rows.order}")
    write_file("list.csv", "barcode,carton,finish,container,damaged\n{rows.listed}")
    write_file("scans.csv", "time,barcode,container,action\n{rows.scans}")
    scene()
  })
}

fn corrected_lines() -> List<Text> {
  text = read_file("out.csv") else panic("the list was written")
  text.trim_prefix("\u{feff}").lines().map(line => "{line}")
}

test "damaged cartons are written off in the list's order, and need no attention" with scenarios {
  rows = Rows {
    order: "Bed,oak,1,200",
    listed: """
      H2,HEAD,oak,C1,No
      R2,RAILS,oak,C1,YES
      H 1,HEAD,oak,C1,yes
      R1,rails,Oak,C1,Yes
      R9,RAILS,walnut,,yes
      S1,SAMPLES,,C1,yes
      R3,RAILS,oak,C1,
      P1,HW,,C1,no
      """,
    scans: """
      2027-01-07 08:00:00,R2,C1,load
      2027-01-07 08:01:00,R2,C1,unload
      2027-01-07 08:02:00,H2,C1,load
      2027-01-07 08:03:00,R3,C1,load
      2027-01-07 08:04:00,P1,C1,load
      """,
  }

  stdout = """
    Complete: 1 of 1 ordered piece, worth 200.00 of 200.00.

    Order
      Piece       Price  Ordered  Complete  Short
      Bed (oak)  200.00        1         1      0

    Container C1: 1 complete piece (3 cartons loaded, 3 listed)
      Complete   On order  Extra
      Bed (oak)         1      0

    Written off as damaged
      Carton          Count  Barcodes
      RAILS (oak)         2  R2 R1
      HEAD (oak)          1  "H 1"
      RAILS (walnut)      1  R9
      SAMPLES             1  S1

    """
  with_files(rows, () => {
    expect run_command(command) == CommandResult { exit_code: 0, stdout }
    expect corrected_lines() == [
      "container,barcode,carton,finish,status,piece,model,listed_container",
      "C1,H2,HEAD,oak,ordered,1,Bed,C1",
      "C1,P1,HW,,ordered,1,Bed,C1",
      "C1,R3,RAILS,oak,ordered,1,Bed,C1",
    ]
  })
}

test "a wrong cell under damaged is refused, as is a damaged barcode that's used again"
    with scenarios {
  (headboards, message) = each(
    ("H1,HEAD,oak,C1,crushed", `list.csv:2: damaged is "crushed", but should be yes or no`),
    ("H1,HEAD,oak,C1,yes\nH1,HEAD,oak,C1,no", "list.csv:3: barcode H1 is listed twice"),
  )

  rows = Rows {
    order: "Bed,oak,1,200",
    listed: "{headboards}\nR1,RAILS,oak,C1,\nP1,HW,,C1,",
    scans: "2027-01-07 08:00:00,R1,C1,load",
  }

  with_files(rows, () => {
    stderr = "whole-furniture: {message}\n"
    expect run_command(command) == CommandResult { exit_code: 2, stderr }
    expect read_file("out.csv") is none
  })
}
