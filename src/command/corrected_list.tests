// What the corrected list says, and reusing it as a packing list.
import server/scenarios { CommandResult, run_command, write_file }
import ./setup {
  Files, command, corrected_rows, five_cartons, list_of, order_of, plain_beds, scans_in_turn,
  scans_of, shared_hardware, with_files,
}

test "the corrected list has every loaded carton, whatever became of it" with scenarios {
  files = five_cartons([
    "E,C1,load", "D,C2,load", "C,C2,load", "b,c1,load", "B,C1,load", "A,C1,load", "=X,C2,load",
    "Y,C1,load", "Y,C1,unload",
  ])

  with_files(files, () => {
    _ = run_command(command)
    expect corrected_rows().map(row => row.join(",")) == [
      "container,barcode,carton,finish,status,piece,model,listed_container",
      "C1,A,HEAD,Sồi,ordered,1,Bed,C1",
      "C1,B,HW,,ordered,1,Bed,C1",
      "C1,E,HEAD,Sồi,stranded,,,C2",
      "C2,'=X,,,unknown,,,",
      "C2,C,HEAD,Teak,extra,2,Bed,C2",
      "C2,D,HW,,extra,2,Bed,C2",
    ]
  })
}

type Barcode = a | b | c | unlisted
type Container = c1 | c2
data Step { barcode: Barcode, container: Container, is_load: Bool, is_doubled: Bool }

test "the list matches a plain account of the scans, even if a file is given twice" (
  steps: List<Step>,
) with scenarios {
  var scanned = List<Text>(), aboard = List<(Barcode, Container)>()
  for step in steps {
    scan =
      "{step.barcode.name},{step.container.name},{if step.is_load { "load" } else { "unload" }}"
    scanned.grow_by(if step.is_doubled { 2 } else { 1 }, scan)
    aboard.retain(
      ((barcode, container)) => barcode != step.barcode
        or not step.is_load and container != step.container
    )
    if step.is_load { aboard.push((step.barcode, step.container)) }
  }

  expected = aboard.map(((barcode, container)) => "{container.name} {barcode.name}").sorted()
  with_files(five_cartons(scanned), () => {
    for arguments in [command, "{command} scans.csv"] {
      _ = run_command(arguments)
      expect corrected_rows()[1..].map(row => "{row[0]} {row[1]}".lower_ascii()) == expected
    }
  })
}

const reusing_the_list =
  "--catalog catalog.csv --order order.csv --packing-list out.csv --out next.csv scans.csv"

test "the corrected list can be given as the next run's packing list" with scenarios {
  files = Files {
    catalog: plain_beds,
    order: order_of(["Bed,Sồi,1,200"]),
    list: list_of(["8931234567890,HEAD,Sồi,C2", "007,HW,,C2"]),
    scans: scans_in_turn(["8931234567890,C1,load", "007,C1,load"]),
  }

  with_files(files, () => {
    expect run_command(command).exit_code == 0
    expect run_command(reusing_the_list).exit_code == 0
  })
}

test "a reused list knows nothing of a carton that was taken off" with scenarios {
  files = Files {
    catalog: shared_hardware,
    order: order_of(["Bed,oak,1,200"]),
    list: list_of(["007,HEAD,oak,C1", "008,RAILS,oak,C1", "009,HW,,C1"]),
    scans: scans_of(["08:00,007,C1,load", "08:01,008,C1,load", "08:02,009,C1,load"]),
  }

  stdout = """
    Complete: 0 of 1 ordered piece, worth 0.00 of 200.00.
    Needs attention: 1 missing piece, 2 stranded cartons.

    Order
      Piece       Price  Ordered  Complete  Short
      Bed (oak)  200.00        1         0      1

    Container C1: 0 complete pieces (2 cartons loaded, 3 listed)
      Stranded     Count  Barcodes
      HEAD (oak)       1  007
      RAILS (oak)      1  008

    Load these to complete the most valuable pieces
      Pieces          Worth  Container  Missing  Where they are
      1 x Bed (oak)  200.00  C1         1 x HW   009 not loaded

    Differences from the packing list
      Carton  Listed in  Now in      Barcodes
      HW      C1         not loaded  009

    """
  on_reuse = """
    Complete: 0 of 1 ordered piece, worth 0.00 of 200.00.
    Needs attention: 1 missing piece, 2 stranded cartons.

    Order
      Piece       Price  Ordered  Complete  Short
      Bed (oak)  200.00        1         0      1

    Container C1: 0 complete pieces (2 cartons loaded, 2 listed)
      Stranded     Count  Barcodes
      HEAD (oak)       1  007
      RAILS (oak)      1  008

    These pieces need cartons that the packing list can't supply
      Pieces          Worth  Container  Missing  Where they are
      1 x Bed (oak)  200.00  C1         1 x HW   1 to be found

    """
  with_files(files, () => {
    write_file(
      "dock.csv",
      "Action;Barcode;Container;Time\r\nUNLOAD;009;c1;2027-01-07T01:30:00Z\r\n",
    )
    expect run_command("{command} dock.csv") == CommandResult { exit_code: 1, stdout }
    expect run_command("{reusing_the_list} dock.csv")
      == CommandResult { exit_code: 1, stdout: on_reuse }
  })
}
