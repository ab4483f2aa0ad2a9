// What the corrected list says, and reusing it as a packing list.
import server/scenarios { run_command }
import ./setup {
  Files, command, corrected_rows, five_cartons, list_of, order_of, plain_beds, scans_in_turn,
  with_files,
}

test "the corrected list has every loaded carton, whatever became of it" with scenarios {
  files = five_cartons([
    "E,C1,load", "D,C2,load", "C,C2,load", "b,c1,load", "B,C1,load", "A,C1,load", "=X,C2,load",
    "Y,C1,load", "Y,C1,unload",
  ])

  with_files(files, () => {
    _ = run_command(command)
    expect corrected_rows().map(row => row.join(",")) == [
      "container,barcode,carton,finish,status,piece,model,listed_container",
      "C1,A,HEAD,Sồi,ordered,1,Bed,C1",
      "C1,B,HW,,ordered,1,Bed,C1",
      "C1,E,HEAD,Sồi,stranded,,,C2",
      "C2,'=X,,,unknown,,,",
      "C2,C,HEAD,Teak,extra,2,Bed,C2",
      "C2,D,HW,,extra,2,Bed,C2",
    ]
  })
}

type Barcode = a | b | c | unlisted
type Container = c1 | c2
data Step { barcode: Barcode, container: Container, is_load: Bool, is_doubled: Bool }

test "the list matches a plain account of the scans, even if a file is given twice" (
  steps: List<Step>,
) with scenarios {
  var scanned = List<Text>(), aboard = List<(Barcode, Container)>()
  for step in steps {
    scan =
      "{step.barcode.name},{step.container.name},{if step.is_load { "load" } else { "unload" }}"
    scanned.grow_by(if step.is_doubled { 2 } else { 1 }, scan)
    aboard.retain(
      ((barcode, container)) => barcode != step.barcode
        or not step.is_load and container != step.container
    )
    if step.is_load { aboard.push((step.barcode, step.container)) }
  }

  expected = aboard.map(((barcode, container)) => "{container.name} {barcode.name}").sorted()
  with_files(five_cartons(scanned), () => {
    for arguments in [command, "{command} scans.csv"] {
      _ = run_command(arguments)
      expect corrected_rows()[1..].map(row => "{row[0]} {row[1]}".lower_ascii()) == expected
    }
  })
}

const reusing_the_list =
  "--catalog catalog.csv --order order.csv --packing-list out.csv --out next.csv scans.csv"

test "the corrected list can be given as the next run's packing list" with scenarios {
  files = Files {
    catalog: plain_beds,
    order: order_of(["Bed,Sồi,1,200"]),
    list: list_of(["8931234567890,HEAD,Sồi,C2", "007,HW,,C2"]),
    scans: scans_in_turn(["8931234567890,C1,load", "007,C1,load"]),
  }

  with_files(files, () => {
    expect run_command(command).exit_code == 0
    expect run_command(reusing_the_list).exit_code == 0
  })
}
