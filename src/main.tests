// These tests run the real main on a simulated machine.
import csv
import server/scenarios { CommandResult, read_file, run_command, write_file }

const catalog = """
  model,carton,quantity,has_finish
  Bed,HEAD,1,yes
  Bed,HW,1,no
  """

const order = """
  model,finish,quantity,price
  Bed,Sồi,1,200
  """

const packing_list = """
  barcode,carton,finish,container
  A,HEAD,Sồi,C1
  B,HW,,C1
  C,HEAD,Teak,C2
  D,HW,,C2
  E,HEAD,Sồi,C2
  """

const command = "--catalog catalog --order order --packing-list list --out out scans"

// Takes scans such as "A,C1,load B,C1,load", and puts them a second apart.
fn scan_file(scans: Str) -> Text {
  var text = "time,barcode,container,action\n"
  for at, scan in scans.words().list() { text.add("{Moment.from_seconds(at)},{scan}\n") }
  text
}

fn with_scans(scans: Str, scene: fn()) {
  text = scan_file(scans)
  files = [("catalog", catalog), ("order", order), ("list", packing_list), ("scans", text[..])]
  scenarios.run(main, autostart: false, files: files.map(x => (x.0, x.1.bytes)), scene)
}

fn corrected_rows() -> List<List<Text>> {
  text = read_file("out") else panic("the list was written")
  csv.rows(text, ',')
}

test "the corrected list has every loaded carton, whatever became of it" with scenarios {
  with_scans(
    "E,C1,load D,C2,load C,C2,load b,c1,load B,C1,load A,C1,load =X,C2,load Y,C1,load Y,C1,unload",
    () => {
      _ = run_command(command)
      expect corrected_rows().map(row => row.join(",")) == [
        "container,barcode,carton,finish,status,piece,model,listed_container",
        "C1,A,HEAD,Sồi,ordered,1,Bed,C1",
        "C1,B,HW,,ordered,1,Bed,C1",
        "C1,E,HEAD,Sồi,stranded,,,C2",
        "C2,'=X,,,unknown,,,",
        "C2,C,HEAD,Teak,extra,2,Bed,C2",
        "C2,D,HW,,extra,2,Bed,C2",
      ]
    },
  )
}

type Barcode = a | b | c | unlisted
type Container = c1 | c2
data Step { barcode: Barcode, container: Container, is_load: Bool, is_doubled: Bool }

test "the list matches a plain account of the scans, even if a file is given twice" (
  steps: List<Step>,
) with scenarios {
  var scans = "", aboard = List<(Barcode, Container)>()
  for step in steps {
    scan =
      "{step.barcode.name},{step.container.name},{if step.is_load { "load" } else { "unload" }} "
    scans.add(scan.repeat(if step.is_doubled { 2 } else { 1 }))
    aboard.retain(
      ((barcode, container)) => barcode != step.barcode
        or not step.is_load and container != step.container
    )
    if step.is_load { aboard.push((step.barcode, step.container)) }
  }

  expected = aboard.map(((barcode, container)) => "{container.name} {barcode.name}").sorted()
  with_scans(scans, () => {
    for arguments in [command, "{command} scans"] {
      _ = run_command(arguments)
      expect corrected_rows()[1..].map(row => "{row[0]} {row[1]}".lower_ascii()) == expected
    }
  })
}

test "the exit code is 0 only for exactly the order, with nothing in doubt" with scenarios {
  (scans, exit_code, second_line) = each(
    ("A,C1,load B,C1,load B,C1,load", 0, ""),
    ("", 1, "Needs attention: 1 missing piece."),
    ("A,C1,load B,C1,load D,C1,load", 1, "Needs attention: 1 stranded carton."),
    ("A,C1,load B,C1,load E,C2,load D,C2,load", 1, "Needs attention: 1 extra piece."),
    ("A,C1,load B,C1,load B,C2,unload", 1, "Needs attention: 1 doubtful scan."),
  )

  with_scans(scans, () => {
    ran = run_command(command)
    expect ran.exit_code == exit_code and ran.stderr == ""
    expect ran.stdout.lines()[1] == second_line
  })
}

test "an empty container and an extra piece are both shown" with scenarios {
  with_scans("C,C2,load D,C2,load", () => {
    shown = run_command(command).stdout
    expect shown.contains("Container C1: 0 complete pieces (0 cartons loaded, 2 listed)\n\n")
    expect shown.contains("Container C2: 1 complete piece (2 cartons loaded, 3 listed)\n")
    expect shown.contains("  Bed (Teak)         0      1\n")
  })
}

test "the report says so if the search stopped early" with scenarios {
  with_scans("C,C2,load E,C2,load D,C2,load", () => {
    write_file("order", "{order}\nBed,Teak,1,180")
    expect run_command("{command} --effort 0").stdout.contains("The search stopped early.")
    expect not run_command(command).stdout.contains("The search stopped early.")
  })
}

test "a scanned label can't send codes to the terminal" with scenarios {
  with_scans("\u{1b}[2J,C\u{1b}[2J,load A,C\u{1b}[2J,unload", () => {
    ran = run_command(command)
    expect ran.exit_code == 1 and not ran.stdout.contains("\u{1b}")
  })
}

test "the report doesn't ask for a longer search when the whole order has been found"
    with scenarios {
  with_scans("A,C1,load B,C1,load E,C2,load D,C2,load", () => {
    write_file("order", "{order}\nBed,Sồi,1,180")
    ran = run_command("{command} --effort 0")
    expect ran.exit_code == 0 and not ran.stdout.contains("The search stopped early.")
  })
}

test "the corrected list can be given as the next run's packing list" with scenarios {
  with_scans("8931234567890,C1,load 007,C1,load", () => {
    write_file("list", "barcode,carton,finish,container\n8931234567890,HEAD,Sồi,C2\n007,HW,,C2")
    expect run_command(command).exit_code == 0
    again = "--catalog catalog --order order --packing-list out --out next scans"
    expect run_command(again).exit_code == 0
  })
}

test "the report shows where each barcode begins and ends" with scenarios {
  with_scans("", () => {
    labels = ["12 3", "4", "\"5\"\"\"", "\"6,\""]
    rows = labels.map(label => "2027-01-07 08:00,{label},C1,load\n")
    write_file("scans", "time,barcode,container,action\n{rows.join("")}")
    expect run_command(command).stdout.contains(`  "12 3" 4 "5""" "6,"`)
  })
}
