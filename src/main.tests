// These tests run the real main on a simulated machine.
import csv
import server/scenarios { CommandResult, read_file, run_command, write_file }

const catalog = """
  model,carton,quantity,has_finish
  Bed,HEAD,1,yes
  Bed,HW,1,no
  """

const order = """
  model,finish,quantity,price
  Bed,Sồi,1,200
  """

const packing_list = """
  barcode,carton,finish,container
  A,HEAD,Sồi,C1
  B,HW,,C1
  C,HEAD,Teak,C2
  D,HW,,C2
  E,HEAD,Sồi,C2
  """

const command = "--catalog catalog --order order --packing-list list --out out scans"

// Takes scans such as "A,C1,load B,C1,load", and puts them a second apart.
fn scan_file(scans: Str) -> Text {
  var text = "time,barcode,container,action\n"
  for at, scan in scans.words().list() { text.add("{Moment.from_seconds(at)},{scan}\n") }
  text
}

fn with_scans(scans: Str, scene: fn()) {
  text = scan_file(scans)
  files = [("catalog", catalog), ("order", order), ("list", packing_list), ("scans", text[..])]
  scenarios.run(main, autostart: false, files: files.map(x => (x.0, x.1.bytes)), scene)
}

fn corrected_rows() -> List<List<Text>> {
  text = read_file("out") else panic("the list was written")
  csv.rows(text, ',')
}

test "the corrected list has every loaded carton, whatever became of it" with scenarios {
  with_scans(
    "E,C1,load D,C2,load C,C2,load b,c1,load B,C1,load A,C1,load =X,C2,load Y,C1,load Y,C1,unload",
    () => {
      _ = run_command(command)
      expect corrected_rows().map(row => row.join(",")) == [
        "container,barcode,carton,finish,status,piece,model,listed_container",
        "C1,A,HEAD,Sồi,ordered,1,Bed,C1",
        "C1,B,HW,,ordered,1,Bed,C1",
        "C1,E,HEAD,Sồi,stranded,,,C2",
        "C2,'=X,,,unknown,,,",
        "C2,C,HEAD,Teak,extra,2,Bed,C2",
        "C2,D,HW,,extra,2,Bed,C2",
      ]
    },
  )
}

type Barcode = a | b | c | unlisted
type Container = c1 | c2
data Step { barcode: Barcode, container: Container, is_load: Bool, is_doubled: Bool }

test "the list matches a plain account of the scans, even if a file is given twice" (
  steps: List<Step>,
) with scenarios {
  var scans = "", aboard = List<(Barcode, Container)>()
  for step in steps {
    scan =
      "{step.barcode.name},{step.container.name},{if step.is_load { "load" } else { "unload" }} "
    scans.add(scan.repeat(if step.is_doubled { 2 } else { 1 }))
    aboard.retain(
      ((barcode, container)) => barcode != step.barcode
        or not step.is_load and container != step.container
    )
    if step.is_load { aboard.push((step.barcode, step.container)) }
  }

  expected = aboard.map(((barcode, container)) => "{container.name} {barcode.name}").sorted()
  with_scans(scans, () => {
    for arguments in [command, "{command} scans"] {
      _ = run_command(arguments)
      expect corrected_rows()[1..].map(row => "{row[0]} {row[1]}".lower_ascii()) == expected
    }
  })
}

test "a mistake in the input is located, and leaves the last list alone" with scenarios {
  with_scans("A,C1,load B,C1,lod", () => {
    write_file("out", "earlier")
    message = "whole-furniture: scans:3: action is \"lod\", but should be load or unload\n"
    expect run_command(command) == CommandResult { exit_code: 2, stderr: message }
    expect run_command("{command} absent").exit_code == 2
    expect run_command(command.trim_suffix(" scans")).exit_code == 2
    expect read_file("out") == "earlier"
  })
}

test "the exit code is 0 only for exactly the order, with nothing in doubt" with scenarios {
  (scans, exit_code, second_line) = each(
    ("A,C1,load B,C1,load B,C1,load", 0, ""),
    ("", 1, "Needs attention: 1 missing piece."),
    ("A,C1,load B,C1,load D,C1,load", 1, "Needs attention: 1 stranded carton."),
    ("A,C1,load B,C1,load E,C2,load D,C2,load", 1, "Needs attention: 1 extra piece."),
    ("A,C1,load B,C1,load B,C2,unload", 1, "Needs attention: 1 doubtful scan."),
  )

  with_scans(scans, () => {
    ran = run_command(command)
    expect ran.exit_code == exit_code and ran.stderr == ""
    expect ran.stdout.lines()[1] == second_line
  })
}

test "an empty container and an extra piece are both shown" with scenarios {
  with_scans("C,C2,load D,C2,load", () => {
    shown = run_command(command).stdout
    expect shown.contains("Container C1: 0 complete pieces (0 cartons loaded, 2 listed)\n\n")
    expect shown.contains("Container C2: 1 complete piece (2 cartons loaded, 3 listed)\n")
    expect shown.contains("  Bed (Teak)         0      1\n")
  })
}

test "the report says so if the search stopped early" with scenarios {
  with_scans("C,C2,load E,C2,load D,C2,load", () => {
    write_file("order", "{order}\nBed,Teak,1,180")
    expect run_command("{command} --effort 0").stdout.contains("The search stopped early.")
    expect not run_command(command).stdout.contains("The search stopped early.")
  })
}

test "a scanned label can't send codes to the terminal" with scenarios {
  with_scans("\u{1b}[2J,C\u{1b}[2J,load A,C\u{1b}[2J,unload", () => {
    ran = run_command(command)
    expect ran.exit_code == 1 and not ran.stdout.contains("\u{1b}")
  })
}

test "damaged input is reported or read, and never crashes the program" (
  position: u16,
  new_byte: u8?,
) with scenarios {
  with_scans("A,C1,load B,C1,load E,C2,load E,C2,unload", () => {
    name = each("catalog", "order", "list", "scans")
    var contents = scenarios.read_file_bytes(name) else panic("it's one of the inputs")
    at = Int(position) % contents.size
    if new_byte is some(byte) { contents[at] = byte } else { contents.truncate(at) }
    write_file(name, contents)
    ran = run_command(command)
    expect ran.exit_code <= 2 and ran.stdout.is_empty() == (ran.exit_code == 2)
  })
}

test "the largest prices and quantities don't overflow" with scenarios {
  with_scans("A,C1,load B,C1,load E,C2,load D,C2,load", () => {
    write_file("catalog", "{catalog}\nTower,HW,{Int.max_value()},no")
    (row, first_words) = each(
      (
        "1,92233720368547758.07",
        "Complete: 1 of 1 ordered piece, worth 92,233,720,368,547,758.07 ",
      ),
      (
        "4611686018427387903,0.02",
        "Complete: 2 of 4,611,686,018,427,387,903 ordered pieces, worth 0.04 ",
      ),
    )

    write_file("order", "model,finish,quantity,price\nBed,Sồi,{row}")
    expect run_command(command).stdout.starts_with(first_words)
  })
}

test "the report doesn't ask for a longer search when the whole order has been found"
    with scenarios {
  with_scans("A,C1,load B,C1,load E,C2,load D,C2,load", () => {
    write_file("order", "{order}\nBed,Sồi,1,180")
    ran = run_command("{command} --effort 0")
    expect ran.exit_code == 0 and not ran.stdout.contains("The search stopped early.")
  })
}

test "the corrected list can be given as the next run's packing list" with scenarios {
  with_scans("8931234567890,C1,load 007,C1,load", () => {
    write_file("list", "barcode,carton,finish,container\n8931234567890,HEAD,Sồi,C2\n007,HW,,C2")
    expect run_command(command).exit_code == 0
    again = "--catalog catalog --order order --packing-list out --out next scans"
    expect run_command(again).exit_code == 0
  })
}

test "the report shows where each barcode begins and ends" with scenarios {
  with_scans("", () => {
    labels = ["12 3", "4", "\"5\"\"\"", "\"6,\""]
    rows = labels.map(label => "2027-01-07 08:00,{label},C1,load\n")
    write_file("scans", "time,barcode,container,action\n{rows.join("")}")
    expect run_command(command).stdout.contains(`  "12 3" 4 "5""" "6,"`)
  })
}

// Runs the command on the rows of an order, a packing list and a scan file.
fn run_rows(
  ordered: Str,
  listed: [Text],
  scanned: [Text],
  arguments: Str = command,
) -> CommandResult {
  write_file("order", "model,finish,quantity,price\n{ordered}\n")
  write_file("list", "barcode,carton,finish,container\n{listed.join("\n")}\n")
  write_file("scans", "time,barcode,container,action\n{scanned.join("\n")}\n")
  run_command(arguments)
}

fn two_complete(piece: Str, container: Str) -> CommandResult {
  width = piece.char_count()
  stdout = """
    Complete: 2 of 2 ordered pieces, worth 400.00 of 400.00.

    Order
      {"Piece".pad_end(width)}   Price  Ordered  Complete  Short
      {piece}  200.00        2         2      0

    Container {container}: 2 complete pieces (4 cartons loaded, 4 listed)
      {"Complete".pad_end(width)}  On order  Extra
      {piece}         2      0

    """
  CommandResult { exit_code: 0, stdout }
}

test "names match whatever their spaces and invisible characters" with scenarios {
  with_scans("", () => {
    ran = run_rows(
      "Bed,light oak,2,200",
      [
        "V1,HEAD,light\u{a0}oak,CONT 1",
        "V2,HW,\u{200b},CONT 1",
        "V3,HEAD,Light \u{200b} oak \u{2060},CONT  1",
        "V4,HW,,CONT 1",
      ],
      [
        "2027-01-07 08:00:00,V1,CONT 1,load",
        "2027-01-07 08:01:00,V2,CONT\u{a0}1,load",
        "2027-01-07 08:02:00,\u{feff}V3,CONT 1,load",
        "2027-01-07 08:03:00,V4,CONT 1,load",
        "2027-01-07 08:03:02,V\u{200b}4,CONT 1,load",
      ],
    )

    expect ran == two_complete("Bed (light oak)", "CONT 1")
  })
}

test "names match whichever vowel of oa, oe or uy has the tone mark" with scenarios {
  with_scans("V1,C1,load V2,C1,load V3,C1,load V4,C1,load", () => {
    write_file("catalog", catalog.replace("Bed", "Thủy Hòa"))
    write_file("order", "model,finish,quantity,price\nThuỷ Hoà,hòe,2,200")
    write_file(
      "list",
      """
        barcode,carton,finish,container
        V1,HEAD,hoè,C1
        V2,HW,,C1
        V3,HEAD,HOE\u{300},C1
        V4,HW,,C1
        """,
    )
    expect run_command(command) == two_complete("Thủy Hòa (hòe)", "C1")
  })
}

test "a finish with another tone is another finish" with scenarios {
  stdout = """
    Complete: 0 of 1 ordered piece, worth 0.00 of 200.00.
    Needs attention: 1 missing piece, 1 extra piece.

    Order
      Piece       Price  Ordered  Complete  Short
      Bed (hòe)  200.00        1         0      1

    Container C1: 1 complete piece (2 cartons loaded, 2 listed)
      Complete   On order  Extra
      Bed (hoé)         0      1

    These pieces need cartons that the packing list can't supply
      Pieces          Worth  Container  Missing         Where they are
      1 x Bed (hòe)  200.00  C1         1 x HEAD (hòe)  1 to be found

    """
  with_scans("", () => {
    ran = run_rows(
      "Bed,hòe,1,200",
      ["V1,HEAD,hoé,C1", "V2,HW,,C1"],
      ["2027-01-07 08:00:00,V1,C1,load", "2027-01-07 08:10:00,V2,C1,load"],
    )

    expect ran == CommandResult { exit_code: 1, stdout }
  })
}

test "two listed barcodes that look alike are refused" with scenarios {
  with_scans("", () => {
    ran = run_rows(
      "Bed,oak,1,200",
      ["V 1,HEAD,oak,C1", "V\u{a0}1,HW,,C1"],
      ["2027-01-07 08:00:00,V 1,C1,load"],
    )

    stderr = "whole-furniture: list:3: barcode V 1 is listed twice\n"
    expect ran == CommandResult { exit_code: 2, stderr }
  })
}

test "the space in a container's name doesn't change how many pieces there are" with scenarios {
  // Either container could hold the ordered bed, and the second could hold a cot and a pen instead.
  listed: List<Text> = [
    "A,HEAD,oak,C 1", "B,HW,,C 1", "C,HEAD,oak,C 2", "D,HW,,C 2", "E,BARS,oak,C 2",
    "F,BARS,oak,C 2",
  ]
  retyped = listed.map(row => row.replace("C 1", "C\u{a0}1"))
  scanned =
    ["A,C 1", "B,C 1", "C,C 2", "D,C 2", "E,C 2", "F,C 2"].map(row => "2027-01-07 08:00,{row},load")
  with_scans("", () => {
    write_file("catalog", "{catalog}\nCot,HEAD,1,yes\nCot,BARS,1,yes\nPen,HW,1,no\nPen,BARS,1,yes")
    expect run_rows("Bed,oak,1,200", retyped, scanned).stdout.lines()[1]
      == run_rows("Bed,oak,1,200", listed, scanned).stdout.lines()[1]
  })
}
