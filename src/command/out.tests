// What --out may replace, and what happens when the list can't be written.
import random
import server/scenarios { CommandResult, check_all_or_nothing, read_file, run_command, write_file }
import ./setup {
  command, corrected_rows, five_cartons, oak_bed, oak_bed_report, scans_in_turn, with_files,
}

test "an input is never overwritten" with scenarios {
  with_files(five_cartons(["A,C1,load"]), () => {
    name = each("catalog.csv", "order.csv", "list.csv", "scans.csv")
    message = "whole-furniture: {name}: --out would overwrite this input\n"
    expect run_command(command.replace("--out out.csv", "--out ./{name}"))
      == CommandResult { exit_code: 2, stderr: message }
  })
}

fn not_replaced(name: Str) -> CommandResult {
  stderr =
    "whole-furniture: {name}: --out would overwrite this file, which isn't a corrected list\n"
  CommandResult { exit_code: 2, stderr }
}

test "forgetting the name after --out doesn't lose a scan file" with scenarios {
  with_files(five_cartons(["B,C1,load"]), () => {
    door = scans_in_turn(["A,C1,load"])
    write_file("door.csv", door)
    ran = run_command(command.replace("--out out.csv", "--out door.csv"))
    expect read_file("door.csv") == door
    expect ran == not_replaced("door.csv")
  })
}

const list_header = "container,barcode,carton,finish,status,piece,model,listed_container"

// A file with most or all of the list's columns, as a spreadsheet might save it, and whether its
// header has them all.
fn drawn_file(edit rng: random.Rng) -> (Text, Bool) {
  var headings = list_header.split(',').map(column => "{column}")
  headings.retain(_ => rng.chance(0.92))
  has_all = headings.size == 8
  headings += rng.sample(["time", "action", "damaged", "Damage notes", "pieces", ""], rng.below(3))
  rng.shuffle(edit headings)
  for edit heading in headings {
    heading = [heading, heading.upper_ascii(), " {heading} ", "\"{heading}\""][rng.below(4)]
  }

  // Under a title, those headings are just a row of some other file.
  has_title = rng.chance(0.1)
  separator = [",", ";", "\t", "|"][rng.below(4)]
  var lines: List<Text> = [headings.join(separator)]
  if has_title { lines.insert(0, "Notes") }
  lines.grow_by(rng.below(3), headings.map(_ => "Sồi").join(separator))
  mark = if rng.chance(0.5) { "\u{feff}" } else { "" }
  (mark + lines.join(["\n", "\r\n"][rng.below(2)]), has_all and not has_title)
}

fn check_replacing(contents: [u8], may_go: Bool) {
  write_file("out.csv", contents)
  ran = run_command(command)
  if may_go {
    expect ran.exit_code == 0 and corrected_rows()[1..].map(row => row[1]) == ["A", "B"]
  } else {
    expect scenarios.read_file_bytes("out.csv") == contents
    expect ran == not_replaced("out.csv")
  }
}

test "a file is replaced if its header has the corrected list's columns, and otherwise kept"
    with scenarios {
  with_files(five_cartons(["A,C1,load", "B,C1,load"]), () => {
    for seed in 0..300 {
      var rng = random.new(seed)
      (text, is_list) = drawn_file(edit rng)
      check_replacing(text, may_go: is_list)
    }
  })
}

test "a file of any other bytes is replaced only if it's empty" (contents: List<u8>)
    with scenarios {
  with_files(
    five_cartons(["A,C1,load", "B,C1,load"]),
    () => check_replacing(contents, may_go: contents.is_empty()),
  )
}

test "a file that only looks empty is kept, as is a list that can't be read" with scenarios {
  with_files(five_cartons(["A,C1,load", "B,C1,load"]), () => {
    for text in ["\n", "\u{feff}", "{list_header},\"note", "{list_header},Status"] {
      check_replacing(text, may_go: false)
    }

    check_replacing(concat(["{list_header}\n", [0xff]]), may_go: false)
    check_replacing("{list_header}\na \"broken row", may_go: true)
    check_replacing("", may_go: true)
  })
}

test "a list that a spreadsheet has saved again is replaced" with scenarios {
  with_files(oak_bed(), () => {
    header = list_header.replace(",", ";")
    write_file("out.csv", "\u{feff}{header};note\r\nC1;V1;HEAD;oak;stranded;;;C1;seen\r\n")
    scan = "2027-01-07 08:01,V2,C1,load,\"wet, wiped,\ndried, fine\""
    write_file("dock.csv", "time,barcode,container,action,note\n{scan}\n")
    expect run_command("{command} dock.csv")
      == CommandResult { exit_code: 0, stdout: oak_bed_report }
    expect corrected_rows()[1..].map(row => row[4]) == ["ordered", "ordered"]
  })
}

test "a list that can't be written is an error" with scenarios {
  with_files(five_cartons(["A,C1,load"]), () => {
    expect run_command(command.replace("--out out.csv", "--out absent/out.csv")).exit_code == 3
  })
}

test "whatever fails, the list is the old one or the new one" with scenarios {
  with_files(five_cartons(["A,C1,load", "B,C1,load"]), () => {
    write_file("out.csv", "{list_header}\nC1,A,HEAD,Sồi,stranded,,,C1\n")
    check_all_or_nothing(command)
    expect corrected_rows()[1..].map(row => row[1]) == ["A", "B"]
  })
}
