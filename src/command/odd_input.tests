// Input that has mistakes, has been corrupted, or has the largest numbers.
import server/scenarios { CommandResult, read_file, run_command, write_file }
import ./setup {
  Files, command, command_with_containers, five_cartons, list_of, order_of, plain_beds, rivals,
  scans_of, shared_hardware, with_files,
}

test "a mistake in the input is located, and leaves the last list alone" with scenarios {
  with_files(five_cartons(["A,C1,load", "B,C1,lod"]), () => {
    write_file("out.csv", "earlier")
    message = "whole-furniture: scans.csv:3: action is \"lod\", but should be load or unload\n"
    expect run_command(command) == CommandResult { exit_code: 2, stderr: message }
    expect run_command("{command} absent").exit_code == 2
    expect run_command(command.trim_suffix(" scans.csv")).exit_code == 2
    expect read_file("out.csv") == "earlier"
  })
}

// Changes one byte of a file, or with no `new_byte` cuts it off there, and runs the command.
fn check_corrupted(name: Str, position: u16, new_byte: u8?, arguments: Str) {
  var contents = scenarios.read_file_bytes(name) else panic("it's one of the inputs")
  at = Int(position) % contents.size
  if new_byte is some(byte) { contents[at] = byte } else { contents.truncate(at) }
  write_file(name, contents)
  ran = run_command(arguments)
  expect ran.exit_code <= 2 and ran.stdout.is_empty() == (ran.exit_code == 2)
}

test "a corrupted file is refused or read, and never crashes the program" (
  position: u16,
  new_byte: u8?,
) with scenarios {
  with_files(five_cartons(["A,C1,load", "B,C1,load", "E,C2,load", "E,C2,unload"]), () => {
    name = each("catalog.csv", "order.csv", "list.csv", "scans.csv")
    check_corrupted(name, position, new_byte, command)
  })
}

test "nor does a corrupted file crash it with --containers" (position: u16, new_byte: u8?)
    with scenarios {
  with_files(rivals(200, ["C2,1.1,no", "C3,1.1,yes"]), () => {
    name = each("catalog.csv", "list.csv", "containers.csv", "scans.csv")
    check_corrupted(name, position, new_byte, command_with_containers)
  })
}

test "the largest prices and quantities don't overflow" with scenarios {
  (row, first_words) = each(
    ("1,92233720368547758.07", "Complete: 1 of 1 ordered piece, worth 92,233,720,368,547,758.07 "),
    (
      "4611686018427387903,0.02",
      "Complete: 2 of 4,611,686,018,427,387,903 ordered pieces, worth 0.04 ",
    ),
  )

  files = Files {
    ..five_cartons(["A,C1,load", "B,C1,load", "E,C2,load", "D,C2,load"]),
    catalog: "{plain_beds}\nTower,HW,{Int.max_value()},no",
    order: order_of(["Bed,Sồi,{row}"]),
  }

  with_files(files, () => { expect run_command(command).stdout.starts_with(first_words) })
}

test "a wrong price is reported after an input at --out, and before any other file there"
    with scenarios {
  files = Files {
    catalog: shared_hardware,
    order: order_of(["Bed,oak,1,12.500"]),
    list: list_of(["H1,HEAD,oak,C1", "R1,RAILS,oak,C1", "P1,HW,,C1"]),
    scans: scans_of(["08:00,H1,C1,load"]),
  }

  (out, message) = each(
    ("list.csv", "list.csv: --out would overwrite this input"),
    (
      "notes.csv",
      `order.csv:2: price is "12.500", but should be like 1250 or 1250.50, with no thousands separators`,
    ),
  )

  with_files(files, () => {
    write_file("notes.csv", "note\nkeep this\n")
    expect run_command(command.replace("out.csv", out))
      == CommandResult { exit_code: 2, stderr: "whole-furniture: {message}\n" }
  })
}
