// What the report shows, and the exit code that goes with it.
import server/scenarios { run_command }
import ./setup { Files, command, five_cartons, loads_of, order_of, with_files }

test "the exit code is 0 only for exactly the order, with nothing in doubt" with scenarios {
  (files, exit_code, second_line) = each(
    (five_cartons(["A,C1,load", "B,C1,load", "B,C1,load"]), 0, ""),
    (five_cartons([]), 1, "Needs attention: 1 missing piece."),
    (
      five_cartons(["A,C1,load", "B,C1,load", "D,C1,load"]),
      1,
      "Needs attention: 1 stranded carton.",
    ),
    (
      five_cartons(["A,C1,load", "B,C1,load", "E,C2,load", "D,C2,load"]),
      1,
      "Needs attention: 1 extra piece.",
    ),
    (
      five_cartons(["A,C1,load", "B,C1,load", "B,C2,unload"]),
      1,
      "Needs attention: 1 doubtful scan.",
    ),
  )

  with_files(files, () => {
    ran = run_command(command)
    expect ran.exit_code == exit_code and ran.stderr == ""
    expect ran.stdout.lines()[1] == second_line
  })
}

test "an empty container and an extra piece are both shown" with scenarios {
  with_files(five_cartons(["C,C2,load", "D,C2,load"]), () => {
    shown = run_command(command).stdout
    expect shown.contains("Container C1: 0 complete pieces (0 cartons loaded, 2 listed)\n\n")
    expect shown.contains("Container C2: 1 complete piece (2 cartons loaded, 3 listed)\n")
    expect shown.contains("  Bed (Teak)         0      1\n")
  })
}

test "the report says so if the search stopped early" with scenarios {
  files = Files {
    ..five_cartons(["C,C2,load", "E,C2,load", "D,C2,load"]),
    order: order_of(["Bed,Sồi,1,200", "Bed,Teak,1,180"]),
  }

  with_files(files, () => {
    expect run_command("{command} --effort 0").stdout.contains("The search stopped early.")
    expect not run_command(command).stdout.contains("The search stopped early.")
  })
}

test "the report doesn't ask for a longer search when the whole order has been found"
    with scenarios {
  files = Files {
    ..five_cartons(["A,C1,load", "B,C1,load", "E,C2,load", "D,C2,load"]),
    order: order_of(["Bed,Sồi,1,200", "Bed,Sồi,1,180"]),
  }

  with_files(files, () => {
    ran = run_command("{command} --effort 0")
    expect ran.exit_code == 0 and not ran.stdout.contains("The search stopped early.")
  })
}

test "a scanned label can't send codes to the terminal" with scenarios {
  with_files(five_cartons(["\u{1b}[2J,C\u{1b}[2J,load", "A,C\u{1b}[2J,unload"]), () => {
    ran = run_command(command)
    expect ran.exit_code == 1 and not ran.stdout.contains("\u{1b}")
  })
}

test "the report shows where each barcode begins and ends" with scenarios {
  scans = loads_of([`12 3,C1`, `4,C1`, `"5""",C1`, `"6,",C1`])
  with_files(Files { ..five_cartons([]), scans }, () => {
    expect run_command(command).stdout.contains(`  "12 3" 4 "5""" "6,"`)
  })
}
