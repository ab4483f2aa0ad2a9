// Scan files that overlap, contradict themselves, or have a wrong clock or a ditto mark.
import server/scenarios { CommandResult, read_file, run_command, write_file }
import ./setup {
  Files, command, corrected_rows, five_cartons, list_of, oak_bed, oak_bed_report, order_of,
  scans_of, shared_hardware, with_files,
}

test "an earlier export of a scanner doesn't put back a carton that was taken off" with scenarios {
  with_files(five_cartons(["A,C1,load"]), () => {
    write_file("early", scans_of(["08:00,B,C1,load"]))
    write_file("late", scans_of(["08:00:00,b,c1,load", "08:00:00,b,c1,unload"]))
    _ = run_command("{command} {each("early late", "late early")}")
    expect corrected_rows()[1..].map(row => row[1]) == ["A"]
  })
}

test "a file that's given twice raises no doubt about a carton that was moved quickly"
    with scenarios {
  with_files(five_cartons(["A,C1,load", "B,C2,load"]), () => {
    write_file("move", scans_of(["08:00,B,C2,unload", "08:00,B,C1,load"]))
    once = run_command("{command} move")
    expect once.exit_code == 0 and run_command("{command} move move") == once
  })
}

test "each kind of doubt is explained, and alone makes the exit code 1" with scenarios {
  case: (List<Text>, Str) = each(
    (["08:00,B,C2,load", "08:01,B,C1,load"], "more:3  loaded into C1, but never scanned off C2"),
    (["08:00,B,C2,unload"], "more:2  scanned off C2, but it was loaded into C1"),
    (["08:00,D,C2,unload"], "more:2  scanned off C2, but it wasn't loaded"),
    (
      ["08:00,B,C1,unload", "08:00,B,C1,load"],
      "more:3  contradicts a scan with the same time, and was taken to be the later",
    ),
  )

  (rows, explained) = case
  with_files(five_cartons(["A,C1,load", "B,C1,load"]), () => {
    write_file("more", scans_of(rows))
    ran = run_command("{command} more")
    barcode = rows[0].split(',').list()[1]
    expect ran.exit_code == 1 and ran.stdout.lines()[1] == "Needs attention: 1 doubtful scan."
    expect ran.stdout.ends_with("  Barcode  Scan    Problem\n  {barcode}        {explained}\n")
  })
}

fn oak_bed_with_clock_warning(source: Str) -> CommandResult {
  stdout = oak_bed_report.replace("\nOrder", "Needs attention: 1 doubtful scan.\n\nOrder")
    + "\nDoubtful scans\n  Barcode  {"Scan".pad_end(source.size)}  Problem\n"
    + "  V2       {source}  scanned off C1 before it was loaded there, so a clock may be wrong\n"
  CommandResult { exit_code: 1, stdout }
}

test "an unload that a slow clock puts before its load is doubted" with scenarios {
  scans = scans_of(["08:00:00,V1,C1,load", "08:10:00,V2,C1,load"])
  with_files(Files { ..oak_bed(), scans }, () => {
    write_file("dock.csv", scans_of(["08:07:00,V2,C1,unload"]))
    expect run_command("{command} dock.csv") == oak_bed_with_clock_warning("dock.csv:2")
  })
}

test "a load that's dated 2072 doesn't hide its unload, even with a second beep" with scenarios {
  scans = """
    time,barcode,container,action
    2027-01-07 08:00:00,V1,C1,load
    2072-01-07 08:10:00,V2,C1,load
    2072-01-07 08:10:02,V2,C1,load
    2027-01-07 08:12:00,V2,C1,unload
    """
  with_files(Files { ..oak_bed(), scans }, () => {
    expect run_command(command) == oak_bed_with_clock_warning("scans.csv:5")
  })
}

test "an early unload is settled by scanning off and on again, or by a load elsewhere"
    with scenarios {
  rows: List<Text> = each(
    [
      "08:07:00,V2,C1,unload", "08:10:00,V2,C1,load", "09:00:00,V2,C1,unload",
      "09:00:10,V2,C1,load",
    ],
    ["08:07:00,V2,C2,unload", "08:10:00,V2,C1,load"],
  )

  with_files(oak_bed(), () => {
    write_file("more", scans_of(rows))
    expect run_command("{command} more") == CommandResult { exit_code: 0, stdout: oak_bed_report }
  })
}

test "ditto marks in a notes column don't swallow an unload" with scenarios {
  scans = """
    time,barcode,container,action,note
    2027-01-07 08:00,A,C1,load,wet
    2027-01-07 08:01,B,C1,load,"
    2027-01-07 09:00,A,C1,unload,"
    """
  with_files(Files { ..five_cartons([]), scans }, () => {
    stderr = "whole-furniture: scans.csv:3: a cell may have swallowed another row, so look for a stray \" or a ditto mark\n"
    expect run_command(command) == CommandResult { exit_code: 2, stderr }
    expect read_file("out.csv") is none
  })
}

test "doubts are listed oldest first, whichever file is given first" with scenarios {
  files = Files {
    catalog: shared_hardware,
    order: order_of(["Bed,oak,1,200"]),
    list: list_of(["H1,HEAD,oak,C1", "R1,RAILS,oak,C1", "P1,HW,,C1"]),
    scans: scans_of([
      "08:01,R1,C1,load", "08:02,P1,C1,load", "08:02,P1,C1,unload", "08:05,H1,C2,unload",
    ]),
  }

  stdout = """
    Complete: 0 of 1 ordered piece, worth 0.00 of 200.00.
    Needs attention: 1 missing piece, 2 stranded cartons, 2 doubtful scans.

    Order
      Piece       Price  Ordered  Complete  Short
      Bed (oak)  200.00        1         0      1

    Container C1: 0 complete pieces (2 cartons loaded, 3 listed)
      Stranded     Count  Barcodes
      HEAD (oak)       1  H1
      RAILS (oak)      1  R1

    Load these to complete the most valuable pieces
      Pieces          Worth  Container  Missing  Where they are
      1 x Bed (oak)  200.00  C1         1 x HW   P1 not loaded

    Differences from the packing list
      Carton  Listed in  Now in      Barcodes
      HW      C1         not loaded  P1

    Doubtful scans
      Barcode  Scan         Problem
      P1       scans.csv:4  contradicts a scan with the same time, and was taken to be the later
      H1       scans.csv:5  scanned off C2, but it was loaded into C1

    """
  with_files(files, () => {
    write_file("early.csv", scans_of(["08:00,H1,C1,load", "08:01,R1,C1,load", "08:02,P1,C1,load"]))
    expect run_command("{command} early.csv") == CommandResult { exit_code: 1, stdout }
  })
}
