// Which spellings the command takes to be one name.
import server/scenarios { CommandResult, run_command, write_file }
import ./setup {
  Files, command, list_of, loads_of, order_of, plain_beds, scans_in_turn, scans_of, with_files,
}

fn two_complete(piece: Str, container: Str) -> CommandResult {
  width = piece.char_count()
  stdout = """
    Complete: 2 of 2 ordered pieces, worth 400.00 of 400.00.

    Order
      {"Piece".pad_end(width)}   Price  Ordered  Complete  Short
      {piece}  200.00        2         2      0

    Container {container}: 2 complete pieces (4 cartons loaded, 4 listed)
      {"Complete".pad_end(width)}  On order  Extra
      {piece}         2      0

    """
  CommandResult { exit_code: 0, stdout }
}

test "names match whatever their spaces and invisible characters" with scenarios {
  files = Files {
    catalog: plain_beds,
    order: order_of(["Bed,light oak,2,200"]),
    list: list_of([
      "V1,HEAD,light\u{a0}oak,CONT 1",
      "V2,HW,\u{200b},CONT 1",
      "V3,HEAD,Light \u{200b} oak \u{2060},CONT  1",
      "V4,HW,,CONT 1",
    ]),
    scans: scans_of([
      "08:00:00,V1,CONT 1,load",
      "08:01:00,V2,CONT\u{a0}1,load",
      "08:02:00,\u{feff}V3,CONT 1,load",
      "08:03:00,V4,CONT 1,load",
      "08:03:02,V\u{200b}4,CONT 1,load",
    ]),
  }

  with_files(files, () => {
    expect run_command(command) == two_complete("Bed (light oak)", "CONT 1")
  })
}

test "names match whichever vowel of oa, oe or uy has the tone mark" with scenarios {
  files = Files {
    catalog: plain_beds.replace("Bed", "Thủy Hòa"),
    order: order_of(["Thuỷ Hoà,hòe,2,200"]),
    list: list_of(["V1,HEAD,hoè,C1", "V2,HW,,C1", "V3,HEAD,HOE\u{300},C1", "V4,HW,,C1"]),
    scans: scans_in_turn(["V1,C1,load", "V2,C1,load", "V3,C1,load", "V4,C1,load"]),
  }

  with_files(files, () => {
    expect run_command(command) == two_complete("Thủy Hòa (hòe)", "C1")
  })
}

test "a finish with another tone is another finish" with scenarios {
  files = Files {
    catalog: plain_beds,
    order: order_of(["Bed,hòe,1,200"]),
    list: list_of(["V1,HEAD,hoé,C1", "V2,HW,,C1"]),
    scans: scans_of(["08:00:00,V1,C1,load", "08:10:00,V2,C1,load"]),
  }

  stdout = """
    Complete: 0 of 1 ordered piece, worth 0.00 of 200.00.
    Needs attention: 1 missing piece, 1 extra piece.

    Order
      Piece       Price  Ordered  Complete  Short
      Bed (hòe)  200.00        1         0      1

    Container C1: 1 complete piece (2 cartons loaded, 2 listed)
      Complete   On order  Extra
      Bed (hoé)         0      1

    These pieces need cartons that the packing list can't supply
      Pieces          Worth  Container  Missing         Where they are
      1 x Bed (hòe)  200.00  C1         1 x HEAD (hòe)  1 to be found

    """
  with_files(files, () => {
    expect run_command(command) == CommandResult { exit_code: 1, stdout }
  })
}

test "two listed barcodes that look alike are refused" with scenarios {
  files = Files {
    catalog: plain_beds,
    order: order_of(["Bed,oak,1,200"]),
    list: list_of(["V 1,HEAD,oak,C1", "V\u{a0}1,HW,,C1"]),
    scans: loads_of(["V 1,C1"]),
  }

  stderr = "whole-furniture: list.csv:3: barcode V 1 is listed twice\n"
  with_files(files, () => {
    expect run_command(command) == CommandResult { exit_code: 2, stderr }
  })
}

test "the space in a container's name doesn't change how many pieces there are" with scenarios {
  // Either container could hold the ordered bed, and the second could hold a cot and a pen instead.
  files = Files {
    catalog: "{plain_beds}\nCot,HEAD,1,yes\nCot,BARS,1,yes\nPen,HW,1,no\nPen,BARS,1,yes",
    order: order_of(["Bed,oak,1,200"]),
    list: list_of([
      "A,HEAD,oak,C 1", "B,HW,,C 1", "C,HEAD,oak,C 2", "D,HW,,C 2", "E,BARS,oak,C 2",
      "F,BARS,oak,C 2",
    ]),
    scans: loads_of(["A,C 1", "B,C 1", "C,C 2", "D,C 2", "E,C 2", "F,C 2"]),
  }

  with_files(files, () => {
    write_file("retyped.csv", files.list.replace("C 1", "C\u{a0}1"))
    expect run_command(command.replace("list.csv", "retyped.csv")).stdout.lines()[1]
      == run_command(command).stdout.lines()[1]
  })
}
