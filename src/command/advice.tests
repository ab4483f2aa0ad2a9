// Which pieces are counted when cartons run short, and what the advice then says.
import server/scenarios { CommandResult, run_command }
import ./setup { Files, command, list_of, order_of, scans_of, shared_hardware, with_files }

test "two beds are counted in place of a wardrobe that's worth a little less" with scenarios {
  files = Files {
    catalog: shared_hardware,
    order: order_of(["Wardrobe,oak,1,399", "Bed,oak,2,200"]),
    list: list_of([
      "D1,DOORS,oak,C1", "H1,HEAD,oak,C1", "H2,HEAD,oak,C1", "R1,RAILS,oak,C1", "R2,RAILS,oak,C1",
      "P1,HW,,C1", "P2,HW,,C1",
    ]),
    scans: scans_of([
      "08:00,D1,C1,load", "08:01,P1,C1,load", "08:02,P2,C1,load", "08:03,P2,C1,load",
      "08:04,H1,C1,load", "08:05,H2,C1,load", "08:06,R1,C1,load", "08:07,R2,C1,load",
    ]),
  }

  stdout = """
    Complete: 2 of 3 ordered pieces, worth 400.00 of 799.00.
    Needs attention: 1 missing piece, 1 stranded carton.

    Order
      Piece            Price  Ordered  Complete  Short
      Wardrobe (oak)  399.00        1         0      1
      Bed (oak)       200.00        2         2      0

    Container C1: 2 complete pieces (7 cartons loaded, 7 listed)
      Complete   On order  Extra
      Bed (oak)         2      0
      Stranded     Count  Barcodes
      DOORS (oak)      1  D1

    These pieces need cartons that the packing list can't supply
      Pieces               Worth  Container  Missing  Where they are
      1 x Wardrobe (oak)  399.00  C1         2 x HW   2 to be found

    """
  with_files(files, () => {
    expect run_command(command) == CommandResult { exit_code: 1, stdout }
  })
}

test "an extra piece gives up its hardware to the dearest missing piece" with scenarios {
  files = Files {
    catalog: shared_hardware,
    order: order_of(["Bed,oak,1,200", "Wardrobe,oak,1,600"]),
    list: list_of([
      "T1,HEAD,teak,C1", "T2,RAILS,teak,C1", "P1,HW,,C1", "D1,DOORS,oak,C2", "P2,HW,,C2",
    ]),
    scans: scans_of([
      "08:00,T1,C1,load", "08:01,T2,C1,load", "08:02,P1,C1,load", "08:03,D1,C2,load",
      "08:04,P2,C2,load",
    ]),
  }

  stdout = """
    Complete: 0 of 2 ordered pieces, worth 0.00 of 800.00.
    Needs attention: 2 missing pieces, 1 extra piece, 2 stranded cartons.

    Order
      Piece            Price  Ordered  Complete  Short
      Bed (oak)       200.00        1         0      1
      Wardrobe (oak)  600.00        1         0      1

    Container C1: 1 complete piece (3 cartons loaded, 3 listed)
      Complete    On order  Extra
      Bed (teak)         0      1

    Container C2: 0 complete pieces (2 cartons loaded, 2 listed)
      Stranded     Count  Barcodes
      DOORS (oak)      1  D1
      HW               1  P2

    Load these to complete the most valuable pieces
      Pieces               Worth  Container  Missing  Where they are
      1 x Wardrobe (oak)  600.00  C2         1 x HW   P1 in C1

    These pieces need cartons that the packing list can't supply
      Pieces          Worth  Container  Missing          Where they are
      1 x Bed (oak)  200.00  any one    1 x HEAD (oak)   1 to be found
                                        1 x RAILS (oak)  1 to be found
                                        1 x HW           1 to be found

    """
  with_files(files, () => {
    expect run_command(command) == CommandResult { exit_code: 1, stdout }
  })
}

test "a product's dearest line is filled first, and its free line last" with scenarios {
  files = Files {
    catalog: shared_hardware,
    order: order_of(["Bed,oak,1,0", "Bed,oak,1,200", "Bed,oak,1,1250.50"]),
    list: list_of([
      "H1,HEAD,oak,C1", "R1,RAILS,oak,C1", "P1,HW,,C1", "H2,HEAD,oak,C1", "R2,RAILS,oak,C1",
      "P2,HW,,C1",
    ]),
    scans: scans_of([
      "08:00,H1,C1,load", "08:01,R1,C1,load", "08:02,P1,C1,load", "08:03,H2,C1,load",
    ]),
  }

  stdout = """
    Complete: 1 of 3 ordered pieces, worth 1,250.50 of 1,450.50.
    Needs attention: 2 missing pieces, 1 stranded carton.

    Order
      Piece         Price  Ordered  Complete  Short
      Bed (oak)      0.00        1         0      1
      Bed (oak)    200.00        1         0      1
      Bed (oak)  1,250.50        1         1      0

    Container C1: 1 complete piece (4 cartons loaded, 6 listed)
      Complete   On order  Extra
      Bed (oak)         1      0
      Stranded    Count  Barcodes
      HEAD (oak)      1  H2

    Load these to complete the most valuable pieces
      Pieces          Worth  Container  Missing          Where they are
      1 x Bed (oak)  200.00  C1         1 x RAILS (oak)  R2 not loaded
                                        1 x HW           P2 not loaded

    These pieces need cartons that the packing list can't supply
      Pieces         Worth  Container  Missing          Where they are
      1 x Bed (oak)   0.00  any one    1 x HEAD (oak)   1 to be found
                                       1 x RAILS (oak)  1 to be found
                                       1 x HW           1 to be found

    Differences from the packing list
      Carton       Listed in  Now in      Barcodes
      RAILS (oak)  C1         not loaded  R2
      HW           C1         not loaded  P2

    """
  with_files(files, () => {
    expect run_command(command) == CommandResult { exit_code: 1, stdout }
  })
}
