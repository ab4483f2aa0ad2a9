Complete: 3 of 5 ordered pieces, worth 1,090.00 of 1,975.50.
Needs attention: 2 missing pieces, 5 stranded cartons, 1 doubtful scan.

Order
  Piece                    Price  Ordered  Complete  Short
  Hue bed (oak)           240.00        2         2      0
  Hue bed (walnut)        275.50        1         0      1
  Sapa wardrobe (walnut)  610.00        2         1      1

Container CONT-1: 2 complete pieces (8 cartons loaded, 8 listed)
  Complete       On order  Extra
  Hue bed (oak)         2      0
  Stranded             Count  Barcodes
  HUE-HEAD (walnut)        1  V05
  SAPA-DOORS (walnut)      1  V12

Container CONT-2: 1 complete piece (7 cartons loaded, 8 listed)
  Complete                On order  Extra
  Sapa wardrobe (walnut)         1      0
  Stranded            Count  Barcodes
  SAPA-BODY (walnut)      1  V10
  HARDWARE                1  V15
  unknown                 1  X99

Load these to complete the most valuable pieces
  Pieces                       Worth  Container  Missing                  Where they are
  1 x Sapa wardrobe (walnut)  610.00  CONT-2     1 x SAPA-DOORS (walnut)  V12 in CONT-1
                                                 1 x HARDWARE             V16 not loaded

These pieces need cartons that the packing list can't supply
  Pieces                 Worth  Container  Missing             Where they are
  1 x Hue bed (walnut)  275.50  CONT-1     1 x RAILS (walnut)  V06 not loaded
                                           1 x HARDWARE        1 to be found

Differences from the packing list
  Carton               Listed in   Now in      Barcodes
  unknown              not listed  CONT-2      X99
  RAILS (walnut)       CONT-1      not loaded  V06
  SAPA-DOORS (walnut)  CONT-2      CONT-1      V12
  HARDWARE             CONT-2      not loaded  V16

Doubtful scans
  Barcode  Scan          Problem
  V13      scans.csv:15  loaded into CONT-2, but never scanned off CONT-1
