// The corrected packing list, which has a row for each loaded carton.
import csv
import ./assembly { Assembly }
import ./furniture { Kind }
import ./sheet

// A carton is in an ordered piece, in an extra one, or in none. It's unknown if its barcode isn't
// on the packing list. A damaged one is in no piece, but has a row for as long as it's aboard.
pub type Status = ordered | extra | stranded | unknown | damaged

// `piece` counts from 1, and is the same for all the cartons of one piece. The texts are blank
// where they don't apply.
pub data Row {
  container: Text,
  barcode: Text,
  kind: Kind,
  status: Status,
  piece: Int?,
  model: Text,
  listed_container: Text,
}

fn row_for(assembly: Assembly, at: Size) -> Row {
  carton = assembly.cartons[at]
  var row = Row {
    container: carton.container,
    barcode: carton.barcode,
    kind: Kind { code: "", finish: "" },
    status: :unknown,
    piece: none,
    model: "",
    listed_container: "",
  }

  listing = carton.listing else return row
  row = Row { ..row, kind: listing.kind, status: :stranded, listed_container: listing.container }
  if listing.is_damaged { return Row { ..row, status: :damaged } }
  number = assembly.piece_of[at] else return row
  piece = assembly.pieces[number]
  status: Status = if piece.line is none { :extra } else { :ordered }
  Row { ..row, status, piece: number + 1, model: piece.product.model }
}

pub fn rows(assembly: Assembly) -> List<Row> {
  claim result.size == assembly.cartons.size
  claim every at, carton in assembly.cartons {
    result[at].barcode == carton.barcode and result[at].container == carton.container
  }

  // A row repeats what the packing list says of its carton, and is unknown only if that's nothing.
  claim every at, carton in assembly.cartons {
    if carton.listing is some(listing) {
      result[at].status is not :unknown
        and (result[at].status is :damaged) == listing.is_damaged
        and result[at].kind == listing.kind
        and result[at].listed_container == listing.container
    } else {
      result[at].status is :unknown
        and result[at].kind == Kind { code: "", finish: "" }
        and result[at].listed_container == ""
    }
  }

  // A row names the piece that its carton is in, and says whether that was ordered.
  claim every at, owner in assembly.piece_of {
    if owner is some(number) {
      result[at].piece == number + 1
        and result[at].model == assembly.pieces[number].product.model
        and (result[at].status is :ordered) == (assembly.pieces[number].line is not none)
        and (result[at].status is :extra) == (assembly.pieces[number].line is none)
    } else {
      result[at].piece is none
        and result[at].model == ""
        and result[at].status is :stranded | :unknown | :damaged
    }
  }

  List.filled_by(assembly.cartons.size, at => row_for(assembly, at))
}

const columns: List<Str> = [
  "container", "barcode", "carton", "finish", "status", "piece", "model", "listed_container",
]

// A list is known by its header, even once a spreadsheet has saved it again.
pub fn is_one(file: sheet.File) -> Bool {
  _ = sheet.open(file, columns) catch _ { return false }
  true
}

// The list is for a spreadsheet, which needs the byte-order mark to show Vietnamese letters.
pub fn csv_text(assembly: Assembly) -> Text {
  var writer = csv.Writer.for_people(',', List.filled(columns.size, csv.ColumnFormat.words))
  for column in columns { writer.write_cell(column) }
  writer.end_row()
  for row in rows(assembly) {
    piece = if row.piece is some(number) { "{number}" } else { "" }
    writer.write_row([
      row.container,
      row.barcode,
      row.kind.code,
      row.kind.finish,
      row.status.name,
      piece,
      row.model,
      row.listed_container,
    ])
  }

  "\u{feff}{writer.take_text()}"
}
