// Reads a CSV file as a spreadsheet or a scanner writes it, and says where a mistake is.
import csv
import unicode
import ./names

pub data File { name: Text, text: Text }

// `source` is a file's name, usually with a line number.
pub data Mistake { source: Text, message: Text }

// People type the same name in several ways. This keeps the first spelling of each name in each
// column, across all the files, so that the rest of the program can compare names with ==.
pub type Spellings { first: Map<(Text, Text), Text> }

pub fn Spellings.new() -> Spellings { Spellings { first: Map() } }

// A cursor over a file's rows. `headings` are as typed, and `positions` says which each column is.
pub type Sheet {
  file_name: Str,
  reader: csv.Reader,
  separator: csv.Separator,
  pub readonly headings: List<Text>,
  positions: Map<Text, Size>,
  refuses_swallowed_rows: Bool,
}

// The file may have other columns too, with any names, and they may be in any order.
//
// Two lone quotes, such as ditto marks, make one cell of everything between them. If the sheet
// `refuses_swallowed_rows`, a cell that could hold a whole row is a mistake, from the header on.
pub fn open(
  file: File,
  columns: [Str],
  optional: [Str] = [],
  refuses_swallowed_rows: Bool = false,
) -> Sheet {
  Header { reader, separator, positions } = find_header(file, columns, optional)
  rows = Sheet {
    file_name: file.name,
    headings: reader.row,
    reader,
    separator,
    positions,
    refuses_swallowed_rows,
  }

  // Only now is it known which separator to count.
  rows.check_for_swallowed_row()
  rows
}

// A way to read a file that finds its columns. The `reader` is at the row that has them.
type Header { reader: csv.Reader, separator: csv.Separator, positions: Map<Text, Size> }

const separators: List<csv.Separator> = [',', ';', '\t', '|']

fn find_header(file: File, columns: [Str], optional: [Str]) -> Header {
  read_header(file, columns, optional, csv.guess_separator(file.text)) catch mistake {
    // A cell of several lines can mislead the guess, so any separator that finds the columns will
    // do.
    for separator in separators {
      return read_header(file, columns, optional, separator) catch _ { continue }
    }

    fail mistake
  }
}

fn read_header(file: File, columns: [Str], optional: [Str], separator: csv.Separator) -> Header {
  var reader = csv.reader(file.text, separator), headings = List<Text>()
  while read_row(edit reader, file.name) {
    if is_blank(reader.row) { continue }
    headings = reader.row.map(heading => unicode.name_key(names.visible(heading)))
    break
  }

  var positions = Map<Text, Size>()
  for column in columns + optional {
    at = headings.find_where(heading => heading == column) else {
      if optional.has(column) { continue }
      message = "the first row has no column \"{column}\" (it needs {columns.join(", ")})"
      fail Mistake { source: file.name, message }
    }

    if headings.count(heading => heading == column) > 1 {
      message = "two columns are called \"{column}\""
      fail Mistake { source: "{file.name}:{reader.line}", message }
    }

    positions[column] = at
  }

  Header { reader, separator, positions }
}

// Returns false at the end of the file.
fn read_row(edit reader: csv.Reader, file_name: Str) -> Bool {
  reader.next() catch e {
    fail Mistake { source: "{file_name}:{e.line}", message: "{e.kind.message()}" }
  }
}

fn is_blank(row: [Text]) -> Bool { row.all(cell => names.is_blank(cell)) }

fn Sheet.check_for_swallowed_row(self) {
  if not @refuses_swallowed_rows { return }
  for cell in @reader.row {
    has_line_break = cell.has('\n') or cell.has('\r')
    if has_line_break and cell.bytes.count(byte => byte == @separator) >= @headings.size - 1 {
      fail @mistake("a cell may have swallowed another row, so look for a stray \" or a ditto mark")
    }
  }
}

// Moves to the next row that has anything in it, or returns false at the end.
pub fn Sheet.next(edit self) -> Bool {
  while read_row(edit @reader, @file_name) {
    @check_for_swallowed_row()
    if is_blank(@reader.row) { continue }
    if @reader.row.size != @headings.size {
      fail @mistake("a row has a different number of cells than the header")
    }

    return true
  }

  false
}

pub fn Sheet.source(self) -> Text { "{@file_name}:{@reader.line}" }

pub fn Sheet.mistake(self, message: Str) -> Mistake { Mistake { source: @source(), message } }

pub fn Sheet.has_column(self, column: Str) -> Bool { @positions.has(column) }

// `column` has to be one of those that `open` was given, and found.
pub fn Sheet.cell(self, column: Str) -> Str { unicode.trim(@reader.row[@positions[column]]) }

pub fn Sheet.wrong_cell(self, column: Str, expected: Str) -> Mistake {
  @mistake("{column} is \"{@cell(column)}\", but should be {expected}")
}

pub fn Sheet.name_or_blank(self, column: Str, edit spellings: Spellings) -> Text {
  cell = @cell(column)
  spellings.first.get_or_insert_by((column, names.key(cell)), () => names.spelling(cell))
}

pub fn Sheet.name(self, column: Str, edit spellings: Spellings) -> Text {
  if names.is_blank(@cell(column)) { fail @mistake("{column} is blank") }
  @name_or_blank(column, edit spellings)
}
