// Reads a CSV file as a spreadsheet or a scanner writes it, and says where a mistake is.
import csv
import unicode
import ./names

pub data File { name: Text, text: Text }

// `source` is a file's name, usually with a line number.
pub data Mistake { source: Text, message: Text }

// People type the same name in several ways. This keeps the first spelling of each name in each
// column, across all the files, so that the rest of the program can compare names with ==.
pub type Spellings { first: Map<(Text, Text), Text> }

pub fn Spellings.new() -> Spellings { Spellings { first: Map() } }

// A cursor over a file's rows. `headings` are as typed, and `positions` says which each column is.
pub type Sheet {
  file_name: Str,
  reader: csv.Reader,
  separator: csv.Separator,
  pub readonly headings: List<Text>,
  positions: Map<Text, Size>,
  refuses_swallowed_rows: Bool = false,
}

// The file may have other columns too, with any names, and they may be in any order.
pub fn open(file: File, columns: [Str], optional: [Str] = []) -> Sheet {
  open_with(file, columns, optional, csv.guess_separator(file.text)) catch mistake {
    // A cell of several lines can mislead the guess, so any separator that finds the columns will
    // do.
    for separator in separators {
      return open_with(file, columns, optional, separator) catch _ { continue }
    }

    fail mistake
  }
}

const separators: List<csv.Separator> = [',', ';', '\t', '|']

fn open_with(file: File, columns: [Str], optional: [Str], separator: csv.Separator) -> Sheet {
  reader = csv.reader(file.text, separator)
  var rows = Sheet { file_name: file.name, reader, separator, headings: [], positions: Map() }
  if rows.skip_to_content() { rows.headings = rows.reader.row }

  headings = rows.headings.map(heading => unicode.name_key(names.visible(heading)))
  for column in columns + optional {
    at = headings.find_where(heading => heading == column) else {
      if optional.has(column) { continue }
      message = "the first row has no column \"{column}\" (it needs {columns.join(", ")})"
      fail Mistake { source: file.name, message }
    }

    if headings.count(heading => heading == column) > 1 {
      fail rows.mistake("two columns are called \"{column}\"")
    }

    rows.positions[column] = at
  }

  rows
}

// Two lone quotes, such as ditto marks, make one cell of everything between them. After this call,
// a cell that could hold a whole row is a mistake, in the current row or any later one.
pub fn Sheet.refuse_swallowed_rows(edit self) {
  @refuses_swallowed_rows = true
  @check_for_swallowed_row()
}

fn Sheet.check_for_swallowed_row(self) {
  for cell in @reader.row {
    has_line_break = cell.has('\n') or cell.has('\r')
    if has_line_break and cell.bytes.count(byte => byte == @separator) >= @headings.size - 1 {
      fail @mistake("a cell may have swallowed another row, so look for a stray \" or a ditto mark")
    }
  }
}

// Moves to the next row that has anything in it, or returns false at the end.
fn Sheet.skip_to_content(edit self) -> Bool {
  loop {
    has_row = @reader.next() catch e {
      fail Mistake { source: "{@file_name}:{e.line}", message: "{e.kind.message()}" }
    }

    if not has_row { return false }
    if @refuses_swallowed_rows { @check_for_swallowed_row() }
    if @reader.row.any(cell => not names.is_blank(cell)) { return true }
  }
}

// Moves to the next row of data, or returns false at the end.
pub fn Sheet.next(edit self) -> Bool {
  if not @skip_to_content() { return false }
  if @reader.row.size != @headings.size {
    fail @mistake("a row has a different number of cells than the header")
  }

  true
}

pub fn Sheet.source(self) -> Text { "{@file_name}:{@reader.line}" }

pub fn Sheet.mistake(self, message: Str) -> Mistake { Mistake { source: @source(), message } }

pub fn Sheet.has_column(self, column: Str) -> Bool { @positions.has(column) }

// `column` has to be one of those that `open` was given, and found.
pub fn Sheet.cell(self, column: Str) -> Str { unicode.trim(@reader.row[@positions[column]]) }

pub fn Sheet.wrong_cell(self, column: Str, expected: Str) -> Mistake {
  @mistake("{column} is \"{@cell(column)}\", but should be {expected}")
}

pub fn Sheet.name_or_blank(self, column: Str, edit spellings: Spellings) -> Text {
  cell = @cell(column)
  spellings.first.get_or_insert_by((column, names.key(cell)), () => names.spelling(cell))
}

pub fn Sheet.name(self, column: Str, edit spellings: Spellings) -> Text {
  if names.is_blank(@cell(column)) { fail @mistake("{column} is blank") }
  @name_or_blank(column, edit spellings)
}
