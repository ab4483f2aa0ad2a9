// Reads a CSV file as a spreadsheet or a scanner writes it, and says where a mistake is.
import csv
import unicode

pub data File { name: Text, text: Text }

// `source` is a file's name, usually with a line number.
pub data Mistake { source: Text, message: Text }

// People type the same name in several ways. This keeps the first spelling of each name in each
// column, across all the files, so that the rest of the program can compare names with ==.
pub type Spellings { first: Map<(Text, Text), Text> }

pub fn Spellings.new() -> Spellings { Spellings { first: Map() } }

// A cursor over a file's rows.
pub type Sheet { file_name: Str, reader: csv.Reader }

fn malformed(file_name: Str, problem: csv.ParseError) -> Mistake {
  Mistake { source: "{file_name}:{problem.line}", message: "{problem.kind.message()}" }
}

// The file may have other columns too, and they may be in any order.
pub fn open(file: File, columns: [Str]) -> Sheet {
  var reader = csv.named_reader(file.text, csv.guess_separator(file.text)) catch e {
    fail malformed(file.name, e)
  }

  reader.rename_columns(name => unicode.name_key(name)) catch e { fail malformed(file.name, e) }
  for column in columns {
    if not reader.names.any(name => name == column) {
      message = "the first row has no column \"{column}\" (it needs {columns.join(", ")})"
      fail Mistake { source: file.name, message }
    }
  }

  Sheet { file_name: file.name, reader }
}

// Moves to the next row that has anything in it, or returns false at the end.
pub fn Sheet.next(edit self) -> Bool {
  loop {
    has_row = @reader.next() catch e { fail malformed(@file_name, e) }
    if not has_row { return false }
    if @reader.row.any(cell => not unicode.trim(cell).is_empty()) { return true }
  }
}

pub fn Sheet.source(self) -> Text { "{@file_name}:{@reader.line}" }

pub fn Sheet.mistake(self, message: Str) -> Mistake { Mistake { source: @source(), message } }

// `column` has to be one of those that `open` was given.
pub fn Sheet.cell(self, column: Str) -> Str {
  unicode.trim(@reader.get(column) else panic("`open` checked that the column is there"))
}

pub fn Sheet.wrong_cell(self, column: Str, expected: Str) -> Mistake {
  @mistake("{column} is \"{@cell(column)}\", but should be {expected}")
}

// The corrected list may come back as an input, so the ' that it puts before 007 isn't kept.
pub fn Sheet.name_or_blank(self, column: Str, edit spellings: Spellings) -> Text {
  typed = csv.unescape_formula(@cell(column))
  spellings.first.get_or_insert((column, unicode.name_key(typed)), typed)
}

pub fn Sheet.name(self, column: Str, edit spellings: Spellings) -> Text {
  if @cell(column).is_empty() { fail @mistake("{column} is blank") }
  @name_or_blank(column, edit spellings)
}
