// Reads the report and the corrected list back from their text, as the foreman would.
import csv

pub data Row {
  container: Text,
  barcode: Text,
  carton: Text,
  finish: Text,
  status: Text,
  piece: Int?,
  model: Text,
  listed_container: Text,
}

Row is csv.Csv

// A line at the margin, and the cells of the indented lines below it.
pub data Section { title: Text, lines: List<List<Text>> }

pub data Printout { sections: List<Section>, rows: List<Row>, exits_with_0: Bool }

pub fn read(report: Str, corrected_list: Str, exits_with_0: Bool) -> Printout {
  var sections = List<Section>()
  for line in report.lines() {
    if line.starts_with("  ") {
      cells = line.split_text("  ").filter(cell => not cell.is_blank()).map(cell => "{cell.trim()}")
      sections[sections.size - 1].lines.push(cells)
    } else if line != "" {
      sections.push(Section { title: line, lines: [] })
    }
  }

  Printout { sections, rows: csv.decode<Row>(corrected_list, ','), exits_with_0 }
}

// The titles that begin with these words.
pub fn Printout.titles(self, start: Str) -> List<Text> {
  @sections.map(section => section.title).filter(title => title.starts_with(start))
}

// The rows of a section's one table, without its header or any blank cells.
pub fn Printout.table_under(self, start: Str) -> List<List<Text>> {
  section = @sections.first_where(section => section.title.starts_with(start)) else return []
  section.lines[1..]
}

// Reads a count, or an amount of money in cents.
pub fn number(cell: Str) -> Int {
  cell.replace(",", "").replace(".", "").to_int() else panic("the cell has a number")
}

// Reads a list such as `V1 "V 2"`.
pub fn barcodes_in(cell: Str) -> List<Text> { csv.rows(cell, ' ').flat_map(row => copy row) }
