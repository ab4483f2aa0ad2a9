// Reads the input files, and refuses what's malformed or contradicts another file.
import time
import ./loading { Action, Scan }
import ./sheet { File, Spellings }

// Vietnam has one time zone, and doesn't change its clocks.
const local_offset = "+07:00"

// Reads RFC 3339, or a local time that's written the same way, with or without its seconds.
fn parse_time(text: Str) -> Moment? {
  stamp = text.replace(" ", "T")
  time.parse(stamp)
    else time.parse("{stamp}{local_offset}")
    else time.parse("{stamp}:00{local_offset}")
}

// Returns the scans of all the files in order of time. Ties stay in the order given.
pub fn read_scans(files: [File], edit spellings: Spellings) -> List<Scan> {
  var scans = List<Scan>()
  for file in files {
    var rows = sheet.open(file, ["time", "barcode", "container", "action"])
    while rows.next() {
      moment =
        parse_time(rows.cell("time")) else fail rows.wrong_cell("time", "like 2027-01-07 14:30:05")
      action = Action.from_name(rows.cell("action").lower_ascii())
        else fail rows.wrong_cell("action", "load or unload")
      barcode = rows.name("barcode", edit spellings)
      container = rows.name("container", edit spellings)
      scans.push(Scan { time: moment, barcode, container, action, source: rows.source() })
    }
  }

  scans.sort_by(scan => scan.time)
  scans
}
