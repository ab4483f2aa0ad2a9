// Decides which spellings are the same model, carton code, finish, container or barcode.
import csv
import unicode

fn is_invisible(c: Char) -> Bool { c is '\u{200b}'..='\u{200d}' | '\u{2060}' | '\u{feff}' }

pub fn is_blank(cell: Str) -> Bool { cell.chars.all(c => c.is_space() or is_invisible(c)) }

pub fn visible(cell: Str) -> Text {
  if cell.is_ascii() { cell } else { unicode.split_where(cell, is_invisible).join("") }
}

// The name that a cell spells. The corrected list may come back as an input, so the ' that it puts
// before 007 isn't kept. Nor are invisible characters, since they'd change which names get one.
pub fn spelling(cell: Str) -> Text {
  unicode.trim(csv.unescape_formula(unicode.trim(visible(cell))))
}

// Vietnamese keyboards differ on which of these two vowels gets the tone mark.
const tone_on_first = pairs("òa óa ỏa õa ọa òe óe ỏe õe ọe ùy úy ủy ũy ụy")
const tone_on_second = pairs("oà oá oả oã oạ oè oé oẻ oẽ oẹ uỳ uý uỷ uỹ uỵ")

fn pairs(text: Str) -> List<Text> { text.words().map(pair => "{pair}") }

// Two cells have the same key if they're one name.
pub fn key(cell: Str) -> Text {
  // Most cells are plain codes, and this is much quicker for those.
  if cell.bytes.all(byte => byte is '!'..='~') { return csv.unescape_formula(cell).lower_ascii() }

  // The words are joined by tabs, since a protecting ' can follow a tab but not a space.
  words = unicode.words(visible(cell)).join("\t")
  var folded = unicode.name_key(csv.unescape_formula(words))
  if folded.is_ascii() { return folded }
  for at, pair in tone_on_first {
    if folded.contains(pair) { folded = folded.replace(pair, tone_on_second[at]) }
  }

  folded
}

// Whether the cell's letters, taken alone, contain this lower-case word.
pub fn mentions(cell: Str, word: Str) -> Bool {
  unicode.split_where(key(cell), c => not unicode.is_letter(c)).join("").contains(word)
}
