import random
import ./typist { retyped }

fn finishes(text: Str) -> List<Text> {
  file = File { name: "f.csv", text }
  var rows = open(file, ["finish"]), spellings = Spellings.new(), found = List<Text>()
  while rows.next() { found.push(rows.name("finish", edit spellings)) }
  found
}

test "reads what a spreadsheet writes" {
  expect finishes("\u{feff}Note; Finish \r\n\"a;b\"; oak\r\n;\r\n\r\nc;ash\r\n") == ["oak", "ash"]
}

test "case and the way that an accent was typed don't matter, but the accent does" {
  expect finishes("finish\nÓc chó\no\u{301}c CHO\u{301}\nOc cho") == ["Óc chó", "Óc chó", "Oc cho"]
}

test "a mistake says where it is" {
  expect finishes("") fails Mistake { source: "f.csv", .. }
  expect finishes("color\noak") fails Mistake { source: "f.csv", .. }
  expect finishes("finish,Finish\noak,ash") fails Mistake { source: "f.csv:1", .. }
  expect finishes("note,finish\na,oak\nb, ") fails Mistake {
    source: "f.csv:3",
    message: "finish is blank",
  }

  expect finishes("note,finish\na,oak\n{each("b", "b,c,oak", "\"b,oak")}") fails Mistake {
    source: "f.csv:3",
    ..,
  }
}

test "columns that aren't needed may have the same name" {
  expect finishes("kg,finish,kg\n40,oak,42") == ["oak"]
}

type Heading = note | kg | blank

test "whatever other columns and blank rows there are, the same cells are read" (
  before: List<Heading>,
  after: List<Heading>,
) {
  others =
    [before, after].map(side => side.map(name => if name is :blank { " " } else { name.name }))
  header = "{others[0].map(name => "{name},").join("")}finish,{others[1].join(",")}"
  row = "{"x,".repeat(before.size)}oak,{after.map(_ => "x").join(",")}"
  expect finishes("{header}\n{row}\n{each("", " \n", ",\n")}{row}") == ["oak", "oak"]
}

test "a retyped name matches its first spelling, and no similar name" {
  distinct: List<Text> = [
    "light oak", "lightoak", "light oa k", "hòe", "hóe", "hoe", "hò e", "Thủy Hòa", "Thụy Hòa",
    "Thủy Họa", "hòa hòa", "lũy", "xòai", "hoặc", "sồi", "sòi", "d'or", "dor", "007", "7", "=A1",
    "true",
  ]

  for seed in 0..200 {
    var rng = random.new(seed)
    again = distinct.map(name => retyped(name, edit rng))
    expect finishes("finish\n{(distinct + again).join("\n")}") == distinct + distinct
  }
}

test "a spreadsheet's protecting ' is still ignored when the name is retyped" (seed: Int) {
  var rng = random.new(seed)
  for (name, protected) in [
    ("007", "'007"),
    ("=A1", "'=A1"),
    ("true", "'true"),
    ("Bed -L", "Bed '-L"),
  ] {
    expect finishes("finish\n{name}\n{retyped(protected, edit rng)}") == [name, name]
  }
}

test "a cell or a row that looks blank is blank" (seed: Int) {
  var rng = random.new(seed)
  blank = retyped("", edit rng)
  expect finishes("note,finish\n{blank},{blank}\na,oak\n{blank}") == ["oak"]
  expect finishes("note,finish\na,{blank}") fails Mistake { message: "finish is blank", .. }
}

test "of all pairs of vowels with any tones, only oa, oe and uy match with their one tone moved" {
  vowels = "aăâeêioôơuưy".char_list()
  tones = ["", "\u{300}", "\u{301}", "\u{303}", "\u{309}", "\u{323}"]
  var typed = List<Text>(), expected = List<Text>()
  for (first, second) in vowels.flat_map(a => vowels.map(b => (a, b))) {
    for first_tone in tones {
      for second_tone in tones {
        name = "h{first}{first_tone}{second}{second_tone}"
        can_move = ["oa", "oe", "uy"].has("{first}{second}") and second_tone == ""
        typed.push(name)
        expected.push(if can_move { "h{first}{second}{first_tone}" } else { name })
      }
    }
  }

  expect finishes("finish\n{typed.join("\n")}") == expected
}

test "a cell of several lines doesn't hide the header" {
  note = "\"Terms:\nFOB;\n30% down;\nno pallets;\nrush\""
  expect finishes("finish,note\noak,{note}") == ["oak"]
}
