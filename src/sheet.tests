fn finishes(text: Str) -> List<Text> {
  file = File { name: "f.csv", text }
  var rows = open(file, ["finish"]), spellings = Spellings.new(), found = List<Text>()
  while rows.next() { found.push(rows.name("finish", edit spellings)) }
  found
}

test "reads what a spreadsheet writes" {
  expect finishes("\u{feff}Note; Finish \r\n\"a;b\"; oak\r\n;\r\n\r\nc;ash\r\n") == ["oak", "ash"]
}

test "case and the way that an accent was typed don't matter, but the accent does" {
  expect finishes("finish\nÓc chó\no\u{301}c CHO\u{301}\nOc cho") == ["Óc chó", "Óc chó", "Oc cho"]
}

test "a mistake says where it is" {
  expect finishes("") fails Mistake { source: "f.csv", .. }
  expect finishes("color\noak") fails Mistake { source: "f.csv", .. }
  expect finishes("finish,Finish\noak,ash") fails Mistake { source: "f.csv:1", .. }
  expect finishes("note,finish\na,oak\nb, ") fails Mistake {
    source: "f.csv:3",
    message: "finish is blank",
  }

  expect finishes("note,finish\na,oak\n{each("b", "b,c,oak", "\"b,oak")}") fails Mistake {
    source: "f.csv:3",
    ..,
  }
}

test "columns that aren't needed may have the same name" {
  expect finishes("kg,finish,kg\n40,oak,42") == ["oak"]
}

type Heading = note | kg | blank

test "whatever other columns and blank rows there are, the same cells are read" (
  before: List<Heading>,
  after: List<Heading>,
) {
  others =
    [before, after].map(side => side.map(name => if name is :blank { " " } else { name.name }))
  header = "{others[0].map(name => "{name},").join("")}finish,{others[1].join(",")}"
  row = "{"x,".repeat(before.size)}oak,{after.map(_ => "x").join(",")}"
  expect finishes("{header}\n{row}\n{each("", " \n", ",\n")}{row}") == ["oak", "oak"]
}
