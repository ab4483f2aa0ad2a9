import random
import ./drawn
import ./printout { Printout }
import ./sheet { File }
import ./typist

fn retype_names(edit file: File, edit rng: random.Rng) {
  var rows = csv.rows(file.text, ',')
  for heading in ["model", "carton", "finish", "container", "barcode"] {
    column = rows[0].find(heading) else continue
    for edit row in rows[1..] { row[column] = typist.retyped(row[column], edit rng) }
  }

  file.text = rows.map(row => row.join(",")).join("\n")
}

// The report's totals, and what each container has in ordered pieces, extra ones and none.
fn counts(shown: Printout) -> List<Text> {
  cartons = shown.rows.map(row => {
    named = [row.container, row.carton, row.finish, row.model].map(cell => key(cell))
    "{named} {row.status}"
  })

  shown.titles("Complete:") + shown.titles("Needs attention:") + cartons.sorted()
}

test "retyping every name in every file changes no count and no exit code" {
  has_containers = each(false, true)
  for seed in 0..500 {
    yard = if has_containers { drawn.cramped_yard(seed) } else { drawn.yard(seed) }
    var files = yard.files(), rng = random.new(seed)
    plain = drawn.run_files(files)
    retype_names(edit files.catalog, edit rng)
    retype_names(edit files.order, edit rng)
    retype_names(edit files.packing_list, edit rng)
    for edit file in files.scans { retype_names(edit file, edit rng) }
    if edit files.containers is some(file) { retype_names(edit file, edit rng) }

    retyped = drawn.run_files(files)
    expect counts(retyped) == counts(plain) and retyped.exits_with_0 == plain.exits_with_0
  }
}

fn retype_headings(edit file: File, edit rng: random.Rng) {
  (header, some(rows)) = file.text.cut('\n') else panic("the header ends")
  file.text =
    "{header.split(',').map(heading => typist.retyped(heading, edit rng)).join(",")}\n{rows}"
}

test "retyping every heading in every file changes no answer" {
  for seed in 0..300 {
    var files = drawn.cramped_yard(seed).with_damage(0.15, seed).files(), rng = random.new(seed)
    plain = drawn.run_files(files)
    retype_headings(edit files.catalog, edit rng)
    retype_headings(edit files.order, edit rng)
    retype_headings(edit files.packing_list, edit rng)
    for edit file in files.scans { retype_headings(edit file, edit rng) }
    if edit files.containers is some(file) { retype_headings(edit file, edit rng) }
    expect drawn.run_files(files) == plain
  }
}
