import random
import ./inputs
import ./sheet { File }

// Reads scan files that have rows such as "08:00,A,C1,load".
fn merged(files: [List<Text>]) -> List<Scan> {
  empty = File { name: "", text: "model,carton,quantity,has_finish,finish,price,barcode,container" }
  scans = files.map(rows => {
    body = rows.map(row => "2027-01-07 {row}\n").join("")
    File { name: "s", text: "time,barcode,container,action\n{body}" }
  })

  inputs.read(inputs.Files { catalog: empty, order: empty, packing_list: empty, scans }).scans
}

data Outcome { container: Text?, doubt: loading.Doubt? }

fn outcome(files: [List<Text>], barcode: Str) -> Outcome {
  scans = merged(files)
  Outcome {
    container: loading.replay(scans).get(barcode),
    doubt: loading.doubtful_scans(scans).first_where(found => found.scan.barcode == barcode)?.doubt,
  }
}

// Takes files such as "load unload | load", which are all about one carton, container and time.
fn kept_actions(files: Str) -> Text {
  scans = merged(files.split('|').map(file => file.words().map(action => "08:00,A,C1,{action}")))
  scans.map(scan => scan.action.name).join(" ")
}

test kept_actions {
  "load unload load"                    => "load unload load"
  "load | unload"                       => "load unload"
  "load | unload | load"                => "load unload"
  "load unload | load load"             => "load unload"
  "unload | load unload"                => "load unload"
  "load load unload | load unload load" => "load unload load"
  "load unload | unload load"           => "load unload unload load"
}

// Scans of two cartons, most of which have the same time as another.
fn random_log(edit rng: random.Rng) -> List<Text> {
  var log = List<Text>(), minute = 10
  for _ in 0..rng.below(10) {
    if rng.chance(0.4) { minute += 1 }
    log.push(
      "08:{minute},{["A", "A", "B"][rng.below(3)]},C{rng.below(2)},{["load", "unload"][rng.below(2)]}"
    )
  }

  log
}

test "excerpts of a file change no count and no doubt, wherever they're given" {
  for seed in 0..3000 {
    var rng = random.new(seed)
    log = random_log(edit rng)
    var files: List<List<Text>> = [log]
    for _ in 0..rng.between(1, 3) {
      files.push(log.flat_map(row => List.filled([0, 1, 1, 2][rng.below(4)], row)))
    }

    rng.shuffle(edit files)
    for barcode in ["A", "B"] { expect outcome(files, barcode) == outcome([log], barcode) }
  }
}

test "files that only partly overlap give a clear log's count, or else a warning" {
  for seed in 0..3000 {
    var rng = random.new(seed)
    log = random_log(edit rng)
    end = rng.between(0, log.size)
    var files = [copy log[..end], copy log[rng.between(0, end)..]]
    rng.shuffle(edit files)
    for barcode in ["A", "B"] {
      (whole, pieced) = (outcome([log], barcode), outcome(files, barcode))
      if whole.doubt is none and pieced.doubt is none { expect pieced == whole }

      // With no ties, there's nothing new to warn of.
      times = log.filter(row => row.contains(",{barcode},")).map(row => "{row[..5]}")
      if Set.of(times).size == times.size { expect pieced == whole }
    }
  }
}
