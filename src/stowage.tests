import ./furniture { Price }
import ./samples

fn pile(words: Str) -> Pile {
  var counts = Pile()
  for code in words.words() {
    counts.increment(Kind { code, finish: if code == "HW" { "" } else { "oak" } })
  }

  counts
}

// The arguments of `add_hold`.
fn hold(aboard: Str, listed: Str = "", room: Amount = 28_000) -> (Amount, Pile, Pile) {
  (room, pile(aboard), pile(listed))
}

fn line(model: Str, quantity: Count, price: Price = 0.01) -> OrderLine {
  samples.line(model, "oak", quantity, price)
}

fn filled(order: [OrderLine], holds: [(Amount, Pile, Pile)]) -> List<Text> {
  volumes = Map<Text, Litres>.of_pairs([("HEAD", 300), ("RAILS", 100), ("DOORS", 250), ("HW", 5)])
  var plan = Stowage.new(order, samples.wants(order), none, volumes)
  for (room, aboard, listed) in holds { plan.add_hold(room, aboard, listed) }
  plan.fill()
  plan.groups().map(group => "{group.count} {order[group.line].product.model} in {group.hold}")
}

test "a piece goes by cartons with a finish at hand, then all at hand, then aboard, then the file" {
  bed = [line("bed", 1)]
  expect filled([line("wardrobe", 1)], [hold("HW HW"), hold("", "DOORS")]) == ["1 wardrobe in 1"]
  expect filled(bed, [hold("HEAD HEAD HEAD"), hold("", "RAILS HW")]) == ["1 bed in 1"]
  expect filled(bed, [hold("", "HEAD HW"), hold("HW", "HEAD")]) == ["1 bed in 1"]
  expect filled(bed, [hold("RAILS"), hold("HEAD")]) == ["1 bed in 0"]
}

test "a piece needs room only for what it adds, and may fit exactly" {
  expect filled([line("bed", 1)], [hold("HEAD", room: 105), hold("")]) == ["1 bed in 0"]
  expect filled([line("bed", 1)], [hold("HEAD", room: 104), hold("")]) == ["1 bed in 1"]
}

test "the dearest piece has the first pick" {
  expect filled(
    [line("bed", 2, 200), line("wardrobe", 1, 500)],
    [hold("", room: 405), hold("", room: 405)],
  ) == ["1 wardrobe in 0", "1 bed in 1"]
}

test "pieces that lack the same cartons in one container are grouped, even with others between" {
  expect filled([line("bed", 4)], [hold("", "HEAD RAILS"), hold("HEAD", "HEAD")])
    == ["2 bed in 0", "1 bed in 1", "1 bed in 1"]
}

test "the largest quantities don't overflow" {
  expect filled([line("bed", Int.max_value() / 3)], [hold("", room: 1_000_000)])
    == ["2469 bed in 0"]
}
