// Compares the advice with a slow model, which picks up one carton at a time and tries every
// choice.
import ./advice { Advice, Completion }
import ./drawn { Carton, Yard }
import ./inputs
import ./samples
import ./shipment

// `cartons` are the spare ones that no piece has taken, and `owed` has the code and finish of each
// that a piece didn't find at hand. `rooms` has only the open containers.
data Site {
  yard: Frozen<Yard>,
  cartons: List<Carton>,
  rooms: Map<Text, Int>,
  owed: List<(Text, Text)> = [],
}

fn either_yard(seed: Int) -> Yard {
  if seed % 2 == 0 { drawn.cramped_yard(seed) } else { drawn.contested_yard(seed) }
}

fn advised(yard: Yard, budget: Budget) -> (Site, Advice) {
  found = shipment.work_out(inputs.read(yard.files()), budget)
  shipped = found.assembly.pieces
    .filter(piece => piece.line is not none)
    .flat_map(piece => piece.cartons.map(at => found.assembly.cartons[at].barcode))
  rooms = Map.of(
    yard.containers.filter(it => not it.is_sealed),
    it => (it.name, it.litres - yard.litres_in(it.name)),
  )
  cartons = yard.cartons.filter(
    it => not it.is_damaged
      and not shipped.has(it.barcode)
      and (it.now_in == "" or rooms.has(it.now_in))
  )
  (Site { yard: Frozen.of(yard), cartons, rooms }, found.advice)
}

fn Site.recipe(self, line: Int) -> List<(Text, Text)> {
  @yard.recipe(@yard.order[line].model, @yard.order[line].finish)
}

fn Site.pick(edit self, kind: (Text, Text), suits: fn(Carton) -> Bool) -> Carton? {
  at = try @cartons.find_where(
    carton => carton.code == kind.0 and carton.finish == kind.1 and suits(carton)
  )
  @cartons.remove(at)
}

// Puts a piece in a container, whether or not it fits, and returns the cartons that were at hand.
fn Site.put(edit self, line: Int, container: Str) -> List<Carton> {
  var at_hand = List<Carton>()
  for kind in @recipe(line) {
    aboard = @pick(kind, carton => carton.now_in == container)
    if aboard is none { @rooms[container] -= @yard.volumes[kind.0] }
    found = aboard else @pick(kind, carton => carton.now_in == "" and carton.listed_in == container)
    if found is some(carton) { at_hand.push(carton) } else { @owed.push(kind) }
  }

  at_hand
}

fn Site.can_supply(self) -> Bool {
  @owed.all(
    kind => @owed.count(other => other == kind)
      <= @cartons.count(carton => (carton.code, carton.finish) == kind)
  )
}

data Option { container: Text, after: Site, rank: List<Int> }

// The containers that have room for a piece, with the rule's favourite first.
fn Site.options(self, line: Int) -> List<Option> {
  var found = List<Option>()
  for container, _ in @rooms {
    var after = self
    at_hand = after.put(line, container)
    rank: List<Int> = [
      -at_hand.count(it => it.finish != ""),
      -at_hand.size,
      -at_hand.count(it => it.now_in != ""),
    ]
    if after.rooms[container] >= 0 { found.push(Option { container, after, rank }) }
  }

  found.sorted_by(option => option.rank[..])
}

// The most worth that some of these pieces can have, and then the most free pieces. Each is given
// by its line.
fn Site.best(self, pieces: [Int], may_depart: Bool) -> (Int, Int) {
  line = pieces.first() else return (0, 0)
  cents = @yard.order[line].cents
  var most = @best(pieces.filter(other => other != line), may_depart)
  for at, option in @options(line) {
    if at > 0 and not may_depart or not option.after.can_supply() { break }
    (worth, free) = option.after.best(pieces[1..], may_depart)
    score = (worth + cents, free + if cents == 0 { 1 } else { 0 })
    if score > most { most = score }
  }

  most
}

fn Site.dearest_first(self, pieces: [Int]) -> List<Int> {
  pieces.sorted_by(line => (-@yard.order[line].cents, line))
}

// The line and the container of each piece.
fn placings(completions: [Completion]) -> List<(Int, Text)> {
  completions.flat_map(
    it => List.filled(it.count, (Int(it.line), it.container else panic("it has one")))
  )
}

// The line of each missing piece that isn't under "Load these".
fn left_out(advice: Advice) -> List<Int> {
  var pieces = placings(advice.blocked).map(placing => placing.0)
  for line, count in advice.no_room { pieces.grow_by(count, line) }
  pieces
}

// Loads a table's pieces, and checks where each one's cartons come from.
fn Site.follow(edit self, completions: [Completion]) {
  var taken = List<List<Carton>>(), owed = List<List<(Text, Text)>>()
  for completion in completions {
    taken.push(placings([completion]).flat_map(((line, container)) => @put(line, container)))
    owed.push(replace(edit @owed, []))
  }

  for at, completion in completions {
    for kind in owed[at] {
      place =
        @cartons.filter(it => (it.code, it.finish) == kind).map(it => it.now_in).min() else continue
      taken[at].push(@pick(kind, carton => carton.now_in == place) else panic("it's there"))
    }

    expect completion.missing
        .flat_map(missing => missing.spares.map(it => it.container else it.barcode))
        .sorted()
      == taken[at]
        .filter(it => it.now_in != completion.container)
        .map(it => if it.now_in == "" { it.barcode } else { it.now_in })
        .sorted()
  }
}

test "pieces take their cartons at hand, and the rest can't be completed and go by the rule" {
  set_time_limit(120s)
  budget = each(samples.plenty, Budget { steps: 0 }, Budget { steps: 100_000 })
  damage = each(0.0, 0.15)
  for seed in 0..1000 {
    (start, advice) = advised(either_yard(seed).with_damage(damage, seed), budget)
    var site = start, expected = List<(Int, Text)>()
    site.follow(advice.ready)
    pieces = site.dearest_first(left_out(advice))
    expect not pieces.any(line => site.options(line).any(option => option.after.can_supply()))

    var rest = site
    for line in pieces {
      options = rest.options(line)
      favourite = options.first() else continue
      expected.push((line, favourite.container))
      rest = favourite.after
    }

    expect placings(advice.blocked).sorted() == expected.sorted()
    expect Set.of(placings(advice.blocked)).keys() == Set.of(expected).keys()
    site.follow(advice.blocked)
  }
}

// Counts the pieces that depart from the rule, and checks that each would otherwise have cost
// worth.
fn count_departures(
  take site: Site,
  take placed: List<(Int, Text)>,
  take missing: List<Int>,
) -> Int {
  var count = 0
  for line in placed.map(placing => placing.0) {
    missing = missing.split_off((missing.find(line) else panic("the dearest come first")) + 1)
    worth_after = placed[1..].sum(placing => site.yard.order[placing.0].cents)
    options = site.options(line)
    chosen =
      options.find_where(option => placed.has((line, option.container))) else panic("it fits")
    expect options[..chosen].all(option => option.after.best(missing, true).0 < worth_after)
    if chosen > 0 { count += 1 }
    _ = placed.remove(placed.find((line, options[chosen].container)) else panic("it's there"))
    site = options[chosen].after
  }

  count
}

test "the most valuable pieces that fit are loaded, and depart from the rule only for more worth" {
  set_time_limit(120s)
  damage = each(0.0, 0.15)
  var departing = 0
  for seed in 0..4000 {
    (site, advice) = advised(either_yard(seed).with_damage(damage, seed), samples.plenty)
    placed = placings(advice.ready)
    missing = site.dearest_first(placed.map(placing => placing.0) + left_out(advice))
    if missing.size > 7 { continue }

    prices = placed.map(placing => site.yard.order[placing.0].cents)
    expect advice.is_best and prices.sum() == site.best(missing, true).0
    (worth_by_rule, free_by_rule) = site.best(missing, false)
    departs = count_departures(site, placed, missing) > 0
    expect departs == (prices.sum() > worth_by_rule)
    if departs { departing += 1 } else { expect prices.count(cents => cents == 0) == free_by_rule }
  }

  expect departing >= 50
}
