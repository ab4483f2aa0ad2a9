import random
import ./furniture { Carton, Listing, OrderLine }
import ./samples { assembled, cartons, line, plenty }
import ./space { Container }

fn packing_list_of(listed: [Carton]) -> PackingList {
  Map.of(
    listed,
    carton => (carton.barcode, carton.listing else panic("the samples are all listed")),
  )
}

// Cartons whose container is "dock" are listed but not loaded.
fn planned(order: [OrderLine], words: Str) -> Advice {
  listed = cartons(words)
  assembly = assembled(order, listed.filter(carton => carton.container != "dock"))
  plan(assembly, packing_list_of(listed), plenty)
}

fn described(completions: [Completion]) -> List<Text> {
  completions.map(completion => {
    missing = completion.missing.map(each_kind => {
      places = each_kind.spares.map(spare => spare.container else "dock")
      "{each_kind.count} {each_kind.kind.code} [{places.join(" ")}]"
    })

    "{completion.count} of line {completion.line} in {completion.container else "any"}: {missing.join(", ")}"
  })
}

test "the last hardware goes to the most valuable pieces" {
  order = [line("bed", "oak", 1, 200), line("wardrobe", "oak", 1, 500)]
  advice = planned(order, "C1/HEAD/oak C1/RAILS/oak C2/DOORS/oak dock/HW dock/HW")
  expect described(advice.ready) == ["1 of line 1 in C2: 2 HW [dock dock]"]
  expect described(advice.blocked) == ["1 of line 0 in C1: 1 HW []"]
}

test "a dear piece that can't be completed doesn't hold up one that can" {
  order = [line("bed", "oak", 1, 200), line("wardrobe", "oak", 1, 500)]
  advice = planned(order, "C1/HEAD/oak C1/HW dock/RAILS/oak")
  expect described(advice.ready) == ["1 of line 0 in C1: 1 RAILS [dock]"]
  expect described(advice.blocked) == ["1 of line 1 in any: 1 DOORS [], 2 HW []"]
}

test "hardware is carried to the panels, from the dock before another container" {
  advice = planned([line("wardrobe", "oak", 1, 500)], "C1/HW C1/HW C2/DOORS/oak dock/HW")
  expect described(advice.ready) == ["1 of line 0 in C2: 2 HW [dock C1]"]
}

test "an extra piece gives up its cartons, and an ordered one doesn't" {
  words = "C1/HEAD/ash C1/RAILS/ash C1/HW C2/DOORS/oak C2/HW"
  wardrobe = line("wardrobe", "oak", 1, 500)
  expect described(planned([wardrobe], words).ready) == ["1 of line 0 in C2: 1 HW [C1]"]
  expect planned([wardrobe, line("bed", "ash", 1, 1)], words).ready.is_empty()
}

test "pieces that lack the same cartons are listed together, however many there are" {
  advice = planned([line("bed", "oak", 1_000_000_002, 1)], "C1/HEAD/oak C1/HEAD/oak")
  expect described(advice.blocked) == [
    "2 of line 0 in C1: 2 RAILS [], 2 HW []",
    "1000000000 of line 0 in any: 1000000000 HEAD [], 1000000000 RAILS [], 1000000000 HW []",
  ]
}

fn value_of(assembly: Assembly) -> Int {
  assembly.pieces.sum(piece => if piece.line is some(at) {
    assembly.order[at].price.units
  } else {
    0
  })
}

// The cartons that a foreman would have for these pieces, after following the advice.
fn gathered(completion: Completion, assembly: Assembly, listed: [Carton]) -> List<Carton> {
  container = completion.container else "C9"
  var found = completion.present.map(at => assembly.cartons[at])
  for missing in completion.missing {
    for spare in missing.spares {
      carton =
        listed.first_where(carton => carton.barcode == spare.barcode) else panic("it's listed")
      expect carton.container == (spare.container else "dock") and carton.container != container
      found.push(Carton { ..carton, container })
    }

    for _ in missing.spares.size..missing.count {
      found.push(Carton {
        barcode: "new",
        container,
        listing: Listing { kind: missing.kind, container },
      })
    }
  }

  found
}

test "the advice fills the order exactly, uses no carton twice, and makes the most of the spares" {
  for seed in 0..300 {
    var rng = random.new(u64(seed))
    order = samples.random_order(edit rng)
    var listed = samples.random_cartons(edit rng, 30)
    for edit carton in listed {
      if rng.chance(0.3) { carton.container = "dock" }
    }

    assembly = assembled(order, listed.filter(carton => carton.container != "dock"))
    advice = plan(assembly, packing_list_of(listed), plenty)
    var used = Set<Text>(), counts = copy assembly.shipped
    for piece in assembly.pieces.filter(piece => piece.line is not none) {
      used.extend(piece.cartons.map(at => assembly.cartons[at].barcode))
    }

    // The best that the spares could do is what they'd make if they were all in one container.
    spares = listed
      .filter(carton => not used.has(carton.barcode))
      .map(carton => Carton { ..carton, container: "C1" })
    var lacking = List<OrderLine>()
    for at, ordered in order {
      if counts[at] < ordered.quantity {
        lacking.push(OrderLine { ..ordered, quantity: ordered.quantity - counts[at] })
      }
    }

    expect advice.ready.sum(ready => order[ready.line].price.units * ready.count)
      == value_of(assembled(lacking, spares))
    expect advice.ready.all(
      ready => ready.missing.all(missing => missing.spares.size == missing.count)
    )
    expect advice.ready.map(ready => -order[ready.line].price.units).is_sorted()
    for completion in advice.ready + advice.blocked {
      loaded = gathered(completion, assembly, listed)
      rebuilt =
        assembled([OrderLine { ..order[completion.line], quantity: completion.count }], loaded)
      expect not completion.missing.is_empty()
      expect rebuilt.shipped == [completion.count] and rebuilt.stranded().is_empty()
      for carton in loaded { expect carton.barcode == "new" or used.add(carton.barcode) }
      counts[completion.line] += completion.count
    }

    expect counts == order.map(ordered => Int(ordered.quantity))
  }
}

test "the check refuses advice that breaks a seal, names no container or adds a litre too much" {
  space = Space {
    containers: Map.of_pairs([
      ("open", Container { capacity: 15, is_sealed: false }),
      ("small", Container { capacity: 9, is_sealed: false }),
      ("sealed", Container { capacity: 99, is_sealed: true }),
    ]),
    volumes: Map.of_pairs([("HW", 5)]),
  }

  moves: List<(Text?, Text?, Bool)> = [
    ("small", "open", true),
    (none, "open", true),
    ("sealed", "open", false),
    (none, "sealed", false),
    (none, "small", false),
    (none, none, false),
  ]

  for (source, target, is_allowed) in moves {
    spare = Spare { barcode: "P", container: source }
    missing = Missing { kind: Kind { code: "HW", finish: "" }, count: 1, spares: [spare] }
    completion = Completion {
      line: 0,
      count: 1,
      container: target,
      present: [],
      missing: [missing],
    }

    expect is_safe([completion, completion], cartons("open/HW"), space) == is_allowed
  }
}
