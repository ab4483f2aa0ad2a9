// What it means for the advice about missing cartons to be right. Only claims use these terms.
import ./advice { Completion, Missing, Spare }
import ./assembly { Assembly }
import ./furniture { Carton, Kind, PackingList, Product }
import ./shelves { times_in }
import ./space { Space }

// How many cartons of this kind one piece takes.
pub spec fn needed(product: Product, kind: Kind) -> Int {
  product.parts.sum(
    part => if kind.code == part.code
        and kind.finish == (if part.has_finish { product.finish } else { "" }) {
      part.count
    } else {
      0
    }
  )
}

pub spec fn present_of(cartons: [Carton], present: [Size], container: Text?, kind: Kind) -> Int {
  present.count(
    at => at < cartons.size
      and cartons[at].container == container
      and cartons[at].listing?.kind == kind
      and not cartons[at].is_damaged()
  )
}

pub spec fn missing_of(missing: [Missing], kind: Kind) -> Int {
  missing.sum(entry => if entry.kind == kind { entry.count } else { 0 })
}

// The container's undamaged cartons and what's missing add up to exactly the pieces' cartons.
pub spec fn makes_whole_pieces(completion: Completion, assembly: Assembly) -> Bool {
  completion.line < assembly.order.size and completion.count >= 1 and every kind: Kind {
    present_of(assembly.cartons, completion.present, completion.container, kind)
        + missing_of(completion.missing, kind)
      == completion.count * needed(assembly.order[completion.line].product, kind)
  }
}

// The spare is of this kind, isn't damaged, and is where it's said to be.
pub spec fn can_be_fetched(
  spare: Spare,
  kind: Kind,
  cartons: [Carton],
  packing_list: PackingList,
) -> Bool {
  if spare.container is some(container) {
    cartons.any(
      carton => carton.barcode == spare.barcode
        and carton.container == container
        and carton.listing?.kind == kind
        and not carton.is_damaged()
    )
  } else {
    is_on_dock(spare.barcode, kind, cartons, packing_list)
  }
}

pub spec fn is_on_dock(
  barcode: Text,
  kind: Kind,
  cartons: [Carton],
  packing_list: PackingList,
) -> Bool {
  packing_list.get(barcode) is some(listing)
    and listing.kind == kind
    and not listing.is_damaged
    and cartons.all(carton => carton.barcode != barcode)
}

pub spec fn has_real_spares(
  completion: Completion,
  cartons: [Carton],
  packing_list: PackingList,
) -> Bool {
  every missing in completion.missing {
    missing.spares.size <= missing.count and every spare in missing.spares {
      can_be_fetched(spare, missing.kind, cartons, packing_list)
    }
  }
}

// How often a completion relies on this carton, whether it's to stay or to be fetched.
pub spec fn times_used(completion: Completion, cartons: [Carton], barcode: Text) -> Int {
  times_in(cartons, completion.present, barcode) + times_fetched(completion.missing, barcode)
}

pub spec fn times_fetched(missing: [Missing], barcode: Text) -> Int {
  missing.sum(entry => entry.spares.count(spare => spare.barcode == barcode))
}

pub spec fn times_advised(completions: [Completion], cartons: [Carton], barcode: Text) -> Int {
  completions.sum(completion => times_used(completion, cartons, barcode))
}

// How many of the loaded cartons with this barcode are in ordered pieces.
pub spec fn times_shipped(assembly: Assembly, barcode: Text) -> Int {
  range_list(0, assembly.cartons.size)
    .count(at => assembly.cartons[at].barcode == barcode and is_shipped(assembly, at))
}

pub spec fn is_shipped(assembly: Assembly, at: Int) -> Bool {
  0 <= at < assembly.piece_of.size
    and assembly.piece_of[at] is some(number)
    and assembly.pieces.get(number) is some(piece)
    and piece.line is not none
}

pub spec fn pieces_for(completions: [Completion], line: Int) -> Int {
  completions.sum(completion => if completion.line == line { completion.count } else { 0 })
}

// Nothing goes into a sealed container, or comes out of one.
pub spec fn breaks_no_seal(completions: [Completion], space: Space) -> Bool {
  every completion in completions {
    completion.container is some(target)
      and space.is_open(target)
      and every missing in completion.missing {
        every spare in missing.spares {
          if spare.container is some(source) { space.is_open(source) }
        }
      }
  }
}

pub spec fn litres_brought(completions: [Completion], name: Text, space: Space) -> Int {
  completions.sum(completion => if completion.container == name {
    completion.missing.sum(missing => missing.count * space.litres_of(missing.kind.code))
  } else {
    0
  })
}

// A container that gets anything can take all that it gets, before any carton has left it. So the
// advice can be followed in part, and in any order.
pub spec fn overloads_nothing(completions: [Completion], cartons: [Carton], space: Space) -> Bool {
  every name, container in space.containers {
    litres_brought(completions, name, space) == 0
      or space.litres_aboard(cartons, name) + litres_brought(completions, name, space)
        <= container.capacity
  }
}
