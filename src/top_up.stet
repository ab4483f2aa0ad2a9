// Finds the missing cartons that would complete the pieces that the order still lacks.
part spares

import ./advice {
  breaks_no_seal, can_be_fetched, has_real_spares, is_shipped, litres_brought, makes_whole_pieces,
  missing_of, needed, overloads_nothing, pieces_for, present_of, times_advised, times_fetched,
  times_shipped, times_used,
}
import ./allocation { Pile }
import ./assembly { Assembly }
import ./dock { Dock }
import ./fitting
import ./furniture { Carton, Count, Kind, Need, PackingList, dearest_first }
import ./knapsack { Amount }
import ./pieces
import ./search { Budget }
import ./shelves { Shelves, times_in }
import ./space { Space }
import ./stowage { Group, Hold, Stowage }

// A listed carton that could be fetched. It has no container if it isn't loaded.
pub data Spare { barcode: Text, container: Text? }

// If there are fewer spares than `count`, the packing list has no more to give.
pub data Missing { kind: Kind, count: Count, spares: List<Spare> = [] }

// Loading `missing` into `container` would complete `count` pieces for a line of the order, along
// with the cartons that are `present` there. With --containers, there's always a container.
// Without it, there's none if nothing is present, and then any will do.
pub data Completion {
  line: Size,
  count: Int,
  container: Text?,
  present: List<Size>,
  missing: List<Missing>,
}

// The litres that these completions add to a container.
pub fn litres_added(completions: [Completion], container: Text, space: Space) -> Amount {
  claim result == litres_brought(completions, container, space)

  completions.sum(completion => if completion.container == container {
    completion.missing.sum(missing => missing.count * space.volumes[missing.kind.code])
  } else {
    0
  })
}

// The plan comes from a search, so it's checked against the containers before anyone sees it.
fn is_safe(completions: [Completion], cartons: [Carton], space: Space) -> Bool {
  claim if result {
    breaks_no_seal(completions, space) and overloads_nothing(completions, cartons, space)
  }

  rooms = space.rooms(cartons)
  completions.all(completion => completion.touches_only(rooms))
    and space.containers.all(
      (name, _) => litres_added(completions, name, space) <= (rooms.get(name) else 0)
    )
}

fn Completion.touches_only(self, rooms: Map<Text, Amount>) -> Bool {
  @container is some(target)
    and rooms.has(target)
    and @missing.all(
      missing => missing.spares.all(
        spare => spare.container is not some(source) or rooms.has(source)
      )
    )
}

// `ready` is the most valuable set of pieces that listed cartons could complete, and `blocked` is
// the rest of the shortfall, apart from the number for each line that's in `no_room`. Each has its
// dearest pieces first, and no carton is named twice.
pub data TopUp {
  ready: List<Completion>,
  blocked: List<Completion>,
  no_room: List<Amount>,
  is_best: Bool,
}

// Loading what's missing completes the pieces that it's listed for. The advice relies on no carton
// twice, and on none that's in an ordered piece. It's for exactly the pieces that the order lacks.
spec fn TopUp.is_right(self, assembly: Assembly, packing_list: PackingList) -> Bool {
  are_sound(@ready + @blocked, assembly, packing_list)
    and (every barcode: Text {
      if assembly.cartons.count(carton => carton.barcode == barcode) <= 1 {
        times_advised(@ready + @blocked, assembly.cartons, barcode)
            + times_shipped(assembly, barcode)
          <= 1
      }
    })
    and @no_room.size == assembly.order.size
    and every at, line in assembly.order {
      assembly.shipped[at] + pieces_for(@ready + @blocked, at) + @no_room[at] == line.quantity
    }
}

pub fn plan(
  assembly: Assembly,
  packing_list: PackingList,
  budget: Budget,
  space: Space? = none,
) -> TopUp {
  claim result.is_right(assembly, packing_list)
  claim if space is none {
    every count in result.no_room { count == 0 }
  }

  claim if space is some(given) {
    breaks_no_seal(result.ready + result.blocked, given)
      and overloads_nothing(result.ready + result.blocked, assembly.cartons, given)
  }

  match space {
    none => plan_without_containers(assembly, packing_list, budget)
    some(given) => plan_with_containers(assembly, packing_list, budget, given)
  }
}

fn plan_without_containers(assembly: Assembly, packing_list: PackingList, budget: Budget) -> TopUp {
  claim result.is_right(assembly, packing_list)
  claim every count in result.no_room { count == 0 }

  var spares = Spares.anywhere(assembly, packing_list)

  // Spare cartons can be moved, so they're all one pile.
  wants = pieces.unfilled_wants(assembly)
  chosen = allocation.most_valuable(wants, [spares.pile()], budget)
  ready = spares.complete(assembly, chosen.totals(wants.size))
  blocked = spares.complete(assembly, left_out(assembly, ready))
  no_room = List.filled(assembly.order.size, Amount(0))
  TopUp { ready, blocked, no_room, is_best: chosen.is_best }
}

fn plan_with_containers(
  assembly: Assembly,
  packing_list: PackingList,
  budget: Budget,
  space: Space,
) -> TopUp {
  claim result.is_right(assembly, packing_list)
  claim breaks_no_seal(result.ready + result.blocked, space)
  claim overloads_nothing(result.ready + result.blocked, assembly.cartons, space)

  var rooms = space.rooms(assembly.cartons), wants = pieces.unfilled_wants(assembly)
  var spares = Spares.within(Set.of(rooms.keys()), assembly, packing_list)
  pile = spares.pile()
  empty = Stowage.new(assembly.order, wants, spares.holds(rooms), pile, space.volumes)
  ideal = allocation.most_valuable(wants, [pile], budget)
  chosen = fitting.most_valuable(empty, ideal, assembly.order, budget)
  ready = spares.complete_groups(assembly, chosen.plan.groups(), rooms.keys())

  for line, count in left_out(assembly, ready) { wants[line].limit = count }
  for name in rooms.keys() { rooms[name] -= litres_added(ready, name, space) }
  var rest = Stowage.new(assembly.order, wants, spares.holds(rooms), none, space.volumes)
  rest.fill()
  blocked = spares.complete_groups(assembly, rest.groups(), rooms.keys())

  all = ready + blocked
  if not is_safe(all, assembly.cartons, space) { panic("the advice respects seals and room") }
  TopUp { ready, blocked, no_room: left_out(assembly, all), is_best: chosen.is_best }
}

// For each line, how many of its missing pieces aren't in the completions.
fn left_out(assembly: Assembly, completions: [Completion]) -> List<Amount> {
  claim result.size == assembly.order.size
  claim every at, line in assembly.order {
    assembly.shipped[at] + pieces_for(completions, at) + result[at] == line.quantity
  }

  var counts = List.filled_by(assembly.order.size, line => Amount(assembly.shortfall(line)))
  for completion in completions { counts[completion.line] -= completion.count }
  counts
}
