// Makes the advice: the missing cartons that would complete the pieces that the order still lacks.
//
// There are two planners, each in its own part. Both choose the most valuable pieces that the spare
// cartons could complete, give those their cartons, and then plan what's `left_out` with the rest.
// They share the stock in spares.stet, and differ in where a piece goes:
// - Without --containers, it goes where most of it is aboard, since seals and room are unknown.
// - With it, it goes to an open container with room, by the rule in stowage.stet. If room is short,
//   that takes a further search, and some pieces may have no place at all.
part plan_with_containers, plan_without_containers, spares

import ./advice_rules {
  breaks_no_seal, can_be_fetched, has_real_spares, is_shipped, litres_brought, makes_whole_pieces,
  missing_of, needed, overloads_nothing, pieces_for, present_of, times_advised, times_fetched,
  times_shipped, times_used,
}
import ./allocation { Pile }
import ./assembly { Assembly }
import ./dock { Dock }
import ./fitting
import ./furniture { Carton, Count, Kind, Need, PackingList, dearest_first }
import ./knapsack { Amount }
import ./pieces
import ./search { Budget }
import ./shelves { Shelves, times_in }
import ./space { Space }
import ./stowage { Group, Stowage }

// A listed carton that could be fetched. It has no container if it isn't loaded.
pub data Spare { barcode: Text, container: Text? }

// If there are fewer spares than `count`, the packing list has no more to give.
pub data Missing { kind: Kind, count: Count, spares: List<Spare> = [] }

// Loading `missing` into `container` would complete `count` pieces for a line of the order, along
// with the cartons that are `present` there. With --containers, there's always a container.
// Without it, there's none if nothing is present, and then any will do.
pub data Completion {
  line: Size,
  count: Int,
  container: Text?,
  present: List<Size>,
  missing: List<Missing>,
}

// `ready` is the most valuable set of pieces that listed cartons could complete, and `blocked` is
// the rest of the shortfall, apart from the number for each line that's in `no_room`. Each has its
// dearest pieces first, and no carton is named twice.
pub data Advice {
  ready: List<Completion>,
  blocked: List<Completion>,
  no_room: List<Amount>,
  is_best: Bool,
}

spec fn are_sound(
  completions: [Completion],
  assembly: Assembly,
  packing_list: PackingList,
) -> Bool {
  every completion in completions {
    makes_whole_pieces(completion, assembly)
      and has_real_spares(completion, assembly.cartons, packing_list)
  }
}

// Loading what's missing completes the pieces that it's listed for. The advice relies on no carton
// twice, and on none that's in an ordered piece. It's for exactly the pieces that the order lacks.
spec fn Advice.is_right(self, assembly: Assembly, packing_list: PackingList) -> Bool {
  are_sound(@ready + @blocked, assembly, packing_list)
    and (every barcode: Text {
      if assembly.cartons.count(carton => carton.barcode == barcode) <= 1 {
        times_advised(@ready + @blocked, assembly.cartons, barcode)
            + times_shipped(assembly, barcode)
          <= 1
      }
    })
    and @no_room.size == assembly.order.size
    and every at, line in assembly.order {
      assembly.shipped[at] + pieces_for(@ready + @blocked, at) + @no_room[at] == line.quantity
    }
}

pub fn plan(
  assembly: Assembly,
  packing_list: PackingList,
  budget: Budget,
  space: Space? = none,
) -> Advice {
  claim result.is_right(assembly, packing_list)
  claim if space is none {
    every count in result.no_room { count == 0 }
  }

  claim if space is some(given) {
    breaks_no_seal(result.ready + result.blocked, given)
      and overloads_nothing(result.ready + result.blocked, assembly.cartons, given)
  }

  match space {
    none => plan_without_containers(assembly, packing_list, budget)
    some(given) => plan_with_containers(assembly, packing_list, budget, given)
  }
}

// For each line, how many of its missing pieces aren't in the completions.
fn left_out(assembly: Assembly, completions: [Completion]) -> List<Amount> {
  claim result.size == assembly.order.size
  claim every at, line in assembly.order {
    assembly.shipped[at] + pieces_for(completions, at) + result[at] == line.quantity
  }

  var counts = List.filled_by(assembly.order.size, line => Amount(assembly.shortfall(line)))
  for completion in completions { counts[completion.line] -= completion.count }
  counts
}
