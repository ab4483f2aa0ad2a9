// Joins the scans to the packing list and the order.
import ./advice { Advice }
import ./advice_rules {
  breaks_no_seal, has_real_spares, makes_whole_pieces, overloads_nothing, pieces_for, times_advised,
  times_shipped,
}
import ./assembly { Assembly }
import ./doubt_rules { lists_open_doubts }
import ./furniture { Carton, PackingList }
import ./inputs { Inputs }
import ./loading { DoubtfulScan, Positions, is_in_time_order, position_after }
import ./pieces
import ./search { Budget }

// `positions` and `assembly.cartons` both say where each loaded carton is, and work_out's claims
// tie both to the scans. The first finds a carton by its barcode, as going through the packing list
// needs. The second is sorted by container, and pieces refer to cartons by their places in it.
//
// `is_best` is false if the budget ran out, and the cartons might be shared out better.
pub data Shipment {
  positions: Positions,
  assembly: Assembly,
  advice: Advice,
  doubts: List<DoubtfulScan>,
  is_best: Bool,
}

// The containers hold the whole order and nothing else, and no scan is in doubt.
pub spec fn Shipment.is_exact_and_undoubted(self) -> Bool {
  @doubts.size == 0
    and (every at, line in @assembly.order { @assembly.shipped[at] == line.quantity })
    and (every piece in @assembly.pieces { piece.line is not none })
    and (every owner in @assembly.piece_of { owner is not none })
}

pub fn Shipment.needs_attention(self) -> Bool {
  claim result == not @is_exact_and_undoubted()

  not @is_as_ordered() or not @doubts.is_empty()
}

fn Shipment.is_as_ordered(self) -> Bool {
  @assembly.shipped == @assembly.order.map(line => Int(line.quantity))
    and @assembly.pieces.all(piece => piece.line is not none)
    and @assembly.stranded().is_empty()
}

// In order of container and then barcode.
fn loaded_cartons(packing_list: PackingList, positions: Positions) -> List<Carton> {
  claim every carton in result {
    positions.get(carton.barcode) == carton.container
      and carton.listing == packing_list.get(carton.barcode)
  }

  claim every barcode: Text {
    result.count(carton => carton.barcode == barcode) == if positions.has(barcode) { 1 } else { 0 }
  }

  var cartons = List<Carton>()
  for barcode, container in positions {
    cartons.push(Carton { barcode, container, listing: packing_list.get(barcode) })
  }

  cartons.sort_by(carton => (carton.container[..], carton.barcode[..]))
  cartons
}

pub fn work_out(given: Inputs, budget: Budget) -> Shipment {
  proved require is_in_time_order(given.scans)
  claim result.assembly.order == given.order
  claim lists_open_doubts(result.doubts, given.scans)
  claim every barcode: Text {
    result.positions.get(barcode) == position_after(given.scans, barcode)
  }

  // Each carton is what the packing list says, and where the scans say.
  claim every carton in result.assembly.cartons {
    position_after(given.scans, carton.barcode) == carton.container
      and carton.listing == given.packing_list.get(carton.barcode)
  }

  // A loaded barcode is one carton, however often it was scanned, and any other is none.
  claim every barcode: Text {
    result.assembly.cartons.count(carton => carton.barcode == barcode)
      == if position_after(given.scans, barcode) is none { 0 } else { 1 }
  }

  // The advice completes all of the order that has room, with cartons that nothing else needs.
  spec completions = result.advice.ready + result.advice.blocked
  claim every completion in completions {
    makes_whole_pieces(completion, result.assembly)
      and has_real_spares(completion, result.assembly.cartons, given.packing_list)
  }

  claim every at, line in given.order {
    result.assembly.shipped[at] + pieces_for(completions, at) + result.advice.no_room[at]
      == line.quantity
  }

  claim if given.space is none {
    every count in result.advice.no_room { count == 0 }
  }

  claim every barcode: Text {
    times_advised(completions, result.assembly.cartons, barcode)
        + times_shipped(result.assembly, barcode)
      <= 1
  }

  // What the packing list calls damaged is never counted in a piece, or fetched for one. Nor does
  // the advice count on it where it lies, since `makes_whole_pieces` leaves it out.
  claim every piece in result.assembly.pieces {
    every at in piece.cartons {
      given.packing_list.get(result.assembly.cartons[at].barcode)?.is_damaged != true
    }
  }

  claim every completion in completions {
    every missing in completion.missing {
      every spare in missing.spares { given.packing_list.get(spare.barcode)?.is_damaged != true }
    }
  }

  claim if given.space is some(space) {
    breaks_no_seal(completions, space)
      and overloads_nothing(completions, result.assembly.cartons, space)
  }

  positions = loading.replay(given.scans)
  cartons = loaded_cartons(given.packing_list, positions)
  var assembly = Assembly.new(given.order, cartons)
  is_best = pieces.assemble(edit assembly, given.catalog, budget)
  planned = advice.plan(assembly, given.packing_list, budget, given.space)
  doubts = loading.doubtful_scans(given.scans)
  Shipment { positions, assembly, doubts, is_best: is_best and planned.is_best, advice: planned }
}
