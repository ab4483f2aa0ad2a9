// Puts the loaded cartons together: first the ordered pieces, and then extra ones from the rest.
import ./allocation { Want }
import ./assembly { Assembly, Piece }
import ./furniture { Catalog, Product }
import ./search { Budget }
import ./shelves { Shelves }

// Adds every piece that can be made, and returns false if the budget ran out before it was sure of
// the best way to share the cartons.
pub fn assemble(edit assembly: Assembly, catalog: Catalog, budget: Budget) -> Bool {
  claim assembly.cartons == old assembly.cartons and assembly.order == old assembly.order

  ordered = unfilled_wants(assembly)
  is_best_value = add_pieces(edit assembly, ordered, true, budget)
  is_most_extras = add_pieces(edit assembly, extra_wants(assembly, catalog), false, budget)
  is_best_value and is_most_extras
}

// What the order still lacks, with a want for each line.
pub fn unfilled_wants(assembly: Assembly) -> List<Want> {
  var wants = List.filled_by(assembly.order.size, at => {
    line = assembly.order[at]
    Want { product: line.product, value: line.price.units, limit: assembly.shortfall(at) }
  })

  value_free_pieces(edit wants)
  wants
}

// If a free piece were worth nothing, the search could give away its cartons for no gain, and find
// an order short when it's all aboard. So each is worth 1, and the prices are scaled up until a
// cent outweighs them all. An order that's too large to scale is left as it is.
fn value_free_pieces(edit wants: [Want]) {
  free = wants.sum(want => if want.value == 0 { i128(want.limit) } else { 0 })
  total = wants.sum(want => i128(want.value) * want.limit)
  if (total + 1) * (free + 1) > Int.max_value() { return }
  for edit want in wants {
    if want.limit > 0 { want.value = max(want.value * Int(free + 1), 1) }
  }
}

// Each model in each finish that the stranded cartons have. They have no price, so all count alike.
fn extra_wants(assembly: Assembly, catalog: Catalog) -> List<Want> {
  var finishes_by_code = Map<Text, Set<Text>>(), wants = List<Want>()
  for at in assembly.stranded().sorted_by(at => assembly.cartons[at].sort_key()) {
    listing = assembly.cartons[at].listing else continue
    if listing.is_damaged { continue }
    _ = finishes_by_code.get_or_insert(listing.kind.code, Set()).add(listing.kind.finish)
  }

  for model, parts in catalog {
    telling = parts.first_where(part => part.has_finish) else parts[0]
    finishes = finishes_by_code.get(telling.code) else continue
    for finish in finishes {
      wants.push(Want {
        product: Product { model, finish, parts },
        value: 1,
        limit: assembly.cartons.size,
      })
    }
  }

  wants
}

// If `are_ordered`, the wants are the order's lines.
fn add_pieces(edit assembly: Assembly, wants: [Want], are_ordered: Bool, budget: Budget) -> Bool {
  claim assembly.cartons == old assembly.cartons and assembly.order == old assembly.order

  var free = Shelves.new(assembly.cartons, assembly.stranded())
  containers = free.containers()
  chosen =
    allocation.most_valuable(wants, containers.map(container => free.pile(container)), budget)
  for batch in chosen.batches {
    product = wants[batch.want].product
    container = containers[batch.pile]
    line: Size? = if are_ordered { batch.want } else { none }
    for _ in 0..batch.count {
      var cartons = List<Size>()
      for need in product.needs() {
        cartons.append(free.take_up_to(container, need.kind, need.count))
      }

      assembly.add(Piece { product, container, line, cartons })
    }
  }

  chosen.is_best
}
