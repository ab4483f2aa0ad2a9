// The record of which loaded cartons make up which pieces. However the pieces are chosen, they can
// only be added here, so this is where the rules about them are kept.
import ./furniture { Carton, OrderLine, Product }

// `line` is the piece's position in the order, or none for an extra piece that wasn't ordered.
// `cartons` are positions in `Assembly.cartons`.
pub data Piece { product: Product, container: Text, line: Size?, cartons: List<Size> }

// The piece has every carton that it needs, in its finish and its container, and no others.
pub fn Piece.is_whole(self, loaded: [Carton]) -> Bool {
  @cartons.all(at => at < loaded.size and loaded[at].container == @container)
    and @cartons.all(
      at => @product.parts.any(part => loaded[at].is_of_kind(@product.kind_for(part)))
    )
    and @product.parts.all(
      part => @cartons.count(at => loaded[at].is_of_kind(@product.kind_for(part))) == part.count
    )
}

// `piece_of` has each carton's piece, or none if it's stranded. `shipped` has the number of pieces
// for each line of the order.
pub type Assembly {
  pub readonly order: List<OrderLine>,
  pub readonly cartons: List<Carton>,
  pub readonly pieces: List<Piece>,
  pub readonly piece_of: List<Size?>,
  pub readonly shipped: List<Int>,
}
  claim @piece_of.size == @cartons.size and @shipped.size == @order.size
  claim every piece in @pieces { piece.is_whole(@cartons) }

  // A damaged carton is in no piece.
  claim every at, owner in @piece_of {
    if @cartons[at].is_damaged() { owner is none }
  }

  // A carton is in only one piece, and only once.
  claim every number, piece in @pieces {
    every at in piece.cartons { at < @piece_of.size and @piece_of[at] == number }
  }
  claim every piece in @pieces {
    every i in 0..piece.cartons.size {
      every j in 0..i { piece.cartons[i] != piece.cartons[j] }
    }
  }

  // A carton that isn't called stranded really is in a piece.
  claim every at, owner in @piece_of {
    if owner is some(number) { number < @pieces.size and @pieces[number].cartons.has(at) }
  }

  // The buyer is counted as getting only what was ordered.
  claim every line, count in @shipped {
    count == @pieces.count(piece => piece.line == line) and count <= @order[line].quantity
  }
  claim every piece in @pieces {
    if piece.line is some(line) { line < @order.size and piece.product == @order[line].product }
  }

// Every carton starts out stranded.
pub fn Assembly.new(take order: List<OrderLine>, take cartons: List<Carton>) -> Assembly {
  piece_of = List<Size?>.filled(cartons.size, none)
  shipped = List.filled(order.size, 0)
  Assembly { order, cartons, pieces: [], piece_of, shipped }
}

pub fn Assembly.add(edit self, take piece: Piece) {
  require piece.is_whole(@cartons)
  require piece.cartons.all(at => not @cartons[at].is_damaged())
  require if piece.line is some(line) {
    piece.product == @order[line].product and @shipped[line] < @order[line].quantity
  }

  claim @cartons == old @cartons and @order == old @order

  number = @pieces.size
  for at in piece.cartons {
    if @piece_of[at] is not none { panic("a carton completes only one piece") }
    @piece_of[at] = number
  }

  if piece.line is some(line) { @shipped[line] += 1 }
  @pieces.push(piece)
}

pub fn Assembly.piece_with(self, carton: Size) -> read Piece? { @pieces[try @piece_of[carton]] }

pub fn Assembly.shortfall(self, line: Size) -> Int { @order[line].quantity - @shipped[line] }

pub fn Assembly.stranded(self) -> List<Size> {
  claim every at in result { at < @piece_of.size and @piece_of[at] is none }
  claim every at, owner in @piece_of {
    if owner is none { result.has(at) }
  }

  List.filled_by(@cartons.size, at => Size(at)).filter(at => @piece_of[at] is none)
}
