// How many of each missing piece go to each open container, and the rule for where the next one
// goes. This only counts cartons, and advice.stet picks their barcodes.
import ./allocation { Pile, Want }
import ./furniture { Count, Kind, OrderLine, dearest_first }
import ./knapsack { Amount }
import ./space { Litres }

// A furniture.Need whose kind is a number, since the search looks kinds up so often. `litres` is
// for one carton.
pub data NumberedNeed { kind: Size, count: Count, litres: Litres, has_finish: Bool }

// A lot is the missing pieces of one line of the order. `value` and `needs` are for one piece.
pub data Lot { line: Size, value: Amount, needs: List<NumberedNeed> }

// A hold is an open container, with what it has left after `counts` pieces of each lot. `aboard`
// and `at_hand` are by kind, and go below 0 by the number of cartons that have to come from
// elsewhere.
pub data Hold { counts: List<Int>, room: Int, aboard: List<Int>, at_hand: List<Int> }

// `lots` has the dearest first, and `lacking` how many pieces of each are still to be placed.
// `spare` has the unused cartons of each of the `kinds`, wherever they are.
pub type Stowage {
  pub readonly lots: Frozen<List<Lot>>,
  kinds: Frozen<List<Kind>>,
  pub readonly lacking: List<Int>,
  pub readonly spare: List<Int>,
  pub readonly holds: List<Hold>,
  pub readonly value: Int = 0,
}

// Makes one with no holds yet. There's a want for each line of the order. With no `spare`, any
// number of cartons can be found.
pub fn Stowage.new(
  order: [OrderLine],
  wants: [Want],
  spare: Pile?,
  volumes: Map<Text, Litres>,
) -> Stowage {
  var numbers = Map<Kind, Size>(), lots = List<Lot>()
  for line in dearest_first(order) {
    want = wants[line]
    if want.limit == 0 { continue }
    needs = want.product.needs().map(need => {
      next = numbers.size
      NumberedNeed {
        kind: numbers.get_or_insert(need.kind, next),
        count: need.count,
        litres: volumes[need.kind.code],
        has_finish: not need.kind.finish.is_empty(),
      }
    })

    lots.push(Lot { line, value: want.value, needs })
  }

  kinds = numbers.keys()
  Stowage {
    lots: Frozen.of(lots),
    lacking: lots.map(lot => Int(wants[lot.line].limit)),
    spare: kinds.map(kind => if spare is some(pile) {
      pile.get(kind) else 0
    } else {
      Int.max_value()
    }),
    kinds: Frozen.of(kinds),
    holds: [],
  }
}

// `aboard` has the container's spare cartons, and `listed` has those that are listed for it and not
// loaded.
pub fn Stowage.add_hold(edit self, room: Amount, aboard: Pile, listed: Pile) {
  @holds.push(Hold {
    counts: List.filled(@lots.size, 0),
    room,
    aboard: @kinds.map(kind => aboard.get(kind) else 0),
    at_hand: @kinds.map(kind => (aboard.get(kind) else 0) + (listed.get(kind) else 0)),
  })
}

// The litres that `count` pieces would add. A negative count gives back what the last ones added.
fn Hold.litres_for(self, lot: Lot, count: Int) -> i128 {
  lot.needs.sum(need => {
    aboard = @aboard[need.kind]
    i128(max(need.count * count - aboard, 0) - max(-aboard, 0)) * need.litres
  })
}

// How many of up to `most` pieces there's room for.
pub fn Hold.room_for(self, lot: Lot, most: Int) -> Int {
  if @litres_for(lot, most) <= @room { return most }
  var fitting = 0, too_many = most
  while too_many - fitting > 1 {
    middle = fitting + (too_many - fitting) / 2
    if @litres_for(lot, middle) <= @room { fitting = middle } else { too_many = middle }
  }

  fitting
}

fn NumberedNeed.found_in(self, stock: [Int]) -> Int { stock[@kind].clamp(0, @count) }

// The rule prefers the hold for which this is highest.
pub fn Hold.rank(self, lot: Lot) -> (Int, Int, Int) {
  (
    lot.needs.sum(need => if need.has_finish { need.found_in(@at_hand) } else { 0 }),
    lot.needs.sum(need => need.found_in(@at_hand)),
    lot.needs.sum(need => need.found_in(@aboard)),
  )
}

// How many of the next `most` pieces would find the same cartons here as the first.
fn Hold.alike(self, lot: Lot, most: Int) -> Int {
  var count = most
  for need in lot.needs {
    for there in [@aboard[need.kind], @at_hand[need.kind]] {
      if there > 0 { count = min(count, max(there / need.count, 1)) }
    }
  }

  count
}

pub fn Stowage.all_holds(self) -> List<Size> { List.filled_by(@holds.size, hold => Size(hold)) }

pub fn Stowage.placed(self, lot: Size) -> Int { @holds.sum(hold => hold.counts[lot]) }

pub fn Stowage.counts(self) -> List<Int> { List.filled_by(@lots.size, lot => @placed(lot)) }

// No more of this lot will be placed.
pub fn Stowage.close(edit self, lot: Size) { @lacking[lot] = 0 }

// How many more of a lot's pieces are wanted and have their cartons.
pub fn Stowage.available(self, lot: Size) -> Int {
  var most = @lacking[lot]
  for need in @lots[lot].needs { most = min(most, @spare[need.kind] / need.count) }
  most
}

// A negative count takes pieces out. This doesn't check that there's room.
pub fn Stowage.add(edit self, lot: Size, hold: Size, count: Int) {
  edit there = @holds[hold]
  there.room -= Int(there.litres_for(@lots[lot], count))
  there.counts[lot] += count
  for need in @lots[lot].needs {
    there.aboard[need.kind] -= need.count * count
    there.at_hand[need.kind] -= need.count * count
    @spare[need.kind] -= need.count * count
  }

  @lacking[lot] -= count
  @value += @lots[lot].value * count
}

// Where the rule puts one more of a lot's pieces, among the holds that are allowed.
pub fn Stowage.preferred(self, lot: Size, is_allowed: fn(Size) -> Bool) -> Size? {
  @all_holds()
    .filter(hold => is_allowed(hold) and @holds[hold].room_for(@lots[lot], 1) == 1)
    .max_by(hold => @holds[hold].rank(@lots[lot]))
}

// Places up to `most` of a lot's pieces by the rule.
pub fn Stowage.place(edit self, lot: Size, most: Int) {
  var left = min(most, @available(lot))
  while left > 0 and @preferred(lot, _ => true) is some(hold) {
    count = @holds[hold].room_for(@lots[lot], @holds[hold].alike(@lots[lot], left))
    @add(lot, hold, count)
    left -= count
  }
}

// Places up to this many pieces of each lot by the rule.
pub fn Stowage.with_counts(self, counts: [Int]) -> Stowage {
  var plan = self
  for lot, count in counts { plan.place(lot, count) }
  plan
}

// Places all that the cartons and the room allow, by the rule.
pub fn Stowage.fill(edit self) {
  for lot in 0..@lots.size { @place(lot, @lacking[lot]) }
}

// Adds as much of `target` as fits, where that has it, and then fills the room that's left.
pub fn Stowage.near(self, target: Stowage) -> Stowage {
  var plan = self
  for at, lot in @lots {
    for hold, there in target.holds {
      wanted = there.counts[at] - plan.holds[hold].counts[at]
      if wanted > 0 {
        plan.add(at, hold, plan.holds[hold].room_for(lot, min(wanted, plan.available(at))))
      }
    }
  }

  plan.fill()
  plan
}

// About what a call of `near` should be charged to a search's budget.
pub fn Stowage.steps_to_rebuild(self) -> Int { 1000 + 30 * @lots.size * @holds.size }

// Pieces for one line of the order, which all lack the same cartons in their hold.
pub data Group { line: Size, hold: Size, count: Int }

// The pieces that have been placed, in the order in which the rule comes to them.
pub fn Stowage.groups(self) -> List<Group> {
  var replay = @without(@all_holds(), Int.max_value()), counts = Map<(Size, Size, Int), Int>()
  for at, lot in @lots {
    while replay.preferred(at, hold => replay.holds[hold].counts[at] < @holds[hold].counts[at])
        is some(hold) {
      there = replay.holds[hold]
      count = there.alike(lot, @holds[hold].counts[at] - there.counts[at])

      // What's aboard only dwindles, so pieces that find as many cartons find the same ones.
      (_, _, aboard) = there.rank(lot)
      counts.get_or_insert((lot.line, hold, aboard), 0) += count
      replay.add(at, hold, count)
    }
  }

  counts.map(((line, hold, _), count) => Group { line, hold, count })
}

// The same, but with up to `most` pieces of every lot taken out of each of these holds.
pub fn Stowage.without(self, emptied: [Size], most: Int) -> Stowage {
  var rest = self
  for hold in emptied {
    for lot, count in @holds[hold].counts { rest.add(lot, hold, -min(count, most)) }
  }

  rest
}
