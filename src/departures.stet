// The search puts pieces anywhere that they fit. This takes back the departures from the rule that
// load no more worth.
import ./search { Budget }
import ./stowage { Stowage }
import ./stowage_search { Goal }

// Each search for a new plan may spend only this share of the steps that are left, so that one hard
// piece can't use up those of all the pieces after it.
const replanning_divisor = 4

// Another set of pieces may be worth as much and need no departure. This tries each set in turn,
// for as long as the budget lasts, and returns the most valuable that's worth at least `least`.
pub fn by_rule_alone(take plan: Stowage, least: Int, budget: Budget) -> Stowage? {
  var best: Stowage? = none, to_beat = least - 1, steps_left = budget.steps
  var placed = List<(Size, Size)>(), next = 0
  while steps_left > 0 {
    steps_left -= 20 * plan.lots.size
    var ceiling = plan.value
    for lot in next..plan.lots.size { ceiling += plan.lots[lot].value * plan.available(lot) }

    if ceiling <= to_beat {
      (lot, hold) = placed.pop() else break
      plan.add(lot, hold, -1)
      next = lot + 1
    } else if next == plan.lots.size {
      (best, to_beat) = (plan, plan.value)
    } else {
      steps_left -= 100 * plan.holds.size
      while plan.available(next) > 0 and plan.preferred(next, _ => true) is some(hold) {
        steps_left -= 100 * plan.holds.size
        plan.add(next, hold, 1)
        placed.push((next, hold))
      }

      next += 1
    }
  }

  best
}

// Goes through the pieces, dearest first, and fixes each in the hold that the rule likes best, of
// those from which the plan's value can still be reached. The plan has to fit.
//
// Unless the problem `is_solvable` within a budget, only two holds are searched at a time.
// Searching them all could scatter more pieces than there's time to bring back.
pub fn settled(empty: Stowage, take plan: Stowage, is_solvable: Bool, budget: Budget) -> Stowage {
  by_rule = empty.with_counts(plan.counts())
  if by_rule.value >= plan.value { return by_rule }

  var settling = Settling { fixed: empty, plan, is_solvable, steps_left: budget.steps }
  for lot in 0..empty.lots.size { settling.fix_all(lot) }
  settling.fixed
}

// `plan` shows how to go on from the pieces that are `fixed`.
type Settling { fixed: Stowage, plan: Stowage, is_solvable: Bool, steps_left: Int }

fn Settling.is_planned(self, lot: Size, hold: Size) -> Bool {
  @fixed.holds[hold].counts[lot] < @plan.holds[hold].counts[lot]
}

fn Settling.fix_all(edit self, lot: Size) {
  var refused = Set<Size>()
  while @fixed.placed(lot) < @plan.placed(lot) {
    hold = @fixed.preferred(lot, hold => @is_planned(lot, hold) or not refused.has(hold))
      else panic("the plan has room for the piece")
    if @is_planned(lot, hold) or @replan(lot, hold) {
      @fixed.add(lot, hold, 1)
    } else {
      _ = refused.add(hold)
    }
  }

  @fixed.close(lot)
}

// Looks for a plan that's worth as much and has the next piece in this hold, and says if it found
// one.
fn Settling.replan(edit self, lot: Size, hold: Size) -> Bool {
  has_room = @plan.holds[hold].room_for(@plan.lots[lot], 1) == 1
  if not has_room and @steps_left <= 0 { return false }

  source = @plan.all_holds()
      .filter(other => @is_planned(lot, other))
      .min_by(other => @fixed.holds[other].rank(@plan.lots[lot]))
    else panic("the plan has the piece somewhere")
  var base = copy @fixed, moved = copy @plan
  base.add(lot, hold, 1)
  moved.add(lot, source, -1)

  // Whatever the piece pushes out may fit somewhere else.
  @steps_left -= base.steps_to_rebuild()
  var found = base.near(moved)
  if found.value < @plan.value {
    found = @search_from(base, [hold, source])
      else (if @is_solvable { @search_from(base, base.all_holds()) } else { none })
      else return false
  }

  @plan = found
  true
}

// Looks for a way on from `base` that's worth as much as the plan, and differs only in these holds.
fn Settling.search_from(edit self, take base: Stowage, holds: [Size]) -> Stowage? {
  for hold, there in @plan.holds {
    if holds.has(hold) { continue }
    for lot, count in there.counts { base.add(lot, hold, count - base.holds[hold].counts[lot]) }
  }

  share = if @is_solvable {
    @steps_left / replanning_divisor
  } else {
    min(@steps_left, stowage_search.steps_per_round)
  }

  goal = Goal { above: @plan.value - 1, enough: @plan.value }
  var unspent = share
  found = stowage_search.best(base, holds, goal, edit unspent)
  @steps_left -= share - unspent
  found.plan
}
