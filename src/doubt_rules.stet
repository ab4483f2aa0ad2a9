// When a carton's scans are in doubt, and what that guarantees. Only claims use these terms.
import ./loading { Doubt, DoubtfulScan, Scan, is_in_time_order, position_after }

pub spec fn last_scan(scans: [Scan], barcode: Text) -> Scan? {
  scan = scans.last() else return none
  if scan.barcode == barcode { scan } else { last_scan(scans[..scans.size - 1], barcode) }
}

spec fn repeats(before: [Scan], scan: Scan) -> Bool {
  last_scan(before, scan.barcode) is some(previous)
    and previous.action == scan.action
    and previous.container == scan.container
}

// What's wrong with a scan that isn't a repeat, given those before it.
spec fn fault(before: [Scan], scan: Scan) -> Doubt? {
  if last_scan(before, scan.barcode) is some(previous) and previous.time == scan.time {
    are_both_loads = previous.action is :load and scan.action is :load
    if are_both_loads or previous.container == scan.container { return :same_time }
  }

  match (scan.action, position_after(before, scan.barcode)) {
    (:load, some(other)) if other != scan.container => :still_in(other)
    (:unload, some(other)) if other != scan.container => :was_in(other)
    (:unload, none) => :not_loaded
    else => none
  }
}

// The doubt about a carton that's still open after these scans.
pub spec fn doubt_after(scans: [Scan], barcode: Text) -> DoubtfulScan? {
  claim if result is some(found) { found.scan.barcode == barcode }

  scan = scans.last() else return none
  before = scans[..scans.size - 1]
  open = doubt_after(before, barcode)
  if scan.barcode != barcode or repeats(before, scan) { return open }
  if fault(before, scan) is some(doubt) { return DoubtfulScan { scan, doubt } }
  if last_scan(before, barcode) is not some(previous) or previous.time >= scan.time { return open }

  // A later, consistent scan settles the doubt, unless it's the load that an unload was lacking.
  found = try open
  is_load_there = scan.action is :load and scan.container == found.scan.container
  if found.doubt is :not_loaded and is_load_there {
    DoubtfulScan { ..found, doubt: :before_load }
  } else {
    none
  }
}

// `doubts` has every open doubt once, and nothing else.
pub spec fn lists_open_doubts(doubts: [DoubtfulScan], scans: [Scan]) -> Bool {
  doubts.all(found => doubt_after(scans, found.scan.barcode) == found) and every barcode: Text {
    doubts.count(found => found.scan.barcode == barcode)
      == if doubt_after(scans, barcode) is none { 0 } else { 1 }
  }
}

// A carton whose last scan took it off is never counted without a warning.
pub proof fn no_unload_is_ignored(scans: [Scan], barcode: Text) {
  claim if doubt_after(scans, barcode) is none and last_scan(scans, barcode) is some(last) {
    match last.action {
      :load => position_after(scans, barcode) == last.container
      :unload => position_after(scans, barcode) is none
    }
  }

  if scans.size > 0 { no_unload_is_ignored(scans[..scans.size - 1], barcode) }
}

// The carton was scanned off this container while it wasn't loaded, other than by a second beep,
// and has since only been loaded into it. Any of those scans may be repeated.
spec fn may_have_left_last(scans: [Scan], barcode: Text, container: Text) -> Bool {
  scan = scans.last() else return false
  before = scans[..scans.size - 1]
  if scan.barcode == barcode and not repeats(before, scan) {
    if scan.container != container { return false }
    if scan.action is :unload { return position_after(before, barcode) is none }
  }

  may_have_left_last(before, barcode, container)
}

// If a clock is wrong, that unload really came after the loads, and the carton is on the dock. So
// it's never counted without a warning, whatever times the scans have.
pub proof fn no_early_unload_is_ignored(scans: [Scan], barcode: Text, container: Text) {
  claim if may_have_left_last(scans, barcode, container) { doubt_after(scans, barcode) is not none }

  // The induction also needs these. The unload can't have followed a load, so it isn't doubted as a
  // tie, and the first load finds the one doubt that it can't settle.
  claim if last_scan(scans, barcode) is some(last) and last.action is :load {
    position_after(scans, barcode) is not none
  }

  claim if may_have_left_last(scans, barcode, container) {
    last_scan(scans, barcode) is some(last)
      and last.container == container
      and if last.action is :unload {
        doubt_after(scans, barcode) is some(found)
          and found.doubt is :not_loaded
          and found.scan.container == container
      }
  }

  if scans.size > 0 {
    no_early_unload_is_ignored(scans[..scans.size - 1], barcode, container)
  }
}

// Any of a carton's latest scans may really have been the last. Unless there's a warning, none of
// them would have moved it from where it's counted.
pub proof fn no_tie_decides_unnoticed(scans: [Scan], barcode: Text) {
  require is_in_time_order(scans)
  claim if doubt_after(scans, barcode) is none and last_scan(scans, barcode) is some(last) {
    every scan in scans {
      if scan.barcode == barcode and scan.time == last.time {
        (position_after(scans, barcode) == scan.container) == (scan.action is :load)
          and (last.action is :load or scan.container == last.container)
      }
    }
  }

  if scans.size > 0 {
    before = scans[..scans.size - 1]
    no_tie_decides_unnoticed(before, barcode)
    no_unload_is_ignored(before, barcode)
    the_last_is_the_latest(before, barcode)
  }
}

proof fn the_last_is_the_latest(scans: [Scan], barcode: Text) {
  require is_in_time_order(scans)
  claim if last_scan(scans, barcode) is some(last) { scans.has(last) }
  claim every scan in scans {
    if scan.barcode == barcode {
      last_scan(scans, barcode) is some(last) and scan.time <= last.time
    }
  }

  if scans.size > 0 { the_last_is_the_latest(scans[..scans.size - 1], barcode) }
}

// The carton is only loaded from the dock and taken off the container that it's in, at different
// times, though any scan may be repeated.
spec fn is_handled_properly(scans: [Scan], barcode: Text) -> Bool {
  scan = scans.last() else return true
  before = scans[..scans.size - 1]
  if not is_handled_properly(before, barcode) { return false }
  if scan.barcode != barcode or repeats(before, scan) { return true }
  position = position_after(before, barcode)
  last_scan(before, barcode)?.time != scan.time
    and if scan.action is :load { position is none } else { position == scan.container }
}

pub proof fn proper_handling_raises_no_doubt(scans: [Scan], barcode: Text) {
  claim if is_handled_properly(scans, barcode) { doubt_after(scans, barcode) is none }

  if scans.size > 0 {
    proper_handling_raises_no_doubt(scans[..scans.size - 1], barcode)
  }
}
