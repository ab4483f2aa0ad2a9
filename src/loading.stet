// Works out from the scans which container each carton is in.
import ./doubt_rules { doubt_after, last_scan, lists_open_doubts }

pub type Action = load | unload

// `file` is the position of the scan's file among those given. `source` is its name and line, for
// messages.
pub data Scan {
  time: Moment,
  barcode: Text,
  container: Text,
  action: Action,
  file: Size = 0,
  source: Text = "",
}

pub spec fn is_in_time_order(scans: [Scan]) -> Bool {
  every later in 0..scans.size {
    every earlier in 0..later { scans[earlier].time <= scans[later].time }
  }
}

// The container of each loaded carton, by its barcode.
pub type Positions = Map<Text, Text>

// Where a carton is after these scans, or none if it's in no container.
pub spec fn position_after(scans: [Scan], barcode: Text) -> Text? {
  scan = scans.last() else return none
  before = position_after(scans[..scans.size - 1], barcode)
  if scan.barcode != barcode { return before }
  match scan.action {
    :load => scan.container
    :unload => if before == scan.container { none } else { before }
  }
}

fn apply(edit positions: Positions, scan: Scan) {
  match scan.action {
    :load => positions[scan.barcode] = scan.container
    :unload => if positions.get(scan.barcode) == scan.container {
      _ = positions.swap_remove(scan.barcode)
    }
  }
}

// The scans have to be in the order in which they happened.
pub fn replay(scans: [Scan]) -> Positions {
  claim every barcode: Text { result.get(barcode) == position_after(scans, barcode) }

  var positions = Positions()
  for scan in scans { apply(edit positions, scan) }

  positions
}

// Scanning a carton twice changes nothing, whatever is scanned afterward.
pub proof fn a_repeat_changes_nothing(
  before: [Scan],
  scan: Scan,
  again: Scan,
  after: [Scan],
  barcode: Text,
) {
  require again.barcode == scan.barcode,
    again.container == scan.container,
    again.action == scan.action
  claim position_after(before + [scan, again] + after, barcode)
    == position_after(before + [scan] + after, barcode)

  if after.size > 0 {
    a_repeat_changes_nothing(before, scan, again, after[..after.size - 1], barcode)
  }
}

// A reason to look at a carton, since its scans don't tell a consistent story.
pub type Doubt =
  | still_in(Text)  // It was loaded while it was in this other container.
  | was_in(Text)    // It was taken off one container while it was in this other one.
  | not_loaded      // It was taken off while it was in no container.
  | before_load     // The same, and it was later loaded into the one that it was taken off.
  | same_time       // Its previous scan has the same time, and the other order would end elsewhere.

pub data DoubtfulScan { scan: Scan, doubt: Doubt }

fn is_repeat(scan: Scan, previous: Scan) -> Bool {
  scan.action == previous.action and scan.container == previous.container
}

fn order_matters(first: Scan, second: Scan) -> Bool {
  if first.container == second.container {
    first.action != second.action
  } else {
    first.action is :load and second.action is :load
  }
}

fn doubt_about(scan: Scan, previous: Scan?, position: Str?) -> Doubt? {
  if previous is some(earlier) and earlier.time == scan.time and order_matters(earlier, scan) {
    return :same_time
  }

  container = position else return if scan.action is :unload { :not_loaded } else { none }
  if container == scan.container { return none }
  match scan.action {
    :load => :still_in(container)
    :unload => :was_in(container)
  }
}

// If a clock is wrong, an unload that found the carton in no container really followed this load.
fn may_be_out_of_order(found: DoubtfulScan, later: Scan) -> Bool {
  found.doubt is :not_loaded and later.action is :load and later.container == found.scan.container
}

// Returns the latest doubt about each carton, unless a later scan has settled where it is. A repeat
// settles nothing, as it may be a second beep, and nor does a scan with the same time as the one
// before, as it may really have come first. The scans have to be in the order that they happened.
pub fn doubtful_scans(scans: [Scan]) -> List<DoubtfulScan> {
  claim lists_open_doubts(result, scans)

  var positions = Positions(), latest = Map<Text, Scan>(), open = Map<Text, DoubtfulScan>()
  for done, scan in scans {
    invariant every barcode: Text {
      positions.get(barcode) == position_after(scans[..done], barcode)
    }

    invariant every barcode: Text { latest.get(barcode) == last_scan(scans[..done], barcode) }
    invariant every barcode: Text { open.get(barcode) == doubt_after(scans[..done], barcode) }

    if latest.get(scan.barcode) is not some(previous) or not is_repeat(scan, previous) {
      if doubt_about(scan, latest.get(scan.barcode), positions.get(scan.barcode)) is some(doubt) {
        open[scan.barcode] = DoubtfulScan { scan, doubt }
      } else if latest.get(scan.barcode) is some(earlier) and earlier.time < scan.time {
        if open.get(scan.barcode) is some(found) and may_be_out_of_order(found, scan) {
          open[scan.barcode].doubt = :before_load
        } else {
          _ = open.swap_remove(scan.barcode)
        }
      }
    }

    apply(edit positions, scan)
    latest[scan.barcode] = scan
  }

  oldest_first(open)
}

fn oldest_first(open: Map<Text, DoubtfulScan>) -> List<DoubtfulScan> {
  proved require every barcode, found in open { found.scan.barcode == barcode }
  claim every found in result { open.get(found.scan.barcode) == found }
  claim every barcode: Text {
    result.count(found => found.scan.barcode == barcode) == if open.has(barcode) { 1 } else { 0 }
  }

  var doubts = List<DoubtfulScan>()
  for _, found in open { doubts.push(found) }
  doubts.sort_by(found => found.scan.time)
  doubts
}
