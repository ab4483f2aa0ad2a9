// Leaves out the scans that overlapping files both have. Among scans with the same time, a second
// copy of a load could otherwise come after the unload that followed it, and put the carton back.
import ./loading { Scan, is_in_time_order }

spec fn is_in_another_file(scan: Scan, scans: [Scan]) -> Bool {
  scans.any(
    other => other.file != scan.file
      and scan == Scan { ..other, file: scan.file, source: scan.source }
  )
}

// `part` has only scans from `whole`, in the same order.
spec fn is_subsequence(part: [Scan], whole: [Scan]) -> Bool {
  last = whole.last() else return part.size == 0
  before = whole[..whole.size - 1]
  is_subsequence(part, before)
    or (part.last() == last and is_subsequence(part[..part.size - 1], before))
}

pub spec fn lacks_only_copies(kept: [Scan], all: [Scan]) -> Bool {
  is_subsequence(kept, all)
    and every scan in all { kept.has(scan) or is_in_another_file(scan, kept) }
}

pub fn without_copies(take scans: List<Scan>) -> List<Scan> {
  proved require is_in_time_order(scans)
  claim is_in_time_order(result) and lacks_only_copies(result, old scans)

  is_left_out = find_copies(scans)
  var kept = List<Scan>()
  for at, scan in take scans {
    invariant is_in_time_order(kept) and is_subsequence(kept, (old scans)[..at])
    invariant every earlier in kept { (old scans)[..at].has(earlier) }
    invariant every i in 0..at { is_left_out[i] or kept.has((old scans)[i]) }

    if not is_left_out[at] { kept.push(scan) }
  }

  kept
}

fn is_copy(scan: Scan, original: Scan) -> Bool {
  scan.file != original.file
    and scan.time == original.time
    and scan.barcode == original.barcode
    and scan.container == original.container
    and scan.action == original.action
}

// Whatever `find_originals` says, a scan only counts as a copy if its original is kept.
fn find_copies(scans: [Scan]) -> List<Bool> {
  claim result.size == scans.size
  claim every at, scan in scans {
    if result[at] {
      any i in 0..scans.size { not result[i] and is_copy(scan, scans[i]) }
    }
  }

  originals = find_originals(scans)
  List.filled_by(scans.size, at => {
    original = originals[at]
    originals[original] == original and is_copy(scans[at], scans[original])
  })
}

// For each scan, the position of the one that it's a copy of, or else its own.
fn find_originals(scans: [Scan]) -> List<Size> {
  positions = List.filled_by(scans.size, at => Size(at))
  var originals = copy positions
  for tied in positions.chunks_by(at => scans[at].time) {
    if tied.all(at => scans[at].file == scans[tied[0]].file) { continue }
    for _, own in tied.group_by(at => scans[at].barcode) {
      match_accounts(scans, own, edit originals)
    }
  }

  originals
}

// `own` has one carton's scans at one time, and each file gives an account of those. An account is
// a copy if a fuller one, or an equal one that was given earlier, says all that it does.
fn match_accounts(scans: [Scan], own: [Size], edit originals: [Size]) {
  var accounts = own.chunks_by(at => scans[at].file), kept = List<[Size]>()
  accounts.sort_by(
    account => -account.chunks_by(at => (scans[at].action, scans[at].container[..])).size
  )
  for account in accounts {
    if kept.filter_map(fuller => places_in(fuller, account, scans)).first() is some(places) {
      for step, at in account { originals[at] = places[step] }
    } else {
      kept.push(account)
    }
  }
}

// Finds each of an account's scans in a fuller one, in order. A double beep only needs one place.
fn places_in(fuller: [Size], account: [Size], scans: [Scan]) -> List<Size>? {
  var places = List<Size>(), from = 0
  for at in account {
    from += try fuller[from..].find_where(other => is_copy(scans[at], scans[other]))
    places.push(fuller[from])
  }

  places
}
