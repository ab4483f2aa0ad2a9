fn scan_at(second: Int, action: Action, container: Str, barcode: Str = "A") -> Scan {
  Scan { time: Moment.from_seconds(second), barcode, container, action }
}

// Scans of the carton A, a second apart.
fn story(steps: [(Action, Str)]) -> List<Scan> {
  List.filled_by(steps.size, at => scan_at(at, steps[at].0, steps[at].1))
}

fn doubts(scans: [Scan]) -> List<Doubt> { doubtful_scans(scans).map(found => found.doubt) }

test "a carton that's scanned twice is loaded once, and one scan takes it off" {
  twice = story([(:load, "C1"), (:load, "C1")])
  expect replay(twice).size == 1 and doubts(twice).is_empty()
  expect replay(story([(:load, "C1"), (:load, "C1"), (:unload, "C1")])).is_empty()
}

test "a carton can be taken off, even twice, and loaded elsewhere" {
  scans = story([(:load, "C1"), (:unload, "C1"), (:unload, "C1"), (:load, "C2")])
  expect replay(scans).get("A") == "C2" and doubts(scans).is_empty()
}

test "a second container takes the carton from the first, and a late unload doesn't undo that" {
  scans = story([(:load, "C1"), (:load, "C2"), (:unload, "C1")])
  expect replay(scans).get("A") == "C2"
  expect doubts(scans[..2]) == [:still_in("C1")] and doubts(scans) == [:was_in("C2")]
}

test "taking off a carton that isn't loaded doesn't cancel a later load" {
  scans = story([(:unload, "C1"), (:load, "C1")])
  expect replay(scans).get("A") == "C1"
    and doubts(scans[..1]) == [:not_loaded]
    and doubts(scans) == [:before_load]
}

test "the doubt about a clock names the unload, and is settled or replaced like any other" {
  early = story([(:unload, "C1"), (:unload, "C1"), (:load, "C1"), (:load, "C1")])
  expect doubtful_scans(early) == [DoubtfulScan { scan: early[0], doubt: :before_load }]
  expect doubts(early + [scan_at(9, :unload, "C1")]).is_empty()
  expect doubts(early + [scan_at(9, :unload, "C2")]) == [:was_in("C1")]
  expect doubts(early + [scan_at(9, :load, "C2")]) == [:still_in("C1")]
  expect doubts(early + [scan_at(3, :unload, "C1")]) == [:same_time]
}

test "a clock is only doubted for a later load into the container of the open doubt" {
  expect doubts([scan_at(0, :unload, "C1"), scan_at(0, :load, "C1")]) == [:same_time]
  expect doubts(story([(:unload, "C1"), (:load, "C2")])).is_empty()
  expect doubts(story([(:unload, "C1"), (:unload, "C2"), (:load, "C1")])).is_empty()
  expect doubts(story([(:load, "C1"), (:unload, "C1"), (:unload, "C2"), (:load, "C2")]))
    == [:before_load]
}

test "scans with the same time are doubted only if their order matters" {
  expect doubts([scan_at(0, :load, "C1"), scan_at(0, :unload, "C1")]) == [:same_time]
  expect doubts([scan_at(0, :load, "C1"), scan_at(0, :load, "C2")]) == [:same_time]
  expect doubts([scan_at(0, :load, "C1"), scan_at(0, :load, "C2", "B")]).is_empty()
  expect doubts([scan_at(0, :load, "C1"), scan_at(1, :unload, "C1"), scan_at(1, :load, "C2")])
    .is_empty()
}

test "scanning a carton off and on again settles a doubt, and a second beep doesn't" {
  scans = story([(:load, "C1"), (:load, "C2"), (:load, "C2"), (:unload, "C2"), (:load, "C2")])
  expect doubts(scans[..3]) == [:still_in("C1")] and doubts(scans).is_empty()
}

test "a scan that ties with a repeat of the doubtful one doesn't settle it" {
  // If the unload from C2 was really the last of the three, the carton isn't aboard.
  tied = [scan_at(2, :unload, "C2"), scan_at(2, :unload, "C1"), scan_at(2, :load, "C2")]
  expect doubts(story([(:load, "C1"), (:unload, "C2")]) + tied) == [:was_in("C1")]
}

// Checks this story, and every longer one of up to six scans in two containers.
fn check_stories(scans: [Scan], second: Int) {
  if doubts(scans).is_empty() and scans.last() is some(last) {
    expect replay(scans).is_empty() == (last.action is :unload)
    for at, scan in scans {
      if scan.time == last.time {
        expect replay(scans[..at] + scans[at + 1..] + [scan]) == replay(scans)
      }
    }
  }

  if scans.size == 6 { return }
  for next in [second, second + 1] {
    for action in Action.all {
      for container in ["C1", "C2"] {
        longer = scans + [scan_at(next, action, container)]
        expect doubtful_scans(longer.flat_map(scan => [scan, scan])) == doubtful_scans(longer)
        check_stories(longer, next)
      }
    }
  }
}

test "in every short story, a tie that decides the count is doubted, and double beeps don't matter" {
  check_stories([], 0)
}
