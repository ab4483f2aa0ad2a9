import ./sheet { Mistake }

fn scans_of(bodies: [Str]) -> List<Scan> {
  var spellings = Spellings.new()
  files = bodies.map(body => File { name: "s", text: "time,barcode,container,action\n{body}" })
  read_scans(files, edit spellings)
}

test "a time with no offset is Vietnam's" {
  expect parse_time(each("2027-01-07 08:30", "2027-01-07T08:30:00", "2027-01-07T03:30:00+02:00"))
    == time.parse("2027-01-07T01:30:00Z")
  expect parse_time(each("", "08:30", "2027-01-07", "07/01/2027 08:30", "2027-02-30 08:30")) is none
}

test "scanners' files are merged by time, and ties stay in order" {
  scans = scans_of([
    "2027-01-07 09:00,C,C1,load\n2027-01-07 08:00,A,C1,load",
    "2027-01-07 09:00,B,C1,Unload\n2027-01-07 08:30,D,C1,LOAD",
  ])

  expect scans.map(scan => scan.barcode) == ["A", "D", "C", "B"]
}

test "a scan that can't be read is refused" {
  row = each(
    "soon,A,C1,load",
    "2027-01-07 08:00,,C1,load",
    "2027-01-07 08:00,A,,unload",
    "2027-01-07 08:00,A,C1,on",
  )
  expect scans_of([row]) fails Mistake { source: "s:2", .. }
}
