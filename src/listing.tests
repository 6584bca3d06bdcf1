import ./fixtures { day }

test "columns are found by name, and blank rows count in a line's number" {
  expect parse("note, sightings, date\r\n\r\n,,\r\ncalm, am/1.csv, 2028-02-29\r\n") == Listing {
    entries: [Entry { line: 4, date: day("2028-02-29"), name: "am/1.csv" }],
    fault: none,
  }
}

test "the first row that can't be read is named, and those before it are kept" {
  row = each(
    "2027-02-29,b",
    "2027-2-1,b",
    "20270201,b",
    "2027-02-01T00:00:00Z,b",
    ",b",
    "2027-02-01,",
    "2027-02-01",
    "2027-02-01,b,c",
  )
  listed = parse("date,sightings\n2027-01-04,a\n{row}\n2027-13-01,c\n2027-03-01,d")
  expect listed.entries.map(entry => entry.name) == ["a"]
  expect listed.fault is some(fault) and fault.contains("line 3")
}

test "a list needs both of its columns, even if it has no rows" {
  expect parse("date,sightings\n") == Listing { entries: [], fault: none }
  expect parse(each("", "date,file\n", "date,file\n2027-01-04,a")).fault is not none
}
