import ./fixtures { day, seasons }

test "a sea is twelve temperatures, each above 0 and at most 25" {
  eleven = "6,5,5.5,6,9,12,14,15,13,11,9"
  expect Sea.read("{eleven},7") == seasons
  expect Sea.read("{eleven},{each("25", "0.001", " 7 ")}") is not none
  for last in ["", ",", ",0", ",-1", ",25.01", ",nan", ",inf", ",warm", ",7,7", ",7,"] {
    expect Sea.read("{eleven}{last}") is none
  }
}

test "degree-days count the first date and not the last" {
  (from, to, expected) = each(
    ("2027-01-31", "2027-01-31", 0.0),
    ("2027-01-31", "2027-02-01", 6.0),
    ("2027-01-31", "2027-02-02", 11.0),
    ("2027-12-30", "2028-01-02", 20.0),
    ("2027-02-01", "2027-03-02", 145.5),
    ("2028-02-01", "2028-03-02", 150.5),
    ("9999-12-30", "9999-12-31", 7.0),
  )
  expect seasons.degree_days(day(from), day(to)) == expected
}
