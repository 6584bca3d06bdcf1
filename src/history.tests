import ./fixtures { day, history_of }

fn used_dates(history: History) -> List<Text> { history.used().map(one => "{one.date}") }

test "one date's recordings are pooled before any limit is applied" {
  history = history_of([
    ("2027-02-01", 5, 0.6),
    ("2027-01-04", 5, 0.6),
    ("2027-02-01", 5, 0.7),
    ("2027-01-05", 5, 0.6),
  ])
  expect history.surveys.map(one => "{one.date} {one.salmon_count}")
    == ["2027-01-04 5", "2027-01-05 5", "2027-02-01 10"]
  expect history.surveys[0].outcome is :withheld(:too_few_fish(0))
  expect history.used() is [only] and only.found.uncorrected_mean_kg.is_near(2.795, 1e-9)
}

test "the 90 days are counted back from the latest good survey, and not from a withheld one" {
  history = history_of([
    ("2027-03-02", 10, 0.6),
    ("2027-03-03", 10, 0.6),
    ("2027-04-20", 9, 0.6),
    ("2027-06-01", 10, 0.7),
    (each("2027-06-02", "9999-12-31"), 9, 0.7),
  ])
  expect used_dates(history) == ["2027-03-03", "2027-06-01"]
}

test "with no good survey, none is used" {
  expect used_dates(history_of([])) == []
  expect used_dates(history_of([("2027-03-02", 0, 0.6), ("2027-03-03", 10, 0.9)])) == []
}
