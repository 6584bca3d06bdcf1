// A list of surveys can't hold one recording twice.
import random
import server/scenarios { write_file }
import ../main {
  february, forecast_on, january, refusal, roomy_header, seasonal, with_surveys, write_recording,
}

test "a copied recording is refused, whatever its name and date" with scenarios {
  (date, name) = (each("2027-02-01", "2026-01-01"), each("copy", "feb", "./feb"))
  why = "{name} has the same sightings as an earlier row's feb, so its fish would count twice"
  with_surveys("2027-01-04,jan 2027-02-01,feb {date},{name}", () => {
    write_recording("copy", february)
    expect forecast_on("2027-02-15") == refusal("surveys: line 4: {why}")
  })
}

test "a copy is refused though it was saved another way" with scenarios {
  rows = january[..11]
  saved = List.filled_by(11, at => "{at + 1},{rows[10 - at].replace(",600", ",600.0")}\r\n")
  with_surveys("2027-01-04,jan 2027-02-01,feb 2027-01-04,saved", () => {
    write_recording("jan", rows)
    write_file("saved", "row,{roomy_header}\r\n{saved.join("")}")
    outcome = forecast_on("2027-03-01")
    expect (outcome.exit_code, outcome.stdout) == (2, "")
    expect outcome.stderr.contains("line 4: saved has the same")
  })
}

test "a copy with its rows reversed is refused, with or without a target" with scenarios {
  why = "feb has the same sightings as an earlier row's jan, so its fish would count twice"
  with_surveys("2027-01-04,jan 2027-02-01,feb", () => {
    write_recording("feb", january.reversed())
    expect forecast_on("2027-02-15", each(seasonal, "{seasonal} --target 3"))
      == refusal("surveys: line 3: {why}")
  })
}

test "a recording with no sightings is never a copy" with scenarios {
  second = each("murky1", "murky2")
  with_surveys("2027-01-04,jan 2027-01-11,murky1 2027-01-18,{second} 2027-02-01,feb", () => {
    for name in ["murky1", "murky2"] { write_recording(name, []) }
    outcome = forecast_on("2027-03-01")
    expect outcome.exit_code == 0
    expect outcome.stdout.contains(
      "01-11: 0 fish, withheld\n               2027-01-18: 0 fish, withheld\n"
    )
    expect outcome.stdout.contains("Mean weight    4.576 kg (95% interval 3.975 to 5.267)")
  })
}

type Digit = Int where 0 <= it <= 9

// A track, a frame and twelve marks. With so few values, rows are often much alike.
data DrawnRow { track: Digit, frame: Digit, marks: [Digit?; 12] }

// Writes the rows with their order, their columns' order and their spelling all left to chance.
fn saved_any_way(rows: [DrawnRow], edit rng: random.Rng) -> Text {
  var table: List<List<Text>> = rows.map(row => {
    marks = row.marks.map(mark => {
      n = mark else return ""
      spellings: List<Text> = [
        "{n}",
        "{n}.00",
        " {n} ",
        "\"{n}\"",
        "{n}0e-1",
        if n == 0 { "-0.0" } else { "+{n}" },
      ]
      spellings[rng.below(6)]
    })

    ["f{row.track}", row.frame.zero_pad(rng.below(3))] + marks + ["{rng.below(99)}"]
  })

  rng.shuffle(edit table)
  table.insert(0, "{roomy_header},note".split(',').map(name => "{name}"))
  var columns = List.filled_by(14 + rng.below(2), at => at)
  rng.shuffle(edit columns)
  line_end = ["\n", "\r\n"][rng.below(2)]
  table.map(cells => columns.map(at => cells[at][..]).join(",")).join(line_end)
    + line_end.repeat(rng.below(3))
}

// The two recordings share their rows, except that one cell of the second may be changed.
test "a recording is refused just if an earlier one has its rows, however each was saved" (
  drawn: List<DrawnRow>,
  is_changed: Bool,
  seed: u32,
) with scenarios {
  first = Map.of(drawn, row => ((row.track, row.frame), row)).values()
  var second = copy first, rng = random.new(seed)
  if is_changed and not second.is_empty() {
    edit row = second[rng.below(second.size)]
    at = rng.below(12)
    match rng.below(3) {
      0 => row.track = (row.track + 1) % 10
      1 => row.frame = (row.frame + 1) % 10
      else => row.marks[at] = if row.marks[at] == 0 { none } else { 0 }
    }
  }

  second = Map.of(second, row => ((row.track, row.frame), row)).values()
  with_surveys("2027-01-04,first 2027-01-{["04", "11"][rng.below(2)]},second", () => {
    write_file("first", saved_any_way(first, edit rng))
    write_file("second", saved_any_way(second, edit rng))
    outcome = forecast_on("2027-03-01")
    if first == second and not first.is_empty() {
      expect outcome.exit_code == 2 and outcome.stderr.contains("line 3: second has the same")
    } else {
      expect outcome.exit_code == 1
    }
  })
}
