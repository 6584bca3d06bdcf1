fn fitted(rows: Str) -> Curve { parse("length_cm,weight_kg\n{rows.replace(" ", "\n")}") }

test "an exact cube law is recovered, with no margin" {
  curve = fitted("100,10 50,1.25 80,5.12")
  expect curve.exponent.is_near(3.0, 1e-12)
  expect curve.mean_kg(0.6).is_near(2.16, 1e-12)
  expect curve.level_margin < 1e-12 and curve.exponent_margin < 1e-12
}

test "scattered weights give the fit that Python's statistics.linear_regression does" {
  curve = fitted("50,1.4 60,2.7 70,3.9 80,6.3")
  expect curve.exponent.is_near(3.123493, 1e-6)
  expect curve.scatter.is_near(0.060307, 1e-6)
  expect curve.level_margin.is_near(0.129741, 1e-6)
  expect curve.exponent_margin.is_near(0.740088, 1e-6)
  expect curve.mean_kg(0.65).is_near(3.260885, 1e-6)
}

test "the range includes the shortest and the longest hand-weighed fish" {
  curve = fitted("80,5.12 100,10 50,1.25")
  expect curve.covers(each(0.4996, 0.5, 0.75, 1.0, 1.0004))
  expect not curve.covers(each(0.499, 1.001, F64.nan()))
}

type Millimeters = Int where 200 <= it <= 1200

test "a length is in range if some hand-weighed fish is no longer, and some no shorter" (
  first: Millimeters,
  second: Millimeters,
  third: Millimeters,
  rest: List<Millimeters>,
) {
  lengths = [first, second, third] + rest
  rows = lengths.map(mm => "{mm / 10}.{mm % 10},{F64(mm).powi(3) / 1e8}").join(" ")
  if lengths.all(mm => mm == first) {
    expect fitted(rows) fails FitProblem.one_length
    return
  }

  curve = fitted(rows)
  for mm in 199..=1201 {
    is_inside = lengths.any(other => other <= mm) and lengths.any(other => other >= mm)
    for error in [-0.49, 0.0, 0.49] { expect curve.covers((F64(mm) + error) / 1000.0) == is_inside }
  }
}

test "a giant is over a quarter longer than the longest hand-weighed fish, in whole millimeters" {
  longest_error = each(-0.49, 0.0, 0.49)
  for longest in 700..=900 {
    curve = fitted("50,1.25 60,2.16 {(F64(longest) + longest_error) / 10.0},5.12")
    for mm in 800..=1200 {
      for error in [-0.49, 0.0, 0.49] {
        expect curve.is_giant((F64(mm) + error) / 1000.0) == (4 * mm > 5 * longest)
      }
    }
  }
}

test "the range doesn't follow the weights, when a short fish is plump and a long one thin" {
  curve = fitted("55,1.3 80,5.0 50,1.4 75,5.2 60,2.2")
  expect (curve.shortest_m, curve.longest_m) == (0.5, 0.8)
}

test "samples that can't give a curve are refused" {
  expect fitted(each("", "50,1 60,2")) fails FitProblem.too_few_samples
  expect fitted("50,1 50,2 50,3") fails FitProblem.one_length
  expect fitted(each("50,3 60,2.5 70,2", "50,2.3 60,2.3 70,2.3")) fails FitProblem.not_rising
}

test "an impossible sample is refused with its line" {
  expect fitted("50,1 60,2 {each("0,3", "70,-3", "70,inf", "70,")}") fails csv.RecordError {
    line: 4,
    ..,
  }
}

test "a file without its columns is refused for that, even if it has no rows" {
  expect parse(each("", "length,weight\n", "length,weight\n50,1.25\n")) fails csv.RecordError {
    column: "length_cm",
    ..,
  }
}

test "an implausible fish comes before the other reasons for refusing a curve" {
  rows = each("50,3 70,1", "50,3 50,30 50,2", "50,3 70,1 60,2", "50,3 70,1 80,x")
  expect fitted(rows) fails ImplausibleSample { line: 3, .. }
}

// The message that refuses a file, or "" if it gives a curve.
fn complaint(text: Str) -> Text {
  _ = parse(text) catch e { return "{e}" }
  ""
}

type Hundredths = Int where 40 <= it <= 260

// What a slip multiplies the length and the weight by.
table Slip    | length: Int | weight: Int {
  millimeters | 10          | 1
  lost_point  | 1           | 100
  grams       | 1           | 1000
}

data Weighing { mm: Millimeters, condition: Hundredths, slip: Slip?, is_after_blank_row: Bool }

// This works in whole millimeters and grams, where the condition factor is 100,000 g / mm^3.
test "the first implausible fish is refused by its line, and otherwise every fish is used" (
  weighings: List<Weighing>,
) {
  var rows: List<Text> = ["length_cm,weight_kg"], first: Text? = none
  for one in weighings {
    mm = one.mm * (one.slip?.length else 1)
    grams = one.condition * one.mm.pow(3) / 10_000_000 * (one.slip?.weight else 1)
    if one.is_after_blank_row { rows.append(["", ","]) }
    (cm, kg) = (F64(mm) / 10.0, F64(grams) / 1000.0)
    rows.push("{cm},{kg}")
    if first is none and not (mm.pow(3) <= 200_000 * grams <= 5 * mm.pow(3)) {
      first = "line {rows.size} has a fish of {cm} cm and {kg} kg,"
    }
  }

  text = rows.join("\n")
  match first {
    some(place) => expect complaint(text).starts_with(place)
    none => {
      curve = parse(text) catch FitProblem(_) { return }
      expect curve.sample_count == weighings.size
    }
  }
}

// In floats, 18.225 kg at 90 cm comes out just over 2.5.
test "at every length, a fish on either limit is accepted, and one a microgram past it isn't" {
  (halves, step) = each((1, -1), (5, 1))
  for mm in 200..=1200 {
    on_limit = 5 * halves * mm.pow(3)
    for micrograms in [on_limit, on_limit + step] {
      text = "length_cm,weight_kg\n{mm}e-1,{micrograms}e-9\n10,0.01\n200,80"
      expect complaint(text).is_empty() == (micrograms == on_limit)
    }
  }
}
