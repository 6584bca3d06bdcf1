pub const header = "track,frame,left_nose_x,left_nose_y,left_tail_x,left_tail_y,"
  + "right_nose_x,right_nose_y,right_tail_x,right_tail_y"

pub const header_with_mid = header + ",left_mid_x,left_mid_y,right_mid_x,right_mid_y"

test "columns are found by name, and spaces and blank rows are ignored" {
  expect parse("{header},score\r\n a , 7, 1,2,3,4,5,6,7,8.5,0.9\r\n,,,,,,,,,,\r\n") == [
    Sighting {
      track: "a",
      frame: 7,
      nose: pair(1.0, 2.0, 5.0, 6.0),
      tail: pair(3.0, 4.0, 7.0, 8.5),
      mid: none,
    },
  ]
}

test "a point with an empty cell wasn't seen" {
  found = parse("{header_with_mid}\na,1,1,2,3,4,5,6,,,9,10,11,12\na,2,1,2,3,4,5,6,7,8,,,,")
  expect found[0].tail is none
  expect found[0].mid == PixelPair { left: vec2(9.0, 10.0), right: vec2(11.0, 12.0) }
  expect found[1].mid is none
}

test "a misspelled column is refused" {
  column = each("left_mid_y", "right_tail_x")
  text = "{header_with_mid.replace(column, "oops")}\na,1,1,2,3,4,5,6,7,8,9,10,11,12"
  expect parse(text) fails csv.RecordError { .. }
}

test "a bad cell is refused with its line" {
  start = each(",1,1", "a,x,1", "a,1,NaN", "a,1,inf", "a,1,left")
  expect parse("{header}\n{start},2,3,4,5,6,7,8") fails csv.RecordError { line: 2, .. }
}

test "a track can't be in one frame twice" {
  rows = ["a,1", "b,1", "a,2", "a,1"].map(start => "{start},1,2,3,4,5,6,7,8")
  expect parse("{header}\n{rows.join("\n")}") fails RepeatedFrame { line: 5, first_line: 2 }
}

test "a file with no rows still needs its header" {
  expect parse(header) == []
  expect parse(each("", "length_cm,weight_kg\n")) fails csv.RecordError { .. }
}
