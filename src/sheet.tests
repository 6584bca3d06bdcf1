data Count { fish: Int, dead: Int?, sick: Int? }

Count is csv.Csv

fn lines_read(text: Str, skip: Skip) -> List<Int> {
  var lines = List<Int>()
  for_each_row<Count>(text, skip, ["dead", "sick"], (line, _) => lines.push(line))
  lines
}

test "a row of empty cells is always skipped, and a row of spaces only if that's asked for" {
  expect lines_read("fish,note\n1,\n\n,\n2,\n", each(Skip.all)) == [2, 5]
  with_spaces = "fish,note\n1,\n , \n2,\n"
  expect lines_read(with_spaces, :empty_rows_and_spaces) == [2, 4]
  expect lines_read(with_spaces, :empty_rows) fails csv.RecordError { line: 3, .. }
}

test "a row of spaces is refused if the file has no other" {
  expect lines_read("fish,note\n , \n", each(Skip.all)) fails csv.RecordError { line: 2, .. }
}

test "a file with no rows needs its columns, and the optional ones come together or not at all" {
  expect lines_read(each("fish\n", "fish,dead,sick\n"), :empty_rows) == []
  expect lines_read(each("", "dead,sick\n", "fish,dead\n"), :empty_rows) fails csv.RecordError {
    ..,
  }
}
