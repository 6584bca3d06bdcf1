// Reads a CSV file a row at a time, so that a fault can be named by its line.
import csv

// The rows that are passed over. A row of spaces that isn't is decoded like any other, and so is
// refused for the values that it lacks.
pub type Skip = empty_rows | empty_rows_and_spaces

// Gives `handle` each row, with its line. The `optional` columns may only be left out together, so
// that a misspelled one isn't taken for a missing one.
pub fn for_each_row<T: csv.Csv + Owned, E>(
  text: Str,
  skip: Skip,
  optional: [Str] = [],
  handle: fn(Int, T) fails E,
) {
  var reader = csv.named_reader(text, ','), has_rows = false
  has_optional = reader.names.any(name => optional.has(name.trim()))
  options = csv.RecordOptions {
    allow_missing: if has_optional { [] } else { optional },
    trim_cells: true,
  }

  while reader.next() {
    is_skipped = match skip {
      :empty_rows => reader.row.all(cell => cell.is_empty())
      :empty_rows_and_spaces => reader.row.all(cell => cell.is_blank())
    }

    if is_skipped { continue }
    handle(reader.line, reader.decode<T>(options))
    has_rows = true
  }

  // With no rows, nothing has checked the header yet.
  if not has_rows { _ = csv.decode<T>(text, ',', options) }
}
