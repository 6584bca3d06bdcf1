// Reads the list of surveys, a CSV file which has a row for each recording.
import csv
import time { Date }

pub data Entry { line: Int, date: Date, name: Text }

// The entries stop at the first row that can't be read. Its fault is kept and not raised, because a
// bad recording in an earlier row has to be reported first.
pub data Listing { entries: List<Entry>, fault: Text? }

type RecordingName = Text where not it.is_empty(), "can't be blank"

data Row { date: Date, sightings: RecordingName }

Row is csv.Csv

pub fn parse(text: Str) -> Listing {
  var entries = List<Entry>()
  read_rows(text, edit entries) catch e { return Listing { entries, fault: "{e}" } }
  Listing { entries, fault: none }
}

fn read_rows(text: Str, edit entries: List<Entry>) {
  options = csv.RecordOptions { trim_cells: true }
  var reader = csv.named_reader(text, ',')
  while reader.next() {
    if reader.row.all(cell => cell.is_blank()) { continue }
    row = reader.decode<Row>(options)
    entries.push(Entry { line: reader.line, date: row.date, name: row.sightings })
  }

  // With no rows, nothing has checked the header yet.
  if entries.is_empty() { _ = csv.decode<Row>(text, ',', options) }
}
