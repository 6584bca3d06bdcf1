// Reads the list of surveys, a CSV file which has a row for each recording.
import csv
import time { Date }
import ./sheet

pub data Entry { line: Int, date: Date, name: Text }

// The entries stop at the first row that can't be read. Its fault is kept and not raised, because a
// bad recording in an earlier row has to be reported first.
pub data Listing { entries: List<Entry>, fault: Text? }

type RecordingName = Text where not it.is_empty(), "can't be blank"

data Row { date: Date, sightings: RecordingName }

Row is csv.Csv

pub fn parse(text: Str) -> Listing {
  var entries = List<Entry>()
  sheet.for_each_row<Row>(text, :empty_rows_and_spaces, (line, row) => {
    entries.push(Entry { line, date: row.date, name: row.sightings })
  }) catch e {
    return Listing { entries, fault: "{e}" }
  }

  Listing { entries, fault: none }
}
