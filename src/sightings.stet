// Reads the tracker's CSV file, which has a row for each fish in each frame.
import csv
import vectors { vec2 }
import ./rig { Finite, PixelPair }
import ./sheet

// A point is none unless both cameras saw it. `mid` is on the spine, about halfway along.
pub data Sighting { track: Text, frame: Int, nose: PixelPair?, tail: PixelPair?, mid: PixelPair? }

// One fish can't be in two places in a frame. Most likely two recordings were joined, and their
// track names would merge different fish.
pub data RepeatedFrame { line: Int, first_line: Int }

pub RepeatedFrame is Shown {
  fn text(self) -> LogLine {
    "line {@line} has the same track and frame as line {@first_line}"
  }
}

pub type TrackName = Text where not it.is_empty(), "can't be blank"

pub data Row {
  track: TrackName,
  frame: Int,
  left_nose_x: Finite?,
  left_nose_y: Finite?,
  right_nose_x: Finite?,
  right_nose_y: Finite?,
  left_tail_x: Finite?,
  left_tail_y: Finite?,
  right_tail_x: Finite?,
  right_tail_y: Finite?,
  left_mid_x: Finite?,
  left_mid_y: Finite?,
  right_mid_x: Finite?,
  right_mid_y: Finite?,
}

Row is csv.Csv

// These go together, so that a misspelled one can't turn off the check for bends.
const mid_columns = ["left_mid_x", "left_mid_y", "right_mid_x", "right_mid_y"]

fn pair(left_x: Finite?, left_y: Finite?, right_x: Finite?, right_y: Finite?) -> PixelPair? {
  PixelPair { left: vec2<F64>(try left_x, try left_y), right: vec2<F64>(try right_x, try right_y) }
}

fn Row.sighting(self) -> Sighting {
  Sighting {
    track: @track,
    frame: @frame,
    nose: pair(@left_nose_x, @left_nose_y, @right_nose_x, @right_nose_y),
    tail: pair(@left_tail_x, @left_tail_y, @right_tail_x, @right_tail_y),
    mid: pair(@left_mid_x, @left_mid_y, @right_mid_x, @right_mid_y),
  }
}

pub fn Row.marks(self) -> [Finite?; 12] {
  [
    @left_nose_x,
    @left_nose_y,
    @right_nose_x,
    @right_nose_y,
    @left_tail_x,
    @left_tail_y,
    @right_tail_x,
    @right_tail_y,
    @left_mid_x,
    @left_mid_y,
    @right_mid_x,
    @right_mid_y,
  ]
}

pub fn parse(text: Str) -> List<Sighting> {
  parse_with(text, _ => {})
}

// `on_row` sees each row as it was written, with any mark that only one camera saw.
pub fn parse_with(text: Str, on_row: fn(Row)) -> List<Sighting> {
  var sightings = List<Sighting>(), lines = Map<(Text, Int), Int>()
  sheet.for_each_row<Row>(text, :empty_rows_and_spaces, mid_columns, (line, row) => {
    on_row(row)
    sighting = row.sighting()
    first_line = lines.get_or_insert((sighting.track, sighting.frame), line)
    if first_line != line { fail RepeatedFrame { line, first_line } }
    sightings.push(sighting)
  })

  sightings
}
