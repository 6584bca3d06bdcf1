// Finds a recording that's a copy of an earlier one, and whose fish would count twice.
//
// It's a copy if it has the same tracks, frames and marks, however it was saved. A recording with
// no sightings is never one.
import sha256
import ./sightings { Row, Sighting }

type Digest = [u8; 32]

pub data Copied { original: Text }

// This follows the copy's own name.
pub Copied is Shown {
  fn text(self) -> Text {
    "has the same sightings as an earlier row's {@original}, so its fish would count twice"
  }
}

// The names of the recordings that have been read so far.
pub type Originals { names: Map<Digest, Text> }

pub fn Originals.new() -> Originals { Originals { names: Map() } }

// Returns a recording's sightings, and remembers it. Fails if it can't be parsed, or is a copy.
pub fn Originals.admit(edit self, name: Str, text: Str) -> List<Sighting> {
  // The rows' digests are joined by XOR, so that their order can't matter. None can cancel another,
  // since no two rows have the same track and frame.
  var digest: Digest = [0; 32]
  seen = sightings.parse_with(text, row => {
    for at, byte in digest_of(row) { digest[at] ^= byte }
  })

  if seen.is_empty() { return seen }
  if @names.get(digest) is some(original) { fail Copied { original } }
  @names[digest] = name
  seen
}

// This goes by the cells and not the sighting, which drops a point that only one camera saw.
fn digest_of(row: Row) -> Digest {
  var hash = sha256.Sha256()
  for mark in row.marks() {
    // No mark is infinite, and adding 0 turns -0 into 0.
    hash.add(((mark else F64.infinity()) + 0.0).bits().le_bytes())
  }

  hash.add(u64.wrap(row.frame).le_bytes())
  hash.digest_with(row.track)
}
