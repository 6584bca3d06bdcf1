// Finds and reads the recordings that a list of surveys names.
import cli
import io
import settings
import ./copies { Copied, Originals }
import ./failure { Failure }
import ./history { SurveysByDate }
import ./listing { Entry }
import ./sightings { Sighting }
import ./survey { Survey }

// A row of the list. `path` is none if its name can't be a file's.
data Recording { entry: Entry, path: Path? }

// `fault` is that of the row that ended the list early, as in a Listing.
pub type Recordings { list_name: Text, listed: List<Recording>, fault: Text? }

// This has to be called inside `settings.load`. The list is then read as a config, so the limits in
// package.stet allow the files that it names, and no others.
pub fn locate(list: cli.File) -> Recordings {
  bytes = settings.read_file(list.path()) catch e { fail Failure.bad_input(e.unquoted()) }
  text = bytes.utf8() else fail Failure.bad_input("{list.text()}: it isn't UTF-8 text")
  parsed = listing.parse(text)
  folder = list.setting().parent_folder().path_text()
  listed = parsed.entries.map(entry => Recording {
    entry,
    path: Path.read(if entry.name.starts_with("/") { entry.name } else { "{folder}/{entry.name}" }),
  })

  Recordings { list_name: list.text(), listed, fault: parsed.fault }
}

// Fails at the first row that's bad in any way. Only one recording's sightings are in memory at a
// time.
pub fn Recordings.measure_each(self, measure: fn([Sighting]) -> Survey) -> SurveysByDate {
  var surveys = SurveysByDate(), originals = Originals()
  for one in @listed {
    seen = one.read("{@list_name}: line {one.entry.line}", edit originals)
    surveys.get_or_insert(one.entry.date, Map()).put(one.entry.name, measure(seen))
  }

  if @fault is some(fault) { fail Failure.bad_input("{@list_name}: {fault}") }
  surveys
}

// `place` is where it's listed, and begins the message for any fault.
fn Recording.read(self, place: Str, edit originals: Originals) -> List<Sighting> {
  path = @path else fail Failure.bad_input("{place}: that isn't a file's name")
  text = io.read_text(path) catch e { fail Failure.bad_input("{place}: {e.unquoted()}") }
  originals.admit(@entry.name, text) catch e {
    fail Failure.bad_input(match e {
      Copied(copied) => "{place}: {@entry.name} {copied}"
      else => "{place}: {@entry.name}: {e}"
    })
  }
}
