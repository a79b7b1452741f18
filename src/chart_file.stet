// The file that a chart is kept in.
import io
import ./chart { Chart }
import ./chart_json

pub type ChartFile {
  path: Path,
  // The chart that the file is known to hold. It's none after a save has failed.
  saved: Frozen<Chart>?,
  // What this program may have left in the file. A save that failed may still have been written.
  own_contents: List<List<u8>>,
}

pub data FileProblem { reason: Text }

// Returns the file and its chart, which is empty if there's no such file yet.
pub fn open(path: Path) -> (ChartFile, Chart) {
  contents = io.read(path) catch e {
    if e.reason is not :missing { fail FileProblem { reason: "{e}" } }
    return (ChartFile { path, saved: Frozen.of(Chart {}), own_contents: [] }, Chart {})
  }

  drawn = chart_json.decode(contents) catch invalid { fail FileProblem { reason: invalid.reason } }
  (ChartFile { path, saved: Frozen.of(drawn), own_contents: [contents] }, drawn)
}

pub fn ChartFile.holds(self, drawn: Frozen<Chart>) -> Bool {
  @saved is some(known) and known == drawn
}

// This never writes over what someone else has saved.
pub fn ChartFile.save(edit self, drawn: Frozen<Chart>) {
  // A chart only counts as saved once it has been written.
  claim if succeeds { io.update returned _ }
  claim if succeeds { @holds(drawn) } else { @saved is none }

  contents = chart_json.encode(drawn.value).into_bytes()
  @saved = none
  @own_contents.push_unique(contents)
  io.update(@path, wait: 1s, found => {
    if found is some(bytes) and not @own_contents.any(own => own == bytes) {
      fail FileProblem { reason: "another program has changed the file" }
    }

    contents
  }) catch io.Error(e) {
    fail FileProblem { reason: "{e}" }
  }

  (@saved, @own_contents) = (drawn, [contents])
}
