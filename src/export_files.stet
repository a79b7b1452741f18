// The files that an export writes. The chart bay.json at hour 6 is exported as bay-h006.csv,
// bay-h006.gpx and bay-h006.txt.
import io
import ./chart { Hour }
import ./export
import ./timeline { Timeline }

pub data ExportFiles { folder: Path, chart_name: Text }

pub fn ExportFiles.new(take folder: Path, chart_path: Str) -> ExportFiles {
  file_name = chart_path.cut_last('/').1 else chart_path
  ExportFiles { folder, chart_name: file_name.trim_suffix(".json") }
}

// If a file can't be written, those before it stay written.
pub fn ExportFiles.write(self, shown: Timeline) {
  name = "{@chart_name}{hour_suffix(shown.hour)}"
  io.make_folders(@folder)
  io.save("{@folder}/{name}.csv", export.to_csv(shown))
  io.save("{@folder}/{name}.gpx", export.to_gpx(shown))
  io.save("{@folder}/{name}.txt", export.to_text(shown, @chart_name))
}

// What follows the chart's name, in a message that names all three files.
pub fn endings(hour: Hour) -> Text { "{hour_suffix(hour)}.csv, .gpx and .txt" }

fn hour_suffix(hour: Hour) -> Text { "-h{hour.zero_pad(3)}" }
