// Opens the ringing master's own file, and downloads the practice that's open.
import browser
import widgets/toasts
import ./analysis { Analysis, CannotJudge, fewest_bells }
import ./practices { Opened }
import ./rows { Practice, longest_silence_ms }
import ./strike_file

// The most rows that a practice can have fit well within this.
const largest_file_bytes = 50_000_000

pub action open(chosen: List<File>) {
  restart if running

  file = chosen.first() else return
  name = Files.name(file)
  if chosen.size > 1 { return refuse("those files", "Open one at a time.") }
  if Files.size(file) > largest_file_bytes { return refuse(name, "It’s larger than 50 MB.") }
  bytes = await Files.read_bytes(file) else return refuse(name, "The browser couldn’t read it.")
  recording = strike_file.read(name, decode(bytes)) catch problem {
    return refuse(name, problem.message())
  }

  analysis = Analysis(Practice(recording.strikes)) catch reason {
    return refuse(name, explain(reason))
  }

  practices.open_file(Opened { sample: none, recording, analysis })
}

// A spreadsheet marks its UTF-16, and often its UTF-8. Its other files are usually Windows-1252.
fn decode(bytes: [u8]) -> Text {
  if bytes.starts_with("\u{feff}") or bytes.utf8() is not none { return bytes.utf8_lossy() }
  TextDecoder(if bytes.starts_with([0xff, 0xfe]) { "utf-16le" } else { "windows-1252" })
    .decode(bytes)
}

fn explain(reason: CannotJudge) -> Text {
  match reason {
    :too_few_bells => "It takes at least {fewest_bells} bells to find a beat."
    :no_row_with_each_bell => "None of its rows holds each bell exactly once."
    :long_silences => "Every row that holds each bell exactly once has a silence of over {longest_silence_ms / 1000} seconds in it."
  }
}

fn refuse(name: Str, reason: Str) {
  toasts.show("Couldn’t open {name}. {reason}", kind: :error, duration: 20s)
}

pub fn download() {
  title = practices.opened.recording.title
  name = if title.lower_ascii().ends_with(".csv") { title } else { "{title}.csv" }

  // Excel needs the byte-order mark to read accents.
  Files.download(File(["\u{feff}", strike_file.write(practices.opened.recording)], name))
}
