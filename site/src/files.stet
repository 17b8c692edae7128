// Opens the ringing master's own file, and downloads the practice that's open.
import browser
import widgets/toasts
import ./nights { Touch }
import ./practices { Opened }
import ./strike_file
import ./words

// The most rows that a practice can have fit well within this.
const largest_file_bytes = 50_000_000

pub action open(chosen: List<File>) {
  restart if running

  file = chosen.first() else return
  name = Files.name(file)
  if chosen.size > 1 { return refuse("those files", "Open one at a time.") }
  if Files.size(file) > largest_file_bytes { return refuse(name, "It’s larger than 50 MB.") }
  bytes = await Files.read_bytes(file) else return refuse(name, "The browser couldn’t read it.")
  recordings = strike_file.read(name, decode(bytes)) catch problem {
    return refuse(name, problem.message())
  }

  [recording] = recordings else return refuse(name, "Open one touch at a time.")
  note = "{recording.strike_count().with_noun("strike")} from your file."
  touch = Touch(recording)
  if touch.outcome is :refused(reason, _) { return refuse(name, words.reason(reason)) }
  practices.open_file(Opened { sample: none, title: name, note, touch })
}

// A spreadsheet marks its UTF-16, and often its UTF-8. Its other files are usually Windows-1252.
fn decode(bytes: [u8]) -> Text {
  if bytes.starts_with("\u{feff}") or bytes.utf8() is not none { return bytes.utf8_lossy() }
  TextDecoder(if bytes.starts_with([0xff, 0xfe]) { "utf-16le" } else { "windows-1252" })
    .decode(bytes)
}

fn refuse(name: Str, reason: Str) {
  toasts.show("Couldn’t open {name}. {reason}", kind: :error, duration: 20s)
}

pub fn download() {
  title = practices.opened.title
  name = if title.lower_ascii().ends_with(".csv") { title } else { "{title}.csv" }

  // Excel needs the byte-order mark to read accents.
  Files.download(File(["\u{feff}", strike_file.write([practices.opened.touch.recording])], name))
}
