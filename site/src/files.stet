// Opens the ringing master's own files, and downloads the practice that's open.
import browser
import widgets/toasts
import ./night_files { NamedFile }
import ./practices { Opened }
import ./strike_file

// The most rows that a night can have fit well within this.
const largest_night_bytes = 50_000_000

pub action open(chosen: List<File>) {
  restart if running

  first = chosen.first() else return
  is_one = chosen.size == 1
  subject = if is_one { Files.name(first) } else { "those files" }
  if chosen.sum(file => Files.size(file)) > largest_night_bytes {
    return refuse(
      subject,
      if is_one { "It’s larger than 50 MB." } else { "They come to over 50 MB." },
    )
  }

  var files = List<NamedFile>()
  for file in chosen {
    name = Files.name(file)
    bytes = await Files.read_bytes(file) else return refuse(name, "The browser couldn’t read it.")
    files.push(NamedFile { name, text: decode(bytes) })
  }

  night = night_files.read(files) catch refused {
    return refuse(refused.file else subject, refused.why)
  }

  strikes = night.touches.sum(touch => touch.recording.strike_count()).with_noun("strike")
  practices.open_file(Opened {
    source: :files,
    title: if is_one { subject } else { "Your night" },
    note: if is_one {
      "{strikes} from your file."
    } else {
      "{strikes} from your {chosen.size} files."
    },
    night,
  })
}

// A spreadsheet marks its UTF-16, and often its UTF-8. Its other files are usually Windows-1252.
fn decode(bytes: [u8]) -> Text {
  if bytes.starts_with("\u{feff}") or bytes.utf8() is not none { return bytes.utf8_lossy() }
  encoding = match bytes {
    [0xff, 0xfe, ..] => "utf-16le"
    [0xfe, 0xff, ..] => "utf-16be"
    else => "windows-1252"
  }

  TextDecoder(encoding).decode(bytes)
}

fn refuse(name: Str, reason: Str) {
  toasts.show("Couldn’t open {name}. {reason}", kind: :error, duration: 20s)
}

pub fn download() {
  title = practices.opened.title
  name = if title.lower_ascii().ends_with(".csv") { title } else { "{title}.csv" }

  // Excel needs the byte-order mark to read accents.
  file = File(
    ["\u{feff}", strike_file.write(practices.opened.night.touches.map(touch => touch.recording))],
    name,
  )
  Files.download(file)
  if Files.size(file) > largest_night_bytes {
    toasts.show(
      "{name} is larger than 50 MB, so it can’t be opened here. Keep your own files too.",
      duration: 20s,
    )
  }
}
