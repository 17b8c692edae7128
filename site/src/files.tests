import test_tabs { css, open_tab }
import ./helpers { as_csv, choose_file, habits_shown, known_strikes, open_with, rung }
import ./rows { Strike }

with test_tabs

test "a file is opened, and its figures are those that were put in it" {
  tab = open_with(known_strikes())
  expect tab.texts(css(".heading h2")) == ["known.csv"]

  // 10 of the 708 strikes in complete rows are stumbles.
  expect tab.texts(css(".overview dd")) == [
    "98%", "10 stumbles over 50 ms", "0 ms", "early or late",
    "200 → 200 ms", "bell to bell, start to finish", "1.0 beats", "the custom is one",
    "118", "2 set aside",
  ]
}

test "a file can be dropped on the page, and returned to after a sample" {
  tab = open_tab("/")
  tab.add_file("mine.csv", "text/csv", as_csv(rung(["1234"])).bytes)
  tab.drop_files(css("h1"), ["mine.csv"])
  expect tab.texts(css(".practices [aria-pressed=true]")) == ["Your file"]
  tab.click("Cathedral ten")
  expect tab.texts(css(".heading h2")) == ["Cathedral ten"]
  tab.click("Your file")
  expect tab.texts(css(".heading h2")) == ["mine.csv"]
}

test "a file that can't be used is explained, and leaves the practice as it was" {
  set_time_limit(120s)
  (text, reason) = each(
    ("row,bell,time_ms\n1,1,soon", "On line 2, the time should be a number of milliseconds."),
    (as_csv(rung(["123"])), "It takes at least 4 bells to find a beat."),
    (as_csv(rung(["123", "234"])), "None of its rows holds each bell exactly once."),
  )
  tab = open_tab("/")
  choose_file(tab, "bad.csv", text)
  expect tab.is_visible("Couldn’t open bad.csv. {reason}")
  expect tab.texts(css(".heading h2")) == ["Tuesday practice"]
}

const one_row = "row,bell,time_ms\n1,1,0\n1,2,250\n1,3,500\n1,4,750\n"

test "a file that's nearly right is refused, and what was open stays open" {
  set_time_limit(120s)
  (text, reason) = each(
    ("{one_row} ", "Line 6 can’t be read as CSV, with one cell for each heading."),
    (
      one_row.replace("1,1,0", "1.0,1,0"),
      "On line 2, the row should be a number from 1 to 100,000.",
    ),
  )
  tab = open_tab("/")
  choose_file(tab, "good.csv", one_row)
  choose_file(tab, "bad.csv", text)
  expect tab.is_visible("Couldn’t open bad.csv. {reason}")
  expect tab.texts(css(".heading h2")) == ["good.csv"]
}

test "a file may have 50,000,000 bytes, and no more" {
  set_time_limit(120s)
  largest = one_row + "\n".repeat(50_000_000 - one_row.size)
  tab = open_tab("/")
  choose_file(tab, "largest.csv", largest)
  expect tab.texts(css(".heading h2")) == ["largest.csv"]
  choose_file(tab, "larger.csv", largest + "\n")
  expect tab.is_visible("Couldn’t open larger.csv. It’s larger than 50 MB.")
  expect tab.texts(css(".heading h2")) == ["largest.csv"]
}

test "a file that has no row left for its silences is refused, in words that are true of it" {
  set_time_limit(120s)
  slow = rung(List.filled(10, "123456"[..]))
    .map(strike => { Strike { ..strike, time: strike.time / 200 * 2500 } })

  // The row that has no silence here lacks some bells instead.
  mixed = slow.filter(strike => strike.row != 4 or strike.bell == 1)
  tab = open_tab("/")
  choose_file(tab, "slow.csv", as_csv(each(slow, mixed)))
  expect tab.is_visible(
    "Couldn’t open slow.csv. Every row that holds each bell exactly once has a silence of over 2 seconds in it."
  )
  expect tab.texts(css(".heading h2")) == ["Tuesday practice"]
}

test "a short file with one mistyped bell opens, with that row set aside" {
  tab = open_with(rung(List.filled(9, "1234"[..]) + ["1239"]))
  expect tab.texts(css(".heading h2")) == ["known.csv"]
  expect tab.texts(css("#set-aside td")) == ["10", "1 2 3 9", "no 4, 9 isn’t in the band"]
}

test "a ringer's name keeps its accents, in each encoding that a spreadsheet saves" {
  set_time_limit(120s)
  (before, after) = ("row,bell,time_ms,ringer\n1,1,0,Si", "\n1,2,200,\n1,3,400,\n1,4,600,")
  text = "{before}ân O’Hare{after}"
  var little_endian: List<u8> = [0xff, 0xfe], big_endian: List<u8> = [0xfe, 0xff]
  for char in text.chars {
    little_endian.put_le16(u16(Int(char)))
    big_endian.put_be16(u16(Int(char)))
  }

  windows_1252 = concat([before, [0xe2], "n O", [0x92], "Hare", after])

  tab = open_tab("/")
  bytes = each(concat([text]), concat(["\u{feff}", text]), windows_1252, little_endian, big_endian)
  tab.add_file("names.csv", "text/csv", bytes)
  tab.drop_files(css("h1"), ["names.csv"])
  expect tab.texts(css(".who"))[0] == "Siân O’Hare"
  expect tab.texts(css(".overview .value"))[4] == "1"
}

test "a file that's marked as UTF-8 opens even if a name in it is damaged" {
  tab = open_tab("/")
  lines = "\u{feff}row,bell,time_ms,ringer\n1,1,0,Siân\n1,2,200,\n1,3,400,\n1,4,600,Zo"
  tab.add_file("names.csv", "text/csv", concat([lines, [0xeb]]))
  tab.drop_files(css("h1"), ["names.csv"])
  expect tab.texts(css(".who")) == ["Siân", "Bell 2", "Bell 3", "Zo\u{fffd}"]
}

test "a download opens again with the same figures" {
  tab = open_tab("/")
  figures = tab.texts(css(".overview dd"))
  tab.click("Download")
  saved = tab.downloads()[0]
  expect saved.name == "Tuesday practice.csv"
  choose_file(tab, "again.csv", saved.body.utf8_lossy())
  expect tab.texts(css(".heading h2")) == ["again.csv"]
  expect tab.texts(css(".overview dd")) == figures
}

test "a file opens with sixteen bells, a row numbered 100,000 and two days of ringing" {
  set_time_limit(120s)
  strikes = List.filled_by(32, at => Strike {
    row: 99_999 + at / 16,
    bell: at % 16 + 1,
    time: if at < 16 { at * 200 } else { 172_800_000 - (31 - at) * 200 },
  })

  tab = open_with(strikes)
  expect tab.count(css(".ringer")) == 16
  expect tab.texts(css(".row-numbers span")) == ["Row 99999", "Row 100000"]
  expect tab.is_visible("0 stumbles over 50 ms") and tab.is_visible("0 set aside")
}

const example: Str = embed "../../example.csv"

test "the README's example reads as the README says, and so do its first nine lines" {
  set_time_limit(120s)
  tab = open_tab("/")
  choose_file(tab, "example.csv", example)
  expect tab.texts(css(".who")) == ["Ann", "Ben", "Cat", "Dan"]
  expect habits_shown(tab) == ["Cat Late at backstroke Usually by 60 ms · 10 times in 10"]
  expect tab.texts(css(".overview .value")) == ["87%", "0 ms", "250 → 250 ms", "1.0 beats", "20"]
  expect tab.is_visible("10 stumbles over 50 ms")

  choose_file(tab, "short.csv", example.lines()[..9].join("\n"))
  expect tab.is_visible("1 stumble over 50 ms") and habits_shown(tab).is_empty()
}
