import test_tabs { BrowserTab, css, open_tab }
import ./helpers { choose_file, known_strikes, table_of }
import ./made_up_nights { drop, eight, file_of, lines, lone_file_of, open_night, six, three }
import ./made_up_ringing { rounds }
import ./rows { Strike }

with test_tabs

fn totals(tab: BrowserTab) -> List<Text> { tab.texts(css(".overview .value"))[..3] }

test "a night opens on its touches, and its download reopens the same" {
  set_time_limit(120s)
  tab = open_night(six() + eight() + three())
  expected: List<Text> = [
    "Six | 6 (1–6) | 120 | 0 | 100% | 0 ms | 250 → 250 ms",
    "Eight | 8 (1–8) | 39 | 1 | 100% | 0 ms | 250 → 250 ms",
    "Three Not judged. It takes at least 4 bells to find a beat. | 3 (1–3) | 0 | 10 | — | — | —",
  ]
  expect table_of(tab) == expected and totals(tab) == ["3", "159", "11"]

  // It's the whole night, even from one touch's dashboard.
  tab.click("Eight")
  tab.click("Download")
  choose_file(tab, "again.csv", tab.downloads()[0].text())
  expect tab.texts(css(".heading h2")) == ["again.csv"] and table_of(tab) == expected
}

test "files that are dropped together make one night" {
  set_time_limit(120s)
  tab = open_tab("/")
  drop(tab, [("t10.csv", lone_file_of(eight())), ("t2.csv", lone_file_of(six()))])
  expect tab.texts(css("#touches td button")) == ["t2.csv", "t10.csv"]
  expect totals(tab) == ["2", "159", "1"] and tab.is_visible("1,039 strikes from your 2 files.")
  expect tab.attribute(css("input[type=file]"), "multiple") is not none

  table = table_of(tab)
  tab.click("Download")
  expect tab.downloads()[0].name == "Your night.csv"
  choose_file(tab, "again.csv", tab.downloads()[0].text())
  expect tab.texts(css(".heading h2")) == ["again.csv"] and table_of(tab) == table
}

test "a touch has the dashboard that it has alone, and the keyboard finds its way back" {
  set_time_limit(120s)
  known = lines("Known", known_strikes())
  tab = open_night(known)
  expect tab.texts(css(".heading h2")) == ["night.csv"] and not tab.is_visible("Back to the night")
  alone = tab.texts(css(".overview, .dashboard")).map(text => text.replace("practice", "touch"))

  choose_file(tab, "more.csv", file_of(three() + eight() + known))
  expect table_of(tab)[2] == "Known | 6 (1–6) | 118 | 2 | 98% | 0 ms | 200 → 200 ms"
  tab.click("Eight")
  tab.click("bell 8")
  tab.click("Later rows")
  tab.click("Back to the night")
  expect tab.is_focused("Eight")
  tab.press("tab")
  tab.press("enter")
  expect tab.texts(css(".heading hgroup > *")) == ["Known", "Touch 3 of 3 · more.csv"]
  expect tab.texts(css(".overview, .dashboard")) == alone and tab.is_focused("Back to the night")
  tab.press("enter")
  expect tab.is_focused("Known")
}

test "a sorted table opens the right touch, and stays sorted until another night is opened" {
  set_time_limit(120s)
  tab = open_night(six() + eight())
  tab.click(css("th button", text: "Rows judged"))
  tab.click(css("tbody tr:first-child button"))
  expect tab.texts(css(".heading h2")) == ["Eight"]
  tab.click("Back to the night")
  expect tab.texts(css("#touches td button")) == ["Eight", "Six"]
  tab.click("Tuesday practice")
  tab.click("Your file")
  expect tab.texts(css("#touches td button")) == ["Six", "Eight"]
}

test "going back to the night stops the bells" {
  set_time_limit(120s)
  tab = open_night(six() + eight())
  tab.click("Six")
  tab.click("Hear it as rung")
  expect tab.is_visible("Stop")
  tab.click("Back to the night")
  tab.click("Six")
  expect not tab.is_visible("Stop")
}

fn short_touches(count: Int) -> List<Text> {
  List.filled_by(count, at => lines("T{at}", rounds(2))).flat_map(touch => touch)
}

test "a night that's refused is explained, and what was open stays open" {
  set_time_limit(120s)
  short = lines("A", rounds(2))
  ends = rounds(2).map(strike => Strike { ..strike, row: if strike.row == 1 { 1 } else { 50_001 } })
  refusals: List<(List<List<Text>>, Text)> = [
    ([short[..7] + lines("", rounds(2))[7..]], "1.csv. On line 9, the touch is blank."),
    ([short + ["A,3,2,3500,Eve"]], "1.csv. Line 14 gives bell 2 a second ringer."),
    ([short, ["B,1,1,soon,"]], "2.csv. On line 2, the time should be a number of milliseconds."),
    ([short, short], "2.csv. Its touch “A” is in 1.csv too."),
    (
      [short_touches(101)],
      "1.csv. A night can have up to 100 touches, and line 1202 starts one more.",
    ),
    (
      [lines("A", ends), lines("B", ends)],
      "those files. A night can have up to 100,000 rows, counting any that are skipped.",
    ),
    (
      [three("A") + three("B")],
      "1.csv. No touch can be judged. The first is “A”. It takes at least 4 bells to find a beat.",
    ),
  ]
  (files, message) = each(refusals)
  tab = open_night(lines("Kept", rounds(2)) + short)
  drop(tab, List.filled_by(files.size, at => ("{at + 1}.csv", file_of(files[at]))))
  expect tab.is_visible("Couldn’t open {message}")
  expect tab.texts(css("#touches td button")) == ["Kept", "A"]
}

test "a night of 100 touches opens, with all of them listed" {
  set_time_limit(120s)
  tab = open_night(short_touches(100))
  expect totals(tab) == ["100", "200", "0"] and table_of(tab).size == 100
}

test "files that come to over 50 MB between them are refused" {
  set_time_limit(120s)
  tab = open_tab("/")
  text = "\n".repeat(25_000_001)
  drop(tab, [("1.csv", text), ("2.csv", text)])
  expect tab.is_visible("Couldn’t open those files. They come to over 50 MB.")
}

test "a download that's too large to open again says so" {
  set_time_limit(120s)
  tab = open_tab("/")

  // A touch's name is written on each of its 720 lines.
  drop(tab, [("n".repeat(70_000), lone_file_of(six())), ("other.csv", lone_file_of(eight()))])
  tab.click("Download")
  expect tab.is_visible(
    "Your night.csv is larger than 50 MB, so it can’t be opened here. Keep your own files too."
  )
}

test "a file that's dropped below a short night is opened, or refused with its reason" {
  set_time_limit(120s)
  tab = open_night(six() + lines("Short", rounds(40)))
  tab.resize(1920, 1000)

  // A test can't choose where a drop lands. But this step fails unless the drop zone is there.
  tab.point_at(css(".drop-zone"), 960.0, each(400.0, 900.0, 995.0))
  tab.add_file("bad.csv", "text/csv", "row,bell,time_ms\n1,1,soon".bytes)
  tab.drop_files(css(".drop-zone"), ["bad.csv"])
  expect tab.is_visible(
    "Couldn’t open bad.csv. On line 2, the time should be a number of milliseconds."
  )
  expect tab.texts(css(".heading h2")) == ["night.csv"]

  tab.add_file("good.csv", "text/csv", lone_file_of(eight()).bytes)
  tab.drop_files(css(".drop-zone"), ["good.csv"])
  expect tab.texts(css(".heading h2")) == ["good.csv"]
}
