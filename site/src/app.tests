import test_tabs { BrowserTab, css, open_tab }
import ./bands { Band }
import ./helpers { choose_file, open_with }
import ./made_up_nights { file_of, lines }
import ./made_up_ringing { Ringing, rounds }
import ./samples { Sample }

with test_tabs

test "the page opens on a practice, and another can be chosen" {
  tab = open_tab("/")
  expect tab.texts(css(".heading h2")) == ["Tuesday practice"]
  expect tab.texts(css(".overview .value"))[4] == "228" and tab.is_visible("4 set aside")

  tab.click("The runaway")
  expect tab.texts(css(".practices [aria-pressed=true]")) == ["The runaway"]
  expect tab.texts(css(".overview .value"))[0] == "100%"
  expect tab.is_visible("0 stumbles over 50 ms") and tab.is_visible("0 set aside")
}

// All that the page says or draws of the beat itself.
fn beat_shown(tab: BrowserTab) -> List<Text?> {
  discs = List.filled_by(8, at => css("#close-up .line:last-of-type .disc:nth-of-type({at + 1})"))
  discs.map(disc => tab.attribute(disc, "data-tip"))
    + discs.map(disc => tab.attribute(disc, "transform"))
    + [tab.attribute(css(".pace-line"), "d"), some(tab.texts(css(".overview dd")).join(", "))]
}

test "no kind of click on a filter moves the beat that's shown" {
  set_time_limit(120s)
  tab = open_tab("/")

  // The close-up follows the filter until it's been moved.
  tab.type("Rows shown close up", "21")
  before = beat_shown(tab)
  expect before.all(shown => shown is not none)
  for control in [
    "bell 4", "at backstroke", "in 3rd place", "after bell 2", "Remove: bell 4",
    "Bell 5 after bell 8", "Show everything",
  ] {
    tab.click(control)
    expect beat_shown(tab) == before
  }

  tab.click(css("#habit-1"))
  expect beat_shown(tab) == before
  tab.press("escape")
  expect beat_shown(tab) == before
}

test "whatever has a tooltip can take the keyboard's focus" {
  tab = open_tab("/")
  expect tab.count(css("[data-tip]")) > 0
  expect tab.count(css("[data-tip]:not(button):not([tabindex])")) == 0
}

test "the help opens, and Escape closes it without clearing the filter" {
  tab = open_tab("/")
  tab.click("bell 2")
  tab.click("How it works")
  expect tab.is_visible("The beat")
  tab.press("escape")
  expect not tab.is_visible("The beat") and tab.texts(css(".choice")) == ["bell 2"]
}

test "the help's example is a file that opens" {
  tab = open_tab("/")
  tab.click("How it works")
  example = tab.texts(css("pre"))[0].replace(" ", "\n")
  tab.click("Close")
  choose_file(tab, "example.csv", example)
  expect tab.texts(css(".who")) == ["Maud", "Tom", "Priya", "Arthur"]
}

test "the help's example of a night opens too" {
  tab = open_tab("/")
  tab.click("How it works")
  example = tab.texts(css("pre"))[1].replace(" ", "\n")
  tab.click("Close")
  choose_file(tab, "example.csv", example)
  expect tab.texts(css("#touches td button")) == ["First", "Second"]
}

test "every practice fits a phone and a small laptop" {
  set_time_limit(120s)
  tab = open_tab("/")
  tab.resize(each(360, 1100), 800)
  for sample in Sample.all {
    tab.click(sample.title)
    expect not tab.overflows_horizontally(css("html"))
  }
}

fn drop_zone_fills(tab: BrowserTab, width: Int, height: Int) -> Bool {
  tab.resize(width, height)
  (zone, whole) = (tab.bounding_box(css(".drop-zone")), tab.bounding_box(css("html")))
  zone == whole and zone.height >= F64(height)
}

test "the drop zone fills the window on every kind of page, however little is on it" {
  set_time_limit(120s)
  (width, height) = each((390, 800), (1920, 1000), (2160, 3840))
  tab = open_tab("/")
  expect drop_zone_fills(tab, width, height)

  // A night, one of its touches, and then each with no changes to show.
  choose_file(tab, "night.csv", file_of(lines("A", rounds(2)) + lines("B", rounds(2))))
  for control in ["A", "Changes only", "Back to the night", "Changes only"] {
    expect drop_zone_fills(tab, width, height)
    tab.click(control)
  }
}

test "at 1280 wide the masthead's buttons keep to one line, even with a file open" {
  set_time_limit(120s)
  tab = open_with(Ringing {}.ring())
  tab.resize(1280, 800)
  tops = ["Tuesday practice", "Your file", "How it works"].map(name => tab.bounding_box(name).y)
  expect tops.all(y => (y - tops[0]).abs() < 2.0)
}

test "on sixteen bells the close-up can be read, and the whole habit list shows" {
  set_time_limit(120s)
  tab = open_with(Ringing { bell_count: 16 }.ring())
  tab.resize(each(360, 1100, 1280), 800)
  expect tab.bounding_box(css("#disc-0 circle")).width >= 18.0
  expect not tab.overflows_horizontally(css("html"))
  (list, last) = (tab.bounding_box(css(".habits")), tab.bounding_box(css("#habit-16")))
  expect last.y + last.height <= list.y + list.height
}

test "a file with wild times, or with a huge gap in its rows, is still drawn" {
  set_time_limit(120s)
  text = each(
    "1,1,0\n1,2,0\n1,3,0\n1,4,172800000\n2,1,172800000\n2,2,5\n2,3,90000000\n2,4,1\n3,1,7\n3,2,7\n3,3,7\n3,4,2007",
    "1,1,172798000\n1,2,172800000\n1,3,172800000\n1,4,172800000\n2,1,4001\n2,2,2001\n2,3,1\n2,4,0",
    "1,1,500\n1,2,500\n1,3,500\n1,4,500\n2,1,0\n2,2,0\n2,3,0\n2,4,0\n3,4,9\n3,3,9\n3,2,9\n3,1,9",
    "2,1,0\n2,2,200\n2,3,400\n2,16,600\n5000,1,800",
  )
  tab = open_tab("/")
  choose_file(tab, "odd.csv", "row,bell,time_ms\n{text}")
  tab.click("bell 1")
  tab.click("Hear it on the beat")
  expect tab.texts(css(".heading h2")) == ["odd.csv"]
  expect tab.count(css(".panel")) == 6 and tab.count(css(".ringer")) == 4
  expect tab.count(css(".disc")) >= 4 and tab.count(css(".bin")) == 21
}

test "the page survives being used at random" {
  set_time_limit(120s)
  open_tab("/").run_random_steps(80)
}

test "a whole peal of three hours can be opened and filtered" {
  set_time_limit(120s)
  tab = open_with(Band { ..Sample.cathedral.band(), courses: 40 }.ring(1))
  expect tab.texts(css(".overview .value"))[4] == "5,047"
  tab.click(css("#habit-9"))
  expect tab.texts(css(".choice")) == ["bell 9", "after bell 7"]
  tab.click("Show everything")
  tab.click("Later rows")
  expect tab.is_visible("The whole band")
}
