import test_tabs { css, open_tab, wait }
import ./helpers { choose_file }

with test_tabs

test "the made-up night shows its odd-struck bell, its habits and its learner's progress" {
  set_time_limit(120s)
  tab = open_tab("/")
  tab.click("A whole night")
  expect tab.texts(css(".practices [aria-pressed=true]")) == ["A whole night"]
  expect tab.texts(css("#suspects h4")) == ["The 5 is suspect at backstroke"]
  expect tab.texts(css(".who"))
    == ["Bea", "Ines", "Kofi", "Maud", "Ollie", "Priya", "Tom", "Walter"]
  expect tab.texts(css(".what")) == [
    "Late at backstroke", "No clear habit", "Late at backstroke", "Early when leading",
    "Late at handstroke", "Early throughout", "No clear habit", "No clear habit",
  ]
  expect tab.texts(css(".ringer:has(.badge) .who")) == ["Bea", "Kofi"]

  // The visitor rang 96 judged rows of the third touch, and 92 of the fourth.
  expect tab.is_visible("188 judged strikes have no ringer’s name.")

  // Ollie was made to be 80, 65, 50, 35 and then 20 ms late.
  tab.click(css("#ringer-5"))
  expect tab.texts(css(".turn strong")) == [81, 64, 48, 35, 17].map(ms => "{ms} ms late")
}

test "the made-up night downloads as a file that reopens the same" {
  set_time_limit(120s)
  tab = open_tab("/")
  tab.click("A whole night")
  shown = tab.texts(css(".overview, .night"))
  tab.click("Download")
  choose_file(tab, "again.csv", tab.downloads()[0].text())
  expect tab.texts(css(".heading h2")) == ["again.csv"]
    and tab.texts(css(".overview, .night")) == shown
}

test "the night fits a phone, a tablet and a laptop, with no figure cut off" {
  set_time_limit(120s)
  tab = open_tab("/")
  tab.resize(each(360, 768, 1220, 1280), 800)
  tab.click("A whole night")
  tab.click(css("#ringer-5"))
  expect not tab.overflows_horizontally(css("html"))
  expect not tab.overflows_horizontally(css("#touches .in-pane"))
}

test "on a phone, a ringer's line brings its charts into view" {
  set_time_limit(120s)
  tab = open_tab("/")
  tab.resize(390, 800)
  tab.click("A whole night")
  tab.click(css("#ringer-5"))
  tab.click(css("#turn-2"))
  wait(1s)
  expect 0.0 <= tab.bounding_box(css(".by-bell")).y < 400.0
  tab.click("Back to the night")
  wait(1s)
  expect 0.0 <= tab.bounding_box(css("#turn-2")).y < 800.0
}

test "the night survives being used at random" {
  set_time_limit(120s)
  tab = open_tab("/")
  tab.click("A whole night")
  tab.run_random_steps(40)
}
