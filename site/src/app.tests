import test_tabs { css, open_tab }
import ./helpers { choose_file }
import ./samples { Sample }

with test_tabs

test "the page opens on a practice, and another can be chosen" {
  tab = open_tab("/")
  expect tab.texts(css(".heading h2")) == ["Tuesday practice"]
  expect tab.texts(css(".overview .value"))[4] == "228" and tab.is_visible("4 set aside")

  tab.click("The runaway")
  expect tab.texts(css(".practices [aria-pressed=true]")) == ["The runaway"]
  expect tab.texts(css(".overview .value"))[0] == "100%"
  expect tab.is_visible("0 stumbles of over 50 ms") and tab.is_visible("0 set aside")
}

test "the help opens, and Escape closes it without clearing the filter" {
  tab = open_tab("/")
  tab.click("bell 2")
  tab.click("How it works")
  expect tab.is_visible("The beat")
  tab.press("escape")
  expect not tab.is_visible("The beat") and tab.texts(css(".choice")) == ["bell 2"]
}

test "the help's example is a file that opens" {
  tab = open_tab("/")
  tab.click("How it works")
  example = tab.texts(css("pre"))[0].replace(" ", "\n")
  tab.click("Close")
  choose_file(tab, "example.csv", example)
  expect tab.texts(css(".who")) == ["Maud", "Tom", "Priya", "Arthur"]
}

test "every practice fits a phone and a small laptop" {
  tab = open_tab("/")
  tab.resize(each(360, 1100), 800)
  for sample in Sample.all {
    tab.click(sample.title)
    expect not tab.overflows_horizontally(css("html"))
  }
}
