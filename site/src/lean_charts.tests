import test_tabs { BrowserTab, css }
import ./helpers { known_strikes, open_with, style_of }

with test_tabs

fn figures(tab: BrowserTab, facet: Facet) -> List<Text> {
  tab.texts(css(".by-{facet.name} .figure"))
}

fn verdict(tab: BrowserTab) -> Text { tab.texts(css(".verdict"))[0] }

fn margins(tab: BrowserTab, selector: Str) -> List<Text> {
  [style_of(tab, selector, "left"), style_of(tab, selector, "right")]
}

test "choosing a stroke refilters the other charts" {
  tab = open_with(known_strikes())
  expect tab.texts(css(".by-bell .name")) == ["1 Ann", "2 Bob", "3 Cy", "4 Dot", "5 Eve", "6"]
  expect verdict(tab) == "708 strikes, usually on the beat, 10 stumbles"

  // Half of Dot's 118 strikes are 40 ms late, so the median lies halfway.
  expect figures(tab, :bell) == ["0", "0", "0", "+20", "0", "0"]
  tab.click("at backstroke")
  expect figures(tab, :bell) == ["0", "0", "0", "+40", "0", "0"]
  tab.click("bell 4")
  expect figures(tab, :stroke) == ["0", "+40"]
  expect verdict(tab) == "59 strikes, usually 40 ms late, 0 stumbles"
  expect tab.texts(css(".lean-row[aria-pressed=true] .name")) == ["4 Dot", "Back"]
}

test "a position and a bell that was followed can be chosen too" {
  tab = open_with(known_strikes())
  tab.click("bell 2")
  expect figures(tab, :place) == ["−35", "0", "0", "0", "0", "0"]
  tab.click("when leading")

  // Bob leads at handstroke after the 6, in all but row 1, and at backstroke after the 5.
  expect figures(tab, :after) == ["·", "·", "·", "·", "0", "−70"]
  tab.click("after bell 6")
  expect verdict(tab) == "9 strikes, usually 70 ms early, 9 stumbles"
  expect tab.texts(css(".choice")) == ["bell 2", "when leading", "after bell 6"]
}

test "a bar runs from the beat to the median, and its whisker between the quartiles" {
  tab = open_with(known_strikes())
  tab.click("when leading")

  // The chart runs 80 ms either way. Bob's leads are half 70 ms early and half on the beat.
  expect margins(tab, "[aria-label='bell 2'] .bar.early") == ["28.125%", "50%"]
  expect margins(tab, "[aria-label='bell 2'] .whisker") == ["6.25%", "50%"]
  expect margins(tab, "[aria-label='bell 4'] .bar.late") == ["50%", "37.5%"]
  expect margins(tab, "[aria-label='bell 4'] .whisker") == ["50%", "25%"]
}

test "a choice is taken back by a second click, by its chip, by Escape or all at once" {
  tab = open_with(known_strikes())
  tab.click("bell 4")
  tab.click("at handstroke")
  tab.click("in 3rd place")
  tab.click("bell 4")
  tab.click("Remove: at handstroke")
  expect tab.texts(css(".choice")) == ["in 3rd place"]
  tab.press("escape")
  expect tab.is_visible("The whole band")
  tab.click("bell 1")
  expect not tab.is_visible("The whole band")
  tab.click("Show everything")
  expect verdict(tab) == "708 strikes, usually on the beat, 10 stumbles"
}

test "a situation that never came up says so, and there's a way out" {
  tab = open_with(known_strikes())
  tab.click("bell 3")
  tab.click("after bell 3")
  expect verdict(tab) == "no strikes" and figures(tab, :stroke) == ["·", "·"]
  tab.click("after bell 3")
  expect verdict(tab) == "118 strikes, usually on the beat, 0 stumbles"
}

test "opening another practice clears the filter" {
  tab = open_with(known_strikes())
  tab.click("Cathedral ten")
  tab.click("bell 10")
  tab.click("Learners’ night")
  expect tab.is_visible("The whole band")
}
