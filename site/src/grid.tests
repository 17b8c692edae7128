import test_tabs { BrowserTab, css }
import ./helpers { known_strikes, open_with, style_of }

with test_tabs

// The first two things in a block are its title and its columns' labels.
fn line(tab: BrowserTab, facet: Facet, bell: Int) -> List<Text> {
  tab.texts(css(".grid-{facet.name} .line:nth-child({bell + 2}) .square"))
}

test "each square has the usual error of its own bell in its own situation" {
  tab = open_with(known_strikes())
  expect line(tab, :stroke, 4) == ["0", "+40"]
  expect line(tab, :stroke, 3) == ["0", "0"]
  expect line(tab, :place, 2) == ["−35", "0", "0", "0", "0", "0"]

  // Dot never follows herself.
  expect line(tab, :after, 4)[3] == ""
  expect tab.attribute(css("[aria-label='Bell 4 at backstroke'].late"), "data-tip")
    == "Bell 4 at backstroke: 59 strikes, usually 40 ms late, 0 stumbles"
}

test "a square's color is as strong as its error, either way" {
  tab = open_with(known_strikes())
  expect style_of(tab, "[aria-label='Bell 4 at backstroke'].late", "--strength") == "50%"
  expect style_of(tab, "[aria-label='Bell 2 when leading'].early", "--strength") == "44%"
}

test "a square replaces the filter with its own, and the grid goes on showing the whole touch" {
  tab = open_with(known_strikes())
  squares = tab.texts(css(".square"))
  tab.click("at backstroke")
  tab.click("Bell 2 when leading")
  expect tab.texts(css(".choice")) == ["bell 2", "when leading"]
  expect tab.texts(css(".verdict")) == ["20 strikes, usually 35 ms early, 10 stumbles"]
  expect tab.texts(css(".square[aria-pressed=true]")) == ["−35"]
  expect tab.texts(css(".square")) == squares
  tab.click("Bell 2 when leading")
  expect tab.is_visible("The whole band")
}

test "a square that rests on few strikes is marked" {
  tab = open_with(known_strikes().filter(strike => strike.row <= 20))

  // Row 7 was set aside, which leaves nine handstrokes and ten backstrokes.
  expect tab.count(css(".grid-stroke .is-thin")) == 6
  expect tab.count(css("[aria-label='Bell 1 at handstroke'].is-thin")) == 1
}
