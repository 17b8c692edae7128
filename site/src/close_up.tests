import test_tabs { BrowserTab, css, role, wait }
import ./helpers { known_strikes, open_with, plain_hunt, rung, rung_with, style_of }

with test_tabs

fn title(tab: BrowserTab) -> Text { tab.texts(css("#close-up h3"))[0] }

test "each bell is drawn beside its beat by as much as it missed" {
  tab = open_with(known_strikes())
  expect title(tab) == "Rows 1 to 12"
  expect tab.texts(css(".disc"))[..12].join("") == "214365241635"
  expect tab.texts(css(".row-number"))[..2] == ["1 H", "2 B"]
  expect tab.texts(css(".reason")) == ["Set aside: no 5"]

  // A beat of 200 ms is 56 wide, and the first is at 92.
  expect tab.attribute(css(".disc.is-stumble.early"), "transform") == "translate(72.4 0)"
  expect tab.attribute(css("[data-tip='Bell 4 in row 2: 40 ms late']"), "transform")
    == "translate(159.2 0)"
}

test "the chosen bell has its blue line, which breaks at a row that's set aside" {
  tab = open_with(known_strikes())
  tab.click("bell 1")
  expect tab.attribute(css(".blue-line"), "d")
    == "M148 15L204 45L260 75L316 105L372 135L372 165M260 225L204 255L148 285L92 315L92 345"
  expect tab.texts(css(".disc:not(.is-filtered-out)")) == List.filled(11, "1")
}

test "the close-up goes to the filter's roughest rows, until it's moved by hand" {
  tab = open_with(rung_with(plain_hunt.repeat(5), (row, _, bell) => {
    if (row, bell) == (2, 1) { 80 } else if (row, bell) == (36, 4) { 30 } else { 0 }
  }))

  expect title(tab) == "Rows 1 to 12"
  tab.click("bell 4")
  expect title(tab) == "Rows 25 to 36"
  tab.click("Earlier rows")
  expect title(tab) == "Rows 13 to 24"
  tab.click("Show everything")
  expect title(tab) == "Rows 13 to 24"
  tab.click("Roughest")
  expect title(tab) == "Rows 1 to 12" and tab.is_disabled("Earlier rows")
}

test "paging back from the end skips no row" {
  tab = open_with(rung(List.filled(25, "1234"[..])))
  tab.click("Later rows")
  tab.click("Later rows")
  expect title(tab) == "Rows 14 to 25"
  tab.click("Earlier rows")
  expect title(tab) == "Rows 3 to 14"
}

test "the keyboard can find out each strike's error" {
  tab = open_with(known_strikes())
  tab.focus("Later rows")
  tab.press("tab")
  wait(1s)
  expect tab.texts(role(:tooltip)) == ["Bell 2 in row 1: 70 ms early"]

  // Row 7 was set aside, so the 37th strike leads row 8.
  for _ in 0..36 { tab.press("right") }
  wait(1s)
  expect tab.texts(role(:tooltip)) == ["Bell 5 in row 8: on the beat"]
  tab.press("tab")
  expect tab.is_focused("Hear it as rung")
}

test "the timeline moves the close-up, and shows where it is" {
  tab = open_with(known_strikes())
  tab.type("Rows shown close up", "61")
  expect title(tab) == "Rows 61 to 72"
  expect style_of(tab, ".window", "left") == "50%" and style_of(tab, ".window", "width") == "10%"
  tab.type("Rows shown close up", "109")
  expect tab.is_disabled("Later rows")

  // The middle of the timeline is where row 61 begins.
  tab.click(css(".scrubber"))
  expect title(tab) == "Rows 55 to 66"
}

test "a drag along the timeline ends when the button is let go" {
  tab = open_with(known_strikes())
  tab.hover(css(".scrubber"))
  tab.pointer_down()
  tab.point_at(css(".scrubber"), 1.0, 20.0)
  expect title(tab) == "Rows 1 to 12" and tab.attribute("Roughest", "aria-pressed") == "false"
  tab.pointer_up()
  tab.hover(css(".scrubber"))
  expect title(tab) == "Rows 1 to 12"
}

test "a practice of one row is shown whole, wherever the last one was left" {
  tab = open_with(rung(["1234"]))
  tab.click("Tuesday practice")
  tab.type("Rows shown close up", "101")
  tab.click("Your file")
  expect title(tab) == "Rows 1 to 1"
  expect tab.is_disabled("Earlier rows") and tab.is_disabled("Later rows")
}

test "with changes only, the roughest rows are in the changes, and the rounds are faded" {
  set_time_limit(120s)
  rows = List.filled(20, "123456"[..]) + plain_hunt.repeat(3)
  tab = open_with(rung_with(rows, (row, place, _) => {
    if (row, place) == (18, 3) { 80 } else if (row, place) == (40, 3) { 30 } else { 0 }
  }))

  expect title(tab) == "Rows 7 to 18" and tab.count(css(".line.faded")) == 0
  tab.click("Changes only")
  expect title(tab) == "Rows 29 to 40" and tab.count(css(".line.faded")) == 0
  tab.click("Earlier rows")
  expect tab.texts(css(".faded .row-number")) == ["17 H", "18 B", "19 H", "20 B"]
  expect tab.attribute(css(".faded .is-stumble"), "data-tip")
    == "Bell 3 in row 18: 80 ms late (left out)"
  tab.click("Roughest")
  expect title(tab) == "Rows 29 to 40"
}
