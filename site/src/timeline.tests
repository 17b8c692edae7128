import test_tabs { BrowserTab, css, open_tab, role, wait }
import ./helpers { known_strikes, open_with, plain_hunt, rung_with, style_of, wobbly_strikes }
import ./made_up_ringing { in_step }

with test_tabs

fn path(tab: BrowserTab, selector: Str) -> Text {
  tab.attribute(css(selector), "d") else panic("that's no path")
}

// The known touch has 120 rows, which are 10 units wide, and each millisecond is a unit high.
test "each selected strike is drawn at its own row, place and error" {
  tab = open_with(known_strikes())
  expect path(tab, ".stumbles.early") == List.filled_by(10, at => "M{at * 120 + 1} 150h0").join("")
  expect path(tab, ".stumbles.late") == ""
  tab.click("bell 4")
  tab.click("in 6th place")
  expect path(tab, ".dots.late:not(.stumbles)")
    == List.filled_by(10, at => "M{at * 120 + 99} 40h0").join("")
  expect path(tab, ".stumbles.early") == ""
  expect tab.attribute(css(".clean"), "y") == "30"
    and tab.attribute(css(".clean"), "height") == "100"
}

test "a rougher touch gets a wider scale, which no filter changes" {
  tab = open_with(wobbly_strikes())
  expect tab.texts(css(".overview .value"))[..2] == ["100%", "30 ms"]
  tab.click("bell 3")
  expect tab.texts(css(".error-labels strong")) == ["160+ late", "160+ early"]

  // All 240 strikes stay in the background, behind the 40 that are selected.
  expect path(tab, ".others").bytes.count(byte => byte == 'M') == 240
  expect path(tab, ".dots.on_beat:not(.stumbles)").bytes.count(byte => byte == 'M') == 40
}

test "the histogram counts the selected strikes" {
  tab = open_with(known_strikes())
  tab.click("bell 2")
  expect tab.count(css(".bin.has-strikes")) == 2
  expect tab.attribute(css(".early.has-strikes"), "data-tip") == "10 strikes at about −72 ms"
  expect tab.attribute(css(".on_beat.has-strikes"), "data-tip") == "108 strikes at about 0 ms"
  expect style_of(tab, ".early.has-strikes", "height") == "9%"
}

test "the keyboard can find out the count in each of the histogram's bins" {
  tab = open_with(known_strikes())
  tab.click("bell 2")
  tab.focus("at backstroke")
  tab.press("tab")
  tab.press("right")
  wait(1s)
  expect tab.texts(role(:tooltip)) == ["10 strikes at about −72 ms"]
  tab.press("tab")
  expect tab.is_focused("Rows shown close up")
}

test "a band that speeds up is drawn speeding up, and is faultless" {
  paces = [250, 250, 250, 250, 220, 220, 180, 180, 180, 180]
  strikes = in_step(6, 10, at => F64(paces[at / 6]))
  tab = open_with(strikes.filter(strike => (strike.row, strike.bell) != (3, 1)))
  expect tab.texts(css(".pace-labels span")) == ["170 ms", "260 ms"]
  expect path(tab, ".pace-line")
    == "M60 142h0L180 142M420 142h0L540 88L660 88L780 17L900 17L1020 17L1140 17"

  // A pause is measured by the mean pace of the rows on either side, which gives 0.87, 0.8 and 1.
  expect tab.texts(css(".overview .value")) == ["100%", "0 ms", "235 → 180 ms", "0.9 beats", "9"]
  expect tab.count(css(".bin.has-strikes")) == 1
}

test "filtering moves neither the beat nor any strike's dot" {
  tab = open_tab("/")
  pace = path(tab, ".pace-line")
  figures = tab.texts(css(".overview dd"))
  late_stumbles = Set.of(path(tab, ".stumbles.late").split('M').list())
  for choice in ["at backstroke", "bell 4", "in 3rd place"] {
    tab.click(choice)
    expect path(tab, ".pace-line") == pace and tab.texts(css(".overview dd")) == figures
    remaining = path(tab, ".stumbles.late")
    expect not remaining.is_empty() and remaining.split('M').all(dot => late_stumbles.has(dot))
  }
}

test "the timeline says what a zigzag in the pace means" {
  expect open_with(known_strikes())
    .has_text(css(".panel:has(.timeline) .hint"), "A zigzag in the pace means")
}

// There are 20 rows, which are 60 units wide, and the changes are rows 5 to 15.
test "the rows that are left out are drawn where they were, but faded" {
  set_time_limit(120s)
  rounds = List.filled(4, "123456"[..])
  tab = open_with(rung_with(rounds + plain_hunt + rounds, (row, place, _) => {
    if place == 3 and row is 3 | 9 | 16 { 60 } else { 0 }
  }))

  pace = path(tab, ".pace-line")
  expect path(tab, ".stumbles.late") == "M145 20h0M505 20h0M925 20h0"
    and tab.count(css(".faded")) == 0
  tab.click("Changes only")
  expect path(tab, ".faded .stumbles.late") == "M145 20h0M925 20h0"
  expect path(tab, ".errors > g > .stumbles.late") == "M505 20h0"
  expect path(tab, ".pace-line.faded") == pace
  expect path(tab, ".pace-line:not(.faded)")
    == "M270 80h0{List.filled_by(10, at => "L{330 + 60 * at} 80").join("")}"
}
