import test_tabs { css, open_tab, wait }
import ./helpers { known_strikes, open_with, plain_hunt, rung_with, wobbly_strikes }
import ./made_up_ringing { Ringing, in_step }

with test_tabs

test "each ringer is named with their habit, and how often it showed" {
  tab = open_with(known_strikes())
  expect tab.texts(css(".who")) == ["Ann", "Bob", "Cy", "Dot", "Eve", "Bell 6"]
  expect tab.texts(css(".early .what")) == ["Early at handstroke when leading"]
  expect tab.texts(css("#habit-2 small")) == ["Usually by 70 ms · 10 times in 10"]
  expect tab.texts(css(".late .what")) == ["Late at backstroke"]
  expect tab.texts(css("#habit-4 small")) == ["Usually by 40 ms · 59 times in 59"]
  expect tab.texts(css("#habit-1 .what")) == ["No clear habit"]
}

test "when the back bells drag, the page blames just them, and shows the others' pace and pause" {
  tab = open_with(rung_with(List.filled(60, "123456"[..]), (_, _, bell) => if bell >= 5 {
    60
  } else {
    0
  }))

  expect tab.texts(css(".what"))
    == List<Text>.filled(4, "No clear habit") + List<Text>.filled(2, "Late throughout")
  expect tab.texts(css(".late small")) == List.filled(2, "Usually by 60 ms · 60 times in 60")
  expect tab.texts(css(".overview .value"))[2..4] == ["200 → 200 ms", "1.0 beats"]
  expect tab.is_visible("120 stumbles over 50 ms")
}

test "when the whole band hurries its backstrokes, the page blames nobody, and shows their pause" {
  ringing = Ringing { bell_count: 8, working: 8, row_count: 224, hurry: 20, scatter: 15.0 }
  tab = open_with(ringing.ring())
  expect tab.texts(css(".what")) == List.filled(8, "No clear habit")
  expect tab.texts(css(".overview .value"))[3] == "1.0 beats"
}

test "two changes of speed a row apart give nobody a stumble or a habit" {
  strikes = in_step(8, 20, at => if at < 84 { 260.0 } else if at < 92 { 220.0 } else { 180.0 })
  expect strikes[80..96].map(strike => strike.time - strikes[0].time) == [
    22100, 22360, 22620, 22880, 23100, 23320, 23540, 23760,
    23980, 24200, 24420, 24640, 24820, 25000, 25180, 25360,
  ]
  tab = open_with(strikes)
  expect tab.is_visible("0 stumbles over 50 ms")
  expect tab.texts(css(".what")) == List.filled(8, "No clear habit")
}

test "a ringer who misses both ways has no habit, but does have a typical miss" {
  tab = open_with(wobbly_strikes())
  expect tab.texts(css(".what")) == List.filled(6, "No clear habit")
  expect tab.texts(css(".ringer small"))[1..3] == ["Typical miss 30 ms", "Typical miss 0 ms"]
}

test "the strikes that went against a habit aren't counted for it" {
  tab = open_with(rung_with(plain_hunt.repeat(5), (row, _, bell) => {
    if bell != 3 { 0 } else if row % 20 == 0 { 10 } else { -30 }
  }))

  expect tab.texts(css("#habit-3 small")) == ["Usually by 30 ms · 57 times in 60"]
}

test "a habit filters the charts to its own strikes, and a second click goes back" {
  tab = open_with(known_strikes())
  tab.click("after bell 1")
  tab.click(css("#habit-4"))
  expect tab.texts(css(".choice")) == ["bell 4", "at backstroke"]
  expect tab.texts(css(".verdict")) == ["59 strikes, usually 40 ms late, 0 stumbles"]
  tab.click(css("#habit-4"))
  expect tab.is_visible("The whole band")
  tab.click(css("#habit-1"))
  expect tab.texts(css(".choice")) == ["bell 1"]
}

test "the list follows the practice, and not the filter" {
  tab = open_tab("/")
  tab.click("at handstroke")
  expect tab.texts(css(".what")) == [
    "Early when leading", "No clear habit", "Early throughout", "Late at backstroke",
    "Late after bell 8", "No clear habit", "Early at handstroke", "Late in 8th place",
  ]
  tab.click("The runaway")
  expect tab.texts(css(".what")) == List.filled(8, "No clear habit")
}

test "on a phone, a habit brings its charts into view" {
  tab = open_tab("/")
  tab.resize(390, 800)
  tab.click(css("#habit-4"))
  wait(1s)
  expect 0.0 <= tab.bounding_box(css(".by-bell")).y < 400.0
}
