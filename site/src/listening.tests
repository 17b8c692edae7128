import test_tabs { BrowserTab, css, wait }
import ./helpers { known_strikes, open_with }

with test_tabs

fn lit(tab: BrowserTab) -> List<Text> { tab.texts(css(".is-sounding")) }

test "each bell lights up as it sounds, and the passage ends by itself" {
  tab = open_with(known_strikes())
  tab.click("Hear it on the beat")
  wait(250ms)
  expect lit(tab) == ["2"]
  wait(400ms)
  expect lit(tab) == ["4"] and tab.is_visible("Stop")
  wait(17s)
  expect lit(tab).is_empty() and not tab.is_visible("Stop")
}

test "as it was rung, Bob's early lead leaves a longer gap" {
  tab = open_with(known_strikes())
  tab.click("Hear it on the beat")
  wait(390ms)
  expect lit(tab) == ["1"]
  tab.click("Hear it as rung")
  wait(390ms)
  expect lit(tab) == ["2"] and tab.is_visible("Hear it on the beat")
}

test "it stops when it's told to, or when other rows are shown" {
  set_time_limit(120s)
  tab = open_with(known_strikes())
  tab.click("Hear it as rung")
  wait(1s)
  tab.click(each("Stop", "Later rows", "The runaway"))
  wait(1s)
  expect lit(tab).is_empty() and tab.is_visible("Hear it as rung")
}

test "it plays on through a filter that leaves the same rows showing" {
  tab = open_with(known_strikes())
  tab.click("Later rows")
  tab.click("Hear it as rung")
  tab.click("bell 4")
  wait(1s)
  expect lit(tab).size == 1
}
