import test_tabs { BrowserTab, css, open_blank_tab, open_tab }
import ./filters { Filter }
import ./helpers { choose_file, habits_shown, judged }
import ./made_up_nights { dragging, lines, lone_file_of, swapped }
import ./made_up_ringing { Fault, Ringing, bob_minor, late, rounds }
import ./rows { Strike }

with test_tabs

fn open_touch(strikes: [Strike]) -> BrowserTab {
  tab = open_tab("/")
  choose_file(tab, "touch.csv", lone_file_of(lines("", strikes)))
  tab
}

fn text_of(tab: BrowserTab, selector: Str) -> Text { tab.texts(css(selector)).join(" | ") }

test "the switch starts off, leaves out the rounds at each end, and doesn't change a download" {
  set_time_limit(120s)
  tab = open_touch(bob_minor.ring())
  expect not tab.is_checked("Changes only") and text_of(tab, ".left-out") == ""
  expect text_of(tab, ".verdict") == "864 strikes, usually on the beat, 0 stumbles"
  tab.click("Download")
  tab.click("Changes only")
  expect text_of(tab, ".verdict") == "714 strikes, usually on the beat, 0 stumbles"
  expect text_of(tab, ".left-out") == "25 rows left out. The changes are rows 21 to 139."
  expect text_of(tab, ".overview .value") == "100% | 0 ms | 250 → 250 ms | 1.0 beats | 119"
  tab.click("Download")
  expect tab.downloads()[1].text() == tab.downloads()[0].text()
}

test "a broken row is counted as set aside, whether it's in the changes or left out" {
  set_time_limit(120s)
  tab = open_touch(
    bob_minor.ring().filter(strike => strike.bell != 3 or strike.row is not (1 | 9 | 50))
  )
  expect tab.is_visible("3 set aside") and tab.is_visible("3 rows set aside")
  tab.click("Changes only")
  expect text_of(tab, ".verdict") == "708 strikes, usually on the beat, 0 stumbles"
  expect tab.texts(css(".overview dd")).last_items(2) == ["118", "1 set aside"]
  expect text_of(tab, ".left-out")
    == "25 rows left out, including 2 set aside. The changes are rows 21 to 139."
  expect tab.is_visible("3 rows set aside")
}

test "a habit that the rounds hide is named, and the switch and the filter leave each other alone" {
  set_time_limit(120s)
  faults: List<Fault> = [Fault { bell: 4, ms: 60, situation: Filter { place: 4 } }]
  tab = open_touch(Ringing { ..bob_minor, faults, spell: (21, 139) }.ring())
  square = "Bell 4 in 4th place"
  expect habits_shown(tab).is_empty() and tab.texts(square) == ["0"]
  tab.click("Changes only")
  expect habits_shown(tab) == ["Dan Late in 4th place Usually by 60 ms · 19 times in 19"]
  expect tab.texts(square) == ["+60"]

  tab.click(css("#habit-4"))
  expect tab.attribute("bell 4", "data-tip") == "19 strikes, usually 60 ms late, 19 stumbles"
  expect tab.attribute(css(".has-strikes"), "data-tip") == "19 strikes at about +64 ms"
  tab.click("Changes only")
  expect text_of(tab, ".choice") == "bell 4 | in 4th place"
  expect text_of(tab, ".verdict") == "44 strikes, usually on the beat, 19 stumbles"

  tab.click("Changes only")
  if each(true, false) { tab.press("escape") } else { tab.click("Show everything") }
  expect tab.is_checked("Changes only") and tab.count(css(".choice")) == 0
  expect text_of(tab, ".verdict") == "714 strikes, usually on the beat, 19 stumbles"
}

test "stumbles in the opening rounds don't count" {
  set_time_limit(120s)
  tab = open_touch(Ringing { ..bob_minor, faults: late([2], 60), spell: (1, 20) }.ring())
  expect tab.texts(css(".overview dd"))[..2] == ["97%", "20 stumbles over 50 ms"]
  tab.click("Changes only")
  expect tab.texts(css(".overview dd"))[..2] == ["100%", "0 stumbles over 50 ms"]
}

test "a bell that's late in the opening rounds and early in the changes is named as early" {
  set_time_limit(120s)
  ringing = Ringing { ..bob_minor, row_count: 152, closing_rounds: 12 }
  opening = Ringing { ..ringing, faults: late([6], 60) }.ring()[..20 * 6]
  rest = Ringing { ..ringing, faults: late([6], -40), spell: (21, 139) }.ring()[20 * 6..]
  tab = open_touch(opening + rest)
  expect tab.is_visible("20 stumbles over 50 ms")
  expect habits_shown(tab) == ["Fay Early throughout Usually by 40 ms · 119 times in 152"]
  tab.click("Changes only")
  expect text_of(tab, ".left-out") == "33 rows left out. The changes are rows 21 to 139."
  expect tab.is_visible("0 stumbles over 50 ms")
  expect habits_shown(tab) == ["Fay Early throughout Usually by 40 ms · 119 times in 119"]
}

test "rough rounds set neither the typical miss nor the charts' scale" {
  set_time_limit(120s)
  changes = Ringing { ..bob_minor, row_count: 52, opening_rounds: 40, closing_rounds: 0 }.ring()
  tab = open_touch(changes.map(strike => {
    error = [30, -30, 0, 0, -30, 30][strike.bell - 1] * (if strike.row % 4 < 2 { 1 } else { -1 })
    Strike { ..strike, time: strike.time + (if strike.row <= 40 { error } else { 0 }) }
  }))

  expect tab.texts(css(".overview .value"))[1] == "30 ms" and tab.is_visible("160+ late")
  expect tab.texts(css(".story small"))[0] == "Typical miss 30 ms"
  tab.click("Changes only")
  expect tab.texts(css(".overview .value"))[1] == "0 ms" and tab.is_visible("80+ late")
  expect tab.texts(css(".story small"))[0] == "Typical miss 0 ms"
}

test "the pace is that of the changes" {
  set_time_limit(120s)

  // The first 20 rows are stretched from 250 ms a bell to 300.
  even = bob_minor.ring()
  strikes = even.map(strike => {
    Strike { ..strike, time: strike.time + min(strike.time, even[119].time) / 5 }
  })

  tab = open_touch(strikes)
  expect tab.texts(css(".overview .value"))[2] == "300 → 250 ms"
  tab.click("Changes only")
  expect tab.texts(css(".overview .value"))[2] == "250 → 250 ms"
  expect tab.attribute(css(".has-strikes"), "data-tip") == "714 strikes at about 0 ms"
  expect judged(strikes).blows.all(blow => blow.error() == 0)
}

test "a touch with no changes opens, says so and lists its ringers" {
  set_time_limit(120s)
  file = lone_file_of(lines("B", dragging(4), swapped(3, 4)))
  tab = open_tab("/")
  choose_file(tab, "B.csv", file)
  today = tab.texts(css("main"))
  tab.click("Tuesday practice")
  tab.click("Changes only")
  choose_file(tab, "B.csv", file)
  expect tab.is_visible("No changes") and text_of(tab, ".left-out") == "40 rows left out."
  expect tab.count(css(".overview, .square, .bar, .bin")) == 0
  expect tab.count(css(".line.faded .disc")) == 72 and tab.count(css(".faded .dots")) == 6
  expect text_of(tab, ".who") == "Ann | Ben | Dan | Cat | Eve | Fay"
  expect tab.texts(css(".what")) == List.filled(6, "No strikes in changes")
  tab.click("Changes only")
  expect tab.texts(css("main")) == today
}

test "changes that are all broken read as no changes" {
  set_time_limit(120s)
  tab = open_touch(
    bob_minor.ring().filter(strike => strike.bell != 3 or not 21 <= strike.row <= 139)
  )
  expect tab.texts(css(".overview dd")).last_items(2) == ["25", "119 set aside"]
  tab.click("Changes only")
  expect tab.is_visible("No changes")
  expect text_of(tab, ".left-out") == "144 rows left out, including 119 set aside."
}

test "one row can be all of the changes" {
  set_time_limit(120s)
  tab = open_touch(rounds(20).map(strike => {
    if strike.row == 11 and strike.bell is 2 | 3 {
      Strike { ..strike, bell: 5 - strike.bell }
    } else {
      strike
    }
  }))

  tab.click("Changes only")
  expect text_of(tab, ".verdict") == "6 strikes, usually on the beat, 0 stumbles"
  expect text_of(tab, ".left-out") == "19 rows left out. The only change is row 11."
  expect tab.texts(css(".overview .value"))[2] == "250 → 250 ms"
}

test "the keyboard works the switch, which stays on from one practice to the next" {
  set_time_limit(120s)
  tab = open_tab("/")
  tab.focus("How it works")
  tab.press("tab")
  tab.press("space")
  expect tab.is_checked("Changes only") and tab.is_focused("Changes only")
  tab.click("The runaway")
  expect tab.is_checked("Changes only")
  expect text_of(tab, ".left-out") == "9 rows left out. The changes are rows 7 to 173."
}

test "on a phone the switch is on the first screen, and a tap works it" {
  set_time_limit(120s)
  tab = open_blank_tab()
  tab.add_touch_screen()
  tab.resize(360, 800)
  tab.visit("/")
  tab.tap(each("Tuesday practice", "A whole night"))
  label = tab.bounding_box(css(".changes-switch label"))
  expect label.height >= 32.0 and label.y + label.height < 800.0
  tab.tap(css(".changes-switch label"))
  expect tab.is_checked("Changes only") and not tab.overflows_horizontally(css("html"))
}

test "the help explains the switch" {
  set_time_limit(120s)
  tab = open_tab("/")
  tab.click("How it works")
  expect tab.has_text(css("dialog"), "The “Changes only” switch leaves out every row before")
}
