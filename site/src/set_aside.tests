import test_tabs { css, open_tab }
import ./helpers { known_strikes, open_with, rung, rung_with }

with test_tabs

test "each broken row is listed with what was heard, and can be seen close up" {
  tab = open_with(known_strikes())
  expect tab.texts(css("#set-aside h3")) == ["2 rows set aside"]
  expect tab.texts(css("#set-aside td"))
    == ["7", "6 3 4 1 2", "no 5", "120", "1 2 3 4 5 6 6", "6 twice"]
  tab.click("Show row 120")
  expect tab.texts(css("#close-up h3")) == ["Rows 109 to 120"]
  expect tab.texts(css(".reason")) == ["Set aside: 6 twice"]
}

test "every kind of fault is put into words" {
  tab = open_with(rung(List.filled(12, "1234"[..]) + ["", "1119"]))
  expect tab.texts(css("#set-aside td:last-child"))
    == ["nothing heard", "1 heard 3 times, no 2, no 3, no 4, 9 isn’t in the band"]
  tab.click("Show row 14")
  expect tab.texts(css(".reason")) == ["Set aside: nothing heard", "Set aside: 5 faults"]
}

test "a silence is given as a reason, beside any others" {
  rows = List.filled(10, "1234"[..]) + ["1234", "124"]
  tab = open_with(rung_with(rows, (row, _, bell) => if row > 10 and bell == 2 {
    20_000
  } else {
    0
  }))

  expect tab.texts(css("#set-aside td"))
    == ["11", "1 3 4 2", "19,600 ms of silence", "12", "1 4 2", "no 3, 19,800 ms of silence"]
  expect tab.texts(css(".reason"))
    == ["Set aside: 19,600 ms of silence", "Set aside: no 3, 19,800 ms of silence"]
  expect tab.is_visible("0 stumbles over 50 ms") and tab.is_visible("2 set aside")
  expect tab.texts(css("#set-aside .hint"))[0].contains("with no silence of over 2 seconds")
}

test "a touch with no broken row says so" {
  tab = open_tab("/")
  expect not tab.is_visible("Every row was complete.")
  tab.click("The runaway")
  expect tab.is_visible("Every row was complete.") and tab.is_visible("0 rows set aside")
}
