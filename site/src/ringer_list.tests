import test_tabs { css }
import ./helpers { choose_file, habits_shown }
import ./made_up_nights {
  ben_moves, dragging, eight, file_of, lines, odd_four, open_night, six, swapped, three,
}
import ./made_up_ringing { late, rounds }

with test_tabs

test "a ringer's habit is followed from bell to bell, and each line opens just its strikes" {
  set_time_limit(120s)
  tab = open_night(ben_moves())
  expect tab.texts(css(".who")) == ["Ann", "Ben", "Cat", "Dan", "Eve", "Fay"]
  expect habits_shown(tab) == ["Ben Late at handstroke Usually by 60 ms · 12 times in 12"]
  expect tab.is_visible("0 judged strikes have no ringer’s name.")
    and tab.is_visible("No bell is suspect.")

  tab.click(css("#ringer-2"))
  expect tab.texts(css(".turn"))
    == ["A on the 2 60 ms late 6 strikes", "B on the 5 60 ms late 6 strikes"]
  tab.press("tab")
  tab.press("tab")
  tab.press("enter")
  expect tab.texts(css(".heading h2")) == ["B"]
    and tab.texts(css(".choice")) == ["bell 5", "at handstroke"]
  expect tab.texts(css(".verdict")) == ["6 strikes, usually 60 ms late, 6 stumbles"]
  expect tab.texts(css(".who")) == ["Ann", "Eve", "Cat", "Dan", "Ben", "Fay"]
  expect tab.texts(css(".what")) == List.filled(6, "No clear habit")

  tab.click("Back to the night")
  expect tab.is_focused(css("#turn-2"))
  tab.click(css("#ringer-2"))
  expect tab.count(css(".turn")) == 0
}

test "strikes with no name are counted, and the chosen ringer doesn't carry over to another night" {
  set_time_limit(120s)
  tab = open_night(ben_moves())
  tab.click(css("#ringer-2"))
  choose_file(tab, "blank.csv", file_of(ben_moves(in_second: [])))
  expect tab.is_visible("72 judged strikes have no ringer’s name.")
  expect habits_shown(tab).is_empty() and tab.count(css(".turn")) == 0
}

test "a ringer with no habit has lines for all their strikes, even in a touch that wasn't judged" {
  set_time_limit(120s)
  tab = open_night(six() + three() + eight() + lines("Few", rounds(2, bell_count: 3), ["Zoe"]))
  expect habits_shown(tab) == ["Zoe No judged strikes"]
  tab.click(css("#ringer-1"))
  expect tab.texts(css(".turn")) == [
    "Six on the 1 on the beat 120 strikes",
    "Three on the 1 not judged",
    "Eight on the 1 on the beat 39 strikes",
  ]
  expect tab.is_disabled(css("#turn-2"))
  tab.click(css("#turn-3"))
  expect tab.texts(css(".heading h2")) == ["Eight"] and tab.texts(css(".choice")) == ["bell 1"]
}

test "a line opens even if the habit's situation can't come up in that touch" {
  set_time_limit(120s)
  tab = open_night(
    lines("A", rounds(20, bell_count: 8, faults: late([8], 40)))
      + lines("B", rounds(20), swapped(1, 8))
  )
  expect habits_shown(tab) == ["Hal Late in 8th place Usually by 40 ms · 20 times in 20"]
  tab.click(css("#ringer-8"))
  expect tab.texts(css("#turn-2")) == ["B on the 1 no strikes"]
  tab.click(css("#turn-2"))
  expect tab.texts(css(".choice")) == ["bell 1", "in 8th place"]
    and tab.texts(css(".verdict")) == ["no strikes"]
}

test "a suspect bell is listed with its ringers, whose habits are marked and still named" {
  set_time_limit(120s)
  tab = open_night(odd_four())
  expect tab.texts(css("#suspects h4, #suspects li")) == [
    "The 4 is suspect at backstroke",
    "Cat: usually 40 ms late (20 strikes)",
    "Dan: usually 40 ms late (20 strikes)",
  ]
  story = "Late at backstroke in 4th place Usually by 40 ms · 20 times in 20"
  expect habits_shown(tab) == ["Cat {story} may be the bell", "Dan {story} may be the bell"]
  expect not tab.is_visible("No bell is suspect.")

  choose_file(tab, "cleared.csv", file_of(odd_four() + lines("C", rounds(20), swapped(4, 5))))
  expect habits_shown(tab) == ["Cat {story}", "Dan {story}"]
    and tab.is_visible("No bell is suspect.")
}

test "two spellings of one ringer's name can make a bell suspect" {
  set_time_limit(120s)
  first = lines("A", dragging(4), ["", "", "", "Dan"])
  tab = open_night(first + lines("B", dragging(4), ["", "", "", "dan"]))
  story = "Late at backstroke Usually by 40 ms"
  expect habits_shown(tab)
    == ["Dan", "dan"].map(name => "{name} {story} · 20 times in 20 may be the bell")
  expect tab.texts(css("#suspects h4")) == ["The 4 is suspect at backstroke"]

  choose_file(tab, "mended.csv", file_of(first + lines("B", dragging(4), ["", "", "", "Dan"])))
  expect habits_shown(tab) == ["Dan {story} · 40 times in 40"]
  expect tab.is_visible("No bell is suspect.")
}
