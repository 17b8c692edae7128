import test_tabs { css, open_tab }
import ./filters { Filter }
import ./helpers { habits_shown, table_of }
import ./made_up_nights { dragging, lines, open_night, swapped }
import ./made_up_ringing { Fault, Ringing, bob_minor, late, rounds }
import ./rows { Bell }

with test_tabs

fn bob_with(bell: Bell, ms: Int, situation: Filter) -> Ringing {
  Ringing { ..bob_minor, faults: [Fault { bell, ms, situation }] }
}

test "a ringer's habit and lines are those of the changes, and a line opens with the switch on" {
  set_time_limit(120s)
  at_hand = Filter { stroke: :hand }
  tab = open_night(
    lines("A", bob_with(2, 60, at_hand).ring())
      + lines("B", bob_with(5, 60, at_hand).ring(), swapped(2, 5))
  )
  expect habits_shown(tab) == ["Ben Late at handstroke Usually by 60 ms · 144 times in 144"]
  tab.click(css("#ringer-2"))
  tab.click("Changes only")
  expect habits_shown(tab) == ["Ben Late at handstroke Usually by 60 ms · 120 times in 120"]
  expect tab.texts(css(".turn"))
    == ["A on the 2 60 ms late 60 strikes", "B on the 5 60 ms late 60 strikes"]
  expect tab.texts(css(".left-out")) == ["50 rows left out."]

  tab.click(css("#turn-2"))
  expect tab.texts(css(".heading h2")) == ["B"] and tab.is_checked("Changes only")
  expect tab.texts(css(".choice")) == ["bell 5", "at handstroke"]
  expect tab.texts(css(".verdict")) == ["60 strikes, usually 60 ms late, 60 stumbles"]
  tab.click("Back to the night")
  expect tab.is_checked("Changes only")
}

test "a touch with no changes says so, and makes no bell suspect" {
  set_time_limit(120s)
  tab = open_night(
    lines("A", bob_with(4, 40, Filter { stroke: :back }).ring())
      + lines("B", dragging(4), swapped(3, 4))
  )
  expect tab.texts(css("#suspects h4")) == ["The 4 is suspect at backstroke"]
  tab.click("Changes only")
  expect table_of(tab) == [
    "A | 6 (1–6) | 119 | 0 | 25 | 100% | 0 ms | 250 → 250 ms",
    "B No changes | 6 (1–6) | 0 | 0 | 40 | — | — | —",
  ]
  expect tab.texts(css(".left-out")) == ["65 rows left out."]
    and tab.is_visible("No bell is suspect.")
  expect habits_shown(tab) == ["Dan Late at backstroke Usually by 40 ms · 59 times in 59"]
  tab.click(css("#ringer-4"))
  expect tab.texts(css(".turn")) == ["A on the 4 40 ms late 59 strikes", "B on the 3 no strikes"]
  tab.click(css("#turn-2"))
  expect tab.is_visible("No changes") and tab.texts(css(".verdict")) == ["no strikes"]
}

test "the table, the totals and the unnamed strikes follow the switch, and every row is counted" {
  set_time_limit(120s)
  rough = Ringing { ..bob_minor, faults: late([2], 60), spell: (1, 20) }.ring()
  tab = open_night(
    lines("A", rough.filter(strike => strike.bell != 3 or strike.row is not (50 | 143)), ["Ann"])
      + lines("B", dragging(4), ["Zoe"])
      + lines("C", rounds(10, bell_count: 3), [])
  )
  (table, totals) = (table_of(tab), tab.texts(css(".overview .value")))
  expect table[0] == "A | 6 (1–6) | 142 | 2 | 97% | 0 ms | 250 → 250 ms"
    and totals == ["3", "182", "12"]
  expect tab.is_visible("910 judged strikes have no ringer’s name.")

  tab.click("Changes only")
  expect table_of(tab)[0] == "A | 6 (1–6) | 118 | 1 | 25 | 100% | 0 ms | 250 → 250 ms"
  expect table_of(tab)[2]
    == "C Not judged. It takes at least 4 bells to find a beat. | 3 (1–3) | 0 | 10 | 0 | — | — | —"
  expect tab.texts(css(".overview .value")) == ["3", "118", "11"]
  expect tab.texts(css(".left-out")) == ["65 rows left out, including 1 set aside."]
  expect tab.is_visible("590 judged strikes have no ringer’s name.")
  expect habits_shown(tab) == ["Zoe No strikes in changes"]

  // Sorting by a column that then goes leaves the table as it was.
  tab.click(css("th button", text: "Left out"))
  expect table_of(tab)[0].starts_with("C ")
  tab.click("Changes only")
  expect table_of(tab) == table and tab.texts(css(".overview .value")) == totals
}

test "the table has room for its extra column on a laptop" {
  set_time_limit(120s)
  tab = open_tab("/")
  tab.resize(each(900, 1220, 1250, 1280), 800)
  tab.click("A whole night")
  tab.click("Changes only")
  (panel, pace) =
    (tab.bounding_box(css("#touches")), tab.bounding_box(css("tr:first-child td:last-child")))
  expect pace.x + pace.width <= panel.x + panel.width
}
