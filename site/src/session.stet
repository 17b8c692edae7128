// Which of the open practice's strikes are being looked at, and how its night is laid out.
import ./changes_switch
import ./filters { Choice, Filter }
import ./findings { Findings }
import ./passages
import ./plots { Span }
import ./practices
import ./scales { Scale }
import ./summaries { summarize }

pub var filter = Filter {}

pub live selected = changes_switch.scope.select(practices.analysis, @filter)
pub live summary = summarize(@selected)
pub live scale = Scale(practices.analysis, changes_switch.scope)

pub live span = Span(practices.analysis)

// Until someone moves the close-up, it goes to wherever the selected strikes are roughest.
pub var chosen_start: Int? = none

pub live passage_start = @chosen_start
  else passages.roughest_in(@selected, practices.analysis, changes_switch.scope, @span)

pub live passage = passages.lines(practices.analysis, @passage_start)

pub fn is_left_out(row: Int) -> Bool { not changes_switch.scope.keeps(practices.analysis, row) }

pub fn toggle(choice: Choice) { @filter = @filter.toggled(choice) }

// Goes straight to a situation, or back to the whole band if it's the one that's showing.
pub fn toggle_filter(situation: Filter) {
  @filter = if @filter == situation { Filter {} } else { situation }
}

pub fn set_filter(situation: Filter) { @filter = situation }

pub fn clear_filter() { @filter = Filter {} }

pub fn move_passage(row: Int) { @chosen_start = passages.start_near(row, @span) }

pub fn follow_roughest() { @chosen_start = none }

// The column that the table of touches is sorted by, which is kept while a touch is showing.
pub var touch_order = ""

pub fn order_touches(sort: Str) { @touch_order = sort }

pub live findings = Findings(practices.opened.night, changes_switch.scope)

pub var chosen_ringer: Text? = none

pub fn toggle_ringer(name: Str) {
  @chosen_ringer = if @chosen_ringer == name { none } else { name }
}

pub fn forget_night() { (@touch_order, @chosen_ringer) = ("", none) }
