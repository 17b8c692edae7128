// Lists the night's touches with their figures. Choosing one opens its dashboard.
import fields
import extra/data_table
import ./changes_switch
import ./filters { Filter }
import ./night_page
import ./nights { Touch }
import ./practices
import ./scopes { Scope }
import ./session
import ./summaries { end_paces, summarize }
import ./words

// A touch that wasn't judged has a reason in place of its last four figures, and one with no
// changes has neither.
data Entry {
  number: Int,
  name: Text,
  bells: Text,
  judged: Int,
  set_aside: Int,
  left_out: Int,
  reason: Text? = none,
  has_no_changes: Bool = false,
  clean_percent: Int? = none,
  typical_miss: Int? = none,
  first_pace: Int? = none,
  last_pace: Int? = none,
}

Entry is fields.Fields

fn entry_for(touch: Touch, number: Int, scope: Scope) -> Entry {
  entry = Entry {
    number,
    name: touch.recording.name,
    bells: words.bells(touch.bells()),
    judged: touch.rows_judged(scope),
    set_aside: touch.rows_set_aside(scope),
    left_out: touch.rows_left_out(scope),
  }

  match touch.outcome {
    :refused(reason, _) => Entry { ..entry, reason: words.reason(reason) }
    :judged(analysis) if not scope.keeps_any(analysis) => Entry { ..entry, has_no_changes: true }
    :judged(analysis) => {
      summary = summarize(scope.select(analysis)) else panic("some strikes count")
      (first_pace, last_pace) = end_paces(analysis, scope)
      clean_percent = summary.clean_percent()
      Entry { ..entry, clean_percent, typical_miss: summary.typical_miss, first_pace, last_pace }
    }
  }
}

// This outlasts the view, so that coming back from a touch doesn't sum up the night again.
live entries = List.filled_by(practices.opened.night.touches.size, at => {
  entry_for(practices.opened.night.touches[at], at + 1, changes_switch.scope)
})

pub view TouchTable() {
  live is_every_row = changes_switch.scope == :every_row
  live columns = [
    data_table.column("name", "Touch", cell_class: "wrap"),
    data_table.column("bells", "Bells"),
    data_table.column("judged", "Rows judged"),
    data_table.column("set_aside", "Set aside"),
    data_table.column("left_out", "Left out", hidden: @is_every_row),
    data_table.column("clean_percent", "Clean strikes"),
    data_table.column("typical_miss", "Typical miss"),
    data_table.column("first_pace", "Pace"),
  ]

  // They're all on one page.
  live query = data_table.Query { sort: session.touch_order, page_size: nights.most_touches }
  live table = data_table.table(
    @entries,
    entry => "{entry.number}",
    @columns,
    @query,
    on.query: session.order_touches(value.sort),
  )

  <section class="panel" id="touches">
    <h3>"The touches"</h3>
    <p class="hint">"Each is judged against its own beat. Choose one for its dashboard."</p>
    <data_table.Table table={@table} label="Touches" class="in-pane">
      view cell(entry, field) {
        if field == "name" { <Name entry={entry}/> } else { {figure(entry, field) else "—"} }
      }
    </data_table.Table>
  </section>
}

view Name(entry: Entry) {
  if entry.reason is some(reason) {
    <strong>{entry.name}</strong>
    <small>"Not judged. {reason}"</small>
  } else {
    <button
      class="link row-link"
      id="touch-{entry.number}"
      on.click={night_page.open_touch(entry.number - 1, Filter {}, "touch-{entry.number}")}
    >
      {entry.name}
    </button>
    if entry.has_no_changes { <small>"No changes"</small> }
  }
}

fn figure(entry: Entry, field: Str) -> Text? {
  match field {
    "bells" => if entry.bells.is_empty() { none } else { entry.bells }
    "judged" => entry.judged.with_commas()
    "set_aside" => entry.set_aside.with_commas()
    "left_out" => entry.left_out.with_commas()
    "clean_percent" => "{try entry.clean_percent}%"
    "typical_miss" => "{try entry.typical_miss} ms"
    "first_pace" => "{try entry.first_pace} → {try entry.last_pace} ms"
    else => panic("the table has no such column")
  }
}
