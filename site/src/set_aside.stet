// Lists the broken rows, and says what's wrong with each.
import fields
import extra/data_table
import ./passages
import ./practices
import ./rows { Row, longest_silence_ms }
import ./session
import ./words

data Entry { row: Int, heard: Text, reason: Text }
Entry is fields.Fields

// A badly mislabeled file can put thousands of strikes in one row.
const most_bells_shown = 20

fn entry_for(row: Row) -> Entry {
  bells = row.strikes.first_items(most_bells_shown).map(strike => "{strike.bell}").join(" ")
  Entry {
    row: row.number,
    heard: if row.strikes.size > most_bells_shown { "{bells} …" } else { bells },
    reason: row.faults(practices.analysis.touch_rows.bells).map(words.fault).join(", "),
  }
}

fn show_close_up(row: Int) {
  session.move_passage(row - passages.length / 2 + 1)
  Window.scroll_into_view("close-up")
}

pub view SetAside() {
  live entries = practices.analysis.touch_rows.broken.map(entry_for)
  live columns = [
    data_table.column("row", "Row", width: 76),
    data_table.column("heard", "Bells heard", sortable: false, width: 156),
    data_table.column("reason", "Why", width: 96),
  ]
  live table = data_table.table(@entries, entry => "{entry.row}", @columns, is_paged: false)

  <section class="panel" id="set-aside">
    <h3>"{@entries.size.with_noun("row")} set aside"</h3>
    <p class="hint">
      "A row is judged only if it holds each bell exactly once, with no silence of over {longest_silence_ms / 1000} seconds in it. The others don’t affect the beat, the charts or the habits."
    </p>
    <data_table.Table
      table={@table}
      label="Rows set aside"
      empty="Every row was complete."
      cards={false}
      style.max-height="22.5rem"
    >
      view cell(entry, field) {
        if field == "row" {
          <button
            class="link"
            aria-label="Show row {entry.row}"
            on.click={show_close_up(entry.row)}
          >
            "{entry.row}"
          </button>
        } else {
          {@table.cell_text(entry, field)}
        }
      }
    </data_table.Table>
  </section>
}
