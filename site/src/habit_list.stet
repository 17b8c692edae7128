// Names each ringer's most consistent habit. Clicking one filters the charts to it.
import ./changes_switch
import ./filter_bar
import ./filters { Filter }
import ./habit_story { HabitStory }
import ./habits { strongest_habit }
import ./practices
import ./rows { Bell }
import ./scales { tone }
import ./session
import ./summaries { summarize }

// A laptop's window has room for about this many ringers.
const most_in_view = 10

pub view HabitList() {
  live extent = if changes_switch.scope == :every_row {
    "this {practices.noun}"
  } else {
    "the changes"
  }

  <section
    class="panel habits"
    class.is-short={practices.analysis.touch_rows.bells.size <= most_in_view}
  >
    <h3>"Each ringer’s habit"</h3>
    <p class="hint">"The most consistent in {@extent}."</p>
    <ul>
      for bell in practices.analysis.touch_rows.bells {
        <li><Ringer bell={bell}/></li>
      }
    </ul>
  </section>
}

view Ringer(bell: Bell) {
  live habit = strongest_habit(practices.analysis, bell, changes_switch.scope)
  live situation = @habit?.situation else Filter { bell }
  live lean = @habit?.summary.lean() else 0

  <button
    class="plain ringer {tone(@lean).name}"
    id="habit-{bell}"
    aria-pressed={session.filter == @situation}
    on.click={show(@situation)}
  >
    <span class="bell">"{bell}"</span>
    <HabitStory
      who={practices.ringers.get(bell) else "Bell {bell}"}
      habit={@habit}
      typical_miss={if @habit is none { typical_miss(bell) } else { none }}
    />
  </button>
}

fn show(situation: Filter) {
  session.toggle_filter(situation)
  if session.filter == situation and filter_bar.is_far_down() { Window.scroll_to("filter-bar") }
}

fn typical_miss(bell: Bell) -> Int? {
  summarize(changes_switch.scope.select(practices.analysis, Filter { bell }))?.typical_miss
}
