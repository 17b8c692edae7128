// Names each ringer's most consistent habit. Clicking one filters the charts to it.
import ./changes_switch
import ./filters { Filter }
import ./habits { Habit, strongest_habit }
import ./practices
import ./rows { Bell }
import ./scales { tone }
import ./session
import ./summaries { summarize }
import ./words

// A laptop's window has room for about this many ringers.
const most_in_view = 10

pub view HabitList() {
  live extent = if changes_switch.scope == :every_row {
    "this {practices.noun}"
  } else {
    "the changes"
  }

  <section
    class="panel habits"
    class.is-short={practices.analysis.touch_rows.bells.size <= most_in_view}
  >
    <h3>"Each ringer’s habit"</h3>
    <p class="hint">"The most consistent in {@extent}."</p>
    <ul>
      for bell in practices.analysis.touch_rows.bells {
        <li><Ringer bell={bell}/></li>
      }
    </ul>
  </section>
}

view Ringer(bell: Bell) {
  live habit = strongest_habit(practices.analysis, bell, changes_switch.scope)
  live situation = @habit?.situation else Filter { bell }
  live lean = @habit?.summary.lean() else 0

  <button
    class="plain ringer {tone(@lean).name}"
    id="habit-{bell}"
    aria-pressed={session.filter == @situation}
    on.click={show(@situation)}
  >
    <span class="bell">"{bell}"</span>
    <HabitStory
      who={practices.ringers.get(bell) else "Bell {bell}"}
      habit={@habit}
      typical_miss={if @habit is none { typical_miss(bell) } else { none }}
    />
  </button>
}

// `typical_miss` is shown if there's no habit. A ringer with no strikes that count has neither.
pub view HabitStory(who: Str, habit: Habit?, typical_miss: Int?) {
  <span class="story {tone(habit?.summary.lean() else 0).name}">
    <span class="who">{who}</span>
    if habit is some(named) {
      <span class="what">{describe(named)}</span>
      <small>
        "Usually by {named.summary.lean().abs()} ms · {named.summary.agreeing()} times in {named.summary.count}"
      </small>
    } else if typical_miss is some(ms) {
      <span class="what">"No clear habit"</span>
      <small>"Typical miss {ms} ms"</small>
    } else if changes_switch.scope == :changes_only {
      <span class="what">"No strikes in changes"</span>
    } else {
      <span class="what">"No judged strikes"</span>
    }
  </span>
}

// On a narrow screen the charts are below the list, where a change would go unseen.
fn show(situation: Filter) {
  session.toggle_filter(situation)
  if session.filter == situation and Window.matches_media("(max-width: 66rem)") {
    Window.scroll_to("filter-bar")
  }
}

fn describe(habit: Habit) -> Text {
  "{habit.summary.side().title} {words.situation(habit.situation) else "throughout"}"
}

fn typical_miss(bell: Bell) -> Int? {
  summarize(changes_switch.scope.select(practices.analysis, Filter { bell }))?.typical_miss
}
