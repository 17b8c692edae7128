// Names each ringer's most consistent habit. Clicking one filters the charts to it.
import ./filters { Filter }
import ./habits { Habit, strongest_habit }
import ./practices
import ./rows { Bell }
import ./scales { tone }
import ./session
import ./summaries { summarize }
import ./words

pub view HabitList() {
  <section class="panel habits">
    <h3>"Each ringer’s habit"</h3>
    <p class="hint">"The most consistent in this practice."</p>
    <ul>
      for bell in practices.analysis.practice.bells {
        <li><Ringer bell={bell}/></li>
      }
    </ul>
  </section>
}

view Ringer(bell: Bell) {
  live habit = strongest_habit(practices.analysis, bell)
  live situation = @habit?.situation else Filter { bell }
  live lean = @habit?.summary.lean() else 0

  <button
    class="plain ringer {tone(@lean).name}"
    id="habit-{bell}"
    aria-pressed={session.filter == @situation}
    on.click={show(@situation)}
  >
    <span class="bell">"{bell}"</span>
    <span class="story">
      <span class="who">{practices.ringers.get(bell) else "Bell {bell}"}</span>
      if @habit is some(habit) {
        <span class="what">{describe(habit)}</span>
        <small>
          "Usually by {@lean.abs()} ms · {habit.agreeing()} times in {habit.summary.count}"
        </small>
      } else {
        <span class="what">"No clear habit"</span>
        <small>"Typical miss {typical_miss(bell)} ms"</small>
      }
    </span>
  </button>
}

// On a narrow screen the charts are below the list, where a change would go unseen.
fn show(situation: Filter) {
  session.toggle_filter(situation)
  if session.filter == situation and Window.matches_media("(max-width: 66rem)") {
    Window.scroll_to("filter-bar")
  }
}

fn describe(habit: Habit) -> Text {
  side = if habit.summary.lean() < 0 { "Early" } else { "Late" }
  phrases = Filter { ..habit.situation, bell: none }.choices().map(words.phrase)
  if phrases.is_empty() { "{side} throughout" } else { "{side} {phrases.join(" ")}" }
}

fn typical_miss(bell: Bell) -> Int {
  blows = Filter { bell }.select(practices.analysis.blows)
  summarize(blows)?.typical_miss else panic("every complete row has this bell")
}
