// What's said of one ringer, on a touch's dashboard and on the night's page.
import ./changes_switch
import ./habits { Habit }
import ./scales { tone }
import ./words

// `typical_miss` is shown if there's no habit. A ringer with no strikes that count has neither.
pub view HabitStory(who: Str, habit: Habit?, typical_miss: Int?) {
  <span class="story {tone(habit?.summary.lean() else 0).name}">
    <span class="who">{who}</span>
    if habit is some(named) {
      <span class="what">{describe(named)}</span>
      <small>
        "Usually by {named.summary.lean().abs()} ms · {named.summary.agreeing()} times in {named.summary.count}"
      </small>
    } else if typical_miss is some(ms) {
      <span class="what">"No clear habit"</span>
      <small>"Typical miss {ms} ms"</small>
    } else if changes_switch.scope == :changes_only {
      <span class="what">"No strikes in changes"</span>
    } else {
      <span class="what">"No judged strikes"</span>
    }
  </span>
}

fn describe(habit: Habit) -> Text {
  "{habit.summary.side().title} {words.situation(habit.situation) else "throughout"}"
}
