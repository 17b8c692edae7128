// Says which strikes the charts are showing, and lets each choice be taken back.
import icons { Icon }
import ./session
import ./words

// On a narrow screen the bar and its charts come below the habits, where a new filter would go
// unseen. The width is the one at which style.css stacks the dashboard.
pub fn is_far_down() -> Bool { Window.matches_media("(max-width: 66rem)") }

pub view FilterBar() {
  live choices = session.filter.choices()

  <div class="filter-bar" id="filter-bar" tabindex="-1">
    if @choices.is_empty() {
      <strong>"The whole band"</strong>
    }
    for choice in @choices key words.phrase(choice) {
      <button
        class="choice"
        aria-label="Remove: {words.phrase(choice)}"
        on.click={session.toggle(choice)}
      >
        {words.phrase(choice)}<Icon name={icons.x}/>
      </button>
    }
    <span class="verdict" role="status">{words.verdict(session.summary)}</span>
    if @choices.is_empty() {
      <span class="prompt">"Click a habit, a square or a bar to narrow it down"</span>
    } else {
      <button class="small ghost clear" on.click={session.clear_filter()}>"Show everything"</button>
    }
  </div>
}
