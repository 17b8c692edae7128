// Lists each bell and stroke that may be odd-struck, with the ringers who make it seem so.
import ./session
import ./summaries { fewest_strikes }
import ./words

pub view SuspectList() {
  <section class="panel" id="suspects">
    <h3>"The ringer or the bell?"</h3>
    <p class="hint">
      "A bell may be odd-struck if two or more ringers had {fewest_strikes} strikes on it at a stroke, and all were out the same way. They may just share a fault."
    </p>
    if session.findings.suspects.is_empty() { <p>"No bell is suspect."</p> }
    for suspect in session.findings.suspects key (suspect.bell, suspect.stroke) {
      <h4 class={suspect.side.name}>"The {suspect.bell} is suspect at {suspect.stroke.word}"</h4>
      <ul>
        for witness in suspect.witnesses key witness.name {
          <li>
            "{witness.name}: usually {words.timing(witness.summary.lean())} "
            <small>"({witness.summary.count.with_noun("strike")})"</small>
          </li>
        }
      </ul>
    }
  </section>
}
