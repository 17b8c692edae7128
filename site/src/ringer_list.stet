// Names each ringer's most consistent habit of the night. Choosing one shows it touch by touch.
import icons { Icon }
import ./bar { Bar }
import ./changes_switch
import ./filters { Filter }
import ./findings { Finding }
import ./habit_story { HabitStory }
import ./night_page
import ./practices
import ./ringers { Turn }
import ./scales { Scale, tone }
import ./session
import ./words

pub view RingerList() {
  <section class="panel" id="ringers">
    <h3>"The ringers"</h3>
    <p class="hint">
      "Their most consistent habit of the night, on any bell. Choose one to see whether they improved."
    </p>
    <ul>
      for nth, finding in session.findings.ringers { <Ringer finding={finding} nth={nth}/> }
    </ul>
    <p class="hint unnamed">
      "{session.findings.unnamed_strikes.with_noun("judged strike has", "judged strikes have")} no ringer’s name."
    </p>
  </section>
}

view Ringer(finding: Finding, nth: Int) {
  live is_chosen = session.chosen_ringer == finding.name

  <li class.is-chosen={@is_chosen}>
    <button
      class="plain ringer"
      id="ringer-{nth + 1}"
      aria-expanded={@is_chosen}
      on.click={session.toggle_ringer(finding.name)}
    >
      <HabitStory
        who={finding.name}
        habit={finding.habit}
        typical_miss={finding.overall?.typical_miss}
      />
      if finding.may_be_the_bell { <span class="badge warning">"may be the bell"</span> }
      <Icon name={if @is_chosen { icons.chevron_up } else { icons.chevron_down }}/>
    </button>
    if @is_chosen { <Turns finding={finding}/> }
  </li>
}

view Turns(finding: Finding) {
  live situation = finding.habit?.situation else Filter {}
  live turns = ringers.turns(finding.name, practices.opened.night, changes_switch.scope, @situation)
  live scale = Scale.around(@turns.filter_map(turn => turn.summary?.errors))

  <div class="turns">
    <p class="hint">
      "Their usual error {words.situation(@situation) else "overall"}, touch by touch. Choose a line to see those strikes."
    </p>
    for nth, turn in @turns key nth { <Line turn={turn} nth={nth} scale={@scale}/> }
  </div>
}

view Line(turn: Turn, nth: Int, scale: Scale) {
  <button
    class="plain turn"
    id="turn-{nth + 1}"
    disabled={not is_judged(turn)}
    on.click={night_page.open_touch(turn.touch, turn.filter, "turn-{nth + 1}")}
  >
    <span class="where">
      <span>{practices.opened.night.touches.get(turn.touch)?.recording.name else ""}</span>
      <small>"on the {turn.bell}"</small>
    </span>
    <span class="track">
      if turn.summary is some(summary) { <Bar errors={summary.errors} scale={scale}/> }
    </span>
    <span class="figure">
      if turn.summary is some(summary) {
        <strong class={tone(summary.lean()).name}>{words.timing(summary.lean())}</strong>
        <small>{summary.count.with_noun("strike")}</small>
      } else {
        <small>
          if is_judged(turn) { "no strikes" } else { "not judged" }
        </small>
      }
    </span>
  </button>
}

fn is_judged(turn: Turn) -> Bool {
  practices.opened.night.touches.get(turn.touch) is some(touch) and touch.is_judged()
}
