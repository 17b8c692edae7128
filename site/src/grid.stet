// A map of the whole touch, with a square for each bell in each situation.
import ./changes_switch
import ./filters { Facet, Filter }
import ./practices
import ./rows { Bell }
import ./scales { tone }
import ./session
import ./summaries { Group, break_down, fewest_strikes }
import ./words

pub view Grid() {
  live extent = if changes_switch.scope == :every_row {
    "whole {practices.noun}"
  } else {
    "changes"
  }

  <section class="panel">
    <header>
      <h3>"Which bell, and when"</h3>
      <p class="hint">
        "The usual error in ms, " <strong class="early">"early"</strong> " or "
        <strong class="late">"late"</strong>
        ", over the {@extent}. Small print rests on fewer than {fewest_strikes} strikes."
      </p>
    </header>
    <div class="blocks">
      <Block facet={:stroke} title="Stroke"/>
      <Block facet={:place} title="Position in the row"/>
      <Block facet={:after} title="Bell it followed"/>
    </div>
  </section>
}

view Block(facet: Facet, title: Str) {
  live bells = practices.analysis.touch_rows.bells
  live choices = facet.choices(@bells)

  <div class="block grid-{facet.name}" style.flex-grow="{@choices.size + 1}">
    <h4>{title}</h4>
    <div class="line">
      <span></span>
      for at, choice in @choices key at { <span class="column">{words.label(choice)}</span> }
    </div>
    for bell in @bells { <Line bell={bell} facet={facet}/> }
  </div>
}

view Line(bell: Bell, facet: Facet) {
  live groups = break_down(practices.analysis, changes_switch.scope, Filter { bell }, facet)

  <div class="line" class.is-chosen={session.filter.bell == bell}>
    <span class="bell">"{bell}"</span>
    for at, group in @groups key at { <Square bell={bell} group={group}/> }
  </div>
}

// The Tab key skips these, since there are so many and the bar charts reach the same situations.
view Square(bell: Bell, group: Group) {
  live situation = Filter { bell }.narrowed(group.choice)
  live name = "Bell {bell} {words.phrase(group.choice)}"

  if group.summary is some(summary) {
    strength = session.scale.share(summary.lean()).abs()
    <button
      class="plain square {tone(summary.lean()).name}"
      class.is-thin={summary.count < fewest_strikes}
      tabindex="-1"
      aria-label={@name}
      aria-pressed={session.filter == @situation}
      data-tip="{@name}: {words.verdict(summary)}"
      style.--strength="{(strength * 100.0).round()}%"
      on.click={session.toggle_filter(@situation)}
    >
      {words.signed(summary.lean())}
    </button>
  } else {
    <span class="square"></span>
  }
}
