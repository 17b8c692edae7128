// Four bar charts of how early or late the strikes are. Clicking a bar filters all the others.
import ./bar { Bar }
import ./changes_switch
import ./filters { Choice, Facet }
import ./histogram { Histogram }
import ./practices
import ./session
import ./summaries { Group, break_down }
import ./words

pub view LeanCharts() {
  <section class="panel">
    <div class="leans">
      <LeanChart facet={:bell} title="Bell"/>
      <LeanChart facet={:place} title="Position in the row"/>
      <LeanChart facet={:after} title="Bell it followed"/>
      <div class="pair">
        <LeanChart facet={:stroke} title="Stroke"/>
        <Histogram/>
      </div>
    </div>
    <p class="hint">
      "Each bar is the usual (median) error in milliseconds, and its whisker spans the middle half of the strikes."
    </p>
  </section>
}

view LeanChart(facet: Facet, title: Str) {
  live groups = break_down(practices.analysis, changes_switch.scope, session.filter, facet)
  live has_choice = @groups.any(group => session.filter.has(group.choice))

  <div class="lean by-{facet.name}" class.has-choice={@has_choice} role="group" aria-label={title}>
    <h3>{title}</h3>
    <div class="axis" aria-hidden="true">
      <span class="early">"early"</span><span class="late">"late"</span>
    </div>
    for at, group in @groups key at {
      <LeanRow group={group}/>
    }
  </div>
}

view LeanRow(group: Group) {
  live verdict = words.verdict(group.summary)

  <button
    class="plain lean-row"
    aria-label={words.phrase(group.choice)}
    aria-pressed={session.filter.has(group.choice)}
    data-tip={@verdict}
    on.click={session.toggle(group.choice)}
  >
    <span class="name">{words.label(group.choice)} <small>{ringer_of(group.choice)}</small></span>
    <span class="track">
      if group.summary is some(summary) { <Bar errors={summary.errors} scale={session.scale}/> }
    </span>
    <span class="figure">
      if group.summary is some(summary) { {words.signed(summary.lean())} } else { "·" }
    </span>
  </button>
}

fn ringer_of(choice: Choice) -> Text {
  :bell(bell) = choice else return ""
  name = practices.ringers.get(bell) else return ""
  " {name}"
}
