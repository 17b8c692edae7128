// The figures for a whole touch or a whole night, which no filter changes.
import ./analysis { Analysis, stumble_ms }
import ./nights { Night }
import ./scopes { Scope }
import ./summaries { end_paces, summarize }
import ./words

pub view Overview(analysis: Analysis, scope: Scope) {
  if scope.keeps_any(analysis) {
    <Figures analysis={analysis} scope={scope}/>
  } else {
    <div class="no-changes">
      <p class="value">"No changes"</p>
      <p class="hint">
        "Every complete row is rounds. Turn off “Changes only” to see its figures."
      </p>
    </div>
  }
}

view Figures(analysis: Analysis, scope: Scope) {
  live summary = summarize(scope.select(analysis)) else panic("some strikes count")
  live paces = end_paces(analysis, scope)

  <dl class="overview">
    <Figure name="Clean strikes" value="{@summary.clean_percent()}%">
      "{@summary.stumbles.with_noun("stumble")} over {stumble_ms} ms"
    </Figure>
    <Figure name="Typical miss" value="{@summary.typical_miss} ms">"early or late"</Figure>
    <Figure name="Pace" value="{@paces.0} → {@paces.1} ms">"bell to bell, start to finish"</Figure>
    <Figure name="Handstroke pause" value={words.beats(analysis.pause)}>"the custom is one"</Figure>
    <Figure name="Rows judged" value={scope.rows_judged(analysis).with_commas()}>
      "{scope.rows_set_aside(analysis).with_commas()} set aside"
    </Figure>
  </dl>
}

pub view LeftOut(analysis: Analysis, scope: Scope) {
  live broken = analysis.touch_rows.broken.size - scope.rows_set_aside(analysis)

  {words.left_out(scope.rows_left_out(analysis), @broken)}
  if analysis.changes is some(found) {
    if found.first == found.last {
      " The only change is row {found.first}."
    } else {
      " The changes are rows {found.first} to {found.last}."
    }
  }
}

pub view NightLeftOut(night: Night, scope: Scope) {
  live broken = night.rows_set_aside(:every_row) - night.rows_set_aside(scope)

  {words.left_out(night.rows_left_out(scope), @broken)}
}

pub view NightOverview(night: Night, scope: Scope) {
  live extent = if scope == :every_row { "all night" } else { "apart from those left out" }

  <dl class="overview">
    <Figure name="Touches" value="{night.touches.size}">
      "{night.touches.count(touch => touch.is_judged())} judged"
    </Figure>
    <Figure name="Rows judged" value={night.rows_judged(scope).with_commas()}>{@extent}</Figure>
    <Figure name="Rows set aside" value={night.rows_set_aside(scope).with_commas()}>
      {@extent}
    </Figure>
  </dl>
}

view Figure(name: Str, value: Str, children: view()) {
  <div>
    <dt>{name}</dt>
    <dd class="value">{value}</dd>
    <dd class="muted">children()</dd>
  </div>
}
