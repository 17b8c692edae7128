// The touch from start to finish: the beat that was fitted, and each strike's error against it.
import ./analysis { Blow, stumble_ms }
import ./changes_switch
import ./filters { Filter }
import ./passages
import ./plots { PaceRange }
import ./practices
import ./scales { Tone, tone }
import ./session
import ./words

pub view Timeline() {
  <section class="panel">
    <h3>"From start to finish"</h3>
    <p class="hint">
      "The band’s own pace, and a dot for each strike’s error. Stumbles fall outside the shading. "
      "A zigzag in the pace means that the band rings one stroke quicker than the other, which is nobody’s error. "
      "Click or drag to see any rows close up."
      if changes_switch.scope == :changes_only { " The faded rows are left out." }
    </p>
    <div class="timeline">
      <PaceChart/>
      <ErrorChart/>
      <Scrubber/>
      <div class="row-numbers">
        <span>"Row {session.span.first}"</span><span>"Row {session.span.last}"</span>
      </div>
    </div>
  </section>
}

// Lies over both charts, and marks the rows that are shown close up. The slider is for the
// keyboard.
view Scrubber() {
  var is_dragging = false
  live rows = F64(session.span.size())

  fn center_on(pointer: PointerEvent) {
    row = session.span.first + (pointer.x / pointer.width * @rows).round().to_int_clamped()
    session.move_passage(row - passages.length / 2)
  }

  <div
    class="scrubber"
    on.click={center_on(event)}
    on.pointerdown={@is_dragging = event.button == 0}
    on.pointermove={if @is_dragging { center_on(event) }}
    on.pointerup={@is_dragging = false}
    on.pointercancel={@is_dragging = false}
  >
    <input
      type="range"
      class="sr-only"
      aria-label="Rows shown close up"
      min={session.span.first}
      max={passages.last_start(session.span)}
      step="2"
      value={session.passage_start}
      on.input={session.move_passage(value)}
    />
    <div
      class="window"
      style.left="{F64(session.passage_start - session.span.first) * 100.0 / @rows}%"
      style.width="{F64(session.passage.size) * 100.0 / @rows}%"
    ></div>
  </div>
}

view PaceChart() {
  live range = PaceRange(practices.analysis)
  live kept = practices.analysis.rows.filter(row => not session.is_left_out(row.number))

  <div class="labels pace-labels">
    <span>"{@range.quickest} ms"</span><strong>"faster ↑"</strong><span>"{@range.slowest} ms"</span>
  </div>
  <Plot class="pace" aria-label="The pace of each row">
    if changes_switch.scope == :changes_only {
      <path
        class="pace-line faded"
        d={plots.pace_line(practices.analysis.rows, session.span, @range)}
      />
    }
    <path class="pace-line" d={plots.pace_line(@kept, session.span, @range)}/>
  </Plot>
}

view ErrorChart() {
  live top = plots.error_y(stumble_ms, session.scale)
  live middle = plots.height / 2
  live everyone = dots(practices.analysis.blows)
  live left_out = practices.analysis.blows.filter(blow => session.is_left_out(blow.row))

  <div class="labels error-labels">
    <strong class="late">"{session.scale.reach}+ late"</strong>
    <span>"on beat"</span>
    <strong class="early">"{session.scale.reach}+ early"</strong>
  </div>
  <Plot class="errors" aria-label="The error of each strike: {words.verdict(session.summary)}">
    <rect class="clean" y={@top} width={plots.width} height={plots.height - 2 * @top}/>
    <path class="beat" d="M0 {@middle}H{plots.width}"/>
    if session.filter != Filter {} { <path class="dots others" d={@everyone}/> }
    if changes_switch.scope == :changes_only {
      <g class="faded"><Dots selected={session.filter.select(@left_out)}/></g>
    }
    <Dots selected={session.selected}/>
  </Plot>
}

view Dots(selected: [Blow]) {
  <g class.chosen={session.filter != Filter {}}>
    for shade in Tone.all {
      blows = selected.filter(blow => tone(blow.error()) == shade)
      <path class="dots {shade.name}" d={dots(blows.filter(blow => not blow.is_stumble()))}/>
      <path class="dots stumbles {shade.name}" d={dots(blows.filter(blow => blow.is_stumble()))}/>
    }
  </g>
}

fn dots(blows: [Blow]) -> Text {
  plots.dots(blows, practices.analysis.touch_rows.bells.size, session.span, session.scale)
}

view Plot(children: view(), ...svg) {
  <svg viewBox="0 0 {plots.width} {plots.height}" preserveAspectRatio="none" role="img" ...>
    children()
  </svg>
}
