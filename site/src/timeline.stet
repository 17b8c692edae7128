// The practice from start to finish: the beat that was fitted, and each strike's error against it.
import ./analysis { Blow, stumble_ms }
import ./filters { Filter }
import ./plots { PaceRange, Span }
import ./scales { Tone, tone }
import ./session
import ./words

live span = Span(session.opened.analysis)

pub view Timeline() {
  <section class="panel">
    <h3>"From start to finish"</h3>
    <p class="hint">
      "The band’s own pace, and a dot for each strike’s error. Stumbles fall outside the shading."
    </p>
    <div class="timeline">
      <PaceChart/>
      <ErrorChart/>
      <div class="row-numbers"><span>"Row {@span.first}"</span><span>"Row {@span.last}"</span></div>
    </div>
  </section>
}

view PaceChart() {
  live range = PaceRange(session.opened.analysis)

  <div class="labels pace-labels">
    <span>"{@range.quickest} ms"</span><strong>"faster ↑"</strong><span>"{@range.slowest} ms"</span>
  </div>
  <Plot class="pace" aria-label="The pace of each row">
    <path class="pace-line" d={plots.pace_line(session.opened.analysis, @span, @range)}/>
  </Plot>
}

view ErrorChart() {
  live top = plots.error_y(stumble_ms, session.scale)
  live middle = plots.height / 2
  live everyone = dots(session.opened.analysis.blows)

  <div class="labels error-labels">
    <strong class="late">"{session.scale.reach} late"</strong>
    <span>"on beat"</span>
    <strong class="early">"{session.scale.reach} early"</strong>
  </div>
  <Plot class="errors" aria-label="The error of each strike: {words.verdict(session.summary)}">
    <rect class="clean" y={@top} width={plots.width} height={plots.height - 2 * @top}/>
    <path class="beat" d="M0 {@middle}H{plots.width}"/>
    if session.filter != Filter {} { <path class="dots others" d={@everyone}/> }
    <g class.chosen={session.filter != Filter {}}>
      for shade in Tone.all {
        blows = session.selected.filter(blow => tone(blow.error()) == shade)
        <path class="dots {shade.name}" d={dots(blows.filter(blow => not blow.is_stumble()))}/>
        <path class="dots stumbles {shade.name}" d={dots(blows.filter(blow => blow.is_stumble()))}/>
      }
    </g>
  </Plot>
}

fn dots(blows: [Blow]) -> Text {
  plots.dots(blows, session.opened.analysis.practice.bells.size, @span, session.scale)
}

view Plot(children: view(), ...svg) {
  <svg viewBox="0 0 {plots.width} {plots.height}" preserveAspectRatio="none" role="img" ...>
    children()
  </svg>
}
