// The figures for a whole touch or a whole night, which no filter changes.
import ./analysis { Analysis, stumble_ms }
import ./nights { Night }
import ./quartiles { median }
import ./summaries { summarize }
import ./words

// The pace at each end is the median of this many rows, since one row's is a little unsteady.
const rows_at_each_end = 6

// In milliseconds, at the start and at the finish.
pub fn end_paces(analysis: Analysis) -> (Int, Int) {
  paces = analysis.rows.map(row => row.pace_us)
  (
    words.pace_ms(median(paces.first_items(rows_at_each_end))),
    words.pace_ms(median(paces.last_items(rows_at_each_end))),
  )
}

pub view Overview(analysis: Analysis) {
  live summary = summarize(analysis.blows) else panic("an analysis has strikes")
  live paces = end_paces(analysis)

  <dl class="overview">
    <Figure name="Clean strikes" value="{@summary.clean_percent()}%">
      "{@summary.stumbles.with_noun("stumble")} over {stumble_ms} ms"
    </Figure>
    <Figure name="Typical miss" value="{@summary.typical_miss} ms">"early or late"</Figure>
    <Figure name="Pace" value="{@paces.0} → {@paces.1} ms">"bell to bell, start to finish"</Figure>
    <Figure name="Handstroke pause" value={words.beats(analysis.pause)}>"the custom is one"</Figure>
    <Figure name="Rows judged" value={analysis.rows.size.with_commas()}>
      "{analysis.practice.broken.size.with_commas()} set aside"
    </Figure>
  </dl>
}

pub view NightOverview(night: Night) {
  <dl class="overview">
    <Figure name="Touches" value="{night.touches.size}">
      "{night.touches.count(touch => touch.is_judged())} judged"
    </Figure>
    <Figure name="Rows judged" value={night.rows_judged().with_commas()}>"all night"</Figure>
    <Figure name="Rows set aside" value={night.rows_set_aside().with_commas()}>"all night"</Figure>
  </dl>
}

view Figure(name: Str, value: Str, children: view()) {
  <div>
    <dt>{name}</dt>
    <dd class="value">{value}</dd>
    <dd class="muted">children()</dd>
  </div>
}
