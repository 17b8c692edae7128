// The figures for the whole practice, which no filter changes.
import ./analysis { Analysis, stumble_ms }
import ./quartiles { median }
import ./summaries { summarize }
import ./words

// The pace at each end is the median of this many rows, since one row's is a little unsteady.
const rows_at_each_end = 6

pub view Overview(analysis: Analysis) {
  live summary = summarize(analysis.blows) else panic("an analysis has strikes")
  live paces = analysis.rows.map(row => row.pace_us)
  live first_pace = words.pace_ms(median(@paces.first_items(rows_at_each_end)))
  live last_pace = words.pace_ms(median(@paces.last_items(rows_at_each_end)))

  <dl class="overview">
    <Figure
      name="Clean strikes"
      value={words.percent(@summary.count - @summary.stumbles, @summary.count)}
    >
      "{@summary.stumbles.with_noun("stumble")} over {stumble_ms} ms"
    </Figure>
    <Figure name="Typical miss" value="{@summary.typical_miss} ms">"early or late"</Figure>
    <Figure name="Pace" value="{@first_pace} → {@last_pace} ms">
      "bell to bell, start to finish"
    </Figure>
    <Figure name="Handstroke pause" value={words.beats(analysis.pause)}>"the custom is one"</Figure>
    <Figure name="Rows judged" value={analysis.rows.size.with_commas()}>
      "{analysis.practice.broken.size.with_commas()} set aside"
    </Figure>
  </dl>
}

view Figure(name: Str, value: Str, children: view()) {
  <div>
    <dt>{name}</dt>
    <dd class="value">{value}</dd>
    <dd class="muted">children()</dd>
  </div>
}
