// The spread of the selected strikes' errors.
import ./analysis { stumble_ms }
import ./plots
import ./scales { tone }
import ./session
import ./words

pub view Histogram() {
  live counts = plots.histogram(session.selected, session.scale)
  live tallest = max(@counts.max() else 0, 1)
  live width = plots.bin_width(session.scale)

  <div class="histogram">
    <h3>"Spread"</h3>
    <div
      class="bins"
      role="img"
      aria-label="The spread of errors: {words.verdict(session.summary)}"
    >
      for at, count in @counts key at {
        error = (at - plots.bins_each_side) * @width
        beyond = if at == 0 or at == @counts.size - 1 { " or beyond" } else { "" }
        <div
          class="bin {tone(error).name}"
          data-tip="{count.with_noun("strike")} at about {words.signed(error)} ms{beyond}"
          style.height="{count * 100 / @tallest}%"
          class.has-strikes={count > 0}
        ></div>
      }
    </div>
    <div class="ticks" aria-hidden="true">
      for error in ticks(session.scale.reach) {
        <span style.left="{session.scale.across(error)}%">{words.signed(error)}</span>
      }
    </div>
  </div>
}

// The limits of a stumble are marked, unless they'd crowd the zero.
fn ticks(reach: Int) -> List<Int> {
  outer = if reach <= 4 * stumble_ms { stumble_ms } else { reach / 2 }
  [-outer, 0, outer]
}
