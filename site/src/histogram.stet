// The spread of the selected strikes' errors.
import ./analysis { stumble_ms }
import ./arrow_keys { Stop }
import ./plots
import ./scales { tone }
import ./session
import ./words

pub view Histogram() {
  live counts = plots.histogram(session.selected, session.scale)
  live tallest = max(@counts.max() else 0, 1)
  live width = plots.bin_width(session.scale)

  <div class="histogram">
    <h3>"Spread"</h3>
    <div
      class="bins"
      role="group"
      aria-label="The spread of errors: {words.verdict(session.summary)}"
    >
      for at, count in @counts key at {
        error = (at - plots.bins_each_side) * @width
        beyond = if at == 0 or at == @counts.size - 1 { " or beyond" } else { "" }
        tip = "{count.with_noun("strike")} at about {words.signed(error)} ms{beyond}"
        stop = Stop { chart: "bin", nth: at, count: @counts.size }
        <div
          class="bin {tone(error).name}"
          role="img"
          aria-label={tip}
          data-tip={tip}
          id={stop.id()}
          tabindex={stop.tabindex()}
          on.keydown={stop.move_focus(event)}
          style.height="{count * 100 / @tallest}%"
          class.has-strikes={count > 0}
        ></div>
      }
    </div>
    <div class="ticks" aria-hidden="true">
      for error in ticks(session.scale.reach) {
        <span style.left="{session.scale.across(error)}%">{words.signed(error)}</span>
      }
    </div>
  </div>
}

// The limits of a stumble are marked, unless they'd crowd the zero.
fn ticks(reach: Int) -> List<Int> {
  outer = if reach <= 4 * stumble_ms { stumble_ms } else { reach / 2 }
  [-outer, 0, outer]
}
