// A dozen rows as ringers write them, down the page, with each bell drawn where it really struck.
import icons { Icon }
import ./analysis { Blow, JudgedRow }
import ./arrow_keys { Stop }
import ./listening { ListenButtons }
import ./passages { Line }
import ./practices
import ./rows { Fault, stroke_of }
import ./scales { tone }
import ./session
import ./words

const margin = 64.0
const beat_width = 56.0
const row_height = 30

pub view CloseUp() {
  live start = session.passage_start

  <section class="panel" id="close-up" style.--readable-width="{readable_width()}px">
    <header>
      <h3>"Rows {@start} to {@start + session.passage.size - 1}"</h3>
      <button
        class="small"
        aria-pressed={session.chosen_start is none}
        on.click={session.follow_roughest()}
      >
        "Roughest"
      </button>
      <button
        class="small icon"
        aria-label="Earlier rows"
        disabled={@start == session.span.first}
        on.click={session.move_passage(passages.earlier(@start, session.span))}
      >
        <Icon name={icons.chevron_left}/>
      </button>
      <button
        class="small icon"
        aria-label="Later rows"
        disabled={@start == passages.last_start(session.span)}
        on.click={session.move_passage(passages.later(@start, session.span))}
      >
        <Icon name={icons.chevron_right}/>
      </button>
    </header>
    <p class="hint">
      "The upright lines are the beat, with early bells to the left and late ones to the right. A solid disc is a stumble."
    </p>
    <div class="rows"><Rows/></div>
    <ListenButtons/>
  </section>
}

fn full_width(bell_count: Int) -> F64 { margin + beat_width * F64(bell_count) }

// Up to eight bells shrink to fit a phone. More would be too small to read, so they scroll instead.
fn readable_width() -> F64 {
  bell_count = practices.analysis.touch_rows.bells.size
  if bell_count <= 8 { 0.0 } else { (0.85 * full_width(bell_count)).round() }
}

view Rows() {
  live bell_count = practices.analysis.touch_rows.bells.size
  live width = full_width(@bell_count)
  live height = session.passage.size * row_height
  live blows = session.passage.flat_map(line => if line is :judged(row) { row.blows } else { [] })

  <svg viewBox="0 0 {@width} {@height}" role="group" aria-label="The rows, strike by strike">
    for place in 1..=@bell_count {
      <path class="beat" d="M{beat_x(place)} 0V{@height}"/>
    }
    if session.filter.bell is some(bell) { <path class="blue-line" d={blue_line(bell)}/> }
    for line in session.passage key line.number() {
      <g
        class="line"
        class.faded={session.is_left_out(line.number())}
        transform="translate(0 {row_y(line.number())})"
      >
        <Row line={line} width={@width} shown={@blows}/>
      </g>
    }
  </svg>
}

view Row(line: Line, width: F64, shown: [Blow]) {
  <text class="row-number" x="0">
    "{line.number()} {if stroke_of(line.number()) == :hand { "H" } else { "B" }}"
  </text>
  match line {
    :judged(row) => for blow in row.blows key blow.bell {
      nth = shown.find(blow) else panic("its row is shown")
      <Disc
        blow={blow}
        x={strike_x(blow, row)}
        stop={Stop { chart: "disc", nth, count: shown.size }}
      />
    }
    :set_aside(row) => {
      <rect class="set-aside" x={margin} y="-11" width={width - margin} height="22" rx="5"/>
      <text class="reason" x={(margin + width) / 2.0}>
        "Set aside: {reason(row.faults(practices.analysis.touch_rows.bells))}"
      </text>
    }
  }
}

// There's only room to spell out a couple of faults.
fn reason(faults: [Fault]) -> Text {
  if faults.size > 2 { "{faults.size} faults" } else { faults.map(words.fault).join(", ") }
}

view Disc(blow: Blow, x: F64, stop: Stop) {
  live aside = if session.is_left_out(blow.row) { " (left out)" } else { "" }
  live tip = "Bell {blow.bell} in row {blow.row}: {words.timing(blow.error())}{@aside}"

  <g
    class="disc {tone(blow.error()).name}"
    class.is-stumble={blow.is_stumble()}
    class.is-sounding={
      listening.sounding is some(note) and note.row == blow.row and note.bell == blow.bell
    }
    class.is-filtered-out={not session.filter.matches(blow)}
    transform="translate({x} 0)"
    role="img"
    aria-label={@tip}
    data-tip={@tip}
    id={stop.id()}
    tabindex={stop.tabindex()}
    on.keydown={stop.move_focus(event)}
  >
    <circle r="11"/>
    <text>"{blow.bell}"</text>
  </g>
}

fn beat_x(place: Int) -> F64 { margin + beat_width * (F64(place) - 0.5) }

fn row_y(number: Int) -> Int {
  (number - session.passage_start) * row_height + row_height / 2
}

// An error is drawn to the same scale as the beat, up to half a beat either way.
fn strike_x(blow: Blow, row: JudgedRow) -> F64 {
  beats = F64(blow.error()) * 1000.0 / F64(max(row.pace_us, 1))
  (beat_x(blow.place) + beat_width * beats.clamp(-0.5, 0.5)).round_to(1)
}

// Ringers learn a method by the path of their own bell through the rows, and call it the blue line.
fn blue_line(bell: Int) -> Text {
  var path = "", pen = "M"
  for line in session.passage {
    if line is :judged(row) and row.blows.first_where(blow => blow.bell == bell) is some(blow) {
      path.add("{pen}{strike_x(blow, row)} {row_y(row.number)}")
      pen = "L"
    } else {
      pen = "M"
    }
  }

  path
}
