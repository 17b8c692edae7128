// Plays the rows that are shown close up, as they were rung or as they should have been.
import icons { Icon }
import ./bell_sound
import ./practices
import ./score { Note, Version }
import ./session

var playing: Version? = none
pub var sounding: Note? = none

// The last bell is left to ring on for this long.
const last_ring = 1s

action play(version: Version) {
  restart if running

  notes = score.notes(session.passage, version)
  bell_sound.ring(notes, practices.analysis.touch_rows.bells.max() else panic("a band has bells"))
  (@playing, @sounding) = (version, none)
  start = Clock.monotonic() + bell_sound.lead_in
  for note in notes {
    await sleep(max(start + Duration.from_ms(note.at) - Clock.monotonic(), 0s))
    @sounding = note
  }

  await sleep(last_ring)
  (@playing, @sounding) = (none, none)
}

fn stop() {
  play.stop()
  bell_sound.silence()
  (@playing, @sounding) = (none, none)
}

// What's heard is always what's shown.
task stop_when_the_rows_change {
  restart on session.passage, practices.chosen_touch

  stop()
}

pub view ListenButtons() {
  <div class="row listen">
    for version in Version.all {
      is_playing = @playing == version
      <button class.primary={is_playing} on.click={if is_playing { stop() } else { play(version) }}>
        <Icon name={if is_playing { icons.square } else { icons.play }}/>
        if is_playing { "Stop" } else { {version.label} }
      </button>
    }
  </div>
}
