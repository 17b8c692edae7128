// Makes the sound of tower bells with the browser's Web Audio.
import browser
import ./rows { Bell }
import ./score { Note }

// The tones that a founder tunes a bell to. The tierce is a minor third, which is what makes it
// sound like a bell.
table Partial  | ratio: F64 | volume: F64 | seconds: F64 {
  hum          | 0.5        | 0.35        | 2.6
  prime        | 1.0        | 0.4         | 1.6
  tierce       | 1.2        | 0.4         | 1.2
  nominal      | 2.0        | 1.0         | 1.0
  superquint   | 3.0        | 0.45        | 0.45
  upper_octave | 4.15       | 0.3         | 0.2
}

// This gives the browser time to get ready, so that the first notes aren't hurried.
pub const lead_in = 150ms

// A browser allows sound only after a click, so this is made for the first note.
var audio: AudioContext? = none
var speaker: GainNode? = none

// Every note is handed over at once, since the audio's clock is far steadier than a timer.
pub fn ring(notes: [Note], tenor: Bell) {
  silence()
  if @audio is none and window.supports("AudioContext") { @audio = AudioContext() }
  context = @audio else return
  output = GainNode(context, gain: 0.12)
  output.connect(context.destination)
  @speaker = output
  start = context.current_time + F64(lead_in.ms()) / 1000.0
  for note in notes {
    strike(context, output, score.pitch_hz(note.bell, tenor), start + F64(note.at) / 1000.0)
  }
}

fn strike(context: AudioContext, output: GainNode, pitch_hz: F64, time: F64) {
  for partial in Partial.all {
    tone = OscillatorNode(context, frequency: pitch_hz * partial.ratio)
    fade = GainNode(context, gain: 0.0)
    fade.gain.set_value_at_time(0.0, time)
    fade.gain.linear_ramp_to_value_at_time(partial.volume, time + 0.003)
    fade.gain.exponential_ramp_to_value_at_time(0.001, time + partial.seconds)
    tone.connect(fade)
    fade.connect(output)
    tone.start(time)
    tone.stop(time + partial.seconds)
  }
}

pub fn silence() {
  if @speaker.take() is some(output) { output.disconnect() }
}
