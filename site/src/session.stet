// The page's state: which practice is open, and which of its strikes are being looked at.
import ./analysis { Analysis }
import ./filters { Choice, Filter }
import ./recording { Recording }
import ./rows { Practice }
import ./samples { Sample }
import ./scales { Scale }
import ./summaries { summarize }

// `sample` is none for a practice that came from a file.
pub data Opened { sample: Sample?, recording: Recording, analysis: Analysis }

pub var opened = prepare(:tuesday)

// The last file that was opened is kept, so that it can be compared with the samples.
pub var own_file: Opened? = none

pub var filter = Filter {}

pub live selected = @filter.select(@opened.analysis.blows)
pub live summary = summarize(@selected)
pub live scale = Scale(@opened.analysis)

// Only opening a practice fits a beat, so no click on a filter can.
fn prepare(sample: Sample) -> Opened {
  recording = sample.recording()
  analysis = Analysis(Practice(recording.strikes)) catch _ { panic("every sample can be judged") }
  Opened { sample, recording, analysis }
}

pub fn open_sample(sample: Sample) { show(prepare(sample)) }

pub fn open_file(file: Opened) {
  @own_file = file
  show(file)
}

// The filter is cleared, since the next practice may not have the bells that it names.
fn show(take next: Opened) {
  @opened = next
  clear_filter()
}

pub fn toggle(choice: Choice) { @filter = @filter.toggled(choice) }

// Goes straight to a situation, or back to the whole band if it's the one that's showing.
pub fn toggle_filter(situation: Filter) {
  @filter = if @filter == situation { Filter {} } else { situation }
}

pub fn clear_filter() { @filter = Filter {} }
