// The page's state: which practice is open, and which of its strikes are being looked at.
import ./analysis { Analysis }
import ./filters { Choice, Filter }
import ./passages
import ./plots { Span }
import ./recording { Recording }
import ./rows { Practice }
import ./samples { Sample }
import ./scales { Scale }
import ./summaries { summarize }

// `sample` is none for a practice that came from a file.
pub data Opened { sample: Sample?, recording: Recording, analysis: Analysis }

pub var opened = prepare(:tuesday)

// The last file that was opened is kept, so that it can be compared with the samples.
pub var own_file: Opened? = none

pub var filter = Filter {}

pub live selected = @filter.select(@opened.analysis.blows)
pub live summary = summarize(@selected)
pub live scale = Scale(@opened.analysis)

pub live span = Span(@opened.analysis)

// Until someone moves the close-up, it goes to wherever the selected strikes are roughest.
pub var chosen_start: Int? = none
pub live passage_start = @chosen_start else passages.roughest(@selected, @span)
pub live passage = passages.lines(@opened.analysis, @passage_start)

// Only opening a practice fits a beat, so no click on a filter can.
fn prepare(sample: Sample) -> Opened {
  recording = sample.recording()
  analysis = Analysis(Practice(recording.strikes)) catch _ { panic("every sample can be judged") }
  Opened { sample, recording, analysis }
}

pub fn open_sample(sample: Sample) { show(prepare(sample)) }

pub fn open_file(file: Opened) {
  @own_file = file
  show(file)
}

// The next practice may not have the bells or the rows that were being looked at.
fn show(take next: Opened) {
  @opened = next
  clear_filter()
  follow_roughest()
}

pub fn toggle(choice: Choice) { @filter = @filter.toggled(choice) }

// Goes straight to a situation, or back to the whole band if it's the one that's showing.
pub fn toggle_filter(situation: Filter) {
  @filter = if @filter == situation { Filter {} } else { situation }
}

pub fn clear_filter() { @filter = Filter {} }

pub fn move_passage(row: Int) { @chosen_start = passages.start_near(row, @span) }

pub fn follow_roughest() { @chosen_start = none }
