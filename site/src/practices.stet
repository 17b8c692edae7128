// Which practice is open. Only this file can change that, and app.stet claims which of the page's
// controls may ask it to. So keep anything to do with the filter out of here.
import ./nights { Touch }
import ./samples { Sample }
import ./session

// `sample` is none for a practice that came from a file.
pub data Opened { sample: Sample?, title: Text, note: Text, touch: Touch }

pub var opened = prepare_first()

// What the dashboard shows.
pub live ringers = @opened.touch.recording.ringers

pub live analysis = match @opened.touch.outcome {
  :judged(analysis) => analysis
  :refused(_, _) => panic("only a judged touch is shown")
}

// The last file that was opened is kept, so that it can be compared with the samples.
pub var own_file: Opened? = none

// It has a name so that the claims in app.stet can let the page fit a beat as it loads.
fn prepare_first() -> Opened { prepare(:tuesday) }

fn prepare(sample: Sample) -> Opened {
  Opened { sample, title: sample.title, note: sample.note, touch: Touch(sample.recording()) }
}

pub fn open_sample(sample: Sample) { show(prepare(sample)) }

pub fn open_file(file: Opened) {
  @own_file = file
  show(file)
}

// The next practice may not have the bells or the rows that were being looked at.
fn show(take next: Opened) {
  @opened = next
  session.clear_filter()
  session.follow_roughest()
}
