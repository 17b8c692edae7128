// Which practice is open. Only this file can change that, and app.stet claims which of the page's
// controls may ask it to. So keep anything to do with the filter out of here.
import ./analysis { Analysis }
import ./recording { Recording }
import ./rows { Practice }
import ./samples { Sample }
import ./session

// `sample` is none for a practice that came from a file.
pub data Opened { sample: Sample?, recording: Recording, analysis: Analysis }

pub var opened = prepare_first()

// The last file that was opened is kept, so that it can be compared with the samples.
pub var own_file: Opened? = none

// It has a name so that the claims in app.stet can let the page fit a beat as it loads.
fn prepare_first() -> Opened { prepare(:tuesday) }

fn prepare(sample: Sample) -> Opened {
  recording = sample.recording()
  analysis = Analysis(Practice(recording.strikes)) catch _ { panic("every sample can be judged") }
  Opened { sample, recording, analysis }
}

pub fn open_sample(sample: Sample) { show(prepare(sample)) }

pub fn open_file(file: Opened) {
  @own_file = file
  show(file)
}

// The next practice may not have the bells or the rows that were being looked at.
fn show(take next: Opened) {
  @opened = next
  session.clear_filter()
  session.follow_roughest()
}
