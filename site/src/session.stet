// The page's state: which practice is open.
import ./analysis { Analysis }
import ./recording { Recording }
import ./rows { Practice }
import ./samples { Sample }

// `sample` is none for a practice that came from a file.
pub data Opened { sample: Sample?, recording: Recording, analysis: Analysis }

pub var opened = prepare(:tuesday)

// The last file that was opened is kept, so that it can be compared with the samples.
pub var own_file: Opened? = none

fn prepare(sample: Sample) -> Opened {
  recording = sample.recording()
  analysis = Analysis(Practice(recording.strikes)) catch _ { panic("every sample can be judged") }
  Opened { sample, recording, analysis }
}

pub fn open_sample(sample: Sample) { show(prepare(sample)) }

pub fn open_file(file: Opened) {
  @own_file = file
  show(file)
}

fn show(take next: Opened) { @opened = next }
