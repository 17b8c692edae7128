// The page's state: which practice is open.
import ./analysis { Analysis }
import ./recording { Recording }
import ./rows { Practice }
import ./samples { Sample }

// `sample` is none for a practice that came from a file.
pub data Opened { sample: Sample?, recording: Recording, analysis: Analysis }

pub var opened = prepare(:tuesday)

fn prepare(sample: Sample) -> Opened {
  recording = sample.recording()
  analysis = Analysis(Practice(recording.strikes)) catch _ { panic("every sample can be judged") }
  Opened { sample, recording, analysis }
}

pub fn open_sample(sample: Sample) { @opened = prepare(sample) }
