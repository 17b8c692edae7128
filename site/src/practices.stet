// Which practice is open, and which of its touches. A practice is whatever the page has open, and
// is held as a night even if it's a lone touch. Only this file can change those, and app.stet
// claims which of the page's controls may ask it to. So keep anything to do with the filter out of
// here.
import ./nights { Night }
import ./sample_night
import ./samples { Sample }
import ./session

pub type Source = sample(Sample) | sample_night | files

pub data Opened { source: Source, title: Text, note: Text, night: Night }

pub var opened = prepare_first()

// The last file that was opened is kept, so that it can be compared with the samples.
pub var own_file: Opened? = none

// The position of the touch that the dashboard shows. It's none while the whole night is showing.
pub var chosen_touch: Int? = 0

// The dashboard's figures always have a judged touch to be about, even while they're out of sight.
live touch_at = @chosen_touch else @opened.night.first_judged()
pub live ringers = @opened.night.touches[@touch_at].recording.ringers

pub live analysis = match @opened.night.touches[@touch_at].outcome {
  :judged(analysis) => analysis
  :refused(_, _) => panic("only a judged touch can be chosen")
}

// What the dashboard calls the ringing that it covers.
pub live noun = if @opened.night.is_lone() { "practice" } else { "touch" }

// It has a name so that the claims in app.stet can let the page fit a beat as it loads.
fn prepare_first() -> Opened { prepare(:tuesday) }

fn prepare(sample: Sample) -> Opened {
  night = Night([sample.recording()]) catch _ { panic("every sample can be judged") }
  Opened { source: :sample(sample), title: sample.title, note: sample.note, night }
}

pub fn open_sample(sample: Sample) { show(prepare(sample)) }

pub fn open_sample_night() {
  night = Night(sample_night.recordings()) catch _ { panic("every sample can be judged") }
  show(Opened { source: :sample_night, title: sample_night.title, note: sample_night.note, night })
}

pub fn open_file(file: Opened) {
  @own_file = file
  show(file)
}

fn show(take next: Opened) {
  @opened = next
  session.forget_night()
  show_touch(if @opened.night.is_lone() { 0 } else { none })
}

// The next touch may not have the bells or the rows that were being looked at.
pub fn show_touch(at: Int?) {
  @chosen_touch = at
  session.clear_filter()
  session.follow_roughest()
}
