// Judges each touch of a night by itself.
import ./analysis { Analysis, CannotJudge }
import ./recording { BadTimes, Recording }
import ./rows { Bell, Practice }

pub type Reason = bad_times(BadTimes) | bad_rows(CannotJudge)

// A touch whose times can't be used has no band, so its `bells` are empty.
pub type Outcome = judged(Analysis) | refused(Reason, bells: List<Bell>)

pub type Touch { pub readonly recording: Recording, pub readonly outcome: Outcome }
  // How a touch is judged depends on its own times, and on nothing else.
  claim @outcome == judge(@recording.times)
  // Every row is either judged, or set aside and counted.
  claim if @outcome is :judged(analysis) {
    analysis.rows.size + analysis.practice.broken.size == @recording.row_count()
  }

pub fn Touch.new(take recording: Recording) -> Touch {
  claim identical(result.recording, old recording)

  Touch { outcome: judge(recording.times), recording }
}

fn judge(times: recording.Times) -> Outcome {
  match times {
    :unusable(fault, _) => :refused(:bad_times(fault), bells: [])
    :usable(strikes) => {
      practice = Practice(strikes)
      bells = copy practice.bells
      :judged(Analysis(practice) catch reason { return :refused(:bad_rows(reason), bells) })
    }
  }
}

pub fn Touch.rows_judged(self) -> Int {
  if @outcome is :judged(analysis) { analysis.rows.size } else { 0 }
}

pub fn Touch.rows_set_aside(self) -> Int {
  claim result >= 0 and result + @rows_judged() == @recording.row_count()

  if @outcome is :judged(analysis) { analysis.practice.broken.size } else { @recording.row_count() }
}
