// A night is one touch or several, and each is judged by itself.
import ./analysis { Analysis, Blow, CannotJudge }
import ./recording { BadTimes, Recording, Times }
import ./rows { Bell, TouchRows, most_rows }
import ./scopes { Scope, counted }

pub const most_touches = 100

pub type Reason = bad_times(BadTimes) | bad_rows(CannotJudge)

// A touch whose times can't be used has no band, so its `bells` are empty.
pub type Outcome = judged(Analysis) | refused(Reason, bells: List<Bell>)

pub type Touch { pub readonly recording: Recording, pub readonly outcome: Outcome }
  // How a touch is judged depends on its own times, and on nothing else.
  claim @outcome == judge(@recording.times)
  // Every row is either judged, or set aside and counted.
  claim if @outcome is :judged(analysis) {
    analysis.rows.size + analysis.touch_rows.broken.size == @recording.row_count()
  }

pub fn Touch.new(take recording: Recording) -> Touch {
  claim identical(result.recording, old recording)

  Touch { outcome: judge(recording.times), recording }
}

fn judge(times: Times) -> Outcome {
  claim if result is :judged(analysis) {
    times is :usable(strikes) and analysis == Analysis(TouchRows(strikes))
  }

  claim if times is :usable(strikes) and Analysis(TouchRows(strikes)) returns alone {
    result == :judged(alone)
  }

  match times {
    :unusable(fault, _) => :refused(:bad_times(fault), bells: [])
    :usable(strikes) => {
      touch_rows = TouchRows(strikes)
      bells = copy touch_rows.bells
      :judged(Analysis(touch_rows) catch reason { return :refused(:bad_rows(reason), bells) })
    }
  }
}

pub fn Touch.is_judged(self) -> Bool { @outcome is :judged(_) }

pub fn Touch.bells(self) -> List<Bell> {
  match @outcome {
    :judged(analysis) => analysis.touch_rows.bells
    :refused(_, bells) => bells
  }
}

// The judged strikes that count.
pub spec fn counted_in(touch: Touch, scope: Scope) -> [Blow] {
  if touch.outcome is :judged(analysis) { counted(analysis, scope) } else { [] }
}

pub fn Touch.blows(self, scope: Scope) -> List<Blow> {
  claim result == counted_in(self, scope)

  if @outcome is :judged(analysis) { scope.select(analysis) } else { [] }
}

pub fn Touch.ringer_of(self, bell: Bell) -> read Text? { @recording.ringers.get(bell) }

pub fn Touch.rows_judged(self, scope: Scope) -> Int {
  if @outcome is :judged(analysis) { scope.rows_judged(analysis) } else { 0 }
}

pub fn Touch.rows_left_out(self, scope: Scope) -> Int {
  claim if scope == :every_row { result == 0 }

  if @outcome is :judged(analysis) { scope.rows_left_out(analysis) } else { 0 }
}

pub fn Touch.rows_set_aside(self, scope: Scope) -> Int {
  claim result >= 0
    and result + @rows_judged(scope) + @rows_left_out(scope) == @recording.row_count()

  if @outcome is :judged(analysis) {
    scope.rows_set_aside(analysis)
  } else {
    @recording.row_count()
  }
}

pub type Night { pub readonly touches: List<Touch> }
  claim @touches.size <= most_touches and @touches.any(touch => touch.is_judged())

// `nothing_to_judge` has the first touch's name, and its reason.
pub type Refusal = too_many_touches | too_many_rows | nothing_to_judge(name: Text, Reason)

pub fn Night.new(take recordings: List<Recording>) -> Night {
  require not recordings.is_empty()

  spec given = old recordings
  spec row_count = given.sum(recording => recording.row_count())
  claim succeeds
    == (given.size <= 100
      and row_count <= 100_000
      and given.any(recording => judge(recording.times) is :judged(_)))
  claim if fails :too_many_touches { given.size > 100 }
  claim if fails :too_many_rows { row_count > 100_000 }

  // No touch is lost, and each keeps its own strikes and ringers.
  claim if succeeds {
    result.touches.size == given.size
      and every at, touch in result.touches { identical(touch.recording, given[at]) }
  }

  // These come first, since judging takes time and memory for every row.
  if recordings.size > most_touches { fail Refusal.too_many_touches }
  if recordings.sum(recording => recording.row_count()) > most_rows { fail Refusal.too_many_rows }

  var touches = List<Touch>()
  for recording in take recordings { touches.push(Touch(recording)) }
  if touches[0].outcome is :refused(reason, _) and not touches.any(touch => touch.is_judged()) {
    fail Refusal.nothing_to_judge(touches[0].recording.name, reason)
  }

  Night { touches }
}

pub fn Night.is_lone(self) -> Bool { @touches.size == 1 }

pub fn Night.first_judged(self) -> Int {
  @touches.find_where(touch => touch.is_judged()) else panic("a night has a judged touch")
}

pub fn Night.rows_judged(self, scope: Scope) -> Int {
  @touches.sum(touch => touch.rows_judged(scope))
}

pub fn Night.rows_left_out(self, scope: Scope) -> Int {
  claim if scope == :every_row { result == 0 }

  @touches.sum(touch => touch.rows_left_out(scope))
}

pub fn Night.rows_set_aside(self, scope: Scope) -> Int {
  claim result + @rows_judged(scope) + @rows_left_out(scope)
    == @touches.sum(touch => touch.recording.row_count())

  @touches.sum(touch => touch.rows_set_aside(scope))
}
