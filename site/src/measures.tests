// What the tests ask of judged ringing: who's named, and how near it reads to what was rung.
import ./analysis { Analysis, Blow }
import ./filters { Filter }
import ./habits { strongest_habit }
import ./made_up_ringing { Ringing }
import ./quartiles { median }
import ./rows { Bell }
import ./scopes { Scope }
import ./summaries { summarize }

// Each habit, as its situation, its size, and so many times in so many.
pub fn habits_of(analysis: Analysis) -> List<(Filter, Int, Int, Int)> {
  analysis.touch_rows.bells.filter_map(bell => {
    habit = try strongest_habit(analysis, bell, :every_row)
    (habit.situation, habit.summary.lean(), habit.summary.agreeing(), habit.summary.count)
  })
}

pub fn named_bells(analysis: Analysis, scope: Scope = :every_row) -> List<Bell> {
  analysis.touch_rows.bells.filter(bell => strongest_habit(analysis, bell, scope) is not none)
}

// In how many of the touches a bell that was rung with no fault is given a habit.
pub fn wrongly_blamed(analyses: [Analysis], ringing: Ringing, scope: Scope = :every_row) -> Int {
  blameless = ringing.blameless()
  analyses.count(analysis => {
    blameless.any(bell => strongest_habit(analysis, bell, scope) is not none)
  })
}

pub fn usual_error(analysis: Analysis, filter: Filter) -> Int {
  summarize(filter.select(analysis.blows))?.lean() else panic("the situation never came up")
}

pub type Grouping = bell | place

fn Grouping.group_of(self, blow: Blow) -> Int {
  match self {
    :bell => blow.bell
    :place => blow.place
  }
}

// The furthest that the usual error of any bell or place, at either stroke, is from the one that
// was rung.
pub fn worst_misreading(analysis: Analysis, ringing: Ringing, per: Grouping = :bell) -> Int {
  truth = ringing.true_errors()
  var worst = 0
  for _, blows in analysis.blows.group_by(blow => (per.group_of(blow), blow.stroke())) {
    misreadings = blows.map(blow => blow.error() - truth[blow.row - 1][blow.place - 1])
    worst = max(worst, median(misreadings).abs())
  }

  worst
}
