// Finds each ringer's most consistent habit.
import ./analysis { Analysis, Blow }
import ./filters { Filter }
import ./rows { Bell }
import ./summaries { Summary, summarize }

pub const fewest_strikes = 10
pub const least_lean_ms = 15

// `situation` names the bell too, so it selects just the strikes that `summary` describes.
pub data Habit { situation: Filter, summary: Summary }

// How many of the strikes fell on the side that they lean to.
pub fn Habit.agreeing(self) -> Int {
  if @summary.lean() < 0 { @summary.early } else { @summary.late }
}

// How hard the habit would be to put down to chance. It grows with the size of the lean, with the
// number of strikes, and with how few of them went the other way.
fn Habit.evidence(self) -> Int {
  require @summary.count > 0

  // A lean of over ten seconds is a slip of the pen, and its square could overflow.
  lean = min(@summary.lean().abs(), 10_000)
  margin = 2 * @agreeing() - @summary.count
  lean * margin / @summary.count * lean * margin
}

// A narrower situation has to earn its extra words. Otherwise a ringer who's always early at the
// lead would be told so only of whichever stroke happened to look worse.
fn Habit.merit(self) -> Int {
  require @summary.count > 0

  @evidence() / max(@situation.choices().size, 1)
}

// Among the many situations that are tried, a few will lean by luck, and more so for a ringer who
// scatters. `spread` is the width of the middle half of all that ringer's errors.
fn Habit.is_convincing(self, spread: Int) -> Bool {
  @summary.count >= fewest_strikes
    and @summary.lean().abs() >= least_lean_ms
    and @agreeing() * 4 >= @summary.count * 3
    and @evidence() >= 9 * min(spread, 10_000) * min(spread, 10_000)
}

pub fn strongest_habit(analysis: Analysis, bell: Bell) -> Habit? {
  claim if result is some(habit) {
    habit.situation.bell == bell
      and habit.summary == summarize(habit.situation.select(blows_of(analysis, bell)))
      and habit.summary.count >= 10
      and habit.summary.lean().abs() >= 15
      and habit.agreeing() * 4 >= habit.summary.count * 3
  }

  blows = blows_of(analysis, bell)
  errors = (try summarize(blows)).errors
  candidates = situations(bell, analysis.practice.bells)
    .filter_map(situation => Habit { situation, summary: try summarize(situation.select(blows)) })
  convincing = candidates.filter(habit => habit.is_convincing(errors.spread()))
  convincing.max_by(habit => habit.merit())
}

fn blows_of(analysis: Analysis, bell: Bell) -> List<Blow> { Filter { bell }.select(analysis.blows) }

// The simplest come first, so that they win any tie.
fn situations(bell: Bell, bells: [Bell]) -> List<Filter> {
  claim every situation in result { situation.bell == bell }

  by_stroke: List<Filter> = [
    Filter { bell },
    Filter { bell, stroke: :hand },
    Filter { bell, stroke: :back },
  ]
  by_stroke + by_stroke.flat_map(base => {
    List.filled_by(bells.size, at => Filter { ..base, place: at + 1 })
      + bells.map(after => Filter { ..base, after })
  })
}
