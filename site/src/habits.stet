// Finds each ringer's most consistent habit.
import ./analysis { Analysis, Blow }
import ./filters { Filter }
import ./rows { Bell }
import ./scopes { Scope, counted }
import ./summaries { Summary, fewest_strikes, summarize }

// `situation` selects, from one ringer's strikes, just those that `summary` describes. Within a
// touch it names their bell too.
pub data Habit { situation: Filter, summary: Summary }

// How hard the habit would be to put down to chance. It grows with the size of the lean, with the
// number of strikes, and with how few of them went the other way.
fn Habit.weight(self) -> Int {
  require @summary.count > 0
  claim if @summary.lean() != 0 { result == weight(@summary) }

  // A lean of over ten seconds is a slip of the pen, and its square could overflow.
  lean = min(@summary.lean().abs(), 10_000)
  majority = 2 * @summary.agreeing() - @summary.count

  // Dividing partway keeps the product small. It also rounds, which can settle a near tie.
  lean * majority / @summary.count * lean * majority
}

// A narrower situation has to earn its extra words. Otherwise a ringer who's always early at the
// lead would be told so only of whichever stroke happened to look worse.
fn Habit.weight_per_choice(self) -> Int {
  require @summary.count > 0
  claim if @summary.lean() != 0 { result == weight_per_choice(self) }

  // The ringer counts as one choice, whether or not they kept to one bell.
  @weight() / (1 + Filter { ..@situation, bell: none }.choices().size)
}

// Among the many situations that are tried, a few will lean by luck, and more so for a ringer who
// scatters. `bell_spread` is the width of the middle half of all that ringer's errors.
fn Habit.is_convincing(self, bell_spread: Int) -> Bool {
  // That width takes in their habits too, so this situation's own may stand in for it. It's trebled
  // because a few strikes can lie close together by luck.
  spread = min(bell_spread, 3 * @summary.errors.spread())
  @summary.count >= fewest_strikes
    and @summary.is_clearly_out()
    and @weight() >= 9 * min(spread, 10_000) * min(spread, 10_000)
}

// The spec functions from here on give the rule again, for the claims. They share no code with the
// methods above, so that one slip can't change both.

// A ringer is tried at either stroke or both, and within that in any one place or after any one
// bell.
spec fn is_tried(situation: Filter, bell: Bell?, bells: [Bell]) -> Bool {
  situation.bell == bell and match (situation.place, situation.after) {
    (none, none) => true
    (some(place), none) => 1 <= place <= bells.size
    (none, some(after)) => bells.has(after)
    else => false
  }
}

spec fn on_its_side(summary: Summary) -> Int {
  if summary.errors.median > 0 { summary.late } else { summary.early }
}

// The square of the lean, times the square of the majority that shares its side, over the count.
spec fn weight(summary: Summary) -> Int {
  size = min(summary.errors.median.abs(), 10_000)
  majority = on_its_side(summary) - (summary.count - on_its_side(summary))
  size * majority / max(summary.count, 1) * size * majority
}

spec fn weight_per_choice(habit: Habit) -> Int {
  opaque

  Filter { stroke, place, after, .. } = habit.situation
  weight(habit.summary)
    / (1 + Int(stroke is not none) + Int(place is not none) + Int(after is not none))
}

// `overall` describes all of that bell's strikes.
spec fn stands_out(summary: Summary, overall: Summary) -> Bool {
  opaque

  narrower =
    min(overall.errors.high - overall.errors.low, 3 * (summary.errors.high - summary.errors.low))
  spread = min(narrower, 10_000)
  summary.count >= 10
    and summary.errors.median.abs() >= 15
    and on_its_side(summary) * 4 >= summary.count * 3
    and weight(summary) >= 9 * spread * spread
}

pub fn strongest_habit(analysis: Analysis, bell: Bell, scope: Scope) -> Habit? {
  claim is_strongest(result, blows_of(analysis, bell, scope), bell, analysis.touch_rows.bells)

  strongest_in(blows_of(analysis, bell, scope), bell, analysis.touch_rows.bells)
}

// If any situation stands out, a habit is named, and none that stands out is stronger.
pub spec fn is_strongest(named: Habit?, own: [Blow], bell: Bell?, bells: [Bell]) -> Bool {
  (if named is some(habit) { is_contender(habit, own, bell, bells) }) and every rival: Habit {
    if is_contender(rival, own, bell, bells) {
      named is some(habit) and weight_per_choice(habit) >= weight_per_choice(rival)
    }
  }
}

spec fn is_contender(habit: Habit, own: [Blow], bell: Bell?, bells: [Bell]) -> Bool {
  is_tried(habit.situation, bell, bells)
    and habit.summary == summarize(habit.situation.select(own))
    and summarize(own) is some(overall)
    and stands_out(habit.summary, overall)
}

// `own` is all of one ringer's strikes. They're on `bell`, or on any of `bells` if that's none.
pub fn strongest_in(own: [Blow], bell: Bell?, bells: [Bell]) -> Habit? {
  claim is_strongest(result, own, bell, bells)

  overall = try summarize(own)
  candidates = situations(bell, bells)
    .filter_map(situation => Habit { situation, summary: try summarize(situation.select(own)) })
  prove every rival: Habit {
    if is_tried(rival.situation, bell, bells)
        and rival.summary == summarize(rival.situation.select(own)) {
      candidates.has(rival)
    }
  }

  strongest(candidates, overall)
}

fn strongest(candidates: [Habit], overall: Summary) -> Habit? {
  claim if result is some(habit) { candidates.has(habit) and stands_out(habit.summary, overall) }
  claim every rival in candidates {
    if stands_out(rival.summary, overall) {
      result is some(habit) and weight_per_choice(habit) >= weight_per_choice(rival)
    }
  }

  convincing = candidates.filter(habit => habit.is_convincing(overall.errors.spread()))
  prove every habit in convincing { habit.weight_per_choice() == weight_per_choice(habit) }
  convincing.max_by(habit => habit.weight_per_choice())
}

fn blows_of(analysis: Analysis, bell: Bell, scope: Scope) -> List<Blow> {
  claim result == counted(analysis, scope).filter(blow => blow.bell == bell)

  scope.select(analysis, Filter { bell })
}

// The simplest come first, so that they win any tie.
fn situations(bell: Bell?, bells: [Bell]) -> List<Filter> {
  claim every situation in result { is_tried(situation, bell, bells) }
  claim every situation: Filter {
    if is_tried(situation, bell, bells) { result.has(situation) }
  }

  by_stroke: List<Filter> = [
    Filter { bell },
    Filter { bell, stroke: :hand },
    Filter { bell, stroke: :back },
  ]
  by_stroke + by_stroke.flat_map(base => within(base, bells))
}

// The same situation in each place, and after each bell.
fn within(base: Filter, bells: [Bell]) -> List<Filter> {
  claim every situation in result {
    (situation.place is some(place)
        and 1 <= place <= bells.size
        and situation == Filter { ..base, place })
      or (situation.after is some(after)
        and bells.has(after)
        and situation == Filter { ..base, after })
  }

  claim every place in 1..=bells.size { result.has(Filter { ..base, place }) }
  claim every after in bells { result.has(Filter { ..base, after }) }

  List.filled_by(bells.size, at => Filter { ..base, place: at + 1 })
    + bells.map(after => Filter { ..base, after })
}

// What the list says of a ringer is true of their own strikes, counted afresh.
pub proof fn a_named_habit_is_real(analysis: Analysis, bell: Bell, scope: Scope, habit: Habit) {
  require strongest_habit(analysis, bell, scope) == habit

  spec strikes = habit.situation.select(blows_of(analysis, bell, scope))
  spec usual_ms = habit.summary.lean()
  claim strikes.size == habit.summary.count and strikes.size >= 10 and usual_ms.abs() >= 15
  claim habit.situation.bell == bell and 4 * habit.summary.agreeing() >= 3 * strikes.size
  claim if usual_ms > 0 {
    habit.summary.agreeing() == strikes.count(blow => blow.time > blow.due)
      and 2 * strikes.count(blow => blow.time - blow.due >= usual_ms) >= strikes.size
  } else {
    habit.summary.agreeing() == strikes.count(blow => blow.time < blow.due)
      and 2 * strikes.count(blow => blow.time - blow.due <= usual_ms) >= strikes.size
  }
}

// A fault that anybody could hear isn't passed over. That's one that shows every time, in ten
// strikes or more, by at least 15 ms and by at least the width of the middle half of that bell's
// errors. Three times the width for just those strikes will do too, so nothing that a bell does in
// other situations can hide a fault that's always much the same size.
pub proof fn a_plain_habit_is_not_missed(
  analysis: Analysis,
  bell: Bell,
  scope: Scope,
  plain: Habit,
  overall: Summary,
  least_ms: Int,
) {
  require is_tried(plain.situation, bell, analysis.touch_rows.bells)

  spec strikes = plain.situation.select(blows_of(analysis, bell, scope))

  require plain.summary == summarize(strikes)
    and overall == summarize(blows_of(analysis, bell, scope))
  require strikes.size >= 10 and least_ms >= 15
  require least_ms >= overall.errors.spread() or least_ms >= 3 * plain.summary.errors.spread()
  require strikes.all(blow => blow.time - blow.due >= least_ms)
    or strikes.all(blow => blow.due - blow.time >= least_ms)

  claim if strongest_habit(analysis, bell, scope) returns named { named is not none }

  prove plain.summary.lean().abs() >= least_ms
  prove if strikes.all(blow => blow.time - blow.due >= least_ms) {
    plain.summary.lean() > 0 and plain.summary.late == strikes.size
  }

  prove if strikes.all(blow => blow.due - blow.time >= least_ms) {
    plain.summary.lean() < 0 and plain.summary.early == strikes.size
  }

  prove on_its_side(plain.summary) == plain.summary.count
  prove weight(plain.summary)
    == min(plain.summary.lean().abs(), 10_000) * min(plain.summary.lean().abs(), 10_000)
      * plain.summary.count
  prove stands_out(plain.summary, overall)
}
