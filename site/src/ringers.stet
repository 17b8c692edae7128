// Follows each ringer through a night, on whichever bells they rang.
import extra/text_order
import ./analysis { Blow }
import ./changes { is_in_changes }
import ./filters { Filter }
import ./habits { Habit, is_strongest, strongest_in }
import ./nights { Night, Touch, counted_in }
import ./rows { Bell, every_bell }
import ./scopes { Scope }
import ./summaries { Summary, summarize }

// `blows` is all of their judged strikes that count.
pub data Ringer { name: Text, blows: List<Blow> }

pub fn named_ringers(night: Night, scope: Scope) -> List<Ringer> {
  claim result.map(ringer => ringer.name) == names(night)

  // A strike counts for whoever rang that bell in that touch, and nobody else.
  claim every ringer in result { ringer.blows == rung_by(ringer.name, night, scope) }

  names(night).map(name => Ringer { name, blows: blows_of(name, night, scope) })
}

// The judged strikes of whichever bells had this ringer in each touch.
spec fn rung_by(name: Str, night: Night, scope: Scope) -> [Blow] {
  night.touches.flat_map(
    touch => counted_in(touch, scope).filter(blow => touch.ringer_of(blow.bell) == name)
  )
}

fn blows_of(name: Str, night: Night, scope: Scope) -> List<Blow> {
  claim result == rung_by(name, night, scope)

  night.touches.flat_map(touch => blows_in(touch, name, scope))
}

fn blows_in(touch: Touch, name: Str, scope: Scope) -> List<Blow> {
  claim result == counted_in(touch, scope).filter(blow => touch.ringer_of(blow.bell) == name)

  // Each touch may have a band of its own, so those that they sat out aren't searched.
  bells = bells_of(name, touch)
  if bells.is_empty() { return [] }
  touch.blows(scope).filter(blow => bells.has(blow.bell))
}

// A ringer may have two, as on handbells.
fn bells_of(name: Str, touch: Touch) -> List<Bell> {
  claim every bell: Bell { result.has(bell) == (touch.ringer_of(bell) == name) }

  every_bell.filter(bell => touch.ringer_of(bell) == name)
}

// Everyone who's named, even if none of their strikes was judged, in order of name.
fn names(night: Night) -> List<Text> {
  claim every name: Text {
    result.has(name) == any touch in night.touches {
      any bell: Bell { touch.ringer_of(bell) == name }
    }
  }

  claim every later, name in result {
    every earlier in 0..later { result[earlier] != name }
  }

  found = Set.of(night.touches.flat_map(touch => names_in(touch)))
  found.keys().sorted_by(name => (text_order.sort_key(name), copy name))
}

fn names_in(touch: Touch) -> List<Text> {
  claim every name: Text {
    result.has(name) == any bell: Bell { touch.ringer_of(bell) == name }
  }

  every_bell.filter_map(bell => copy touch.ringer_of(bell))
}

pub fn unnamed_strikes(night: Night, scope: Scope) -> Int {
  night.touches.sum(touch => touch.blows(scope).count(blow => touch.ringer_of(blow.bell) is none))
}

// Its situation names no bell. A place or a bell that they never met has no strikes, so trying all
// sixteen does no harm.
pub fn Ringer.habit(self) -> Habit? {
  claim is_strongest(result, @blows, none, every_bell)

  strongest_in(@blows, none, every_bell)
}

// How a ringer did on one bell in one touch, which is given by its position in the night. `filter`
// picks out the strikes that `summary` describes, and there may be none.
pub data Turn { touch: Int, bell: Bell, filter: Filter, summary: Summary? }

pub fn turns(name: Str, night: Night, scope: Scope, situation: Filter) -> List<Turn> {
  // There's one for just each touch and bell that they rang.
  claim every turn in result {
    0 <= turn.touch < night.touches.size
      and night.touches[turn.touch].ringer_of(turn.bell) == name
      and turn.filter == Filter { ..situation, bell: turn.bell }
      and turn.summary == summarize(turn.filter.select(night.touches[turn.touch].blows(scope)))
  }

  claim every at, touch in night.touches {
    every bell: Bell {
      if touch.ringer_of(bell) == name {
        result.any(turn => turn.touch == at and turn.bell == bell)
      }
    }
  }

  var found = List<Turn>()
  for at, touch in night.touches {
    for bell in bells_of(name, touch) {
      filter = Filter { ..situation, bell }
      found.push(Turn {
        touch: at,
        bell,
        filter,
        summary: summarize(filter.select(touch.blows(scope))),
      })
    }
  }

  found
}

// Nobody answers for a strike that another ringer made, or that has no name, or that wasn't judged
// or was left out.
pub proof fn nobody_takes_anothers_strike(night: Night, scope: Scope, ringer: Ringer, blow: Blow) {
  require named_ringers(night, scope).has(ringer) and ringer.blows.has(blow)
  claim any touch in night.touches {
    touch.outcome is :judged(analysis)
      and analysis.blows.has(blow)
      and (scope == :every_row or is_in_changes(blow.row, analysis.touch_rows.complete))
      and touch.recording.ringers.get(blow.bell) == ringer.name
  }

  prove rung_by(ringer.name, night, scope).has(blow)
  prove any touch in night.touches {
    counted_in(touch, scope).has(blow) and touch.ringer_of(blow.bell) == ringer.name
  }

  prove every touch in night.touches {
    if counted_in(touch, scope).has(blow) {
      touch.outcome is :judged(analysis)
        and analysis.blows.has(blow)
        and (scope == :every_row or is_in_changes(blow.row, analysis.touch_rows.complete))
    }
  }
}

// What the list says of a ringer's night is true of their own strikes, counted afresh.
pub proof fn a_nights_habit_is_real(ringer: Ringer, habit: Habit) {
  require is_strongest(habit, ringer.blows, none, every_bell)

  spec strikes = habit.situation.select(ringer.blows)
  spec usual_ms = habit.summary.lean()
  claim strikes.size == habit.summary.count and strikes.size >= 10 and usual_ms.abs() >= 15
  claim 4 * habit.summary.agreeing() >= 3 * strikes.size
  claim if usual_ms > 0 {
    habit.summary.agreeing() == strikes.count(blow => blow.time > blow.due)
      and 2 * strikes.count(blow => blow.time - blow.due >= usual_ms) >= strikes.size
  } else {
    habit.summary.agreeing() == strikes.count(blow => blow.time < blow.due)
      and 2 * strikes.count(blow => blow.time - blow.due <= usual_ms) >= strikes.size
  }
}
