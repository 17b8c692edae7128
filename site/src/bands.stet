// Makes up the strike times of a band whose ringers have habits.
import random
import ./analysis { Blow }
import ./filters { Filter }
import ./methods { Method }
import ./rows { Bell, RowNumber, Strike, stroke_of }

// A ringer strikes `lean` milliseconds late in one situation. All of their strikes also wander, and
// `scatter` is the standard deviation of that.
pub data Ringer { name: Text, scatter: F64, lean: F64 = 0.0, situation: Filter = Filter {} }

// Something that breaks a row: a bell isn't heard, or its clapper bounces and it's heard twice.
pub type Mishap = missed(RowNumber, Bell) | doubled(RowNumber, Bell)

// Paces are milliseconds from one bell to the next. The band passes through each of `paces` in
// turn, and `pause` is in beats.
pub data Band {
  method: Method,
  courses: Int,
  paces: List<F64>,
  pause: F64,
  ringers: List<Ringer>,
  mishaps: List<Mishap> = [],
}

const opening_rounds = 6
const closing_rounds = 2
const bounce_ms = 70

// Now and then, anyone's strike wanders this many times further than usual.
const lapse_chance = 0.03
const lapse_size = 2.5

pub fn Band.ring(self, seed: Int) -> List<Strike> {
  rows = @rows()
  var rng = random.new(seed), strikes = List<Strike>(), clock = 0.0, after: Bell? = none
  for at, bells in rows {
    row = at + 1
    pace = @pace_at(F64(at) / F64(rows.size))
    if stroke_of(row) == :hand { clock += pace * @pause }
    for index, bell in bells {
      clock += pace
      blow = Blow { row, bell, place: index + 1, after, time: 0, due: 0 }
      time = (clock + @ringers[bell - 1].error(blow, edit rng)).round().to_int_clamped()
      if not @mishaps.has(:missed(row, bell)) { strikes.push(Strike { row, bell, time }) }
      if @mishaps.has(:doubled(row, bell)) {
        strikes.push(Strike { row, bell, time: time + bounce_ms })
      }

      after = bell
    }
  }

  strikes
}

// Who has each bell, apart from any ringer with no name.
pub fn Band.names(self) -> Map<Bell, Text> {
  Map
    .of(@method.rounds(), bell => (bell, @ringers[bell - 1].name))
    .filter((_, name) => not name.is_empty())
}

fn Band.rows(self) -> List<List<Bell>> {
  List.filled(opening_rounds, @method.rounds())
    + @method.plain_course().repeat(@courses)
    + List.filled(closing_rounds, @method.rounds())
}

// `progress` runs from 0 to just under 1. The pace eases from each of `paces` to the next.
fn Band.pace_at(self, progress: F64) -> F64 {
  position = progress * F64(@paces.size - 1)
  leg = position.floor().to_int_clamped()
  part = position - position.floor()
  @paces[leg] + (@paces[leg + 1] - @paces[leg]) * part * part * (3.0 - 2.0 * part)
}

fn Ringer.error(self, blow: Blow, edit rng: random.Rng) -> F64 {
  scatter = if rng.chance(lapse_chance) { @scatter * lapse_size } else { @scatter }
  rng.normal() * scatter + (if @situation.matches(blow) { @lean } else { 0.0 })
}
