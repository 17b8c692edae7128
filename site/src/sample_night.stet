// The made-up night that comes with the page. Its ringers swap ropes, and its 5 is odd-struck.
import ./bands { Band, Mishap, Ringer }
import ./filters { Filter }
import ./methods { Method }
import ./recording { Recording }
import ./rows { Strike, stroke_of }

pub const title = "A whole night"
pub const note = "Five touches on six and eight. Ropes are swapped, and one bell is odd-struck."

// The night's touches. `ropes` says who has each bell, from the treble down. Nobody wrote down the
// visitor's name.
table Plan | title: Str          | method: Method     | courses: Int | pace: F64 | ropes: Str {
  first    | "Grandsire Doubles" | :grandsire_doubles | 3            | 284.0     | "Maud Ollie Priya Tom Bea Walter"
  second   | "Plain Bob Major"   | :plain_bob_major   | 1            | 228.0     | "Priya Maud Ollie Bea Kofi Ines Tom Walter"
  third    | "Grandsire again"   | :grandsire_doubles | 3            | 276.0     | "Ollie Ines Tom Maud Kofi ?"
  fourth   | "Stedman Triples"   | :stedman_triples   | 1            | 220.0     | "Ines Priya Maud Ollie Kofi Tom Walter ?"
  fifth    | "Plain Bob again"   | :plain_bob_major   | 1            | 216.0     | "Tom Ollie Ines Priya Bea Maud Kofi Walter"
}

// The 5 speaks late at backstroke, whoever rings it.
const odd_bell = 5
const odd_ms = 38

pub fn recordings() -> List<Recording> { Plan.all.map(plan => plan.record()) }

fn Plan.record(self) -> Recording {
  band = Band {
    method: @method,
    courses: @courses,
    paces: [@pace, @pace - 8.0, @pace - 5.0],
    pause: 1.0,
    ringers: @ropes.words().map(name => @ringer(name)),
    mishaps: @mishaps(),
  }

  strikes = band.ring(1 + Int(self)).map(strike => {
    is_odd = strike.bell == odd_bell and stroke_of(strike.row) == :back
    Strike { ..strike, time: strike.time + (if is_odd { odd_ms } else { 0 }) }
  })

  Recording { name: @title, times: :usable(strikes), ringers: band.names() }
}

fn Plan.ringer(self, name: Str) -> Ringer {
  // Ollie is learning, and is less late in each touch.
  learner_ms = 80.0 - 15.0 * F64(Int(self))
  match name {
    "Ollie" => Ringer { name, scatter: 18.0, lean: learner_ms, situation: Filter { stroke: :hand } }
    "Maud" => Ringer { name, scatter: 13.0, lean: -44.0, situation: Filter { place: 1 } }
    "Priya" => Ringer { name, scatter: 12.0, lean: -26.0 }
    "?" => Ringer { name: "", scatter: 16.0 }
    else => Ringer { name, scatter: 13.0 }
  }
}

fn Plan.mishaps(self) -> List<Mishap> {
  match self {
    :second => [:missed(37, 3)]
    :third => [:doubled(52, 6), :missed(53, 1)]
    else => []
  }
}
