// Made-up ringing for a test to draw at random.
import ./filters { Filter }
import ./made_up_ringing { Fault, Ringing }
import ./rows { Stroke }

type BellCount = Int where 4 <= it <= 16
type Pace = Int where 240 <= it <= 300
type Hurry = Int where -40 <= it <= 40
type Pause = Int where 0 <= it <= 150
type Miss = Int where 20 <= it <= 100
type Pick = Int where 0 <= it < 16
type Pattern = rounds | changes | covered

// A habit that suits any band, whose size its picks are wrapped to.
type When = always | stroke(Stroke) | place(Pick) | after(Pick)
data DrawnFault { bell: Pick, is_early: Bool, size: Miss, when: When }

// Any band in which more than half of the bells keep the beat, with either stroke the quicker.
pub data DrawnRinging {
  bell_count: BellCount,
  pattern: Pattern,
  first_pace: Pace,
  last_pace: Pace,
  hurry: Hurry?,
  pause: Pause,
  faults: List<DrawnFault>,
}

pub fn DrawnRinging.ringing(self) -> Ringing {
  var faults = List<Fault>()
  for drawn in @faults.first_items((@bell_count - 1) / 2) {
    var bell = drawn.bell % @bell_count + 1
    while faults.any(fault => fault.bell == bell) { bell = bell % @bell_count + 1 }
    situation = match drawn.when {
      :always => Filter {}
      :stroke(stroke) => Filter { stroke }
      :place(pick) => Filter { place: pick % @bell_count + 1 }
      :after(pick) => Filter { after: pick % @bell_count + 1 }
    }

    faults.push(Fault {
      bell,
      ms: if drawn.is_early { -drawn.size } else { drawn.size },
      situation,
    })
  }

  working = match @pattern {
    :rounds => 0
    :changes => @bell_count
    :covered => @bell_count - 1
  }

  Ringing {
    bell_count: @bell_count,
    working,
    first_pace: @first_pace,
    last_pace: @last_pace,
    hurry: @hurry else 0,
    pause: @pause,
    faults,
  }
}
