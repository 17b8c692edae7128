import ./heard { as_heard }
import ./helpers { rung_with }
import ./rows { Practice }

// Twenty rows on six, in which each place is this late at handstroke, and this late at backstroke.
fn swings_with(at_hand: [Int], at_back: [Int]) -> Bool {
  strikes = rung_with(List.filled(20, "123456"[..]), (row, place, _) => {
    if row % 2 == 1 { at_hand[place - 1] } else { at_back[place - 1] }
  })

  does_pace_swing(as_heard(Practice(strikes).complete))
}

test swings_with {
  // A lilt, and rows that begin late.
  [0, 10, 20, 30, 40, 50], [60, 60, 60, 60, 60, 60] => false

  // One gap stands out, even if it's at the end of a row or beside another.
  [-60, 0, 0, 0, 0, 0], [0, 0, 0, 0, 0, 0]          => false
  [0, 0, 0, 0, 60, 60], [0, 0, 0, 0, 60, 60]        => false
  [0, 30, 0, 30, 0, 0], [0, 0, 0, 0, 0, 0]          => false
  [-40, 0, 0, 0, 0, 40], [-40, 0, 0, 0, 0, 40]      => false
  [0, 0, 0, 0, 40, 70], [0, 0, 0, 0, 40, 70]        => false

  // A new pace lasts for two gaps, or comes a little at a time.
  [0, 0, 0, 0, 30, 60], [0, 0, 0, 0, 30, 60]        => true
  [0, 0, 0, 20, 40, 60], [0, 20, 40, 40, 40, 40]    => true
  [0, 20, 30, 30, 20, 0], [0, 20, 30, 30, 20, 0]    => true
}
