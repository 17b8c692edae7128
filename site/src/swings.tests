import ./heard { as_heard }
import ./helpers { rung_with }
import ./rows { TouchRows }

// Twenty rows on six, in which each place is this late at handstroke, and this late at backstroke.
fn spacing_with(at_hand: [Int], at_back: [Int]) -> Spacing {
  strikes = rung_with(List.filled(20, "123456"[..]), (row, place, _) => {
    if row % 2 == 1 { at_hand[place - 1] } else { at_back[place - 1] }
  })

  spacing_of(as_heard(TouchRows(strikes).complete))
}

test spacing_with {
  // A lilt, and rows that begin late.
  [0, 10, 20, 30, 40, 50], [60, 60, 60, 60, 60, 60] => :unclear

  // Each stroke's pace begins a gap early.
  [0, 0, 0, 0, 0, 20], [0, 20, 40, 60, 80, 80]      => :unclear

  // One gap stands out, even if it's at the end of a row or beside another.
  [-60, 0, 0, 0, 0, 0], [0, 0, 0, 0, 0, 0]          => :faulty
  [0, 0, 0, 0, 60, 60], [0, 0, 0, 0, 60, 60]        => :faulty
  [0, 30, 0, 30, 0, 0], [0, 0, 0, 0, 0, 0]          => :faulty
  [-40, 0, 0, 0, 0, 40], [-40, 0, 0, 0, 0, 40]      => :faulty
  [0, 0, 0, 0, 40, 70], [0, 0, 0, 0, 40, 70]        => :faulty

  // A new pace lasts for two gaps, or comes a little at a time.
  [0, 0, 0, 0, 30, 60], [0, 0, 0, 0, 30, 60]        => :swinging
  [0, 0, 0, 20, 40, 60], [0, 20, 40, 40, 40, 40]    => :swinging
  [0, 20, 30, 30, 20, 0], [0, 20, 30, 30, 20, 0]    => :swinging
}
