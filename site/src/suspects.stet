// Finds the bells that seem to be odd-struck, since everyone who rang them was out in the same way.
import ./analysis { Blow }
import ./filters { Filter }
import ./habits { Habit }
import ./ringers { Ringer }
import ./rows { Bell, Stroke, every_bell }
import ./summaries { Side, Summary, fewest_strikes, summarize }

// A ringer who has enough strikes on a bell at a stroke to say how it goes.
pub data Witness { name: Text, summary: Summary }

pub data Suspect { bell: Bell, stroke: Stroke, side: Side, witnesses: List<Witness> }

spec fn leans_to(side: Side, summary: Summary) -> Bool {
  match side {
    :early => summary.errors.median <= -15 and 4 * summary.early >= 3 * summary.count
    :late => summary.errors.median >= 15 and 4 * summary.late >= 3 * summary.count
  }
}

spec fn is_suspect(suspect: Suspect, everyone: [Ringer]) -> Bool {
  suspect.witnesses == witnesses(suspect.bell, suspect.stroke, everyone)
    and suspect.witnesses.size >= 2
    and every witness in suspect.witnesses { leans_to(suspect.side, witness.summary) }
}

pub fn find(everyone: [Ringer]) -> List<Suspect> {
  claim every suspect: Suspect { result.has(suspect) == is_suspect(suspect, everyone) }

  every_bell.flat_map(bell => suspects_on(bell, everyone))
}

fn suspects_on(bell: Bell, everyone: [Ringer]) -> List<Suspect> {
  claim every suspect: Suspect {
    result.has(suspect) == (suspect.bell == bell and is_suspect(suspect, everyone))
  }

  var found = List<Suspect>()
  if suspect_at(bell, :hand, everyone) is some(suspect) { found.push(suspect) }
  if suspect_at(bell, :back, everyone) is some(suspect) { found.push(suspect) }
  found
}

fn suspect_at(bell: Bell, stroke: Stroke, everyone: [Ringer]) -> Suspect? {
  claim every suspect: Suspect {
    (result == suspect)
      == (suspect.bell == bell and suspect.stroke == stroke and is_suspect(suspect, everyone))
  }

  found = witnesses(bell, stroke, everyone)
  if found.size < 2 { return none }
  side = found[0].summary.side()
  if not found.all(witness => is_out(side, witness.summary)) { return none }
  Suspect { bell, stroke, side, witnesses: found }
}

fn witnesses(bell: Bell, stroke: Stroke, everyone: [Ringer]) -> List<Witness> {
  spec there = Filter { bell, stroke }
  claim result.size == everyone.count(ringer => there.select(ringer.blows).size >= 10)
  claim every witness: Witness {
    result.has(witness) == any ringer in everyone {
      ringer.name == witness.name
        and witness.summary == summarize(there.select(ringer.blows))
        and witness.summary.count >= 10
    }
  }

  everyone.filter_map(ringer => {
    summary = try summarize(Filter { bell, stroke }.select(ringer.blows))
    if summary.count >= fewest_strikes { Witness { name: ringer.name, summary } } else { none }
  })
}

fn is_out(side: Side, summary: Summary) -> Bool {
  claim result == leans_to(side, summary)

  summary.side() == side and summary.is_clearly_out()
}

spec fn is_explained(blow: Blow, habit: Habit, suspects: [Suspect]) -> Bool {
  any suspect in suspects {
    suspect.bell == blow.bell
      and suspect.stroke == blow.stroke()
      and (suspect.side == :early) == (habit.summary.errors.median < 0)
  }
}

// `own` is all of that ringer's strikes.
pub fn may_be_the_bell(habit: Habit, own: [Blow], suspects: [Suspect]) -> Bool {
  spec strikes = habit.situation.select(own)
  claim result == (2 * strikes.count(blow => is_explained(blow, habit, suspects)) >= strikes.size)

  side = habit.summary.side()
  blows = habit.situation.select(own)
  explained = blows.count(blow => suspects.any(suspect => {
    suspect.bell == blow.bell and suspect.stroke == blow.stroke() and suspect.side == side
  }))

  2 * explained >= blows.size
}

// A bell isn't blamed if anyone has shown, over ten strikes, that it can be struck on the beat.
pub proof fn a_true_ringer_clears_a_bell(
  everyone: [Ringer],
  ringer: Ringer,
  suspect: Suspect,
  summary: Summary,
) {
  require everyone.has(ringer) and find(everyone).has(suspect)
  require summary
    == summarize(Filter { bell: suspect.bell, stroke: suspect.stroke }.select(ringer.blows))
  claim summary.count < 10 or summary.lean().abs() >= 15

  prove if summary.count >= 10 {
    suspect.witnesses.has(Witness { name: ringer.name, summary })
  }
}
