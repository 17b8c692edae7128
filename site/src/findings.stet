// All that the page says of a night's ringers and bells.
import ./habits { Habit, is_strongest }
import ./nights { Night }
import ./ringers { Ringer }
import ./rows { every_bell }
import ./scopes { Scope }
import ./summaries { Summary, summarize }
import ./suspects { Suspect, may_be_the_bell }

// `overall` is none if none of their strikes counts. The habit's situation names no bell.
pub data Finding { key name: Text, overall: Summary?, habit: Habit?, may_be_the_bell: Bool }

pub data Findings { ringers: List<Finding>, suspects: List<Suspect>, unnamed_strikes: Int }

pub fn Findings.new(night: Night, scope: Scope) -> Findings {
  spec everyone = ringers.named_ringers(night, scope)
  claim result.suspects == suspects.find(everyone)
  claim result.ringers.size == everyone.size
  claim every at, ringer in everyone { is_about(result.ringers[at], ringer, result.suspects) }

  named = ringers.named_ringers(night, scope)
  found = suspects.find(named)
  Findings {
    ringers: named.map(ringer => finding_for(ringer, found)),
    suspects: found,
    unnamed_strikes: ringers.unnamed_strikes(night, scope),
  }
}

// A suspect bell only marks a habit, and has no say in which is named.
spec fn is_about(finding: Finding, ringer: Ringer, found: [Suspect]) -> Bool {
  finding.name == ringer.name
    and finding.overall == summarize(ringer.blows)
    and is_strongest(finding.habit, ringer.blows, none, every_bell)
    and finding.may_be_the_bell
      == (finding.habit is some(habit) and may_be_the_bell(habit, ringer.blows, found))
}

fn finding_for(ringer: Ringer, found: [Suspect]) -> Finding {
  claim is_about(result, ringer, found)

  habit = ringer.habit()
  Finding {
    name: ringer.name,
    overall: summarize(ringer.blows),
    habit,
    may_be_the_bell: habit is some(named) and may_be_the_bell(named, ringer.blows, found),
  }
}
