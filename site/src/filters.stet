// Picks out the strikes that were rung in some situation. A filter only chooses among strikes that
// have been judged already, so it has no way to move the beat.
import ./analysis { Blow }
import ./rows { Bell, Stroke }

// The four things that can be said about a strike's situation, and an answer to one of them.
pub type Facet = bell | stroke | place | after
pub type Choice = bell(Bell) | stroke(Stroke) | place(Int) | after(Bell)

spec fn facet_of(choice: Choice) -> Facet {
  match choice {
    :bell(_) => :bell
    :stroke(_) => :stroke
    :place(_) => :place
    :after(_) => :after
  }
}

// Whether a band of these bells could ring a strike of which the choice is true.
spec fn could_arise(choice: Choice, bells: [Bell]) -> Bool {
  match choice {
    :bell(bell) | :after(bell) => bells.has(bell)
    :stroke(_) => true
    :place(place) => 1 <= place <= bells.size
  }
}

pub fn Facet.choices(self, bells: [Bell]) -> List<Choice> {
  claim every choice: Choice {
    result.has(choice) == (facet_of(choice) == self and could_arise(choice, bells))
  }

  match self {
    :bell => bells.map(bell => Choice.bell(bell))
    :stroke => Stroke.all.map(stroke => Choice.stroke(stroke))
    :place => List.filled_by(bells.size, at => Choice.place(at + 1))
    :after => bells.map(bell => Choice.after(bell))
  }
}

// A field that's none lets every strike through.
pub data Filter {
  bell: Bell? = none,
  stroke: Stroke? = none,
  place: Int? = none,
  after: Bell? = none,
}

spec fn is_chosen(filter: Filter, choice: Choice) -> Bool {
  match choice {
    :bell(bell) => filter.bell == some(bell)
    :stroke(stroke) => filter.stroke == some(stroke)
    :place(place) => filter.place == some(place)
    :after(bell) => filter.after == some(bell)
  }
}

pub fn Filter.matches(self, blow: Blow) -> Bool {
  claim result == @choices().all(choice => is_true_of(choice, blow))

  (@bell is none or @bell == blow.bell)
    and (@stroke is none or @stroke == blow.stroke())
    and (@place is none or @place == blow.place)
    and (@after is none or @after == blow.after)
}

spec fn is_true_of(choice: Choice, blow: Blow) -> Bool {
  match choice {
    :bell(bell) => blow.bell == bell
    :stroke(stroke) => (stroke == :hand) == (blow.row % 2 == 1)
    :place(place) => blow.place == place
    :after(bell) => blow.after == some(bell)
  }
}

pub fn Filter.choices(self) -> List<Choice> {
  claim every choice: Choice { result.has(choice) == is_chosen(self, choice) }

  var chosen = List<Choice>()
  if @bell is some(bell) { chosen.push(:bell(bell)) }
  if @stroke is some(stroke) { chosen.push(:stroke(stroke)) }
  if @place is some(place) { chosen.push(:place(place)) }
  if @after is some(bell) { chosen.push(:after(bell)) }
  chosen
}

pub fn Filter.has(self, choice: Choice) -> Bool {
  claim result == is_chosen(self, choice)

  @narrowed(choice) == self
}

// The choice replaces any other of its facet.
pub fn Filter.narrowed(self, choice: Choice) -> Filter {
  claim every other: Choice {
    is_chosen(result, other)
      == (if facet_of(other) == facet_of(choice) {
        other == choice
      } else {
        is_chosen(self, other)
      })
  }

  match choice {
    :bell(bell) => Filter { ..self, bell }
    :stroke(stroke) => Filter { ..self, stroke }
    :place(place) => Filter { ..self, place }
    :after(after) => Filter { ..self, after }
  }
}

// What a click does: it makes a choice, or takes it back if it's been made.
pub fn Filter.toggled(self, choice: Choice) -> Filter {
  claim result.has(choice) == not @has(choice)
  claim every other: Choice {
    if other != choice {
      is_chosen(result, other) == (is_chosen(self, other) and facet_of(other) != facet_of(choice))
    }
  }

  if not @has(choice) { return @narrowed(choice) }
  match choice {
    :bell(_) => Filter { ..self, bell: none }
    :stroke(_) => Filter { ..self, stroke: none }
    :place(_) => Filter { ..self, place: none }
    :after(_) => Filter { ..self, after: none }
  }
}

pub fn Filter.select(self, blows: [Blow]) -> List<Blow> {
  claim every blow in blows { result.has(blow) == @matches(blow) }
  claim result.size == blows.count(blow => @matches(blow))

  // Filtering never moves the beat: each strike keeps the time at which it was due.
  claim every blow in result { blows.has(blow) }
  claim if self == Filter {} { result == blows }

  blows.filter(blow => @matches(blow))
}
