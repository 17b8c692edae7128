import ./helpers { judged, plain_hunt, rung }

fn rows_of(filter: Filter) -> List<Int> {
  filter.select(judged(rung(plain_hunt)).blows).map(blow => Int(blow.row))
}

test "every choice of a filter has to hold" {
  expect rows_of(Filter {}).size == 72
  expect rows_of(Filter { bell: 1, stroke: :back }) == [2, 4, 6, 8, 10, 12]
  expect rows_of(Filter { bell: 1, place: 6 }) == [5, 6]
  expect rows_of(Filter { bell: 1, after: 2 }) == [1, 6]
  expect rows_of(Filter { bell: 1, after: 2, stroke: :hand, place: 2 }) == [1]
  expect rows_of(Filter { bell: 1, after: 1 }).is_empty()
}

test "a second click takes a choice back, and leaves the other facets alone" {
  filter = Filter { bell: 3, stroke: :back }
  expect filter.toggled(:stroke(:back)) == Filter { bell: 3 }
  expect filter.toggled(:bell(5)) == Filter { bell: 5, stroke: :back }
  expect filter.toggled(:after(3)) == Filter { bell: 3, stroke: :back, after: 3 }
  expect filter.toggled(:place(3)).toggled(:place(3)) == filter
}

test "each facet offers a choice for each bell, stroke or place" {
  expect Facet.place.choices([5, 6]) == [:place(1), :place(2)]
  expect Facet.after.choices([5, 6]) == [:after(5), :after(6)]
}
