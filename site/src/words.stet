// How the page puts figures and situations into words.
import ./analysis { fewest_bells }
import ./filters { Choice, Filter }
import ./nights { Reason }
import ./rows { Bell, Fault, longest_silence_ms }
import ./summaries { Summary }

// How many bells there are and which, as in "6 (1–5, 8)". They have to be in order.
pub fn bells(band: [Bell]) -> Text {
  if band.is_empty() { return "" }
  runs = band.filter(bell => not band.any(other => other == bell - 1)).map(first => {
    var last: Int = first
    while band.any(other => other == last + 1) { last += 1 }
    if last == first { "{first}" } else { "{first}–{last}" }
  })

  "{band.size} ({runs.join(", ")})"
}

pub fn beats(hundredths: Int) -> Text { "{(F64(hundredths) / 100.0).to_fixed(1)} beats" }

pub fn ordinal(place: Int) -> Text {
  match place {
    1 => "1st"
    2 => "2nd"
    3 => "3rd"
    else => "{place}th"
  }
}

pub fn signed(error: Int) -> Text {
  if error > 0 { "+{error}" } else if error < 0 { "−{-error}" } else { "0" }
}

pub fn timing(error: Int) -> Text {
  if error > 0 {
    "{error} ms late"
  } else if error < 0 {
    "{-error} ms early"
  } else {
    "on the beat"
  }
}

// A choice as it reads in a sentence.
pub fn phrase(choice: Choice) -> Text {
  match choice {
    :bell(bell) => "bell {bell}"
    :stroke(stroke) => "at {stroke.word}"
    :place(1) => "when leading"
    :place(place) => "in {ordinal(place)} place"
    :after(bell) => "after bell {bell}"
  }
}

// All that a filter says apart from the bell, if that's anything.
pub fn situation(filter: Filter) -> Text? {
  phrases = Filter { ..filter, bell: none }.choices().map(phrase)
  if phrases.is_empty() { none } else { phrases.join(" ") }
}

// A choice as it's labeled on a chart whose title says which facet it is.
pub fn label(choice: Choice) -> Text {
  match choice {
    :bell(bell) | :after(bell) => "{bell}"
    :stroke(:hand) => "Hand"
    :stroke(:back) => "Back"
    :place(1) => "Lead"
    :place(place) => ordinal(place)
  }
}

pub fn fault(found: Fault) -> Text {
  match found {
    :silent => "nothing heard"
    :missing(bell) => "no {bell}"
    :repeated(bell, 2) => "{bell} twice"
    :repeated(bell, times) => "{bell} heard {times} times"
    :stranger(bell) => "{bell} isn’t in the band"
    :long_silence(ms) => "{ms.with_commas()} ms of silence"
  }
}

// Why a touch can't be judged.
pub fn reason(found: Reason) -> Text {
  match found {
    :bad_times(:no_strikes) => "There are no strikes in it."
    :bad_times(:too_long) =>
      "Its strikes span more than two days, so one of the times must be wrong."
    :bad_times(:too_fast) =>
      "No band rings that fast. Are its times in seconds? They should be milliseconds."
    :bad_rows(:too_few_bells) => "It takes at least {fewest_bells} bells to find a beat."
    :bad_rows(:no_row_with_each_bell) => "None of its rows holds each bell exactly once."
    :bad_rows(:long_silences) => "Every row that holds each bell exactly once has a silence of over {longest_silence_ms / 1000} seconds in it."
  }
}

// `broken` is how many of those rows were set aside as well.
pub fn left_out(row_count: Int, broken: Int) -> Text {
  aside = if broken > 0 { ", including {broken.with_commas()} set aside" } else { "" }
  "{row_count.with_noun("row")} left out{aside}."
}

pub fn verdict(summary: Summary?) -> Text {
  found = summary else return "no strikes"
  "{found.count.with_noun("strike")}, usually {timing(found.lean())}, {found.stumbles.with_noun("stumble")}"
}

expect [-3, 0, 12].map(signed) == ["−3", "0", "+12"]
expect [2, 3, 11, 12].map(ordinal) == ["2nd", "3rd", "11th", "12th"]
expect bells([1, 2, 3, 5, 15, 16]) == "6 (1–3, 5, 15–16)"
expect beats(86) == "0.9 beats"
