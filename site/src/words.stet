// How the page puts figures and situations into words.

// Rounds down, so that 100% always means all of them.
pub fn percent(part: Int, whole: Int) -> Text {
  require whole > 0

  "{part * 100 / whole}%"
}

pub fn pace_ms(pace_us: Int) -> Int { (pace_us + 500).floor_div(1000) }

pub fn beats(hundredths: Int) -> Text { "{(F64(hundredths) / 100.0).to_fixed(1)} beats" }

expect percent(1999, 2000) == "99%" and percent(7, 7) == "100%"
expect pace_ms(203_500) == 204 and beats(86) == "0.9 beats"
