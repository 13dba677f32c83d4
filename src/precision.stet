// How finely the engine's printer gives a time.
pub type Precision = second | minute

// Half a minute goes to the later time, on either side of midnight.
pub inline fn Precision.round(self, seconds: Int) -> Int {
  claim result == rounded(seconds, self)

  // No time moves by more than half a minute, and a row that has no seconds doesn't hide any.
  claim -30 < result - seconds <= 30
  claim if self == :minute { result % 60 == 0 }

  if self == :minute { (seconds + 30).floor_div(60) * 60 } else { seconds }
}

// The rule for rounding, as the almanac maker would follow it by hand.
pub spec fn rounded(seconds: Int, precision: Precision) -> Int {
  past = if precision == :minute { seconds.floor_mod(60) } else { 0 }
  if past < 30 { seconds - past } else { seconds - past + 60 }
}

expect [28_769, 28_770, 29, 0, -30, -31, -90, -91].map(seconds => Precision.minute.round(seconds))
  == [28_740, 28_800, 0, 0, 0, -60, -60, -120]

expect Precision.second.round(28_770) == 28_770
