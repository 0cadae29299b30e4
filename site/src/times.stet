// The times of runs, and how they're shown. The game moves in ticks, and the clock counts in beats.

pub const beats_per_second = 60
const beats_per_tenth = beats_per_second / 10

// A time is a whole number of beats, so equal times can't round apart.
pub data Time { beats: Size = 0 }

// Slow motion draws each tick out, while the clock runs as usual.
pub fn beats_per_tick(is_slow: Bool) -> Int {
  if is_slow { 2 } else { 1 }
}

pub fn seconds_per_tick(is_slow: Bool) -> F64 {
  F64(beats_per_tick(is_slow)) / F64(beats_per_second)
}

// A stored time may be a hair off, since older ones were added up in fractions.
pub fn Time.nearest(seconds: F64) -> Time? {
  beats = try (seconds * F64(beats_per_second)).round().to_int()
  Time { beats: try Size.of(beats) }
}

// This is for storing. A time is shown by `text`.
pub fn Time.seconds(self) -> F64 { F64(@beats) / F64(beats_per_second) }

pub fn Time.tenths(self) -> Int {
  // It's the nearest tenth, and exactly halfway goes up.
  claim -3 < 6 * result - @beats <= 3

  (@beats + beats_per_tenth / 2) / beats_per_tenth
}

pub fn Time.text(self) -> Text { tenths_text(@tenths()) }

pub fn tenths_text(tenths: Int) -> Text {
  require tenths >= 0

  "{tenths / 10}.{tenths % 10}"
}
