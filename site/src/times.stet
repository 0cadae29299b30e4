// The times of runs, and how they're shown.
import ./spark { ticks_per_second }

const beats_per_tenth = ticks_per_second / 10

// A time is a whole number of sixtieths of a second, so equal times can't round apart.
pub data Time { beats: Size = 0 }

// A stored time may be a hair off, since older ones were added up in fractions.
pub fn Time.nearest(seconds: F64) -> Time? {
  beats = try (seconds * F64(ticks_per_second)).round().to_int()
  Time { beats: try Size.of(beats) }
}

// This is for drawing and storing. A time is shown by `text`.
pub fn Time.seconds(self) -> F64 { F64(@beats) / F64(ticks_per_second) }

pub fn Time.tenths(self) -> Int {
  // It's the nearest tenth, and exactly halfway goes up.
  claim -3 < 6 * result - @beats <= 3

  (@beats + beats_per_tenth / 2) / beats_per_tenth
}

pub fn Time.text(self) -> Text { tenths_text(@tenths()) }

pub fn tenths_text(tenths: Int) -> Text {
  require tenths >= 0

  "{tenths / 10}.{tenths % 10}"
}
