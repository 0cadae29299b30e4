// Compares the times of runs.

// This goes by the digits on the screen, so that it can't round another way.
pub fn tenths_shown(seconds: F64) -> Int {
  seconds.to_fixed(1).replace(".", "").to_int() else panic("a run's time is a plain number")
}

// Runs differ by a tick at least. Less than that is rounding, and counts only if it shows.
pub fn is_quicker(seconds: F64, other: F64) -> Bool {
  seconds < other - 0.001 or (seconds < other and seconds.to_fixed(1) != other.to_fixed(1))
}
