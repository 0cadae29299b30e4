// Compares the times of runs.

// This goes by the digits on the screen, so that it can't round another way.
pub fn tenths_shown(seconds: F64) -> Int {
  seconds.to_fixed(1).replace(".", "").to_int() else panic("a run's time is a plain number")
}
