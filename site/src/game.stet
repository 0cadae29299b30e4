// A game is a run at an offered word, with its clock, and what to tell the player about it.
import ./offer { Offer }
import ./point { Point }
import ./run { Run }
import ./spark { Input }
import ./spelling { letters_of }

const trail_ticks = 18

pub type Outcome = won | spelled_but_fell | misspelled | fell
pub type Situation = waiting | running | must_jump | in_the_air | touched_needed | skipped_spare

// The trail has the spark's latest positions, with the newest first.
pub type Game {
  pub readonly offer: Frozen<Offer>,
  pub readonly run: Run,
  pub readonly ticks: Int = 0,
  pub readonly seconds: F64 = 0.0,
  pub readonly trail: List<Point>,
}

pub fn Game.new(offer: Frozen<Offer>) -> Game {
  run = Run(offer.course)
  Game { offer, trail: List.filled(trail_ticks, run.spark.position(offer.course)), run }
}

// Plays one tick, which took some seconds of real time. The clock starts with the first move.
pub fn Game.advance(edit self, input: Input, seconds: F64) {
  if @run.is_over() or (@ticks == 0 and input == Input {}) { return }
  @run.step(input, @offer.course)
  @ticks += 1
  @seconds += seconds
  @trail.insert(0, @run.spark.position(@offer.course))
  @trail.truncate(trail_ticks)
}

pub fn Game.reading(self) -> Text { @offer.course.sign.reading(@run.lit) }

// What counts is what the survivors spell, so a twin of a needed letter can stand in for it.
pub fn Game.outcome(self) -> Outcome? {
  claim (result is none) == not @run.is_over()
  claim (result == :won) == (@run.spark is :home and @reading().bytes == letters_of(@offer.word))

  if not @run.is_over() { return none }
  outcome_of(@reading().bytes == letters_of(@offer.word), @run.spark is :home)
}

table outcome_of(is_spelled: Bool, is_home: Bool) -> Outcome {
  true  | true  => :won
  true  | false => :spelled_but_fell
  false | true  => :misspelled
  false | false => :fell
}

pub fn Game.left_to_burn(self) -> Int { @spare_before(@run.lit.size) }

// Counts the lit letters before a place that aren't needed.
fn Game.spare_before(self, end: Int) -> Int {
  var count = 0
  for place in 0..end {
    if @run.lit[place] and not @offer.course.needed[place] { count += 1 }
  }

  count
}

pub fn Game.situation(self) -> Situation {
  if @ticks == 0 { return :waiting }
  if not @offer.places.all(place => @run.is_untouched(place)) { return :touched_needed }
  if @run.spark is :flying(_) { return :in_the_air }
  place = @run.spark.letter() else return :must_jump
  if @spare_before(place) > 0 { return :skipped_spare }
  if @offer.course.can_arc(place, place + 1, @run.lit) { :running } else { :must_jump }
}
