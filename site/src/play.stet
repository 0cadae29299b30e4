// Keeps the game that's being played, and moves it and the camera on with each frame.
import ./aim { Aim, aim }
import ./best_times
import ./camera
import ./controls
import ./game { Game }
import ./last_sign
import ./link { Link }
import ./offer { Offer }
import ./options
import ./point { Point }
import ./recording { Recording }
import ./rival { Owner, Rival }
import ./sounds
import ./spark { Input, Spark }
import ./tape { Move }
import ./times { beats_per_second, beats_per_tick, seconds_per_tick }

const zoom_seconds = 0.8
const camera_stiffness = 3.0

pub type Driver = player | page | friend(moves: Frozen<List<Move>>)

pub var game: Game? = none
pub var driver = Driver.player

// A race lasts until the player leaves the course, but its rival sits out "Show me".
var raced: Rival? = none
pub live rival = if @driver == :player { @raced } else { none }

// Frames fall between ticks, so the spark is drawn between its last two positions.
pub var spark_position = Point {}

// This is the time at which the spark was there, and the rival is drawn as it was then too.
pub var drawn_beats = 0.0

// The camera trails the spark. Its zoom goes from 0, for the whole sign, to 1.
pub var camera_x = 0.0
pub var zoom = 0.0

pub live is_running = @game is some(game) and not game.state.is_over()
pub live is_watching = @game is not none and @driver is :friend(_)

// A friend's run keeps the pace at which it was made.
live is_slow = if @is_running and (@driver, @game) is (:friend(moves), some(game)) {
  moves[game.ticks].is_slow
} else {
  options.is_slow
}

live tick_seconds = seconds_per_tick(@is_slow)
live wanted_zoom = if @is_running { 1.0 } else { 0.0 }

// The dotted line and the advice both come from this, so they can't disagree.
pub live line: Aim? = if @is_running
    and @driver == :player
    and @game is some(game)
    and game.situation() != :running {
  aim(game.state, controls.steer, game.offer.course)
} else {
  none
}

pub fn start(offer: Frozen<Offer>, driven_by: Driver = :player) {
  fresh = Game(offer)
  @spark_position = fresh.trail[0]
  @drawn_beats = 0.0
  if @zoom == 0.0 { @camera_x = @spark_position.x }
  @game = fresh
  @driver = driven_by
  controls.release_all()
  sounds.wake()

  // Otherwise the space bar would press whichever button started the game.
  Window.focus("stage")
}

pub fn watch(recording: Recording) {
  start(recording.game.offer, driven_by: :friend(Frozen.of(recording.game.tape.moves())))
}

pub fn race(owner: Owner, recording: Recording) {
  @raced = Rival(owner, recording)
  start(recording.game.offer)
}

pub fn start_over() {
  if @game?.offer is some(offer) { start(offer) }
}

pub fn leave() {
  @game = none
  @raced = none
}

// A hidden tab gets no frames, so a long gap between two counts as a short one.
fn seconds_between(last_frame: F64, frame: F64) -> F64 { min(frame - last_frame, 100.0) / 1000.0 }

// Frames are timed in fractions, so one that falls on a tick can leave a crumb unspent. Counting
// that would show a rival going back a frame early.
fn beats_in(unspent: F64) -> F64 {
  beats = unspent * F64(beats_per_second)
  if beats < 1e-6 { 0.0 } else { beats }
}

task run_ticks {
  run while @is_running

  var last_frame = await Window.next_frame(), unspent = 0.0
  loop {
    frame = await Window.next_frame()
    seconds = seconds_between(last_frame, frame)
    last_frame = frame
    unspent += seconds
    while unspent >= @tick_seconds and @is_running {
      unspent -= @tick_seconds
      tick()
    }

    playing = @game else return
    @spark_position = playing.trail[1].toward(playing.trail[0], unspent / @tick_seconds)
    @drawn_beats = F64(playing.time().beats - beats_per_tick(@is_slow)) + beats_in(unspent)
    @camera_x += (@spark_position.x - @camera_x) * camera_stiffness * seconds
  }
}

fn tick() {
  var playing = @game else return
  driven_by = @driver
  before = playing.state.spark
  playing.advance(Move { input: next_input(playing, driven_by), is_slow: @is_slow })
  @game = playing
  follow_spark(before, playing)
  if playing.state.is_over() { finish(playing, driven_by) }
}

fn next_input(playing: Game, driven_by: Driver) -> Input {
  match driven_by {
    :player => controls.take_input()
    :page => playing.next_in_route() else panic("a route lasts until the star")
    :friend(moves) => moves[playing.ticks].input
  }
}

// The camera and the sounds answer to what the spark has just done.
fn follow_spark(before: Spark, playing: Game) {
  if playing.went_back { @camera_x = camera.cut_toward(playing.trail[0].x, @camera_x) }
  sounds.follow(before, playing.state.spark)
}

fn finish(ended: Game, driven_by: Driver) {
  match driven_by {
    :player => if ended.outcome() == :won { save_win(ended) }
    :page => {}
    :friend(_) => leave()
  }
}

fn save_win(won: Game) {
  link = Link.of_win(won)
  best_times.record(won.offer.value, won.time(), link.recording)
  last_sign.keep(link)
}

task zoom_camera {
  restart on @wanted_zoom

  var last_frame = await Window.next_frame()
  if Window.matches_media("(prefers-reduced-motion: reduce)") { @zoom = @wanted_zoom }
  while @zoom != @wanted_zoom {
    frame = await Window.next_frame()
    change = seconds_between(last_frame, frame) / zoom_seconds
    last_frame = frame
    @zoom = @wanted_zoom.clamp(@zoom - change, @zoom + change)
  }
}
