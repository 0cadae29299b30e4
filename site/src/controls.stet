// Keeps track of the keys and buttons that are held, and turns them into an input for each tick.
import ./spark { Input, Steer }

// The source names a key or a finger, so that letting go of one leaves the others held.
data Hold { source: Text, steer: Steer }

var holds = List<Hold>()
var wants_jump = false
var wants_back = false

// If both ways are held, the later one wins.
pub live steer: Steer = @holds.last()?.steer else :still

pub fn hold(source: Str, way: Steer) {
  release(source)
  @holds.push(Hold { source, steer: way })
}

pub fn release(source: Str) { @holds.retain(held => held.source != source) }

pub fn jump() { @wants_jump = true }

pub fn go_back() { @wants_back = true }

pub fn take_input() -> Input {
  input = Input { steer: @steer, jumps: @wants_jump, asks_to_go_back: @wants_back }
  @wants_jump = false
  @wants_back = false
  input
}

pub fn release_all() {
  @holds = []
  @wants_jump = false
  @wants_back = false
}

// A key that's let go in another window is never reported.
task release_on_blur {
  loop {
    await Window.wait_for(["blur"])
    release_all()
  }
}
