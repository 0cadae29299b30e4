// The keyboard. W, A, S and D go by their place on it, so that they're together in any layout.
import ./controls
import ./play
import ./spark { Steer }

type Motion = steer(Steer) | jump | go_back

table motion_for(code: Str) -> Motion? {
  "ArrowLeft" or "KeyA"          => :steer(:back)
  "ArrowRight" or "KeyD"         => :steer(:forward)
  "Space" or "ArrowUp" or "KeyW" => :jump
  "ArrowDown" or "KeyS"          => :go_back
  else                           => none
}

spec fn moves_spark(code: Str) -> Bool {
  code is "KeyW" | "KeyA" | "KeyS" | "KeyD" | "Space"
    or code is "ArrowUp" | "ArrowLeft" | "ArrowDown" | "ArrowRight"
}

pub fn press(event: KeyEvent) {
  // A key that moves the spark never starts the run over, whatever it types.
  claim before play.start_over() { not moves_spark(event.code) }

  // No other key moves it.
  claim if not moves_spark(event.code) {
    controls.hold never called and controls.jump never called and controls.go_back never called
  }

  // In a game, the key in R's place starts over, and so does any other that types r or R.
  spec is_r = event.code == "KeyR" or (event.key is "r" | "R" and not moves_spark(event.code))
  spec is_plain = not (event.in_text_field or event.ctrl or event.meta or event.alt or event.repeat)
  claim if is_r and is_plain and old (play.game is not none and not play.is_watching) {
    play.start_over called
  } else {
    play.start_over never called
  }

  if play.game is none or event.in_text_field or event.ctrl or event.meta or event.alt { return }
  if motion_for(event.code) is some(motion) {
    if play.is_running { move_spark(motion, event) }
  } else if event.code == "KeyR" or event.key is "r" | "R" {
    if not event.repeat and not play.is_watching { play.start_over() }
  } else if event.key == "Escape" {
    play.leave()
  }
}

fn move_spark(motion: Motion, event: KeyEvent) {
  match motion {
    :steer(way) => controls.hold(event.code, way)

    // A jump burns a letter, so a key that's held down mustn't jump again on landing.
    :jump => if not event.repeat { controls.jump() }
    :go_back => if not event.repeat { controls.go_back() }
  }

  event.prevent_default()
}

pub fn release(event: KeyEvent) { controls.release(event.code) }
