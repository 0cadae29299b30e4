// The keyboard. W, A, S and D go by their place on it, so that they're together in any layout.
import ./controls
import ./play

pub fn press(event: KeyEvent) {
  if play.game is none or event.in_text_field or event.ctrl or event.meta or event.alt { return }
  match event.key {
    "r" | "R" => if not event.repeat and not play.is_watching { play.start_over() }
    "Escape" => play.leave()
    else => if play.is_running { move_spark(event) }
  }
}

fn move_spark(event: KeyEvent) {
  match event.code {
    "ArrowLeft" | "KeyA" => controls.hold(event.code, :back)
    "ArrowRight" | "KeyD" => controls.hold(event.code, :forward)

    // A jump burns a letter, so a key that's held down mustn't jump again on landing.
    "Space" | "ArrowUp" | "KeyW" => if not event.repeat { controls.jump() }
    "ArrowDown" | "KeyS" => if not event.repeat { controls.go_back() }
    else => return
  }

  event.prevent_default()
}

pub fn release(event: KeyEvent) { controls.release(event.code) }
