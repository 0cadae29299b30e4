// What's under the sign while the spark is running.
import icons { Icon }
import ./aim { Cue }
import ./game { Game, Situation }
import ./pad { Pad }
import ./play

// A green line comes before any other advice.
fn advice(situation: Situation, cue: Cue?) -> Text {
  next = instruction(cue else return general_advice(situation))
  if situation == :touched_pink { "That pink letter is lost. {next}" } else { next }
}

table instruction(cue: Cue) -> Str {
  :jump            => "Jump now, while the line is green."
  :jump_and_let_go => "Jump now, and let go of the arrow at the white mark."
  :carry_on        => "Steer in the air just as you are now."
  :hold_until_mark => "Steer in the air as far as the white mark."
  :let_go          => "Let go now!"
}

table general_advice(situation: Situation) -> Str {
  :waiting      => "Run and jump to the star. Touch every blue letter, and no pink one."
  :running      => "Keep running. The spark arcs to the next blue letter by itself."
  :must_jump    => "Run on, and jump when the dotted line is green."
  :at_the_end   => "You've run out of room. Press ↓ to go back for a run-up."
  :in_the_air   => "Steer in the air, or let go to drop."
  :touched_pink => "That pink letter is lost. Start over, or see what else you can spell."
  :skipped_blue => "There's a blue letter still lit behind you."
}

pub view PlayPanel(game: Game) {
  <div class="play-panel">
    <dl class="score">
      <div><dt class="caption">"Spell"</dt><dd class="target">{game.offer.word}</dd></div>
      <div><dt class="caption">"To burn"</dt><dd id="to-burn">{game.left_to_burn()}</dd></div>
      <div><dt class="caption">"Seconds"</dt><dd id="clock">{game.time().text()}</dd></div>
    </dl>
    <p class="advice" role="status">
      match play.driver {
        :player => "{advice(game.situation(), play.line?.cue(game.state.spark))}"
        :page => "These are the jumps that the page found."
        :friend(_) => "This is your friend's run."
      }
    </p>
    <div class="actions">
      if play.is_watching {
        <button aria-label="Back to the sign" on.click={play.leave()}>
          "Back to the sign"<kbd>"Esc"</kbd>
        </button>
      } else {
        <StartOver/>
        <button on.click={play.leave()}>"Change the sign"</button>
      }
    </div>
    if play.driver == :player { <Pad/> }
  </div>
}

pub view StartOver(is_primary: Bool = false) {
  live label = if play.driver == :page { "My turn" } else { "Start over" }

  <button
    class.primary={is_primary or play.driver == :page}
    aria-label={@label}
    on.click={play.start_over()}
  >
    <Icon name={icons.rotate_ccw}/>
    {@label}
    <kbd>"R"</kbd>
  </button>
}
