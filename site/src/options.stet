// The switches in the page's top corner, which the browser remembers.
import icons { Icon }
import storage

live slow_motion = storage.slot("slow-motion", false)
live sound = storage.slot("sound", true)

pub live is_slow = @slow_motion.value
pub live has_sound = @sound.value

// The buttons don't take the focus from a click, so that the space bar goes on jumping.
pub view Options() {
  <div class="options" on.mousedown={event.prevent_default()}>
    <button
      aria-label="Slow motion"
      aria-pressed={@is_slow}
      on.click={@slow_motion.set(not @is_slow)}
    >
      <Icon name={icons.turtle}/>
      <span class="wide-only">"Slow motion"</span>
    </button>
    <button aria-label="Sound" aria-pressed={@has_sound} on.click={@sound.set(not @has_sound)}>
      <Icon name={if @has_sound { icons.volume_2 } else { icons.volume_x }}/>
    </button>
  </div>
}
