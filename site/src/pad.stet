// Buttons to hold on a touch screen. With a keyboard, they show which keys to use.
import icons { Icon }
import ./controls
import ./spark { Steer }

pub view Pad() {
  <div class="pad" role="group" aria-label="Controls" on.contextmenu={event.prevent_default()}>
    <SteerButton way={:back} label="Run back"><Icon name={icons.arrow_left}/></SteerButton>
    <SteerButton way={:forward} label="Run on"><Icon name={icons.arrow_right}/></SteerButton>
    <button
      class="go-back"
      aria-label="Back for a run-up"
      tabindex="-1"
      on.pointerdown={controls.go_back()}
    >
      <Icon name={icons.arrow_down}/>
    </button>
    <button class="jump" aria-label="Jump" tabindex="-1" on.pointerdown={controls.jump()}>
      "Jump"
      <kbd>"Space"</kbd>
    </button>
  </div>
}

// The empty on.pointermove makes the button hear a release that happens outside it.
view SteerButton(way: Steer, label: Str, children: view()) {
  <button
    aria-label={label}
    aria-pressed={controls.steer == way}
    tabindex="-1"
    on.pointerdown={controls.hold("pointer {event.id}", way)}
    on.pointermove={}
    on.pointerup={controls.release("pointer {event.id}")}
    on.pointercancel={controls.release("pointer {event.id}")}
  >
    children()
  </button>
}
