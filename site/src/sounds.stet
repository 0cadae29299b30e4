// Plays a sound for each thing that happens to the spark.
import browser
import ./options
import ./spark { Spark }

// Each letter has its own note, on a pentatonic scale that climbs along the sign.
const scale = [0, 2, 4, 7, 9]

// A browser allows sound only after a click or a key press, so this is made when a game starts.
var audio: AudioContext? = none

pub fn wake() {
  if not options.has_sound { return }
  if @audio is none and window.supports("AudioContext") { @audio = AudioContext() }
}

pub fn follow(before: Spark, now: Spark) {
  match (before, now) {
    (_, :home) => for i, step in [5, 7, 8, 10] { tone(note(step), 1.0, 0.9, delay: F64(i) * 0.09) }
    (_, :fallen(_)) => tone(220.0, 0.2, 0.6)
    (:riding(_), :flying(_)) => tone(260.0, 2.6, 0.16)
    (:flying(_), :riding(_)) if now.letter() is none => tone(150.0, 0.7, 0.1)
    else => if now.letter() is some(place) and before.letter() != place {
      tone(note(place), 1.0, 0.4)
    }
  }
}

fn note(step: Int) -> F64 {
  semitones = step / scale.size % 3 * 12 + scale[step % scale.size]
  220.0 * (F64(semitones) / 12.0).exp2()
}

// `bend` is what the pitch has been multiplied by when the tone ends.
fn tone(frequency: F64, bend: F64, seconds: F64, delay: F64 = 0.0) {
  if not options.has_sound { return }
  wake()
  context = @audio else return

  start = context.current_time + delay
  wave = OscillatorNode(context, type: :triangle)
  wave.frequency.set_value_at_time(frequency, start)
  wave.frequency.exponential_ramp_to_value_at_time(frequency * bend, start + seconds)
  volume = GainNode(context)
  volume.gain.set_value_at_time(0.12, start)
  volume.gain.exponential_ramp_to_value_at_time(0.001, start + seconds)
  wave.connect(volume)
  volume.connect(context.destination)
  wave.start(start)
  wave.stop(start + seconds)
}
