// The cowbells, which are synthesized.
import browser
import storage
import ./rules/bells { Bell }

// A cowbell's overtones aren't whole multiples of its pitch, which is what makes it clank. Each is
// a multiple of the pitch, a volume, and the seconds that it takes to die away.
const overtones: List<(F64, F64, F64)> = [
  (1.0, 0.5, 1.0), (2.02, 0.22, 0.55), (2.76, 0.2, 0.3), (4.3, 0.1, 0.12),
]

// Together, they make a major chord.
table pitch(bell: Bell) -> F64 {
  :great  => 392.0
  :middle => 587.3
  :little => 987.8
}

live preference = storage.slot("who-wears-the-bell.sound", true)
pub live is_on = @preference.value

// A browser allows sound only after a click or a key press, so this is made for the first bell.
var audio: AudioContext? = none

pub fn toggle() { @preference.set(not @is_on) }

pub fn ring(bell: Bell) { strike(bell, 0.3, 0.0) }

// Walking cows are never quite in time with each other.
pub fn jangle(bells: [Bell]) {
  for bell in bells {
    strike(bell, 0.08 + F64(Random.below(8)) / 100.0, F64(Random.below(250)) / 1000.0)
  }
}

pub fn celebrate() {
  for beat, bell in [Bell.great, :middle, :little, :middle, :little] {
    strike(bell, 0.25, F64(beat) * 0.14)
  }
}

fn strike(bell: Bell, force: F64, delay: F64) {
  if not @is_on { return }
  if @audio is none and window.supports("AudioContext") { @audio = AudioContext() }
  context = @audio else return

  start = context.current_time + delay
  for (multiple, level, seconds) in overtones {
    tone = OscillatorNode(context, frequency: pitch(bell) * multiple)
    volume = GainNode(context)
    volume.gain.set_value_at_time(force * level, start)
    volume.gain.exponential_ramp_to_value_at_time(0.0005, start + seconds)
    tone.connect(volume)
    volume.connect(context.destination)
    tone.start(start)
    tone.stop(start + seconds)
  }
}
