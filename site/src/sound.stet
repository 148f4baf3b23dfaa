// A few small sounds, made on the spot.
import browser
import storage
import ./letters { Letter, weight_of }
import ./level { Drift }
import ./warning

// The page is silent until it's asked not to be.
live setting = storage.slot("sound", false, shows_notice: false)
pub live is_on = @setting.value

// A browser allows sound only after a click or a key press, so this is made for the first note.
var audio: AudioContext? = none

pub fn toggle() {
  @setting.set(not @is_on)
  if @setting.has_failed { warning.show() }
}

// A heavier tile lands with a deeper knock.
pub fn knock(letter: Letter) {
  pitch = 900.0 / F64(weight_of(letter) + 1)
  play(pitch * 1.4, pitch, seconds: 0.09)
}

pub fn glug(drift: Drift) {
  match drift {
    :left => play(700.0, 280.0, seconds: 0.25)
    :stay => play(440.0, 470.0, seconds: 0.2)
    :right => play(280.0, 700.0, seconds: 0.25)
  }
}

pub fn thud() { play(130.0, 80.0, seconds: 0.18) }

pub fn chime() {
  for beat, pitch in [523.25, 659.25, 783.99, 1046.5] {
    play(pitch, pitch, seconds: 1.1, delay: F64(beat) * 0.11)
  }
}

// Plays a note that slides from one pitch to another as it fades.
fn play(from: F64, to: F64, seconds: F64 = 0.2, delay: F64 = 0.0) {
  if not @is_on { return }
  if @audio is none and window.supports("AudioContext") { @audio = AudioContext() }
  context = @audio else return
  start = context.current_time + delay
  tone = OscillatorNode(context, type: :triangle)
  tone.frequency.set_value_at_time(from, start)
  tone.frequency.exponential_ramp_to_value_at_time(to, start + seconds)
  volume = GainNode(context)
  volume.gain.set_value_at_time(0.14, start)
  volume.gain.exponential_ramp_to_value_at_time(0.001, start + seconds)
  tone.connect(volume)
  volume.connect(context.destination)
  tone.start(start)
  tone.stop(start + seconds)
}
