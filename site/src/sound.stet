// The page's sounds, which are all made from short falling tones.
import browser
import icons { Icon }
import storage

// Knocks that come closer together than this are heard as one, or a rattle would be deafening.
const seconds_between_knocks = 0.03

live is_on = storage.slot("sound", true)

// A browser allows sound only after a click or a key press, so this is made for the first sound
// after one.
var audio: AudioContext? = none
var last_knock = -1.0

// After a reload, the computer can flick before anything has been pressed.
fn is_untouched() -> Bool {
  window.supports("UserActivation") and not navigator.user_activation.has_been_active
}

fn context() -> AudioContext? {
  if not @is_on.value or is_untouched() { return none }
  if @audio is none and window.supports("AudioContext") { @audio = AudioContext() }
  @audio
}

fn tone(from: F64, to: F64, seconds: F64, volume: F64, delay: F64 = 0.0) {
  output = context() else return
  start = output.current_time + delay
  wave = OscillatorNode(output, type: :triangle)
  wave.frequency.set_value_at_time(from, start)
  wave.frequency.exponential_ramp_to_value_at_time(to, start + seconds)
  envelope = GainNode(output)
  envelope.gain.set_value_at_time(volume, start)
  envelope.gain.exponential_ramp_to_value_at_time(0.001, start + seconds)
  wave.connect(envelope)
  envelope.connect(output.destination)
  wave.start(start)
  wave.stop(start + seconds)
}

// A snap, and then a tick of the sharpener for each millimeter.
pub fn flick(millimeters: Int) {
  tone(700.0, 160.0, 0.06, 0.25)
  for i in 0..millimeters {
    tone(F64(1900 + i * 370 % 900), 1200.0, 0.012, 0.05, delay: F64(i) * 0.008)
  }
}

pub fn knock(speed: F64) {
  now = context()?.current_time else return
  if now - @last_knock < seconds_between_knocks { return }
  @last_knock = now
  tone(1100.0 + speed / 3.0, 700.0, 0.05, min(0.04 + speed / 4000.0, 0.35))
}

// A whistle on the way down, and three bounces on the floor.
pub fn fall() {
  tone(1000.0, 350.0, 0.5, 0.1)
  for (delay, volume) in [(0.45, 0.25), (0.59, 0.14), (0.67, 0.07)] {
    tone(620.0, 380.0, 0.07, volume, delay: delay)
  }
}

pub fn bell() {
  for strike in 0..12 {
    tone(1568.0, 1566.0, 0.6, 0.04, delay: 0.6 + F64(strike) * 0.06)
  }
}

pub view SoundSwitch() {
  <button
    class="icon"
    aria-label="Sound"
    data-tip="Sound"
    aria-pressed={@is_on.value}
    on.click={@is_on.set(not @is_on.value)}
  >
    <Icon name={if @is_on.value { icons.volume_2 } else { icons.volume_x }}/>
  </button>
}
