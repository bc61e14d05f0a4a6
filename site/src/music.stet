// A music box that accompanies the puppet. It's off until the player turns it on.
import browser
import ./motion { Motion }

pub var is_on = false

// A browser allows sound only after a click or a key press, so this is made when it's turned on.
var audio: AudioContext? = none

// A tune's notes are all handed to the browser as it begins, so silence takes more than not
// ringing.
tested claim @is_on or @audio is none

pub fn toggle() {
  @is_on = not @is_on
  if @audio.take() is some(context) { silence(context) }
  if @is_on and window.supports("AudioContext") { @audio = AudioContext() }
  accompany(:tug(:you))
}

action silence(context: AudioContext) {
  overlap if running

  await context.close()
}

// A tune has a character for each beat: a digit for a step of the scale, or a space for a rest.
table tune(motion: Motion) -> Str {
  :tug(:you)         => "3"
  :tug(:ines)        => "5"
  :tug(:otto)        => "2"
  :waver(_)          => "00"
  :slump             => "3 2 1  0"
  :bow               => "0235 7 5  8"
  :perform(:moon)    => "0 3 5 7 8  9"
  :perform(:rose)    => "5 43 2 35  5"
  :perform(:bird)    => "89 89  787 9 8"
  :perform(:rain)    => "7 5 64 7 53 4"
  :perform(:lantern) => "2  3 5  75"
  :perform(:song)    => "3 45 7 65 8  7"
  :perform(:twirl)   => "357357468468 5"
  :perform(:leap)    => "0 2357 9   53"
  :perform(:sleep)   => "5 3  4 2  3 0"
  :perform(:tear)    => "7  6 4  2  4"
  :perform(:boat)    => "2 5 3 5 2 5 7"
  :perform(:heart)   => "33  55  7 8"
}

// These are semitones above middle C. The scale is pentatonic, so tunes that overlap don't clash.
const scale = [0, 2, 4, 7, 9, 12, 14, 16, 19, 21]
const middle_c = 261.63
const seconds_per_beat = 0.24

pub fn accompany(motion: Motion) {
  if not @is_on { return }
  for beat, character in tune(motion).bytes {
    step = character.to_digit(10) else continue
    ring(middle_c * (F64(scale[step]) / 12.0).exp2(), F64(beat) * seconds_per_beat)
  }
}

fn ring(frequency: F64, delay: F64) {
  context = @audio else return
  start = context.current_time + delay
  tone = OscillatorNode(context, frequency: frequency, type: :triangle)
  volume = GainNode(context, gain: 0.0)
  volume.gain.set_value_at_time(0.0, start)
  volume.gain.linear_ramp_to_value_at_time(0.12, start + 0.01)
  volume.gain.exponential_ramp_to_value_at_time(0.001, start + 1.2)
  tone.connect(volume)
  volume.connect(context.destination)
  tone.start(start)
  tone.stop(start + 1.2)
}
