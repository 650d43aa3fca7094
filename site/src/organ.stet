// Plays tunes on the browser's Web Audio. It's silent until someone turns it on.
import browser
import ./tunes { Tune, waltz_of }

const middle_c = 261.63

// A browser allows sound only after a click or a key press, so this is made by `toggle`.
var audio: AudioContext? = none

pub var is_on = false

pub fn toggle() {
  @is_on = not @is_on
  if @audio is none and window.supports("AudioContext") { @audio = AudioContext() }
  play(waltz_of(1))
}

pub fn play(tune: Tune) {
  if not @is_on { return }
  context = @audio else return
  for at, pitch in tune.pitches {
    start = context.current_time + F64(at) * tune.beat
    play_note(context, pitch, start, start + tune.beat * 3.0)
  }
}

fn play_note(context: AudioContext, pitch: Int, start: F64, end: F64) {
  frequency = middle_c * 2.0.pow(F64(pitch) / 12.0)
  pipe = OscillatorNode(context, frequency: frequency, type: :triangle)
  volume = GainNode(context)
  volume.gain.set_value_at_time(0.0, start)
  volume.gain.linear_ramp_to_value_at_time(0.15, start + 0.01)
  volume.gain.exponential_ramp_to_value_at_time(0.001, end)
  pipe.connect(volume)
  volume.connect(context.destination)
  pipe.start(start)
  pipe.stop(end)
}
